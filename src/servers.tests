// A fake warehouse that follows API.md.
import json { Json }
import server/scenarios { FakeResponse, PeerRequest, Peers }
import ./parcel { Parcel }

// A repacking order, as the warehouse sees it.
pub data Job { ordered: List<Text> }

pub shared type Servers { pub parcels: Map<Text, Parcel> = Map(), pub jobs: Map<Text, Job> = Map() }

pub fn Servers.receive(edit self, parcel: Parcel) { @parcels[parcel.id] = parcel }

pub Servers is Peers {
  fn respond(edit self, request: PeerRequest) -> FakeResponse {
    expect request.header("authorization") == "Bearer {request.peer}-token"
    match request.route {
      ["GET", "parcels"] => @list_shelf()
      ["PUT", "repacks", box] => @take_order(box, request.body)
      else => FakeResponse { status: 404 }
    }
  }
}

fn Servers.is_boxed(self, parcel: Str) -> Bool { @jobs.any((_, job) => job.ordered.has(parcel)) }

fn Servers.list_shelf(self) -> FakeResponse {
  shelf = @parcels.values().filter(parcel => not @is_boxed(parcel.id))
  FakeResponse { body: json.object().put("parcels", shelf).finish() }
}

data OrderBody is Json { parcels: List<Text> }

fn Servers.take_order(edit self, box: Str, body: Str) -> FakeResponse {
  OrderBody { parcels } = json.try_decode<OrderBody>(body) else panic("a bad order")
  if @jobs.get(box) is some(job) {
    expect job.ordered == parcels
    return FakeResponse {}
  }

  // Every parcel belongs to at most one box, and never to another customer's.
  expect parcels.all(id => not @is_boxed(id) and @parcels[id].owner == @parcels[parcels[0]].owner)
  @jobs[box] = Job { ordered: parcels }
  FakeResponse { status: 201 }
}
