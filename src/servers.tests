// A fake warehouse that follows API.md.
import json { Json }
import server/scenarios { FakeResponse, PeerRequest, Peers }
import ./parcel { Parcel }

pub shared type Servers { pub parcels: Map<Text, Parcel> = Map() }

pub fn Servers.receive(edit self, parcel: Parcel) { @parcels[parcel.id] = parcel }

pub Servers is Peers {
  fn respond(edit self, request: PeerRequest) -> FakeResponse {
    expect request.header("authorization") == "Bearer {request.peer}-token"
    match request.route {
      ["GET", "parcels"] => FakeResponse {
        body: json.object().put("parcels", @parcels.values()).finish(),
      }
      else => FakeResponse { status: 404 }
    }
  }
}
