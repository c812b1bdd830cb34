// The warehouse's HTTP API, which API.md describes.
import json { Json, RawJson }
import web
import ./box { BoxId }
import ./parcel { ParcelId }
import ./remote
import ./repack { Repack }
import ./shelf { Shelf }

pub type Warehouse { api: web.Client }

pub fn from_env() -> Warehouse {
  api = web.from_env(url: "WAREHOUSE_URL", bearer: "WAREHOUSE_TOKEN")
  Warehouse { api: remote.with_retries(api) }
}

const max_shelf_bytes = 256 << 20
const max_shelf_time = 5m

// Each entry is read by itself, so that a bad one doesn't spoil the others.
data Listing is Json { parcels: List<RawJson> }

// Lists the parcels that are in no box.
pub fn Warehouse.shelf(self) -> Shelf {
  call = web.Request { max_body: max_shelf_bytes }
  Listing { parcels } =
    remote.download(@api, "/parcels", call, max_shelf_time).parse_json<Listing>()
  Shelf.of(parcels.map(raw => shelf.read_entry(raw)))
}

// Only claims use these. They can't write out a Url.
fn box_address(box: BoxId) -> Url { "/repacks/{box}" }
fn label_address(box: BoxId) -> Url { "/repacks/{box}/label" }

data RepackOrder is Json { parcels: List<ParcelId> }

pub fn Warehouse.order(self, box: BoxId, parcels: [ParcelId]) {
  claim before web.Client.request(_, path, call) {
    call.method == "PUT"
      and path == box_address(box)
      and call.body is :json(text)
      and json.try_decode<RepackOrder>(text)?.parcels == parcels
  }

  body = json.encode(RepackOrder { parcels })
  _ = @api.request("/repacks/{box}", web.Request { method: "PUT", body: :json(body) })
}

pub fn Warehouse.repack(self, box: BoxId) -> Repack { @api.get_json<Repack>("/repacks/{box}") }

data Attachment is Json { revision: Size, tracking: Text }

// Lets the box leave with this label. Returns false if the box has changed since that revision.
pub fn Warehouse.attach(self, box: BoxId, revision: Size, tracking: Str) -> Bool {
  claim before web.Client.request(_, path, call) {
    call.method == "PUT"
      and path == label_address(box)
      and call.body is :json(text)
      and json.try_decode<Attachment>(text) == Attachment { revision, tracking }
  }

  claim if succeeds and result {
    last web.Client.request returned response and response.status != 202
  }

  call = web.Request { method: "PUT", body: :json(json.encode(Attachment { revision, tracking })) }
  remote.complete(@api, "/repacks/{box}/label", call) catch e {
    if e.code == "409" { return false }
    fail e
  }

  true
}

// Cancels the box, and puts its parcels back on the shelf.
pub fn Warehouse.unpack(self, box: BoxId) {
  claim before remote.delete(_, path) { path == box_address(box) }
  claim if succeeds { remote.delete returned _ }

  remote.delete(@api, "/repacks/{box}")
}
