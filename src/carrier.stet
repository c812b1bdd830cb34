// The carrier's HTTP API, which API.md describes.
import json { Json }
import web
import ./box { BoxId, Label, Purchase }
import ./parcel { Dimensions, Grams, Name }
import ./plan { Plan }
import ./remote
import ./tariff { Mode }

pub type Carrier { api: web.Client }

pub fn from_env() -> Carrier {
  Carrier { api: remote.with_retries(web.from_env(url: "CARRIER_URL", bearer: "CARRIER_TOKEN")) }
}

data LabelOrder is Json {
  box: BoxId,
  service: Mode,
  recipient: Name,
  island: Name,
  grams: Grams,
  cm: Dimensions,
}

// The carrier charges once for each reference, and answers a repeat with the same label.
pub fn Carrier.buy(self, box: BoxId, plan: Plan, label: Label) -> Purchase {
  proved require label.packed.follows(plan)

  body = json.encode(LabelOrder {
    box,
    service: plan.mode,
    recipient: plan.owner,
    island: plan.island,
    grams: label.packed.grams,
    cm: label.packed.cm,
  })

  call = web.Request { method: "PUT", body: :json(body) }
  @api.request("/labels/{label.reference}", call).parse_json<Purchase>()
}

// Afterward the reference has no valid label and can't get one, even from a purchase that's still
// on its way.
pub fn Carrier.void(self, reference: Str) {
  claim if succeeds { remote.delete returned _ }

  remote.delete(@api, "/labels/{reference}")
}
