// The carrier's HTTP API, which API.md describes.
import json { Json }
import web
import ./box { BoxId }
import ./parcel { Dimensions, Grams, Name }
import ./plan { Plan }
import ./remote
import ./stage { Label, Purchase }
import ./tariff { Mode }

pub type Carrier { api: web.Client }

pub fn from_env() -> Carrier {
  Carrier { api: remote.with_retries(web.from_env(url: "CARRIER_URL", bearer: "CARRIER_TOKEN")) }
}

data LabelOrder is Json {
  box: BoxId,
  service: Mode,
  recipient: Name,
  island: Name,
  grams: Grams,
  cm: Dimensions,
}

// Only claims use this. They can't write out a Url.
fn address(reference: Str) -> Url { "/labels/{reference}" }

// The carrier charges once for each reference, and answers a repeat with the same label.
pub fn Carrier.buy(self, box: BoxId, plan: Plan, label: Label) -> Purchase {
  proved require label.packed.follows(plan)

  // It's bought under the label's reference, for the plan's service and the box as it was measured.
  claim before web.Client.request(_, path, call) {
    call.method == "PUT"
      and path == address(label.reference)
      and call.body is :json(text)
      and json.try_decode<LabelOrder>(text) is some(sent)
      and sent.box == box
      and sent.service == plan.mode
      and sent.recipient == plan.owner
      and sent.island == plan.island
      and sent.grams == label.packed.grams
      and sent.cm == label.packed.cm
  }

  claim if succeeds { web.Client.request returned _ }

  body = json.encode(LabelOrder {
    box,
    service: plan.mode,
    recipient: plan.owner,
    island: plan.island,
    grams: label.packed.grams,
    cm: label.packed.cm,
  })

  call = web.Request { method: "PUT", body: :json(body) }
  @api.request("/labels/{label.reference}", call).parse_json<Purchase>()
}

// Asks again about a label that the carrier has said is used, and so has been paid for already.
// Returns none if it won't say.
pub fn Carrier.look_up(self, box: BoxId, plan: Plan, label: Label) -> Purchase? {
  proved require label.packed.follows(plan)

  @buy(box, plan, label) catch e {
    if remote.cause_of(e) is :refused { none } else { fail e }
  }
}

// Afterward the reference has no valid label and can't get one, even from a purchase that's still
// on its way.
pub fn Carrier.void(self, reference: Str) {
  claim before remote.delete(_, path) { path == address(reference) }
  claim if succeeds { remote.delete returned _ }

  remote.delete(@api, "/labels/{reference}")
}

pub type VoidAnswer = voided | used | refused

// Like `void`, but only fails if asking again could get another answer.
pub fn Carrier.try_void(self, reference: Str) -> VoidAnswer {
  @void(reference) catch e {
    if remote.cause_of(e) is not :refused { fail e }
    return if e.code == "409" { :used } else { :refused }
  }

  :voided
}
