// Decides what becomes of a parcel that's back on the shelf, after its box was unpacked.
import ./parcel { Grams, Parcel }
import ./plan { Failures, Item, Plan }
import ./repack { Findings }

// A warehouse may go on listing a parcel that it can't find, or canceling its boxes. Trying again
// at once would order the same failed box again and again.
const retry_delay = 24h
const max_setbacks = 10

pub type Fate =
  | same_order(Item)  // It's boxed again at once, with the others from its order.
  | new_order(Item)
  | too_soon(Item)
  | keeps_failing(Item)

// `parcel` is as the shelf lists it now, and `plan` is that of the box that it came out of.
pub fn fate(parcel: Parcel, plan: Plan, findings: Findings, now: Moment) -> Fate {
  claim result is :same_order(item) | :new_order(item) | :too_soon(item) | :keeps_failing(item)
    and item.parcel.id == parcel.id
    and item.parcel.received_at == parcel.received_at
  claim if result is :too_soon(_) { findings.missing.has(parcel.id) and now - findings.at < 24h }
  claim if result is :keeps_failing(item) { (item.failures?.setbacks else 0) >= 10 }

  item = revise(parcel, plan, findings)
  was_missing = findings.missing.has(parcel.id)
  if was_missing or (item.failures?.setbacks else 0) >= max_setbacks {
    if now - findings.at >= retry_delay { return :new_order(Item { ..item, failures: none }) }
    return if was_missing { :too_soon(item) } else { :keeps_failing(item) }
  }

  // If it turned out to be someone else's, it mustn't stay on this customer's bill.
  if parcel.owner != plan.owner or parcel.island != plan.island { return :new_order(item) }
  :same_order(item)
}

// Adds what the box showed to what the shelf says, since the shelf may be behind.
fn revise(parcel: Parcel, plan: Plan, findings: Findings) -> Item {
  earlier = plan.items.first_where(item => item.parcel.id == parcel.id)
    else panic("the parcel wasn't in this box")
  sea_only = parcel.sea_only or earlier.parcel.sea_only or findings.grounded.has(parcel.id)
  was_reweighed = parcel.grams != earlier.parcel.grams
  grams = if was_reweighed { parcel.grams } else { revised_grams(earlier, plan, findings) }
  Item { parcel: Parcel { ..parcel, sea_only }, grams, failures: add_failure(earlier, plan) }
}

// Singling out a heavy parcel can take many boxes. Each is smaller than the last, and so isn't a
// setback.
fn add_failure(item: Item, plan: Plan) -> Failures {
  last_box_size = plan.items.size
  before = item.failures else return Failures { setbacks: 1, last_box_size }
  setbacks = if last_box_size < before.last_box_size {
    before.setbacks
  } else {
    before.setbacks + 1
  }

  Failures { setbacks, last_box_size }
}

// Shares an overweight box's weight among its parcels, so that they no longer fit in one box.
fn revised_grams(item: Item, plan: Plan, findings: Findings) -> Grams {
  measured = findings.overweight else return item.grams
  if not (findings.missing.is_empty() and findings.strays.is_empty()) { return item.grams }

  carton = plan.rate.carton_grams
  share = (item.grams * (measured - carton)).ceil_div(plan.grams() - carton)

  // A share is only a guess, so a parcel isn't judged too heavy until it's been weighed alone.
  if plan.items.size == 1 { share } else { min(share, plan.rate.max_contents()) }
}
