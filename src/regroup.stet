// Decides what becomes of a parcel that's back on the shelf, after its box was unpacked.
import ./parcel { Grams, Parcel }
import ./plan { Item, Plan }
import ./repack { Findings }

// A warehouse may go on listing a parcel that it can't find. Believing it at once would order the
// same failed box again and again.
const missing_parcel_delay = 24h

pub type Fate =
  | same_order(Item)  // It's boxed again at once, with the others from its order.
  | new_order(Item)
  | too_soon(Item)

// `parcel` is as the shelf lists it now, and `plan` is that of the box that it came out of.
pub fn fate(parcel: Parcel, plan: Plan, findings: Findings, now: Moment) -> Fate {
  item = revise(parcel, plan, findings)
  if findings.missing.has(parcel.id) {
    return if now - findings.at < missing_parcel_delay { :too_soon(item) } else { :new_order(item) }
  }

  // If it turned out to be someone else's, it mustn't stay on this customer's bill.
  if parcel.owner != plan.owner or parcel.island != plan.island { return :new_order(item) }
  :same_order(item)
}

// Adds what the box showed to what the shelf says, since the shelf may be behind.
fn revise(parcel: Parcel, plan: Plan, findings: Findings) -> Item {
  earlier = plan.items.first_where(item => item.parcel.id == parcel.id)
    else panic("the parcel wasn't in this box")
  sea_only = parcel.sea_only or earlier.parcel.sea_only or findings.grounded.has(parcel.id)
  was_reweighed = parcel.grams != earlier.parcel.grams
  grams = if was_reweighed { parcel.grams } else { revised_grams(earlier, plan, findings) }
  Item { parcel: Parcel { ..parcel, sea_only }, grams }
}

// Shares an overweight box's weight among its parcels, so that they no longer fit in one box.
fn revised_grams(item: Item, plan: Plan, findings: Findings) -> Grams {
  measured = findings.overweight else return item.grams
  if not (findings.missing.is_empty() and findings.strays.is_empty()) { return item.grams }

  carton = plan.rate.carton_grams
  share = (item.grams * (measured - carton)).ceil_div(plan.grams() - carton)

  // A share is only a guess, so a parcel isn't judged too heavy until it's been weighed alone.
  if plan.items.size == 1 { share } else { min(share, plan.rate.max_contents()) }
}
