// Decides what becomes of a parcel that's back on the shelf, after its box was unpacked.
import ./parcel { Grams, Parcel }
import ./plan { Failures, Item, Plan, cap_guess, is_guess }
import ./repack { Findings }

// A warehouse may go on listing a parcel that it can't find, or canceling its boxes. Trying again
// at once would order the same failed box again and again.
const retry_delay = 24h
const max_setbacks = 10

pub type Fate =
  | same_order(Item)  // It's boxed again at once, with the others from its order.
  | new_order(Item)
  | too_soon(Item)
  | keeps_failing(Item)

// A parcel's failures can only get nearer to the limit so many times.
pub spec fn is_nearer_limit(after: Failures, before: Failures?) -> Bool {
  after.setbacks < 10 and match before {
    none => true
    some(earlier) => after.setbacks > earlier.setbacks
      or after.setbacks == earlier.setbacks and after.last_box_size < earlier.last_box_size
  }
}

// Says whether a parcel from an unpacked box may go in another, with the failures that it has here.
pub spec fn may_retry(item: Item, plan: Plan, findings: Findings, now: Moment) -> Bool {
  now - findings.at >= 24h
    or plan.items.first_where(planned => planned.parcel.id == item.parcel.id) is some(earlier)
      and item.failures is some(failures)
      and is_nearer_limit(failures, earlier.failures)
}

// `history` has a parcel's failures as each of its boxes was ordered, with no day's rest between.
// If no box had more than `largest` parcels, that limits how many there were.
pub proof fn regrouping_ends(history: [Failures], largest: Size) {
  require every failures in history { failures.last_box_size <= largest }
  require every at in 1..history.size { is_nearer_limit(history[at], history[at - 1]) }
  claim history.size <= 10 * (largest + 1)

  if history.size > 0 { boxes_so_far(history, largest, history.size - 1) }
}

proof fn boxes_so_far(history: [Failures], largest: Size, at: Size) {
  require at < history.size
  require every failures in history { failures.last_box_size <= largest }
  require every next in 1..history.size { is_nearer_limit(history[next], history[next - 1]) }
  claim at <= history[at].setbacks * (largest + 1) + largest - history[at].last_box_size

  if at > 0 { boxes_so_far(history, largest, at - 1) }
}

// `parcel` is as the shelf lists it now, and `plan` is that of the box that it came out of.
// `gross_alone` is what that box weighed, if it was measured with just this parcel in it.
pub fn fate(
  parcel: Parcel,
  plan: Plan,
  findings: Findings,
  now: Moment,
  gross_alone: Grams?,
) -> Fate {
  claim result is :same_order(item) | :new_order(item) | :too_soon(item) | :keeps_failing(item)
    and (item.parcel == parcel or item.parcel == Parcel { ..parcel, sea_only: true })
  claim if result is :same_order(item) {
    item.parcel.owner == plan.owner and item.parcel.island == plan.island
  }

  claim if result is :too_soon(_) { findings.missing.has(parcel.id) and now - findings.at < 24h }
  claim if result is :keeps_failing(item) { (item.failures?.setbacks else 0) >= 10 }

  claim if result is :same_order(item) | :new_order(item) { may_retry(item, plan, findings, now) }

  item = revise(parcel, plan, findings, gross_alone)
  was_missing = findings.missing.has(parcel.id)
  if was_missing or (item.failures?.setbacks else 0) >= max_setbacks {
    if now - findings.at >= retry_delay { return :new_order(Item { ..item, failures: none }) }
    return if was_missing { :too_soon(item) } else { :keeps_failing(item) }
  }

  // If it turned out to be someone else's, it mustn't stay on this customer's bill.
  if not plan.has_address_of(parcel.sighting()) { return :new_order(item) }
  :same_order(item)
}

// Adds what the box showed to what the shelf says, since the shelf may be behind.
fn revise(parcel: Parcel, plan: Plan, findings: Findings, gross_alone: Grams?) -> Item {
  earlier = plan.items.first_where(item => item.parcel.id == parcel.id)
    else panic("the parcel wasn't in this box")
  sea_only = parcel.sea_only or earlier.parcel.sea_only or findings.grounded.has(parcel.id)

  // A new weight on the shelf wins over anything that a box showed.
  was_reweighed = parcel.grams != earlier.parcel.grams
  item = if was_reweighed {
    Item(parcel)
  } else {
    revise_weight(earlier, plan, findings, gross_alone)
  }

  Item { ..item, parcel: Parcel { ..parcel, sea_only }, failures: add_failure(earlier, plan) }
}

// Singling out a heavy parcel can take many boxes. Each is smaller than the last, and so isn't a
// setback.
fn add_failure(item: Item, plan: Plan) -> Failures {
  last_box_size = plan.items.size
  before = item.failures else return Failures { setbacks: 1, last_box_size }
  setbacks = if last_box_size < before.last_box_size {
    before.setbacks
  } else {
    before.setbacks + 1
  }

  Failures { setbacks, last_box_size }
}

// Chooses the weight to plan with. The first of these rules that applies wins.
fn revise_weight(item: Item, plan: Plan, findings: Findings, gross_alone: Grams?) -> Item {
  // Only a box of this one parcel gives it a measured weight, and that replaces any guess.
  claim result.net_alone == item.net_alone
    or (findings.overweight is not none and plan.items.size <= 1 or gross_alone is not none)
  claim if gross_alone is some(gross) and findings.overweight is none {
    result.net_alone == max(gross - plan.rate.carton_grams, 1) and not is_guess(result)
  }

  // An overweight box gives each of several parcels a guess, or one parcel its true weight.
  had_right_parcels = findings.missing.is_empty() and findings.strays.is_empty()
  if had_right_parcels and findings.overweight is some(gross) {
    if plan.items.size > 1 { return Item { ..item, grams: share_of(gross, item, plan) } }
    net = net_of(gross, plan)
    return Item { ..item, grams: net, net_alone: net }
  }

  // A listed weight that's still in use stays, whatever the parcel weighed alone.
  net_alone = gross_alone.map(gross => net_of(gross, plan)) else item.net_alone
  if item.grams == item.parcel.grams { return Item { ..item, net_alone } }

  // Any other gives way to its latest weight alone, if it has one.
  Item { ..item, grams: net_alone else item.grams, net_alone }
}

// A carton may be lighter than the tariff allows for, by more than its parcel weighs.
fn net_of(gross: Grams, plan: Plan) -> Grams { max(gross - plan.rate.carton_grams, 1) }

// Shares an overweight box's excess among its parcels, so that they no longer fit in one box. Those
// that have been weighed alone take none of it, unless they all have.
fn share_of(gross: Grams, item: Item, plan: Plan) -> Grams {
  unweighed = plan.items.sum(other => if other.net_alone is none { other.grams } else { 0 })
  (own, total) = (before_sharing(item), plan.items.sum(other => before_sharing(other)))
  excess = gross - plan.rate.carton_grams - total
  if excess <= 0 or item.net_alone is not none and unweighed > 0 { return own }

  share = own + (own * excess).ceil_div(if unweighed > 0 { unweighed } else { total })
  max(own, cap_guess(share, plan.rate))  // The cap never lowers a weight that was measured.
}

fn before_sharing(item: Item) -> Grams { item.net_alone else item.grams }
