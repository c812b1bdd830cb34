// Turns the shelf into orders, and adds up their charges. An order is the boxes that were quoted to
// a customer together.
import time { Date }
import ./box { Box, BoxId, OrderNumber, owed_cents }
import ./ledger { Ledger }
import ./parcel { Name, Parcel, ParcelId }
import ./plan { Item, Plan, estimated_cents }
import ./regroup
import ./requests { Requests, is_on_hold }
import ./tariff { Mode, Tariff, Usd }

// A box that's yet to be entered in the ledger.
pub data Draft { order: OrderNumber, plan: Plan, is_regrouped: Bool = false }

// A parcel that isn't boxed, and that a person has to look into.
pub data Escalated { item: Item, reason: Reason }

pub type Reason =
  | too_heavy
  | too_heavy_by(Mode)  // Its owner chose this way, and the other could take it.
  | keeps_failing
  | came_back(BoxId)  // It may have been returned or never loaded, or the shelf may be wrong.

// A parcel that's on the shelf, though the warehouse last had it in a box that hasn't left.
pub data Unchecked { parcel: Parcel, box: BoxId }

// A parcel that stays on the shelf for a hold or a stop. Nobody has to look into it.
pub data Paused { parcel: Parcel, pause: Pause }
pub type Pause = on_hold(until: Date) | stopped

pub data Proposal {
  drafts: List<Draft>,
  not_due: List<Item>,
  escalated: List<Escalated>,
  paused: List<Paused>,
  unchecked: List<Unchecked>,
}

pub spec fn is_in_open_box(parcel: ParcelId, book: Ledger) -> Bool {
  book.box_of(parcel) is some(box) and not box.has_left() and not box.is_unpacked()
}

pub spec fn was_just_missed(parcel: ParcelId, book: Ledger, now: Moment) -> Bool {
  book.box_of(parcel) is some(box)
    and box.stage is :unpacked(findings)
    and findings.missing.has(parcel)
    and now - findings.at < 24h
}

spec fn was_taken_out(parcel: ParcelId, book: Ledger) -> Bool {
  book.box_of(parcel) is some(box) and box.stopped.has(parcel)
}

pub spec fn is_drafted(parcel: ParcelId, drafts: [Draft]) -> Bool {
  any draft in drafts {
    any item in draft.plan.items { item.parcel.id == parcel }
  }
}

pub spec fn is_escalated(parcel: ParcelId, escalated: [Escalated]) -> Bool {
  any one in escalated { one.item.parcel.id == parcel }
}

// Says whether the reason that's given for escalating a parcel is true.
spec fn is_fair(escalated: Escalated, book: Ledger, tariff: Tariff, wanted: Requests) -> Bool {
  match escalated.reason {
    :too_heavy => plan.is_too_heavy(escalated.item, tariff)
    :too_heavy_by(mode) => plan.is_too_heavy_by(mode, escalated.item, tariff, wanted)
      and not plan.is_too_heavy(escalated.item, tariff)
    :keeps_failing => (escalated.item.failures?.setbacks else 0) >= 10
    :came_back(id) =>
      book.box_of(escalated.item.parcel.id) is some(box) and box.id == id and box.has_left()
  }
}

// A parcel goes in a box if it has never had one, or if its last was unpacked and may be retried.
spec fn may_box(item: Item, book: Ledger, now: Moment) -> Bool {
  if book.box_of(item.parcel.id) is some(box) {
    box.stage is :unpacked(findings) and regroup.may_retry(item, box.plan, findings, now)
  } else {
    true
  }
}

// Says whether a parcel is as the shelf lists it, though it may also have a mark from earlier.
spec fn is_listed(parcel: Parcel, shelf: [Parcel]) -> Bool {
  any listed in shelf {
    parcel == listed or parcel == Parcel { ..listed, sea_only: true }
  }
}

// A new order's box takes today's rate. A regrouped one takes today's limits and its order's
// prices.
spec fn has_right_rate(draft: Draft, book: Ledger, tariff: Tariff) -> Bool {
  (rate, today) = (draft.plan.rate, tariff.rate(draft.plan.mode))
  if draft.is_regrouped and book.prices_of(draft.order, draft.plan.mode) is some(kept) {
    rate.per_box == kept.per_box
      and rate.per_kg == kept.per_kg
      and rate.cm3_per_kg == kept.cm3_per_kg
      and rate.max_grams == today.max_grams
      and rate.carton_grams == today.carton_grams
      and rate.carton_cm3 == today.carton_cm3
  } else {
    rate == today
  }
}

pub fn propose(
  book: Ledger,
  shelf: [Parcel],
  tariff: Tariff,
  wanted: Requests,
  now: Moment,
) -> Proposal {
  // No parcel is forgotten. One that's due is boxed, or is escalated to a person.
  claim every parcel in shelf {
    is_drafted(parcel.id, result.drafts)
      or is_escalated(parcel.id, result.escalated)
      or is_in_open_box(parcel.id, book)
      or was_just_missed(parcel.id, book, now)
      or wanted.stops.has(parcel.id) and result.paused.has(Paused { parcel, pause: :stopped })
      or not plan.is_due(parcel, tariff, wanted, now)
  }

  claim every one in result.escalated { is_fair(one, book, tariff, wanted) }

  // No parcel is escalated as too heavy on a guess.
  claim every one in result.escalated {
    one.reason is not :too_heavy | :too_heavy_by(_) or not plan.is_guess(one.item)
  }

  // Regrouping ends, and no parcel that's in a box, or has left in one, is given another.
  claim every draft in result.drafts {
    every item in draft.plan.items { may_box(item, book, now) }
  }

  // A box is planned from its parcels' true addresses and marks.
  claim every draft in result.drafts {
    every item in draft.plan.items { is_listed(item.parcel, shelf) }
  }

  claim every draft in result.drafts { has_right_rate(draft, book, tariff) }

  // A new order never takes an earlier one's number, and so its prices.
  claim every draft in result.drafts { draft.is_regrouped == (draft.order <= book.last_order()) }

  // A stopped parcel goes in no box, and a customer who's on hold gets no new order.
  claim every draft in result.drafts {
    every item in draft.plan.items { not wanted.stops.has(item.parcel.id) }
  }

  claim every draft in result.drafts {
    every item in draft.plan.items {
      draft.is_regrouped or not is_on_hold(item.parcel.owner, wanted, now)
    }
  }

  // Nor does a parcel that a stop took out of its order go back into it.
  claim every draft in result.drafts {
    every item in draft.plan.items {
      not (draft.is_regrouped and was_taken_out(item.parcel.id, book))
    }
  }

  // Every box goes the way that its owner chose, unless it's for her marked parcels.
  claim every draft in result.drafts { plan.goes_as_chosen(draft.plan, wanted) }

  // So a customer who has chosen sea never gets an air box, whether it's new or regrouped.
  claim every draft in result.drafts {
    not (draft.plan.mode is :air and wanted.choices.get(draft.plan.owner) is some(:sea))
  }

  Loose { fresh, returned, too_soon, escalated, stopped, unchecked } =
    sort_shelf(book, shelf, tariff, wanted, now)
  grouping = plan.pack_due(fresh, tariff, wanted, now)
  waiting = grouping.not_due + too_soon
  var proposal = Proposal {
    drafts: number_orders(grouping.plans, after: book.last_order()),
    not_due: waiting.filter(item => wanted.hold_on(item.parcel.owner, now) is none),
    escalated: escalated + escalate_heavy(grouping.too_heavy, tariff, wanted),
    paused: waiting.filter_map(item => on_hold(item.parcel, wanted, now)) + stopped,
    unchecked,
  }

  prove every item in fresh {
    is_drafted(item.parcel.id, proposal.drafts)
      or is_escalated(item.parcel.id, proposal.escalated)
      or not plan.is_due(item.parcel, tariff, wanted, now)
  }

  spec first = proposal
  for order, items in returned {
    invariant every draft in proposal.drafts { has_right_rate(draft, book, tariff) }
    invariant every draft in first.drafts { proposal.drafts.has(draft) }
    invariant every one in first.escalated { proposal.escalated.has(one) }
    invariant every number, done in returned {
      _rest.has(number) or every item in done {
        is_drafted(item.parcel.id, proposal.drafts)
          or is_escalated(item.parcel.id, proposal.escalated)
      }
    }

    regrouped = plan.pack(items, tariff_for(order, book, tariff), wanted)
    proposal.drafts.extend(regrouped.plans.map(plan => Draft { order, plan, is_regrouped: true }))
    proposal.escalated.extend(escalate_heavy(regrouped.too_heavy, tariff, wanted))
  }

  proposal
}

fn on_hold(parcel: Parcel, wanted: Requests, now: Moment) -> Paused? {
  Paused { parcel, pause: :on_hold(try wanted.hold_on(parcel.owner, now)) }
}

// Today's limits, with the order's own prices.
fn tariff_for(order: OrderNumber, book: Ledger, today: Tariff) -> Tariff {
  Tariff {
    ..today,
    air: today.air.with_prices(book.prices_of(order, :air) else today.air.prices()),
    sea: today.sea.with_prices(book.prices_of(order, :sea) else today.sea.prices()),
  }
}

fn escalate_heavy(items: [Item], tariff: Tariff, wanted: Requests) -> List<Escalated> {
  claim every item in items {
    result.has(Escalated { item, reason: why_heavy(item, tariff, wanted) })
  }

  items.map(item => Escalated { item, reason: why_heavy(item, tariff, wanted) })
}

fn why_heavy(item: Item, tariff: Tariff, wanted: Requests) -> Reason {
  chosen = wanted.choices.get(item.parcel.owner) else return :too_heavy
  if item.can_ship(tariff) { :too_heavy_by(chosen) } else { :too_heavy }
}

// The parcels on the shelf, by what the ledger knows of them.
data Loose {
  fresh: List<Item> = [],
  returned: Map<OrderNumber, List<Item>> = Map(),
  too_soon: List<Item> = [],
  escalated: List<Escalated> = [],
  stopped: List<Paused> = [],
  unchecked: List<Unchecked> = [],
}

spec fn is_sorted_into(loose: Loose, parcel: Parcel, book: Ledger, now: Moment) -> Bool {
  is_in_open_box(parcel.id, book)
    or loose.stopped.has(Paused { parcel, pause: :stopped })
    or was_just_missed(parcel.id, book, now)
    or is_escalated(parcel.id, loose.escalated)
    or (any item in loose.fresh {
      item.parcel.id == parcel.id
        and item.parcel.owner == parcel.owner
        and item.parcel.received_at == parcel.received_at
    })
    or any _, items in loose.returned {
      any item in items { item.parcel.id == parcel.id }
    }
}

fn sort_shelf(
  book: Ledger,
  shelf: [Parcel],
  tariff: Tariff,
  wanted: Requests,
  now: Moment,
) -> Loose {
  claim every parcel in shelf { is_sorted_into(result, parcel, book, now) }
  claim every one in result.escalated { is_fair(one, book, tariff, wanted) }

  claim every item in result.fresh { may_box(item, book, now) }
  claim every _, items in result.returned {
    every item in items { may_box(item, book, now) }
  }

  claim every item in result.fresh { is_listed(item.parcel, shelf) }
  claim every _, items in result.returned {
    every item in items { is_listed(item.parcel, shelf) }
  }

  claim every one in result.escalated { one.reason is :keeps_failing | :came_back(_) }
  claim every item in result.fresh { plan.is_judged_fairly(item, tariff, wanted) }
  claim every _, items in result.returned {
    every item in items { plan.is_judged_fairly(item, tariff, wanted) }
  }

  claim every order, _ in result.returned { order <= book.last_order() }

  claim every paused in result.stopped { wanted.stops.has(paused.parcel.id) }
  claim every item in result.fresh { not wanted.stops.has(item.parcel.id) }
  claim every _, items in result.returned {
    every item in items {
      not wanted.stops.has(item.parcel.id) and not was_taken_out(item.parcel.id, book)
    }
  }

  var loose = Loose {}
  for at, listed in shelf {
    invariant every done in shelf[..at] { is_sorted_into(loose, done, book, now) }

    if wanted.stops.has(listed.id) {
      loose.stopped.push(Paused { parcel: listed, pause: :stopped })

      // If the ledger has it in a box, the shop has to hear of that too.
      if not book.is_boxed(listed.id) { continue }
    }

    parcel = book.with_mark(listed)
    box = book.box_of(parcel.id) else {
      loose.fresh.push(Item(parcel))
      continue
    }

    match box.stage {
      :ordering => {}  // A boxed parcel is still listed until the warehouse has its order.
      :unpacked(findings) => match regroup.fate(parcel, box.plan, findings, now, box.gross_alone) {
        :same_order(item) if not box.stopped.has(parcel.id) =>
          loose.returned.get_or_insert(box.order, []).push(item.within_limit(tariff, wanted))
        :same_order(item) | :new_order(item) => loose.fresh.push(item.within_limit(tariff, wanted))
        :too_soon(item) => loose.too_soon.push(item)
        :keeps_failing(item) => loose.escalated.push(Escalated { item, reason: :keeps_failing })
      }
      _ if box.has_left() =>
        loose.escalated.push(Escalated { item: Item(parcel), reason: :came_back(box.id) })
      else => loose.unchecked.push(Unchecked { parcel, box: box.id })
    }
  }

  loose
}

// Gives each customer one new order for each island.
fn number_orders(plans: [Plan], after: OrderNumber) -> List<Draft> {
  claim every draft in result { plans.has(draft.plan) }
  claim every draft in result { not draft.is_regrouped and draft.order > after }
  claim every plan in plans {
    any draft in result { draft.plan == plan }
  }

  var numbers = Map<(Text, Text), OrderNumber>(), drafts = List<Draft>()
  for plan in plans.sorted_by(plan => (plan.owner[..], plan.island[..])) {
    next = after + numbers.size + 1
    drafts.push(Draft { order: numbers.get_or_insert((plan.owner, plan.island), next), plan })
  }

  drafts
}

pub data Order {
  number: OrderNumber,
  owner: Name,
  island: Name,
  boxes: List<Box> = [],
  left_out: List<ParcelId> = [],  // These were in a box that was unpacked, and are in none now.
}

// Lists the orders, oldest first.
pub fn all_in(book: Ledger) -> List<Order> {
  // An order has just the boxes with its number, each of them once, and no box is left out.
  claim every order in result {
    order.boxes == book.boxes.values().filter(box => box.order == order.number)
  }

  claim every box in book.boxes.values() {
    any order in result { order.number == box.order }
  }

  claim every i in 0..result.size {
    every j in 0..i { result[i].number != result[j].number }
  }

  var found = Map<OrderNumber, Order>()
  spec boxes = book.boxes.values()
  spec var seen = 0
  for _, box in book.boxes {
    invariant 0 <= seen <= boxes.size and _rest.entry_list() == book.boxes.entry_list()[seen..]
    invariant every number, listed in found {
      listed.number == number and listed.boxes == boxes[..seen].filter(done => done.order == number)
    }

    invariant every done in boxes[..seen] { found.has(done.order) }

    prove box == boxes[seen]
    spec seen += 1
    empty = Order { number: box.order, owner: box.plan.owner, island: box.plan.island }
    edit order = found.get_or_insert(box.order, empty)
    order.boxes.push(box)
    if box.is_unpacked() {
      order.left_out.extend(box.plan.parcel_ids().filter(id => book.box_of(id)?.id == box.id))
    }
  }

  found.values()
}

// What the customer was to pay, before anything had been packed.
pub fn Order.quote(self) -> Usd {
  claim result.units == @boxes.sum(box => quoted_cents(box))

  var quote: Usd = 0
  for box in @boxes {
    if not box.is_regrouped { quote += box.plan.estimate().amount }
  }

  quote
}

spec fn quoted_cents(box: Box) -> Int {
  if box.is_regrouped { 0 } else { estimated_cents(box.plan) }
}

pub fn Order.total(self) -> Usd {
  claim result.units == @boxes.sum(box => owed_cents(box))

  var total: Usd = 0
  for box in @boxes {
    if box.charge() is some(charge) { total += charge.amount }
  }

  total
}
