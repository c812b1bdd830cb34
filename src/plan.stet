// Decides which parcels are due, and which of them share a box.
import json { Json }
import ./parcel { Grams, Name, Parcel, ParcelId, Sighting }
import ./requests { Requests, is_on_hold }
import ./tariff { Charge, Mode, Rate, Tariff, cents_for }

// A parcel, and the weight to plan with. That's its listed weight, its weight alone or a guess, as
// `regroup.revise` decides. A box's weights are gross, with the carton, and a parcel's are net.
pub data Item {
  parcel: Parcel,
  grams: Grams,
  failures: Failures? = none,
  net_alone: Grams? = none,  // What it weighed in a box of its own.
}

pub Item is Json { net_alone as "weighed" }

// What's known of a parcel's earlier boxes, which were all unpacked.
pub data Failures {
  setbacks: Size,       // How many of them had no fewer parcels than the one before.
  last_box_size: Size,  // How many parcels the latest had.
}

pub fn Item.new(parcel: Parcel) -> Item { Item { parcel, grams: parcel.grams } }

pub spec fn is_guess(item: Item) -> Bool {
  item.grams != item.parcel.grams and item.net_alone != item.grams
}

fn Item.without_guess(self) -> Item {
  if @grams == @parcel.grams { return self }
  Item { ..self, grams: @net_alone else @parcel.grams }
}

// A guess is never more than fills one box. That's enough to have its parcel tried alone, and so
// weighed, where any more would turn it away on a guess.
pub fn cap_guess(grams: Int, rate: Rate) -> Int { min(grams, rate.max_contents()) }

// What's meant to go in one box. It keeps its rate, so a new tariff doesn't change a quote.
pub type Plan {
  pub readonly owner: Name,
  pub readonly island: Name,
  pub readonly mode: Mode,
  pub readonly rate: Rate,
  pub readonly items: List<Item>,
}
  claim every item in @items {
    item.parcel.owner == @owner and item.parcel.island == @island
  }
  claim every item in @items { not (item.parcel.sea_only and @mode is :air) }
  claim @items.sum(item => item.grams) + @rate.carton_grams <= @rate.max_grams

pub Plan is Json

pub fn Plan.parcel_ids(self) -> List<ParcelId> { @items.map(item => item.parcel.id) }
pub fn Plan.grams(self) -> Size { @items.sum(item => item.grams) + @rate.carton_grams }
fn Plan.cm3(self) -> Size { @items.sum(item => item.parcel.cm.cm3()) }

// An owner or an island that couldn't be read doesn't count against the plan.
pub fn Plan.has_address_of(self, parcel: Sighting) -> Bool {
  (parcel.owner is none or parcel.owner == @owner)
    and (parcel.island is none or parcel.island == @island)
}

pub spec fn estimated_cents(plan: Plan) -> Int {
  grams = plan.items.sum(item => item.grams) + plan.rate.carton_grams
  cents_for(plan.rate, grams, plan.items.sum(item => item.parcel.cm.cm3()))
}

// The charge to expect, before the warehouse has measured the box.
pub fn Plan.estimate(self) -> Charge {
  claim result.amount.units == estimated_cents(self)

  @rate.charge(@grams(), @cm3())
}

// A parcel goes the way that was chosen, though no choice makes a marked one fly. With no choice,
// it flies if it can. Returns none if it's too heavy.
fn mode_for(item: Item, tariff: Tariff, choice: Mode?) -> Mode? {
  if choice is some(mode) and not item.parcel.sea_only {
    return if item.grams <= tariff.rate(mode).max_contents() { mode } else { none }
  }

  if not item.parcel.sea_only and item.grams <= tariff.air.max_contents() { return :air }
  if item.grams <= tariff.sea.max_contents() { :sea } else { none }
}

// Says whether the item could go one way or the other, if its owner didn't mind which.
pub fn Item.can_ship(self, tariff: Tariff) -> Bool { mode_for(self, tariff, none) is not none }

// A guess never decides which way a parcel goes, or whether it can. That way's limit may be lower
// than the one that the guess was made under, so it's capped again.
pub fn Item.within_limit(take self, tariff: Tariff, wanted: Requests) -> Item {
  claim result == Item { ..old self, grams: result.grams }
  claim is_judged_fairly(result, tariff, wanted)

  known = @without_guess()
  mode = mode_for(known, tariff, wanted.choices.get(@parcel.owner)) else return known
  Item { ..self, grams: cap_guess(@grams, tariff.rate(mode)) }
}

// Parcels can only share a box if they have the same route.
data Route { owner: Name, island: Name, mode: Mode }

fn route_for(item: Item, tariff: Tariff, wanted: Requests) -> Route? {
  mode = try mode_for(item, tariff, wanted.choices.get(item.parcel.owner))
  Route { owner: item.parcel.owner, island: item.parcel.island, mode }
}

// Returns a box of the item's own, however bulky it is, or none if it's too heavy to ship.
fn box_for(item: Item, tariff: Tariff, wanted: Requests) -> Plan? {
  Route { owner, island, mode } = try route_for(item, tariff, wanted)
  Plan { owner, island, mode, rate: tariff.rate(mode), items: [item] }
}

// Moves the other box's parcels into this one, if they're going the same way and there's room.
fn Plan.absorb(edit self, other: Plan) -> Bool {
  claim if result { @items == old @items + other.items } else { self == old self }

  if other.owner != @owner or other.island != @island or other.mode != @mode { return false }
  if @grams() + other.items.sum(item => item.grams) > @rate.max_grams { return false }
  if @cm3() + other.cm3() > @rate.carton_cm3 { return false }
  @items.extend(other.items)
  true
}

// Every parcel that was considered is in just one of these.
pub data Grouping { plans: List<Plan> = [], not_due: List<Item> = [], too_heavy: List<Item> = [] }

pub spec fn is_planned(item: Item, plans: [Plan]) -> Bool {
  any plan in plans { plan.items.has(item) }
}

pub spec fn is_too_heavy(item: Item, tariff: Tariff) -> Bool {
  item.grams + tariff.sea.carton_grams > tariff.sea.max_grams
    and (item.parcel.sea_only or item.grams + tariff.air.carton_grams > tariff.air.max_grams)
}

// Says whether the item's owner has chosen this way, which applies to it and can't take it.
pub spec fn is_too_heavy_by(mode: Mode, item: Item, tariff: Tariff, wanted: Requests) -> Bool {
  wanted.choices.get(item.parcel.owner) == mode
    and not item.parcel.sea_only
    and item.grams + tariff.rate(mode).carton_grams > tariff.rate(mode).max_grams
}

pub spec fn has_no_way(item: Item, tariff: Tariff, wanted: Requests) -> Bool {
  is_too_heavy(item, tariff)
    or is_too_heavy_by(:air, item, tariff, wanted)
    or is_too_heavy_by(:sea, item, tariff, wanted)
}

pub spec fn is_judged_fairly(item: Item, tariff: Tariff, wanted: Requests) -> Bool {
  not (is_guess(item) and has_no_way(item, tariff, wanted))
}

// Only a mark overrides a choice.
pub spec fn goes_as_chosen(plan: Plan, wanted: Requests) -> Bool {
  chosen = wanted.choices.get(plan.owner) else return true
  plan.mode == chosen or plan.mode is :sea and every item in plan.items { item.parcel.sea_only }
}

pub spec fn is_due(parcel: Parcel, tariff: Tariff, wanted: Requests, now: Moment) -> Bool {
  now - parcel.received_at >= 24h * Int(tariff.hold_days)
      and not is_on_hold(parcel.owner, wanted, now)
    or wanted.wishes.get(parcel.owner) is some(:rush(asked_at)) and parcel.received_at <= asked_at
}

// Says whether a parcel is to wait no longer, and so takes the others on its route along.
fn has_waited(parcel: Parcel, tariff: Tariff, wanted: Requests, now: Moment) -> Bool {
  if wanted.hold_on(parcel.owner, now) is not none { return false }
  wanted.is_rushed(parcel) or now - parcel.received_at >= 24h * Int(tariff.hold_days)
}

// Boxes all of the items, heaviest first, each in the first box that has room for it.
pub fn pack(items: [Item], tariff: Tariff, wanted: Requests) -> Grouping {
  claim every item in items { is_planned(item, result.plans) or result.too_heavy.has(item) }
  claim every item in result.too_heavy { items.has(item) and has_no_way(item, tariff, wanted) }
  claim every plan in result.plans { plan.rate == tariff.rate(plan.mode) }
  claim every plan in result.plans { goes_as_chosen(plan, wanted) }

  claim every plan in result.plans {
    every item in plan.items { items.has(item) }
  }

  claim every plan in result.plans {
    every item in plan.items { not has_no_way(item, tariff, wanted) }
  }

  var grouping = Grouping {}
  heaviest_first = items.sorted_by(item => (-item.grams, item.parcel.id[..]))
  for at, item in heaviest_first {
    invariant every done in heaviest_first[..at] {
      is_planned(done, grouping.plans) or grouping.too_heavy.has(done)
    }

    if box_for(item, tariff, wanted) is some(alone) {
      place(edit grouping.plans, alone)
    } else {
      grouping.too_heavy.push(item)
    }
  }

  grouping
}

fn place(edit plans: List<Plan>, take alone: Plan) {
  claim every item in (old alone).items { is_planned(item, plans) }
  claim every item: Item { is_planned(item, plans) or not is_planned(item, old plans) }

  claim every plan in plans {
    every item in plan.items { is_planned(item, old plans) or (old alone).items.has(item) }
  }

  claim every plan in plans {
    plan.mode == (old alone).mode and plan.rate == (old alone).rate
      or any earlier in old plans { plan.mode == earlier.mode and plan.rate == earlier.rate }
  }

  claim every wanted: Requests {
    if goes_as_chosen(old alone, wanted)
        and (every plan in old plans { goes_as_chosen(plan, wanted) }) {
      every plan in plans { goes_as_chosen(plan, wanted) }
    }
  }

  for edit plan in plans {
    if plan.absorb(alone) { return }
  }

  plans.push(alone)
}

// Boxes the parcels of each route on which one has waited long enough.
pub fn pack_due(items: [Item], tariff: Tariff, wanted: Requests, now: Moment) -> Grouping {
  claim every item in items {
    is_planned(item, result.plans)
      or result.too_heavy.has(item)
      or result.not_due.has(item) and not is_due(item.parcel, tariff, wanted, now)
  }

  claim every item in result.too_heavy { items.has(item) and has_no_way(item, tariff, wanted) }
  claim every plan in result.plans { plan.rate == tariff.rate(plan.mode) }
  claim every plan in result.plans { goes_as_chosen(plan, wanted) }

  claim every plan in result.plans {
    every item in plan.items { items.has(item) }
  }

  claim every plan in result.plans {
    every item in plan.items { not is_on_hold(item.parcel.owner, wanted, now) }
  }

  overdue = items.filter(item => has_waited(item.parcel, tariff, wanted, now))
  due_routes = Set.of(overdue.filter_map(item => route_for(item, tariff, wanted)))

  var due = List<Item>(), not_due = List<Item>()
  for at, item in items {
    invariant every done in items[..at] {
      due.has(done) or not_due.has(done) and not is_due(done.parcel, tariff, wanted, now)
    }

    invariant every done in due { items.has(done) }
    invariant every done in due {
      has_no_way(done, tariff, wanted) or not is_on_hold(done.parcel.owner, wanted, now)
    }

    // A parcel with no route goes to `pack`, so that the shop hears of it at once.
    if route_for(item, tariff, wanted) is some(route) and not due_routes.has(route) {
      not_due.push(item)
    } else {
      due.push(item)
    }
  }

  Grouping { ..pack(due, tariff, wanted), not_due }
}
