// Every box that has been ordered, which of them each parcel is in, the sea marks seen in them, and
// the prices that each order was quoted under.
import json { Json }
import ./box { Box, BoxId, OrderNumber, usable_label }
import ./parcel { Parcel, ParcelId, Sighting }
import ./plan { Plan }
import ./tariff { Mode, PriceList, Prices }

pub type Ledger {
  pub readonly boxes: Map<BoxId, Box> = Map(),
  latest_box: Map<ParcelId, BoxId> = Map(),
  pub readonly marked: Set<ParcelId> = Set(),
  pub readonly unreported: Set<OrderNumber> = Set(),  // Each has a box that closed since a report.
  pub readonly quoted: Map<OrderNumber, PriceList> = Map(),  // Early releases didn't keep these.
  // Since a report, each has left when it shouldn't have.
  pub readonly mishaps: Set<BoxId> = Set(),
}
  claim every id, box in @boxes { box.id == id }

  // The parcels of a box that hasn't been unpacked all point to that box, and so to no other.
  claim every id, box in @boxes {
    box.is_unpacked() or every item in box.plan.items { @latest_box.get(item.parcel.id) == id }
  }

  // A parcel only points to a box that it was planned for.
  // allow(slow-guard): the inner loop is over one box's parcels.
  claim every parcel, id in @latest_box {
    @boxes.get(id) is some(box) and any item in box.plan.items { item.parcel.id == parcel }
  }

  // A box that hasn't been unpacked knows of every mark on its parcels, wherever that was seen.
  claim every _, box in @boxes {
    box.is_unpacked() or every item in box.plan.items {
      box.marked.has(item.parcel.id) or not @marked.has(item.parcel.id)
    }
  }

  claim every method {
    every id in old @marked { @marked.has(id) }
  }

  // Every box has the prices that its order was quoted under, and those never change.
  claim every _, box in @boxes { is_priced_as_quoted(box.plan, @quoted.get(box.order)) }
  claim every method {
    every order, list in old @quoted { @quoted.get(order) == list }
  }

  // No box is dropped, or goes back to a label that it gave up.
  claim every method {
    every id, box in old @boxes {
      @boxes.get(id) is some(later) and later.is_later_form_of(box)
    }
  }

pub Ledger is Json { is_saved = true }

pub spec fn adds_no_box(later: Ledger, earlier: Ledger) -> Bool {
  every id, _ in later.boxes { earlier.boxes.has(id) }
}

pub fn is_priced_as_quoted(plan: Plan, quoted: PriceList?) -> Bool {
  list = quoted else return true
  prices = if plan.mode is :air { list.air } else { list.sea }
  plan.rate.per_box == prices.per_box
    and plan.rate.per_kg == prices.per_kg
    and plan.rate.cm3_per_kg == prices.cm3_per_kg
}

pub proof fn no_parcel_is_in_two_boxes(ledger: Ledger, one: BoxId, other: BoxId, parcel: ParcelId) {
  claim if ledger.boxes.get(one) is some(a) and ledger.boxes.get(other) is some(b) {
    one == other or not (a.holds(parcel) and b.holds(parcel))
  }
}

pub proof fn no_marked_parcel_has_an_air_label(ledger: Ledger, parcel: ParcelId) {
  require ledger.marked.has(parcel)
  claim every _, box in ledger.boxes {
    not (box.holds(parcel) and box.plan.mode is :air and usable_label(box) is not none)
  }
}

pub fn Ledger.new() -> Ledger { Ledger {} }

pub fn Ledger.last_order(self) -> OrderNumber {
  claim every _, box in @boxes { box.order <= result }
  claim every order, _ in @quoted { order <= result }

  (@boxes.map((_, box) => box.order) + @quoted.keys()).max() else 0
}

pub fn Ledger.note_quotes(edit self, new_orders: [OrderNumber], list: PriceList) {
  proved require every order in new_orders { order > @last_order() }
  claim every order: OrderNumber {
    @quoted.get(order) == if new_orders.has(order) { some(list) } else { (old @quoted).get(order) }
  }

  for order in new_orders { @quoted[order] = list }
}

// An order with no price list goes by its first box that travels this way, if it has one.
pub fn Ledger.prices_of(self, order: OrderNumber, mode: Mode) -> Prices? {
  claim if @quoted.get(order) is some(list) { result == list.prices(mode) }

  if @quoted.get(order) is some(list) { return list.prices(mode) }
  for _, box in @boxes {
    if box.order == order and box.plan.mode == mode { return box.plan.rate.prices() }
  }

  none
}

// The box that the parcel was last assigned to, which may have been unpacked since.
pub fn Ledger.box_of(self, parcel: Str) -> read Box? { @boxes.get(try @latest_box.get(parcel)) }

pub fn Ledger.is_boxed(self, parcel: Str) -> Bool {
  @box_of(parcel) is some(box) and not box.is_unpacked()
}

// The box that the parcel has left in, if it has.
pub fn Ledger.left_in(self, parcel: Str) -> BoxId? {
  box = try @box_of(parcel)
  if box.has_left() { box.id } else { none }
}

pub fn Ledger.add(edit self, take box: Box) {
  proved require is_priced_as_quoted(box.plan, @quoted.get(box.order))
  claim not (old @boxes).has((old box).id)
  claim every id, _ in @boxes { (old @boxes).has(id) or id == (old box).id }
  claim @boxes.get((old box).id) is some(added) and added.plan == (old box).plan
  claim every item in (old box).plan.items {
    @marked.has(item.parcel.id) or not item.parcel.sea_only
  }

  for item in box.plan.items {
    invariant every id, earlier in old @boxes {
      @boxes.get(id) is some(later) and later.is_later_form_of(earlier)
    }

    if item.parcel.sea_only { @mark(item.parcel.id) }
  }

  if @boxes.has(box.id) { panic("two boxes have the same id") }
  if box.plan.items.any(item => @is_boxed(item.parcel.id)) { panic("a parcel is already boxed") }

  box.note_marks(@marked)
  for at, item in box.plan.items {
    invariant every done in box.plan.items[..at] { @latest_box.get(done.parcel.id) == box.id }

    @latest_box[item.parcel.id] = box.id
  }

  @boxes[box.id] = box
}

// Records a box's progress.
pub fn Ledger.update(edit self, take box: Box) {
  claim every id in (old box).marked { @marked.has(id) }
  claim adds_no_box(self, old self)

  edit recorded = @boxes.get(box.id) else panic("the box isn't in the ledger")

  // The box may have been copied before another one showed a mark on one of its parcels.
  box.note_marks(@marked)
  if recorded.is_unpacked() or not box.is_later_form_of(recorded) {
    panic("a box can't be refilled or go back")
  }

  if box.is_closed() { @unreported.add(box.order) }
  if box.stage is :escaped(_) | :unlabeled { @mishaps.add(box.id) }
  marks = copy box.marked
  recorded = box
  for id in marks { @mark(id) }
}

pub fn Ledger.note_reported(edit self) {
  @unreported = Set()
  @mishaps = Set()
}

// Remembers for good that a parcel is marked for sea freight, and tells its box.
pub fn Ledger.mark(edit self, parcel: ParcelId) {
  claim @marked.has(parcel) and adds_no_box(self, old self)

  @marked.add(parcel)
  id = @latest_box.get(parcel) else return
  if edit @boxes.get(id) is some(box) { box.note_mark(parcel) }
}

// Says whether the ledger knows the mark and the address that the shelf shows on a boxed parcel.
pub spec fn knows_listing(book: Ledger, parcel: Sighting) -> Bool {
  box = book.box_of(parcel.id) else return true
  box.is_unpacked()
    or (book.marked.has(parcel.id) or not parcel.sea_only)
      and (box.is_closed()
        or (parcel.owner is none or parcel.owner == box.plan.owner)
          and (parcel.island is none or parcel.island == box.plan.island)
        or not box.readdressed.is_empty())
}

// A boxed parcel is still listed until the warehouse has its order, and may change meanwhile.
pub fn Ledger.note_listing(edit self, parcel: Sighting) {
  claim knows_listing(self, parcel) and adds_no_box(self, old self)
  claim every other: Sighting {
    knows_listing(self, other) or not knows_listing(old self, other)
  }

  if parcel.sea_only and @is_boxed(parcel.id) { @mark(parcel.id) }
  id = @latest_box.get(parcel.id) else return
  if edit @boxes.get(id) is some(box) and not box.is_closed() { box.note_address(parcel) }
}

// Says whether every open box that holds the parcel has been given up for a stop.
pub spec fn knows_stop(book: Ledger, parcel: ParcelId) -> Bool {
  every _, box in book.boxes {
    box.is_closed()
      or not box.stopped.is_empty()
      or every item in box.plan.items { item.parcel.id != parcel }
  }
}

// Tells the parcel's box that it has been stopped. Returns the box's id, if that's news to it.
pub fn Ledger.note_stop(edit self, parcel: ParcelId) -> BoxId? {
  claim knows_stop(self, parcel)
  claim every other: ParcelId { knows_stop(self, other) or not knows_stop(old self, other) }

  id = try @latest_box.get(parcel)
  edit box = try @boxes.get(id)
  if box.stopped.has(parcel) { return none }
  box.note_stop(parcel)
  id
}

// The parcel as it's listed, along with any mark that the shelf has forgotten.
pub fn Ledger.with_mark(self, parcel: Parcel) -> Parcel {
  Parcel { ..parcel, sea_only: parcel.sea_only or @marked.has(parcel.id) }
}
