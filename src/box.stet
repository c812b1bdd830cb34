// A box's progress, from its repacking order to its departure. Nothing here calls a server.
import json { Json }
import ./parcel { Grams, ParcelId, Sighting }
import ./plan { Plan, estimated_cents }
import ./repack { Findings, Packed, Repack }
import ./stage { Label, Purchase, Stage, leads_to }
import ./tariff { Charge, cents_for }

pub type BoxId = Text
pub type OrderNumber = Size

pub type Box {
  pub readonly id: BoxId,
  pub readonly order: OrderNumber,
  pub readonly is_regrouped: Bool,  // It wasn't in the order's quote, but replaces a box that was.
  pub readonly plan: Plan,
  pub readonly stage: Stage = :ordering,
  pub readonly voided: List<Text> = [],  // The references of its earlier labels.
  pub readonly marked: List<ParcelId> = [],  // The parcels in it that were ever seen marked.
  pub readonly readdressed: List<ParcelId> = [],  // Those seen with another owner or island.
  pub readonly stopped: List<ParcelId> = [],  // Those that a stop has taken out of its order.
  pub readonly gross_alone: Grams? = none,  // Its latest weight with just its one parcel in it.
  purchase_to_void: Purchase? = none,  // See `Box.purchase`.
}
  claim if @stage.label() is some(label) { label.packed.follows(@plan) }

  // Its labels are numbered from 1, so a new one never has the reference of one that was voided.
  claim if @stage.label() is some(label) { label.reference == "{@id}-{@voided.size + 1}" }

  // It has no air label to leave with while one of its parcels has ever been seen marked.
  // allow(slow-guard): both lists are of one box's parcels.
  claim if @stage is :buying(_) | :attaching(_, _) | :ready(_, _) and @plan.mode is :air {
    every item in @plan.items { not @marked.has(item.parcel.id) }
  }

  // Nor has it any label to leave with once one of its parcels has been seen with another address.
  claim if @stage is :buying(_) | :attaching(_, _) | :ready(_, _) { @readdressed.is_empty() }

  // Or once one of them has been stopped.
  claim if @stage is :buying(_) | :attaching(_, _) | :ready(_, _) { @stopped.is_empty() }

  claim every method { @stage == old @stage or leads_to(old @stage, @stage) }
  claim every method { @is_later_form_of(old self) }
  claim every method {
    every id in old @marked { @marked.has(id) }
  }

pub Box is Json {
  gross_alone as "weighed"
  purchase_to_void as "recalled"
}

pub fn Box.new(id: BoxId, order: OrderNumber, plan: Plan, is_regrouped: Bool = false) -> Box {
  Box { id, order, is_regrouped, plan }
}

pub fn Box.is_unpacked(self) -> Bool { @stage is :unpacked(_) }

pub fn Box.has_left(self) -> Bool {
  @stage is :departed(_, _) | :voiding_after_departure(_) | :escaped(_) | :unlabeled
}

pub fn Box.is_closed(self) -> Bool {
  @stage is :departed(_, _) | :escaped(_) | :unlabeled | :unpacked(_)
}

// Says whether this program has nothing left to do for the box, unless the box changes.
pub fn Box.is_settled(self) -> Bool { @is_closed() or @stage is :ready(_, _) }

pub fn Box.holds(self, parcel: Str) -> Bool {
  not @is_unpacked() and @plan.items.any(item => item.parcel.id == parcel)
}

// The label that is paid for, or may be.
pub fn Box.label(self) -> Label? { @stage.label() }

// What the carrier answered when that label was bought, if that's known. A stage that's only
// reached with that answer holds it. A void can begin without one, so from then on it's kept beside
// the stage, which is where existing ledgers have it.
pub fn Box.purchase(self) -> Purchase? {
  match @stage {
    :attaching(_, purchase) | :ready(_, purchase) | :departed(_, purchase) => purchase
    :checking_before_void(_, purchase) | :canceling_before_void(_, purchase) => purchase
    :voiding(_) | :voiding_after_cancel(_, _) | :voiding_after_departure(_) | :escaped(_) =>
      @purchase_to_void
    :ordering | :packing | :buying(_) | :unpacking(_) | :unpacked(_) | :unlabeled => none
  }
}

// How many of its labels have been voided, or are to be.
fn Box.labels_given_up(self) -> Int {
  is_given_up = @stage is :checking_before_void(_, _)
    | :canceling_before_void(_, _)
    | :voiding_after_cancel(_, _)
    | :voiding(_)
    | :voiding_after_departure(_)
  @voided.size + if is_given_up { 1 } else { 0 }
}

// Says whether a box could have got here from there. It never takes back a label that it gave up,
// unless it turns out to have left with it, and never forgets that a parcel was readdressed or
// stopped.
pub fn Box.is_later_form_of(self, earlier: Box) -> Bool {
  @id == earlier.id
    and @order == earlier.order
    and @plan == earlier.plan
    and @readdressed.size >= earlier.readdressed.size
    and @stopped.size >= earlier.stopped.size
    and if earlier.is_closed() {
      @stage == earlier.stage
    } else {
      @is_closed() or @labels_given_up() >= earlier.labels_given_up()
    }
}

pub proof fn progress_adds_up(first: Box, second: Box, third: Box) {
  require second.is_later_form_of(first), third.is_later_form_of(second)
  claim third.is_later_form_of(first)
}

// Once a void may have been sent, its reference is never used for a purchase.
pub proof fn voided_reference_is_not_reused(earlier: Box, later: Box) {
  require later.is_later_form_of(earlier)
  claim if later.stage is :buying(label) {
    not (earlier.stage is :canceling_before_void(voided, _)
        | :voiding_after_cancel(voided, _)
        | :voiding(voided)
        | :voiding_after_departure(voided)
      and voided.reference == label.reference)
  }
}

// So voiding one box's label never voids another's.
pub proof fn boxes_share_no_reference(one: Box, other: Box) {
  require one.id != other.id
  claim if one.label() is some(label) { other.label()?.reference != label.reference }
}

pub spec fn owed_cents(box: Box) -> Int {
  if box.stage is :unpacked(_) { return 0 }
  label = box.label() else return estimated_cents(box.plan)
  size = label.packed.cm
  cents_for(box.plan.rate, label.packed.grams, size.length * size.width * size.height)
}

// What the customer owes: the estimate at first, and then the price of the box as it was measured.
pub fn Box.charge(self) -> Charge? {
  claim (result?.amount.units else 0) == owed_cents(self)
  claim (result is none) == (@stage is :unpacked(_))
  claim if @label() is some(label) {
    result == @plan.rate.charge(label.packed.grams, label.packed.cm.cm3())
  }

  if @is_unpacked() { return none }
  label = @label() else return @plan.estimate()
  @plan.rate.charge(label.packed.grams, label.packed.cm.cm3())
}

// ## Marks, new addresses and stops

// The parcels that were to fly in it, but have been marked for sea freight.
fn Box.grounded(self) -> List<ParcelId> {
  claim result.is_empty()
    == (@plan.mode is :sea or every item in @plan.items { not @marked.has(item.parcel.id) })

  if @plan.mode is :air { @plan.parcel_ids().filter(id => @marked.has(id)) } else { [] }
}

fn Box.may_go_as_planned(self) -> Bool {
  @grounded().is_empty() and @readdressed.is_empty() and @stopped.is_empty()
}

fn Box.would_fly_marked(self) -> Bool { @plan.mode is :air and not @marked.is_empty() }

// Says whether it holds a stopped parcel, and may have its label on. A new revision takes a label
// off, but a mark or a new address may have come without one.
pub fn Box.is_to_be_canceled(self) -> Bool {
  not @stopped.is_empty()
    and (@stage is :checking_before_void(_, _) | :canceling_before_void(_, _)
      or @stage is :voiding(_) and (@would_fly_marked() or not @readdressed.is_empty()))
}

// Only a mark voids a stopped box's label before the box has been canceled.
pub fn Box.is_to_be_voided(self) -> Bool {
  @stage is :voiding_after_cancel(_, _)
    or @stage is :voiding(_) and (@would_fly_marked() or not @is_to_be_canceled())
}

// Remembers that a parcel is marked for sea freight, and gives up any label that would fly it.
pub fn Box.note_mark(edit self, parcel: ParcelId) {
  claim @marked.has(parcel) and @label() == (old self).label()

  if @plan.mode is :air and @holds(parcel) { @stage = @stage.given_up() }
  @marked.push_unique(parcel)
}

// Gives up on the box if the shelf shows that one of its parcels is to go somewhere else.
pub fn Box.note_address(edit self, parcel: Sighting) {
  claim @plan.has_address_of(parcel) or not @readdressed.is_empty()
  claim if @plan.has_address_of(parcel) { self == old self }
  claim if (old self).is_to_be_canceled() { @stage == old @stage }

  if @plan.has_address_of(parcel) { return }
  @stage = @stage.given_up()
  @readdressed.push_unique(parcel.id)
}

// Gives up on the box for good. One that's been unpacked only notes that the parcel has left its
// order, since the stop isn't why it was unpacked.
pub fn Box.note_stop(edit self, parcel: ParcelId) {
  claim @stopped.has(parcel) and @label() == (old self).label()

  // A stop alone never leads to a void while the label may be on the box.
  claim if old @stage is :attaching(_, _)
      | :ready(_, _)
      | :checking_before_void(_, _)
      | :canceling_before_void(_, _) {
    @is_to_be_canceled() and not @is_to_be_voided()
  }

  @stage = @stage.given_up()
  @stopped.push_unique(parcel)
  if edit @stage is :voiding_after_cancel(_, findings) | :unpacking(findings) {
    findings.stopped.push_unique(parcel)
  }
}

// Takes note of the marks that were seen on its parcels elsewhere.
pub fn Box.note_marks(edit self, seen: Set<ParcelId>) {
  claim every item in @plan.items { @marked.has(item.parcel.id) or not seen.has(item.parcel.id) }
  claim @label() == (old self).label()

  for id in @plan.parcel_ids() {
    if seen.has(id) { @note_mark(id) }
  }
}

// ## The warehouse's answer to a check

// The label that the box is meant to leave with.
pub spec fn usable_label(box: Box) -> Label? {
  match box.stage {
    :buying(label) | :attaching(label, _) | :ready(label, _) => label
    else => none
  }
}

// Says whether the warehouse's word shows that the box isn't as it was when it was labeled.
pub spec fn shows_change(repack: Repack, label: Label, plan: Plan) -> Bool {
  repack is :short(_) | :canceled
    or repack is :packed(packed)
      and (packed.revision > label.packed.revision
        or plan.mode is :air and any found in packed.parcels { found.sea_only })
}

// Decides what the warehouse's latest word on the box calls for.
pub fn Box.hear(edit self, repack: Repack, now: Moment) {
  // Every mark is remembered, whatever the box's stage or way of traveling.
  claim if repack is :packed(packed) {
    every found in packed.parcels { @marked.has(found.id) or not found.sea_only }
  }

  // No mark is made up.
  claim every id in @marked {
    (old @marked).has(id)
      or repack is :packed(packed)
        and any found in packed.parcels { found.id == id and found.sea_only }
  }

  // A change in a labeled box leads to a void.
  claim if usable_label(old self) is some(label) and shows_change(repack, label, @plan) {
    @stage == :voiding(label)
  }

  // A label that's been given up is voided too, unless the box has left, and then it keeps its
  // label, and so its charge. For a stop, a box that hasn't changed has to be canceled first.
  claim if old @stage is :checking_before_void(label, purchase)
      | :canceling_before_void(label, purchase) {
    if repack is :departed {
      @stage == :departed(label, purchase)
    } else if @stopped.is_empty() or @would_fly_marked() or shows_change(repack, label, @plan) {
      @stage == :voiding(label)
    } else {
      @stage == :canceling_before_void(label, purchase)
    }
  }

  // A box that has left is known to have, whatever it was waiting for. It keeps any label that it
  // had on record, until the carrier says otherwise.
  claim if repack is :departed
      and old @stage is not :ordering | :voiding_after_cancel(_, _) | :unpacked(_) {
    @has_left() and @label() == (old self).label()
  }

  claim @has_left() == (old self).has_left() or repack is :departed

  // A box that's packed as planned gets a label, for just those measurements.
  claim if old @stage is :packing
      and repack is :packed(packed)
      and packed.follows(@plan)
      and @grounded().is_empty()
      and @readdressed.is_empty()
      and @stopped.is_empty() {
    @stage is :buying(label) and label.packed == packed
  }

  // One that holds a stopped parcel is unpacked, and that's given as a reason.
  claim if old @stage is :packing and repack is :packed(_) and not @stopped.is_empty() {
    @stage is :unpacking(findings) and findings.stopped == @stopped
  }

  // One that's short, canceled or packed otherwise is unpacked.
  claim if old @stage is :packing
      and (repack is :short(_) | :canceled
        or repack is :packed(packed) and not packed.follows(@plan)) {
    @stage is :unpacking(findings) and findings.at == now
  }

  if repack is :departed { return @note_departure() }
  if repack is :packed(packed) { @note_contents(packed) }
  if @stage is :packing {
    @stage = @stage_after_packing(repack, now)
  } else {
    @review_label(repack)
  }
}

fn Box.note_departure(edit self) {
  @stage = match @stage {
    :attaching(label, purchase) | :ready(label, purchase) => :departed(copy label, copy purchase)
    :checking_before_void(label, purchase) | :canceling_before_void(label, purchase) =>
      :departed(copy label, copy purchase)
    :buying(label) | :voiding(label) => :voiding_after_departure(copy label)
    :packing | :unpacking(_) => :unlabeled
    else => return
  }
}

fn Box.note_contents(edit self, packed: Packed) {
  claim every found in packed.parcels { @marked.has(found.id) or not found.sea_only }
  claim every id in @marked {
    (old @marked).has(id) or any found in packed.parcels { found.id == id and found.sea_only }
  }

  for found in packed.parcels {
    invariant @stage == old @stage or @stage == (old @stage).given_up()

    if found.sea_only { @note_mark(found.id) }
  }

  @gross_alone = packed.gross_alone(@plan) else @gross_alone
}

fn Box.stage_after_packing(self, repack: Repack, now: Moment) -> Stage {
  match repack {
    :packed(packed) if packed.follows(@plan) and @may_go_as_planned() =>
      :buying(Label { reference: "{@id}-{@voided.size + 1}", packed })
    :packed(packed) => :unpacking(Findings {
      ..@findings_on_record(now),
      missing: packed.missing(@plan),
      strays: packed.strays(@plan),
      overweight: packed.overweight(@plan),
    })
    :short(short) => :unpacking(Findings { at: now, missing: short.missing, stopped: @stopped })
    :canceled => :unpacking(Findings { at: now, stopped: @stopped })
    :working | :departed => :packing
  }
}

// What's wrong with the box, however it's been packed.
fn Box.findings_on_record(self, now: Moment) -> Findings {
  Findings { at: now, grounded: @grounded(), readdressed: @readdressed, stopped: @stopped }
}

// Decides what becomes of the label of a box that hasn't left.
fn Box.review_label(edit self, repack: Repack) {
  match @stage {
    :buying(label) | :attaching(label, _) | :ready(label, _) => if @outdates(repack, label) {
      @begin_void(label)
    }
    :checking_before_void(label, purchase) | :canceling_before_void(label, purchase) => {
      if @stopped.is_empty() or @would_fly_marked() or @outdates(repack, label) {
        @begin_void(label)
      } else {
        @stage = :canceling_before_void(copy label, copy purchase)
      }
    }
    else => {}
  }
}

fn Box.begin_void(edit self, label: Label) {
  proved require @label() == label and leads_to(@stage, :voiding(label))

  @purchase_to_void = @purchase()
  @stage = :voiding(label)
}

// A label is only voided once the warehouse is keeping its box, which could otherwise leave with
// it. The exception is a mark that came with no new revision, since that parcel mustn't fly.
fn Box.outdates(self, repack: Repack, label: Label) -> Bool {
  match repack {
    :packed(packed) => packed.revision > label.packed.revision or packed.would_fly_marked(@plan)
    :short(_) | :canceled => true
    :working | :departed => false
  }
}

// ## The answers to the other calls

pub fn Box.note_ordered(edit self) {
  :ordering = @stage else panic("the box wasn't being ordered")
  @stage = :packing
}

pub fn Box.note_bought(edit self, purchase: Purchase) {
  :buying(label) = @stage else panic("no label was being bought")
  @stage = :attaching(label, purchase)
}

pub fn Box.note_attached(edit self) {
  :attaching(label, purchase) = @stage else panic("no label was being attached")
  @stage = :ready(label, purchase)
}

pub fn Box.note_canceled(edit self, now: Moment) {
  (:checking_before_void(label, _) | :canceling_before_void(label, _) | :voiding(label)) =
    @stage else panic("the box wasn't being canceled")
  @stage = :voiding_after_cancel(copy label, @findings_on_record(now))
}

// A box that hasn't left or been canceled goes back to waiting for the warehouse, whose next word
// decides on a new label.
pub fn Box.note_voided(edit self) {
  (:voiding_after_cancel(label, _) | :voiding(label) | :voiding_after_departure(label)) =
    @stage else panic("no label was being voided")

  // Early releases only kept this weight in the label.
  @gross_alone = @gross_alone else label.packed.gross_alone(@plan)
  @voided.push(label.reference)
  @purchase_to_void = none
  @stage = match @stage {
    :voiding_after_cancel(_, findings) => :unpacked(copy findings)
    :voiding_after_departure(_) => :unlabeled
    else => :packing
  }
}

pub fn Box.note_void_refused(edit self, purchase: Purchase?) {
  :voiding_after_departure(label) = @stage else panic("the box hadn't left with a label to void")
  @stage = :escaped(label)
  @purchase_to_void = purchase
}

pub fn Box.note_unpacked(edit self) {
  :unpacking(findings) = @stage else panic("the box wasn't being unpacked")
  @stage = :unpacked(findings)
}
