// One run of `ship`: makes the calls that the boxes are waiting for, and records their answers.
//
// The ledger is saved before each batch of calls, and each call can be repeated. So a run can be
// killed anywhere, and the next one carries on.
import codec
import random
import tasks
import ./allowance { Allowance, forgets_nothing }
import ./box { Box, BoxId, shows_change, usable_label }
import ./carrier { Carrier }
import ./ledger { Ledger, knows_listing, knows_stop }
import ./orders { Held, Paused }
import ./parcel { ParcelId }
import ./plan { Plan }
import ./remote { Trouble }
import ./report
import ./requests { Requests }
import ./shelf { BadEntry }
import ./store
import ./tariff { Tariff }
import ./warehouse { Warehouse }

const calls_at_once = 8

pub data Servers { warehouse: Warehouse, carrier: Carrier }

// A step that's pressing is taken even for a box whose other calls have failed.
table Step       | action: Str           | is_pressing: Bool {
  check_recalled | "check"               | true
  cancel         | "cancel"              | true
  check_labeled  | "check"               | false
  void           | "void the label of"   | true
  check_packing  | "check"               | false
  unpack         | "unpack"              | false
  check_stalled  | "check"               | true
  settle         | "void the label of"   | false
  order          | "order"               | false
  buy            | "buy a label for"     | false
  attach         | "attach the label to" | false
}

fn is_due(step: Step, box: Box) -> Bool {
  match step {
    :check_recalled => box.stage is :recalling(_, _)
    :cancel => box.is_to_be_canceled()
    :check_labeled => box.stage is :buying(_) | :attaching(_, _) | :ready(_, _)
    :void => box.is_to_be_voided()
    :check_packing => box.stage is :packing
    :unpack => box.stage is :unpacking(_)
    // Its call has failed, which may be because it has left.
    :check_stalled => box.stage is :revoking(_, _) | :voiding(_) | :unpacking(_)
    :settle => box.stage is :settling(_)
    :order => box.stage is :ordering
    :buy => box.stage is :buying(_)
    :attach => box.stage is :attaching(_, _)
  }
}

// Every label that may be used is checked, and every one that's given up is voided, once any
// stopped box that may have it on has been canceled.
claim every box: Box { usable_label(box) is none or is_due(:check_labeled, box) }

claim every box: Box {
  box.stage is not :recalling(_, _) | :revoking(_, _)
    or is_due(:check_recalled, box)
    or is_due(:check_stalled, box)
}

claim every box: Box {
  box.stage is not :recalling(_, _) | :revoking(_, _)
    or box.stopped.is_empty()
    or is_due(:cancel, box)
}

claim every box: Box {
  box.stage is not :withdrawn(_, _) | :voiding(_) or is_due(:void, box) or is_due(:cancel, box)
}

// Makes the step's call, and returns the box as it stands afterward.
fn advance(take box: Box, step: Step, servers: Servers) -> Box {
  // The only label that's ever bought for a box is the one that it has on record.
  claim before Carrier.buy(_, id, plan, label) {
    id == (old box).id and plan == (old box).plan and (old box).label() == label
  }

  // That record stays as it is until the carrier has confirmed that the label is void.
  claim if succeeds and (old box).label() is some(label) and result.label() != label {
    Carrier.void(reference: label.reference) returned _ and result.label() is none
  }

  // A reference is only bought or voided in the stage for that, which the box never goes back to.
  claim before Carrier.buy(_, _, _, label) {
    step is :buy and (old box).stage == :buying(label)
      or (old box).stage == :settling(label)
        and Carrier.try_void(reference: label.reference) returned :used
  }

  claim before Carrier.void(_, reference) {
    (old box).stage is :withdrawn(label, _) | :voiding(label) | :settling(label)
      and reference == label.reference
  }

  claim if succeeds { result.is_later_form_of(old box) }

  // If a check shows that a labeled box has changed, its label is given up.
  claim if succeeds and step is :check_labeled and usable_label(old box) is some(label) {
    last Warehouse.repack(_, id) returned repack
      and id == (old box).id
      and (result.stage == :voiding(label) or not shows_change(repack, label, result.plan))
  }

  // Every mark that a check shows is kept with the box.
  claim if succeeds {
    every Warehouse.repack(_, _) returned repack {
      repack is not :packed(_)
        or repack is :packed(packed)
          and every found in packed.parcels { result.marked.has(found.id) or not found.sea_only }
    }
  }

  // A box's parcels are only freed once the warehouse has confirmed that it's unpacked.
  claim if succeeds and result.is_unpacked() and not (old box).is_unpacked() {
    Warehouse.unpack returned _ or (old box).stage is :withdrawn(_, _)
  }

  claim if succeeds
      and result.stage is :withdrawn(_, _)
      and (old box).stage is not :withdrawn(_, _) {
    Warehouse.unpack returned _
  }

  // The step to void a label only succeeds once the carrier has voided it.
  claim if succeeds and step is :void {
    (old box).label() is some(label) and Carrier.void(reference: label.reference) returned _
  }

  // A box only counts as unpacked, which frees its parcels for another, once it has no label.
  claim before Warehouse.unpack(_, id) {
    id == (old box).id and (step is :cancel or (old box).label() is none)
  }

  // A parcel that the warehouse reported as marked never gets an air label.
  claim before Carrier.buy(_, _, plan, label) {
    every found in label.packed.parcels { not (found.sea_only and plan.mode is :air) }
  }

  // The warehouse is only given a label for the revision that it was bought for.
  claim before Warehouse.attach(_, id, revision, _) {
    id == (old box).id and (old box).label()?.packed.revision == revision
  }

  claim before Warehouse.attach(_, _, _, tracking) {
    step is :attach and (old box).stage is :attaching(_, purchase) and tracking == purchase.tracking
  }

  // A box only becomes ready once the warehouse has confirmed that its label is on.
  claim if succeeds and result.stage is :ready(_, _) and (old box).stage is not :ready(_, _) {
    Warehouse.attach returned true
  }

  // The warehouse is asked for the plan's parcels.
  claim before Warehouse.order(_, id, parcels) {
    id == (old box).id and parcels == (old box).plan.items.map(item => item.parcel.id)
  }

  match (step, copy box.stage) {
    (:order, :ordering) => {
      servers.warehouse.order(box.id, box.plan.parcel_ids())
      box.note_ordered()
    }
    (:check_recalled | :check_labeled | :check_packing | :check_stalled, _) =>
      box.hear(servers.warehouse.repack(box.id), Clock.now())
    (:cancel, _) => {
      servers.warehouse.unpack(box.id)
      box.note_canceled(Clock.now())
    }
    (:unpack, :unpacking(_)) => {
      servers.warehouse.unpack(box.id)
      box.note_unpacked()
    }
    (:buy, :buying(label)) => box.note_bought(servers.carrier.buy(box.id, box.plan, label))
    (:attach, :attaching(label, purchase)) => {
      // If the box has just changed, the next check says how.
      if servers.warehouse.attach(box.id, label.packed.revision, purchase.tracking) {
        box.note_attached()
      }
    }
    (:void, :withdrawn(label, _) | :voiding(label)) => {
      servers.carrier.void(label.reference)
      box.note_voided()
    }
    (:settle, :settling(label)) => match servers.carrier.try_void(label.reference) {
      :voided => box.note_voided()
      // Earlier releases didn't keep the tracking number of a label that was being voided.
      :used if box.recalled is none =>
        box.note_void_refused(servers.carrier.look_up(box.id, box.plan, label))
      :used | :refused => box.note_void_refused(box.recalled)
    }
    else => panic("the step isn't due")
  }

  box
}

type Outcome = advanced(Box) | stuck(BoxId, Trouble)

fn attempt(box: Box, step: Step, servers: Servers) -> Outcome {
  advanced = advance(box, step, servers) catch e {
    return :stuck(box.id, remote.trouble("{step.action} box {box.id}", e))
  }

  :advanced(advanced)
}

// Gives up once a whole batch has gone unanswered, and doesn't wait out a timeout for every box.
// The order is random, so that boxes which never get an answer can't keep the others waiting.
fn attempt_all(boxes: [Box], step: Step, servers: Servers) -> List<Outcome> {
  var rng = random.new(Random.bytes(8).load_le64(0))
  shuffled = rng.sample(boxes, boxes.size)

  var outcomes = List<Outcome>()
  for batch in shuffled.chunks(calls_at_once) {
    answers = tasks.map(batch, box => attempt(box, step, servers))
    outcomes.extend(answers)
    if answers.all(answer => answer is :stuck(_, Trouble { cause: :silent, .. })) { break }
  }

  for box in shuffled[outcomes.size..] {
    message = "didn't try to {step.action} box {box.id}, since the server isn't answering"
    outcomes.push(:stuck(box.id, Trouble { cause: :silent, message }))
  }

  outcomes
}

// Why each box's calls have failed.
type Stuck = Map<BoxId, Map<Step, Trouble>>

fn is_held_up(step: Step, box: BoxId, stuck: Stuck) -> Bool {
  stuck.get(box) is some(troubles) and (troubles.has(step) or not step.is_pressing)
}

pub type Session {
  folder: Path,
  prices: Tariff,
  servers: Servers,
  pub readonly book: Ledger,
  wanted: Requests = Requests(),  // As they were at the start of the latest round.
  stuck: Stuck = Map(),
  allowance: Allowance = Allowance(),
  shelf_trouble: Trouble? = none,
  held: List<Held> = [],
  paused: List<Paused> = [],
  bad_entries: List<BadEntry> = [],
}
  claim every method { forgets_nothing(@allowance, old @allowance) }
  claim every parcel in @wanted.stops { knows_stop(@book, parcel) }

pub fn Session.new(folder: Path, prices: Tariff, servers: Servers, take book: Ledger) -> Session {
  Session { folder, prices, servers, book }
}

// Works in rounds, until there's nothing to wait for or `wait` is up. Fails only if the ledger
// can't be saved, or the requests can't be read.
pub fn Session.run(edit self, wait: Duration, poll: Duration) {
  start = Clock.monotonic()
  loop {
    @run_round()
    left = wait - (Clock.monotonic() - start)
    if not @has_work_left() or left <= 0s { return }
    if tasks.sleep(min(poll, left)) is not :woke { return }
  }
}

// Fails only if the ledger can't be saved.
pub fn Session.note_reported(edit self) {
  if @book.unreported.is_empty() { return }
  @book.note_reported()
  store.save(@folder, @book)
}

fn Session.run_round(edit self) {
  // Each round checks the labeled boxes, and then voids the labels that it has given up.
  claim after Session.perform(_, step) returned _ {
    step is not :check_labeled or Session.perform(step: :void) called
  }

  claim if succeeds { Session.perform(step: :check_labeled) returned _ }
  claim if succeeds { Session.draft_boxes called }

  // Every step goes by the requests as they were read at the start of this round.
  claim before Session.perform(session, _) {
    last store.load_requests returned saved and session.wanted == saved
  }

  claim before Session.draft_boxes(session) {
    last store.load_requests returned saved and session.wanted == saved
  }

  // All that a round has learned is saved by its end.
  claim if succeeds {
    last store.save(_, saved) returned _ and identical(saved, @book)
  }

  @heed_requests()
  for _, edit troubles in @stuck { troubles.retain((_, trouble) => trouble.cause is :refused) }
  @stuck.retain((_, troubles) => not troubles.is_empty())
  @shelf_trouble = none

  // In this order, a box that has changed gets its new label or its replacement in one round.
  @perform(:check_recalled)
  @perform(:cancel)
  @perform(:check_labeled)
  @perform(:void)
  @perform(:check_packing)
  @perform(:unpack)
  @perform(:check_stalled)
  @perform(:settle)
  @draft_boxes()
  @perform(:order)
  @ration_labels()
  @perform(:buy)
  @perform(:attach)
  store.save(@folder, @book)
}

fn Session.heed_requests(edit self) {
  @wanted = store.load_requests(@folder)
  for parcel in @wanted.stops {
    invariant every done in @wanted.stops { _rest.has(done) or knows_stop(@book, done) }

    // A box that was left for the next run needs other calls now, which may not be refused.
    if @book.note_stop(parcel) is some(id) { @stuck.swap_remove(id) }
  }
}

// Says whether another round could get further.
pub fn Session.has_work_left(self) -> Bool {
  @book.boxes.any((id, box) => not box.is_settled() and not @stuck.has(id))
    or @troubles().any(trouble => trouble.cause is not :refused)
}

fn Session.perform(edit self, step: Step) {
  proved require step is not :buy or is_rationed(@book, @stuck, @allowance)

  // Each label that's bought has been counted against its box.
  claim before attempt_all(boxes, asked, _) {
    asked is not :buy or every box in boxes { is_counted(box, old @allowance) }
  }

  // No label is bought for or attached to a box that holds a stopped parcel.
  claim before attempt_all(boxes, asked, _) {
    asked is not :buy | :attach or every box in boxes {
      every item in box.plan.items { not (old @wanted).stops.has(item.parcel.id) }
    }
  }

  // Each box is on disk, just as it stands, before any call is made for it.
  claim before attempt_all(boxes, _, _) {
    last store.save(_, saved) returned _ and every box in boxes { saved.boxes.get(box.id) == box }
  }

  // No box that's due for the step is passed over, unless it's in trouble already.
  claim before attempt_all(boxes, asked, _) {
    asked == step and every id, box in (old @book).boxes {
      boxes.has(box) or not is_due(step, box) or is_held_up(step, id, old @stuck)
    }
  }

  claim if succeeds {
    attempt_all called or every id, box in (old @book).boxes {
      not is_due(step, box) or is_held_up(step, id, old @stuck)
    }
  }

  // The marks that the boxes come back with all go in the ledger.
  claim every attempt_all(_, _, _) returned results {
    every outcome in results {
      if outcome is :advanced(box) {
        every id in box.marked { @book.marked.has(id) }
      }
    }
  }

  due = @book.boxes.filter_map((id, box) => {
    if is_due(step, box) and not is_held_up(step, id, @stuck) { copy box } else { none }
  })

  if due.is_empty() { return }

  store.save(@folder, @book)
  outcomes = attempt_all(due, step, @servers)
  for at, outcome in outcomes {
    invariant every done in outcomes[..at] {
      if done is :advanced(box) {
        every id in box.marked { @book.marked.has(id) }
      }
    }

    match outcome {
      :advanced(box) => {
        // A box that has moved on no longer needs the calls that failed.
        if box.stage != @book.boxes[box.id].stage { @stuck.swap_remove(box.id) }
        @book.update(box)
      }
      :stuck(id, trouble) => @stuck.get_or_insert(id, Map())[step] = trouble
    }
  }
}

spec fn is_counted(box: Box, counted: Allowance) -> Bool {
  if box.stage is :buying(label) { counted.covers(box.id, label.reference) } else { true }
}

spec fn is_rationed(book: Ledger, stuck: Stuck, counted: Allowance) -> Bool {
  every id, box in book.boxes { stuck.has(id) or is_counted(box, counted) }
}

// Leaves a box for the next run if it needs more labels than this one may buy.
fn Session.ration_labels(edit self) {
  claim is_rationed(@book, @stuck, @allowance)

  for id, box in @book.boxes {
    :buying(label) = box.stage else continue
    if not @stuck.has(id) and not @allowance.admit(id, label.reference) {
      @stuck[id] =
        Map.of_pairs([(Step.buy, Trouble { cause: :refused, message: "box {id} keeps changing" })])
    }
  }
}

spec fn has_new_box(plan: Plan, book: Ledger, earlier: Ledger) -> Bool {
  any id, box in book.boxes { box.plan == plan and not earlier.boxes.has(id) }
}

fn Session.draft_boxes(edit self) {
  // Unless the shelf can't be read, all of it is considered.
  claim @shelf_trouble is not none or orders.propose returned _
  claim before orders.propose(_, parcels, prices, wanted, _) {
    prices == old @prices
      and wanted == old @wanted
      and last Warehouse.shelf returned listed
      and listed.parcels == parcels
  }

  // Any mark or new address that it shows on a boxed parcel is recorded, even in a bad entry.
  claim before orders.propose(book, _, _, _, _) {
    last Warehouse.shelf returned listed
      and every seen in listed.sightings { knows_listing(book, seen) }
  }

  // Each box that's proposed is entered, and each parcel that's held is kept for the report.
  claim every orders.propose(_, _, _, _, _) returned proposed {
    @held == proposed.held
      and @paused == proposed.paused
      and every draft in proposed.drafts { has_new_box(draft.plan, @book, old @book) }
  }

  // So is each bad entry.
  claim every Warehouse.shelf(_) returned listed { @bad_entries == listed.bad_entries }

  // Each new order keeps today's prices.
  claim every orders.propose(_, _, _, _, _) returned proposed {
    every draft in proposed.drafts {
      draft.is_regrouped or @book.quoted.get(draft.order) == @prices.price_list()
    }
  }

  listing = @servers.warehouse.shelf() catch e {
    @shelf_trouble = remote.trouble("list the parcels", e)
    return
  }

  for at, seen in listing.sightings {
    invariant every done in listing.sightings[..at] { knows_listing(@book, done) }
    invariant every id, _ in (old @book).boxes { @book.boxes.has(id) }

    @book.note_listing(seen)
  }

  proposal = orders.propose(@book, listing.parcels, @prices, @wanted, Clock.now())
  new_orders =
    proposal.drafts.filter_map(draft => if draft.is_regrouped { none } else { draft.order })
  @book.note_quotes(new_orders, @prices.price_list())
  for at, draft in proposal.drafts {
    invariant every done in proposal.drafts[..at] { has_new_box(done.plan, @book, old @book) }
    invariant every id, _ in (old @book).boxes { @book.boxes.has(id) }

    @book.add(Box(new_box_id(), draft.order, draft.plan, draft.is_regrouped))
  }

  @held = proposal.held
  @paused = proposal.paused
  @bad_entries = listing.bad_entries
}

// It's random and not a count, so that a new or restored ledger doesn't reuse an old box's id.
fn new_box_id() -> BoxId { "B-{codec.hex(Random.bytes(8))}" }

fn Session.troubles(self) -> List<Trouble> {
  var troubles = @stuck.values().flat_map(failed => failed.values())
  if @shelf_trouble is some(trouble) { troubles.push(trouble) }
  troubles
}

// The parcels that are stopped but have left, each with its box.
fn Session.late_stops(self) -> List<(ParcelId, BoxId)> {
  @wanted.stops.keys().sorted().filter_map(parcel => (parcel, try @book.left_in(parcel)))
}

// What the shop is told, besides how the orders stand and the ledger's mishaps.
pub fn Session.notices(self) -> List<Text> {
  claim result.size >= @held.size + @paused.size + @bad_entries.size

  @troubles().map(trouble => trouble.message).sorted()
    + @late_stops().map(((parcel, box)) => report.why_too_late(parcel, box))
    + @held.map(held => report.why_held(held))
    + @paused.map(paused => report.why_paused(paused))
    + @bad_entries.map(entry => report.why_bad(entry))
}

// A run doesn't end well while a box is waiting for a call, such as the one to void its label.
pub proof fn nothing_is_left_waiting(session: Session) {
  claim session.needs_person() or session.has_work_left() or every _, box in session.book.boxes {
    box.stage is :ready(_, _) | :departed(_, _) | :escaped(_) | :unlabeled | :unpacked(_)
  }
}

// Nor does it while a parcel is held or an entry is bad, or if the shelf couldn't be read.
pub proof fn no_parcel_is_left_unreported(session: Session) {
  claim session.needs_person() or session.held.is_empty() and session.bad_entries.is_empty()
  claim session.needs_person() or session.has_work_left() or session.shelf_trouble is none
}

// Nor while a parcel that's stopped has left.
pub proof fn no_stop_is_missed_in_silence(session: Session, parcel: ParcelId) {
  require session.wanted.stops.has(parcel)
  claim session.needs_person() or session.book.box_of(parcel)?.has_left() != true
}

// Says whether there's a problem that another run wouldn't mend.
pub fn Session.needs_person(self) -> Bool {
  not @held.is_empty()
    or not @bad_entries.is_empty()
    or not @book.mishaps.is_empty()
    or not @late_stops().is_empty()
    or @troubles().any(trouble => trouble.cause is :refused)
}
