// One run of `ship`: makes the calls that the boxes are waiting for, and records their answers.
// schedule.stet says which call comes next.
//
// The ledger is saved before each batch of calls, and each call can be repeated. So a run can be
// killed anywhere, and the next one carries on.
import codec
import tasks
import web { Http }
import ./allowance { Allowance, forgets_nothing }
import ./box { Box, BoxId }
import ./calls { Outcome, Servers, attempt_all }
import ./cooldowns { Cooldowns, Polite }
import ./ledger { Ledger, knows_listing, knows_stop }
import ./orders { Escalated, Paused }
import ./parcel { ParcelId }
import ./plan { Plan }
import ./remote { Trouble }
import ./report
import ./requests { Requests }
import ./schedule { Reception, Schedule, is_skipped }
import ./shelf { BadEntry }
import ./steps { Step, Task, is_needed, pass_order }
import ./store
import ./tariff { Tariff }
import ./warehouse { Warehouse }

pub type Session {
  folder: Path,
  tariff: Tariff,
  servers: Servers,
  pub readonly book: Ledger,
  wanted: Requests = Requests(),  // As they were at the start of the latest round.
  schedule: Schedule = Schedule(),
  allowance: Allowance = Allowance(),
  is_shelf_fresh: Bool = false,  // It's been asked for in this poll, and nothing has outdated that.
  shelf_trouble: Trouble? = none,
  escalated: List<Escalated> = [],
  paused: List<Paused> = [],
  bad_entries: List<BadEntry> = [],
  shelf_lists_boxed_parcel: Bool = false,  // One of its parcels was on record in an open box.
}
  claim every method { forgets_nothing(@allowance, old @allowance) }
  claim every parcel in @wanted.stops { knows_stop(@book, parcel) }

pub fn Session.new(folder: Path, tariff: Tariff, servers: Servers, take book: Ledger) -> Session {
  Session { folder, tariff, servers, book }
}

// ## Rounds

// Works in rounds, until there's nothing to wait for or `wait` is up. There's one at each poll, and
// one whenever a server's cooldown ends. Fails only if the ledger can't be saved, or the requests
// can't be read.
pub fn Session.run(edit self, wait: Duration, poll: Duration) {
  end = Clock.monotonic() + wait
  var next_poll = Clock.monotonic()
  loop {
    is_poll = Clock.monotonic() >= next_poll
    @run_round(is_poll)
    now = Clock.monotonic()
    if not @has_work_left() or now >= end { return }

    if is_poll { next_poll = min(now + poll, end) }
    next_round = min(next_poll, Cooldowns.first_end() else next_poll)
    if tasks.sleep(next_round - now) is not :woke { return }
  }
}

fn Session.run_round(edit self, is_poll: Bool) {
  // Each round checks the boxes that are waiting to leave, but only after other work has had a
  // pass. It then has another, for what the checks have shown.
  claim before Session.check_waiting_boxes(_) { Session.pass returned _ }
  claim if succeeds { Session.perform(step: :check_ready) returned _ }
  claim after Session.check_waiting_boxes returned _ { Session.pass(bookmark: none) called }

  // The shelf is asked for at each poll.
  claim if succeeds and is_poll { Session.draft_boxes called }

  // Every step goes by the requests as they were read at the start of this round.
  claim before Session.perform(session, _) {
    last store.load_requests returned saved and session.wanted == saved
  }

  claim before Session.draft_boxes(session) {
    last store.load_requests returned saved and session.wanted == saved
  }

  // All that a round has learned is saved by its end.
  claim if succeeds {
    last store.save(_, saved) returned _ and identical(saved, @book)
  }

  @heed_requests()
  Cooldowns.end_those_due(Clock.monotonic())
  @schedule.begin_round(is_poll)
  if is_poll { @is_shelf_fresh = false }

  @pass(@schedule.bookmark)
  @check_waiting_boxes()
  @pass(bookmark: none)
  if Cooldowns.of(:warehouse) is none { @schedule.note_whole_round() }
  store.save(@folder, @book)
}

fn Session.check_waiting_boxes(edit self) { @carry_out(:boxes(:check_ready)) }

spec fn voids_after_checking() -> Bool {
  after Session.perform(_, step) returned _ {
    step is not :check_labeled or Session.perform(step: :void) called
  }
}

fn Session.pass(edit self, bookmark: Task?) {
  claim @wanted == old @wanted

  // It checks the labeled boxes that aren't ready, and then voids the labels that it has given up.
  claim voids_after_checking()
  claim if succeeds and bookmark is none { Session.perform(step: :check_labeled) returned _ }
  claim if succeeds {
    Session.draft_boxes called
      or old @is_shelf_fresh
      or bookmark is not none and not @is_shelf_fresh
  }

  // Wherever it begins, it keeps boxes from leaving with labels that have been given up.
  claim if succeeds { Session.perform(step: :check_before_void) returned _ }
  claim if succeeds { Session.perform(step: :cancel) returned _ }
  claim if succeeds { Session.perform(step: :void) returned _ }

  for at, task in pass_order {
    invariant every done in pass_order[..at] {
      if done is :boxes(step) {
        is_skipped(done, bookmark) or Session.perform(step: step) returned _
      }
    }

    invariant pass_order.get(at) is some(:boxes(:void)) or voids_after_checking()
    invariant Session.draft_boxes called
      or old @is_shelf_fresh
      or not @is_shelf_fresh and (bookmark is not none or pass_order[at..].has(:shelf))

    if not is_skipped(task, bookmark) { @carry_out(task) }
  }
}

fn Session.carry_out(edit self, task: Task) {
  if task is :boxes(:buy) { @ration_labels() }
  is_asking_warehouse = task.server() is :warehouse and Cooldowns.of(:warehouse) is none
  reception = match task {
    :boxes(step) => @perform(step)
    :shelf => @read_shelf()
  }

  if is_asking_warehouse { @schedule.move_bookmark(task, reception) }
}

fn Session.heed_requests(edit self) {
  wanted = store.load_requests(@folder)
  if wanted != @wanted { @is_shelf_fresh = false }
  @wanted = wanted
  for parcel in @wanted.stops {
    invariant every done in @wanted.stops { _rest.has(done) or knows_stop(@book, done) }

    // A box that was left for the next run needs other calls now, which may not be refused.
    if @book.note_stop(parcel) is some(id) { @schedule.start_over(id) }
  }
}

// ## A step's calls

// Makes the step's call for each box that needs it and may have it now.
fn Session.perform(edit self, step: Step) -> Reception {
  proved require step is not :buy or is_rationed(@book, @schedule, @allowance)

  claim old @is_shelf_fresh or not @is_shelf_fresh

  // Each label that's bought has been counted against its box.
  claim before attempt_all(boxes, asked, _, _) {
    asked is not :buy or every box in boxes { is_counted(box, old @allowance) }
  }

  // No label is bought for or attached to a box that holds a stopped parcel.
  claim before attempt_all(boxes, asked, _, _) {
    asked is not :buy | :attach or every box in boxes {
      every item in box.plan.items { not (old @wanted).stops.has(item.parcel.id) }
    }
  }

  // Each box is on disk, just as it stands, before any call is made for it.
  claim before attempt_all(boxes, _, _, _) {
    last store.save(_, saved) returned _ and every box in boxes { saved.boxes.get(box.id) == box }
  }

  // No box that needs the step is passed over, unless it's in trouble or it isn't its turn.
  claim before attempt_all(boxes, asked, _, _) {
    asked == step and every id, box in (old @book).boxes {
      boxes.has(box) or not is_needed(step, box) or not (old @schedule).allows(step, id)
    }
  }

  claim if succeeds {
    attempt_all called or every id, box in (old @book).boxes {
      not is_needed(step, box) or not (old @schedule).allows(step, id)
    }
  }

  // The marks that the boxes come back with all go in the ledger.
  claim every attempt_all(_, _, _, _) returned results {
    every outcome in results {
      if outcome is :advanced(box) {
        every id in box.marked { @book.marked.has(id) }
      }
    }
  }

  chosen = @boxes_for(step)
  if chosen.is_empty() { return :not_asked }

  store.save(@folder, @book)
  outcomes = attempt_all(chosen, step, @servers, @schedule)
  @record(step, outcomes)
  if outcomes.all(outcome => outcome.was_turned_away()) { :turned_away } else { :heard }
}

fn Session.boxes_for(self, step: Step) -> List<Box> {
  @book.boxes.filter_map((id, box) => {
    if is_needed(step, box) and @schedule.allows(step, id) { copy box } else { none }
  })
}

fn Session.record(edit self, step: Step, outcomes: [Outcome]) {
  for at, outcome in outcomes {
    invariant every done in outcomes[..at] {
      if done is :advanced(box) {
        every id in box.marked { @book.marked.has(id) }
      }
    }

    match outcome {
      :advanced(box) => @note_progress(step, box)
      :stuck(id, trouble) => @schedule.note_failure(step, id, trouble)
      :untried(id, trouble) => @schedule.put_off(step, id, trouble)
    }
  }
}

fn Session.note_progress(edit self, step: Step, box: Box) {
  @schedule.note_success(step, box.id, has_new_stage: box.stage != @book.boxes[box.id].stage)

  // An unpacked box's parcels are to be regrouped. If a box has left, a parcel that the shelf
  // listed may have come back from it, which this run has to report.
  if box.is_unpacked() or box.has_left() and @shelf_lists_boxed_parcel { @is_shelf_fresh = false }
  @book.update(box)
}

spec fn is_counted(box: Box, counted: Allowance) -> Bool {
  if box.stage is :buying(label) { counted.covers(box.id, label.reference) } else { true }
}

spec fn is_rationed(book: Ledger, schedule: Schedule, counted: Allowance) -> Bool {
  every id, box in book.boxes { schedule.is_blocked(:buy, id) or is_counted(box, counted) }
}

// Leaves a box for the next run if it needs more labels than this one may buy.
fn Session.ration_labels(edit self) {
  claim is_rationed(@book, @schedule, @allowance)

  for id, box in @book.boxes {
    invariant every done, earlier in @book.boxes {
      _rest.has(done) or @schedule.is_blocked(:buy, done) or is_counted(earlier, @allowance)
    }

    :buying(label) = box.stage else continue
    if not @schedule.is_blocked(:buy, id) and not @allowance.admit(id, label.reference) {
      @schedule.give_up(:buy, id, "box {id} keeps changing")
    }
  }
}

// ## The shelf

fn Session.read_shelf(edit self) -> Reception {
  if @is_shelf_fresh { return :not_asked }

  with Http = Polite { server: :warehouse } { @draft_boxes() }
  if @shelf_trouble?.cause is some(:busy) { return :turned_away }
  @is_shelf_fresh = true
  :heard
}

spec fn has_new_box(plan: Plan, book: Ledger, earlier: Ledger) -> Bool {
  any id, box in book.boxes { box.plan == plan and not earlier.boxes.has(id) }
}

fn Session.draft_boxes(edit self) {
  // Unless the shelf can't be read, all of it is considered.
  claim @shelf_trouble is not none or orders.propose returned _
  claim before orders.propose(_, parcels, tariff, wanted, _) {
    tariff == old @tariff
      and wanted == old @wanted
      and last Warehouse.shelf returned listed
      and listed.parcels == parcels
  }

  // Any mark or new address that it shows on a boxed parcel is recorded, even in a bad entry.
  claim before orders.propose(book, _, _, _, _) {
    last Warehouse.shelf returned listed
      and every seen in listed.sightings { knows_listing(book, seen) }
  }

  // Each box that's proposed is entered, and each escalated parcel is kept for the report.
  claim every orders.propose(_, _, _, _, _) returned proposed {
    @escalated == proposed.escalated
      and @paused == proposed.paused
      and every draft in proposed.drafts { has_new_box(draft.plan, @book, old @book) }
  }

  // So is each bad entry.
  claim every Warehouse.shelf(_) returned listed { @bad_entries == listed.bad_entries }

  // Each new order keeps today's prices.
  claim every orders.propose(_, _, _, _, _) returned proposed {
    every draft in proposed.drafts {
      draft.is_regrouped or @book.quoted.get(draft.order) == @tariff.price_list()
    }
  }

  @shelf_trouble = none
  listing = @servers.warehouse.shelf() catch e {
    @shelf_trouble = remote.trouble(:warehouse, "list the parcels", e)
    return
  }

  for at, seen in listing.sightings {
    invariant every done in listing.sightings[..at] { knows_listing(@book, done) }
    invariant every id, _ in (old @book).boxes { @book.boxes.has(id) }

    @book.note_listing(seen)
  }

  proposal = orders.propose(@book, listing.parcels, @tariff, @wanted, Clock.now())
  new_orders =
    proposal.drafts.filter_map(draft => if draft.is_regrouped { none } else { draft.order })
  @book.note_quotes(new_orders, @tariff.price_list())
  for at, draft in proposal.drafts {
    invariant every done in proposal.drafts[..at] { has_new_box(done.plan, @book, old @book) }
    invariant every id, _ in (old @book).boxes { @book.boxes.has(id) }

    @book.add(Box(new_box_id(), draft.order, draft.plan, draft.is_regrouped))
  }

  @escalated = proposal.escalated
  @paused = proposal.paused
  @shelf_lists_boxed_parcel = not proposal.unchecked.is_empty()
  @bad_entries = listing.bad_entries
}

// It's random and not a count, so that a new or restored ledger doesn't reuse an old box's id.
fn new_box_id() -> BoxId { "B-{codec.hex(Random.bytes(8))}" }

// ## How the run stands

fn Session.troubles(self) -> List<Trouble> {
  var troubles = @schedule.troubles()
  if @shelf_trouble is some(trouble) { troubles.push(trouble) }
  troubles
}

// Says whether another round could get further.
pub fn Session.has_work_left(self) -> Bool {
  @book.boxes.any((id, box) => not box.is_settled() and not @schedule.is_stuck(id))
    or @troubles().any(trouble => trouble.cause is not :refused)
}

// The parcels that are stopped but have left, each with its box.
fn Session.late_stops(self) -> List<(ParcelId, BoxId)> {
  @wanted.stops.keys().sorted().filter_map(parcel => (parcel, try @book.left_in(parcel)))
}

// What the shop is told, besides how the orders stand and the ledger's mishaps.
pub fn Session.notices(self) -> List<Text> {
  claim result.size >= @escalated.size + @paused.size + @bad_entries.size

  @troubles().map(trouble => trouble.message).sorted()
    + @late_stops().map(((parcel, box)) => report.why_too_late(parcel, box))
    + @escalated.map(one => report.why_escalated(one))
    + @paused.map(paused => report.why_paused(paused))
    + @bad_entries.map(entry => report.why_bad(entry))
}

// Fails only if the ledger can't be saved.
pub fn Session.note_reported(edit self) {
  if @book.unreported.is_empty() { return }
  @book.note_reported()
  store.save(@folder, @book)
}

// A run doesn't end well while a box is waiting for a call, such as the one to void its label.
pub proof fn nothing_is_left_waiting(session: Session) {
  claim session.needs_person() or session.has_work_left() or every _, box in session.book.boxes {
    box.stage is :ready(_, _) | :departed(_, _) | :escaped(_) | :unlabeled | :unpacked(_)
  }
}

// Nor does it while a parcel is escalated or an entry is bad, or if the shelf couldn't be read.
pub proof fn no_parcel_is_left_unreported(session: Session) {
  claim session.needs_person() or session.escalated.is_empty() and session.bad_entries.is_empty()
  claim session.needs_person() or session.has_work_left() or session.shelf_trouble is none
}

// Nor while a parcel that's stopped has left.
pub proof fn no_stop_is_missed_in_silence(session: Session, parcel: ParcelId) {
  require session.wanted.stops.has(parcel)
  claim session.needs_person() or session.book.box_of(parcel)?.has_left() != true
}

// Says whether there's a problem that another run wouldn't mend.
pub fn Session.needs_person(self) -> Bool {
  not @escalated.is_empty()
    or not @bad_entries.is_empty()
    or not @book.mishaps.is_empty()
    or not @late_stops().is_empty()
    or @troubles().any(trouble => trouble.cause is :refused)
}
