// One run of `ship`: makes the calls that the boxes are waiting for, and records their answers.
//
// The ledger is saved before each batch of calls, and each call can be repeated. So a run can be
// killed anywhere, and the next one carries on.
import codec
import tasks
import ./box { Box, BoxId, Stage }
import ./ledger { Ledger }
import ./orders
import ./plan { Item }
import ./remote { Trouble }
import ./report
import ./store
import ./tariff { Tariff }
import ./warehouse { Warehouse }

const calls_at_once = 8

table Step | action: Str {
  order    | "order"
}

table is_due(step: Step, stage: Stage) -> Bool {
  :order | :ordering => true
  _      | _         => false
}

// Makes the step's call, and returns the box as it stands afterward.
fn advance(take box: Box, step: Step, depot: Warehouse) -> Box {
  match step {
    :order => {
      depot.order(box.id, box.plan.parcel_ids())
      box.note_ordered()
    }
  }

  box
}

type Outcome = advanced(Box) | stuck(BoxId, Trouble)

fn attempt(box: Box, step: Step, depot: Warehouse) -> Outcome {
  :advanced(advance(box, step, depot) catch e {
    return :stuck(box.id, remote.trouble("{step.action} box {box.id}", e))
  })
}

// Gives up once a whole batch has gone unanswered, and doesn't wait out a timeout for every box.
fn attempt_all(boxes: [Box], step: Step, depot: Warehouse) -> List<Outcome> {
  var outcomes = List<Outcome>()
  for batch in boxes.chunks(calls_at_once) {
    answers = tasks.map(batch, box => attempt(box, step, depot))
    outcomes.extend(answers)
    if answers.all(answer => answer is :stuck(_, Trouble { cause: :silent, .. })) { break }
  }

  for box in boxes[outcomes.size..] {
    message = "didn't try to {step.action} box {box.id}, since the server isn't answering"
    outcomes.push(:stuck(box.id, Trouble { cause: :silent, message }))
  }

  outcomes
}

pub type Session {
  folder: Path,
  prices: Tariff,
  depot: Warehouse,
  pub readonly book: Ledger,
  stuck: Map<BoxId, Trouble> = Map(),
  shelf_trouble: Trouble? = none,
  too_heavy: List<Item> = [],
}

pub fn Session.new(folder: Path, prices: Tariff, depot: Warehouse, take book: Ledger) -> Session {
  Session { folder, prices, depot, book }
}

// Fails only if the ledger can't be saved.
pub fn Session.run(edit self) {
  @draft_boxes()
  @perform(:order)
  store.save(@folder, @book)
}

fn Session.perform(edit self, step: Step) {
  due = @book.boxes.filter_map((id, box) => {
    if is_due(step, box.stage) and not @stuck.has(id) { copy box } else { none }
  })

  if due.is_empty() { return }

  store.save(@folder, @book)
  for outcome in attempt_all(due, step, @depot) {
    match outcome {
      :advanced(box) => @book.update(box)
      :stuck(id, trouble) => @stuck[id] = trouble
    }
  }
}

fn Session.draft_boxes(edit self) {
  shelf = @depot.shelf() catch e {
    @shelf_trouble = remote.trouble("list the parcels", e)
    return
  }

  proposal = orders.propose(@book, shelf, @prices, Clock.now())
  for draft in proposal.drafts { @book.add(Box(new_box_id(), draft.order, draft.plan)) }
  @too_heavy = proposal.too_heavy
}

// It's random and not a count, so that a new or restored ledger doesn't reuse an old box's id.
fn new_box_id() -> BoxId { "B-{codec.hex(Random.bytes(8))}" }

fn Session.troubles(self) -> List<Trouble> {
  var troubles = @stuck.values()
  if @shelf_trouble is some(trouble) { troubles.push(trouble) }
  troubles
}

pub fn Session.problems(self) -> List<Text> {
  @troubles().map(trouble => trouble.message) + @too_heavy.map(item => report.too_heavy(item))
}

// Says whether there's a problem that another run wouldn't mend.
pub fn Session.needs_person(self) -> Bool {
  not @too_heavy.is_empty() or @troubles().any(trouble => trouble.cause is :refused)
}
