// The steps of a round, and whose turn it is with a warehouse that only takes so many calls.
import ./box { BoxId }
import ./pauses { Server }

// A box takes these in order. One that's pressing is taken even if the box's other calls have
// failed.
pub table Step   | action: Str           | server: Server | is_pressing: Bool {
  check_ready    | "check"               | :warehouse     | false
  check_recalled | "check"               | :warehouse     | true
  cancel         | "cancel"              | :warehouse     | true
  check_labeled  | "check"               | :warehouse     | false
  void           | "void the label of"   | :carrier       | true
  check_packing  | "check"               | :warehouse     | false
  unpack         | "unpack"              | :warehouse     | false
  check_stalled  | "check"               | :warehouse     | true
  settle         | "void the label of"   | :carrier       | false
  list           | "list"                | :warehouse     | false
  order          | "order"               | :warehouse     | false
  buy            | "buy a label for"     | :carrier       | false
  attach         | "attach the label to" | :warehouse     | false
}

data Turn { poll: Size, step: Step }

// A round goes through the steps, checks the boxes that are waiting to leave, and goes through the
// steps again for whatever those checks have changed. If the warehouse cut the last round short,
// the first pass begins where that one stopped, so that no step can keep the later ones waiting.
pub type Turns {
  poll: Size = 0,
  latest: Map<BoxId, Turn> = Map(),  // Each box's latest call that the warehouse didn't turn away.
  pub readonly checked: Set<BoxId> = Set(),  // The boxes that it has told this run about.
  pub readonly is_shelf_fresh: Bool = false,
  stopped_at: Step? = none,
  pub readonly skips_through: Step? = none,
  was_heard: Bool = false,  // The warehouse has taken a call in this round.
}

pub fn Turns.new() -> Turns { Turns {} }

// Between polls, a round only makes the calls that have been put off.
pub fn Turns.begin_poll(edit self) {
  @poll += 1
  @is_shelf_fresh = false
}

pub fn Turns.begin_first_pass(edit self) {
  @skips_through = @stopped_at
  @was_heard = false
}

pub fn Turns.begin_second_pass(edit self) { @skips_through = none }

pub fn Turns.note_whole_round(edit self) { @stopped_at = none }

// Nothing comes before keeping a box from leaving.
fn Turns.skips(self, step: Step) -> Bool {
  step is not :check_ready | :check_recalled | :cancel
    and @skips_through is some(last)
    and Int(step) <= Int(last)
}

pub fn Turns.allows(self, step: Step, box: BoxId) -> Bool {
  // A box is only passed over for these if it has had its turn since the latest poll.
  claim result
    or step is not :check_ready | :check_recalled | :cancel | :void
    or @latest.get(box) is some(turn) and turn.poll >= @poll

  if step.server is :carrier { return true }
  if @skips(step) or step is :attach and not @checked.has(box) { return false }
  turn = @latest.get(box) else return true
  turn.poll < @poll or Int(turn.step) < Int(step)
}

pub fn Turns.allows_listing(self) -> Bool { not @is_shelf_fresh and not @skips(:list) }

// Those with the lowest number have waited longest.
pub fn Turns.place_in_line(self, step: Step, box: BoxId) -> Size {
  if step.server is :carrier { 0 } else { @latest.get(box)?.poll else 0 }
}

pub fn Turns.note_turn(edit self, step: Step, box: BoxId, has_succeeded: Bool) {
  if step.server is :carrier { return }
  @latest[box] = Turn { poll: @poll, step }
  if has_succeeded and step is not :order { @checked.add(box) }
}

// A step that was turned away altogether comes first in the next round, unless it just did.
pub fn Turns.note_step(edit self, step: Step, was_heard: Bool) {
  if was_heard or not @was_heard { @stopped_at = step }
  if was_heard { @was_heard = true }
}

pub fn Turns.note_listed(edit self) { @is_shelf_fresh = true }

pub fn Turns.list_again(edit self) { @is_shelf_fresh = false }

pub fn Turns.start_over(edit self, box: BoxId) { @latest.swap_remove(box) }
