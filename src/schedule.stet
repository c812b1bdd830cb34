// Decides which call a run makes next. Nothing here calls a server.
//
// A round makes a pass through `steps.pass_order`, checks the boxes that are ready to leave, and
// makes a second pass for whatever those checks have changed. If a busy warehouse cut the last
// round short, the first pass goes on from a bookmark, so that no task can shut out the later ones.
//
// `is_skipped` says which tasks that pass leaves out, and `Schedule.allows` says which boxes get a
// task's call.
import ./box { BoxId }
import ./remote { Cause, Trouble }
import ./steps { Step, Task }

// Whether a server took any of a task's calls, even if they then failed.
pub type Reception = not_asked | heard | turned_away

// A call about a box that the warehouse took.
data Turn { poll: Size, step: Step }

pub type Schedule {
  poll: Size = 0,  // How many polls have begun. A round between two belongs to the earlier one.
  latest_turns: Map<BoxId, Turn> = Map(),
  checked: Set<BoxId> = Set(),  // The boxes that the warehouse has told this run about.
  stuck: Map<BoxId, Map<Step, Trouble>> = Map(),  // The failed calls that can't be retried yet.
  pub readonly bookmark: Task? = none,  // How far the warehouse has got, until a round is whole.
  was_heard: Bool = false,  // The warehouse has taken a call in this round.
}

pub fn Schedule.new() -> Schedule { Schedule {} }

// ## Which call comes next

pub fn is_skipped(task: Task, bookmark: Task?) -> Bool {
  if task is :boxes(step) and (step.server is :carrier or step.urgency is :urgent) { return false }
  bookmark is some(reached) and not task.comes_after(reached)
}

// Says whether a box that needs this step gets it now.
pub fn Schedule.allows(self, step: Step, box: BoxId) -> Bool {
  // A box is only passed over for these if it's in trouble, or has had its turn in this poll.
  claim result
    or step is not :check_ready | :check_before_void | :cancel | :void
    or @is_blocked(step, box)
    or @latest_turns.get(box) is some(turn) and turn.poll >= @poll

  if @is_blocked(step, box) { return false }
  if step.server is :carrier { return true }

  // The pass may have skipped this box's check, and its label may be an earlier run's. Attaching
  // that would let the box leave, though a parcel may have been marked with no new revision.
  if step is :attach and not @checked.has(box) { return false }

  // Within a poll, a box only goes forward through the steps. So a second pass, or a round between
  // polls, doesn't spend the warehouse's calls on asking the same things again.
  turn = @latest_turns.get(box) else return true
  turn.poll < @poll or Task.boxes(step).comes_after(:boxes(turn.step))
}

// Says whether a call that has failed keeps the box from this step.
pub fn Schedule.is_blocked(self, step: Step, box: BoxId) -> Bool {
  troubles = @stuck.get(box) else return false
  if troubles.has(step) { return true }

  // A purchase doesn't wait for a check that a busy warehouse has put off.
  if step.server is :carrier and troubles.all((_, trouble) => trouble.cause is :busy) {
    return false
  }

  step.urgency is :routine
}

// Says whether a new round tries a failed call again. A refusal is left for the next run.
fn is_retried(cause: Cause, is_poll: Bool) -> Bool {
  match cause {
    :busy => true
    :failed | :silent => is_poll
    :refused => false
  }
}

// The boxes with the lowest number have waited longest, and are called about first.
pub fn Schedule.place_in_line(self, step: Step, box: BoxId) -> Size {
  if step.server is :carrier { 0 } else { @latest_turns.get(box)?.poll else 0 }
}

pub fn Schedule.is_stuck(self, box: BoxId) -> Bool {
  @stuck.get(box) is some(troubles) and not troubles.is_empty()
}

pub fn Schedule.troubles(self) -> List<Trouble> {
  @stuck.values().flat_map(troubles => troubles.values())
}

// ## What has happened

pub fn Schedule.begin_round(edit self, is_poll: Bool) {
  if is_poll { @poll += 1 }
  @was_heard = false
  for _, edit troubles in @stuck {
    troubles.retain((_, trouble) => not is_retried(trouble.cause, is_poll))
  }

  @stuck.retain((_, troubles) => not troubles.is_empty())
}

// A task that was turned away comes first in the next round, unless it came first in this one.
pub fn Schedule.move_bookmark(edit self, task: Task, reception: Reception) {
  match reception {
    :not_asked => {}
    :turned_away => if not @was_heard { @bookmark = task }
    :heard => {
      @bookmark = task
      @was_heard = true
    }
  }
}

pub fn Schedule.note_whole_round(edit self) { @bookmark = none }

pub fn Schedule.note_success(edit self, step: Step, box: BoxId, has_new_stage: Bool) {
  @note_turn(step, box)
  if step.server is :warehouse and step is not :order { @checked.add(box) }

  // A box that has moved on no longer needs the calls that failed.
  if has_new_stage { @stuck.swap_remove(box) }
}

pub fn Schedule.note_failure(edit self, step: Step, box: BoxId, trouble: Trouble) {
  if trouble.cause is not :busy { @note_turn(step, box) }
  @put_off(step, box, trouble)
}

fn Schedule.note_turn(edit self, step: Step, box: BoxId) {
  if step.server is :warehouse { @latest_turns[box] = Turn { poll: @poll, step } }
}

pub fn Schedule.put_off(edit self, step: Step, box: BoxId, trouble: Trouble) {
  // A run only has to check a ready box once.
  if step is :check_ready and trouble.cause is :busy and @checked.has(box) { return }
  @stuck.get_or_insert(box, Map())[step] = trouble
}

// Leaves the step for the next run. The message replaces the box's other troubles.
pub fn Schedule.give_up(edit self, step: Step, box: BoxId, message: Str) {
  claim @is_blocked(step, box)
  claim every other: BoxId {
    @is_blocked(step, other) or not (old self).is_blocked(step, other)
  }

  @stuck[box] = Map.of_pairs([(step, Trouble { cause: :refused, message })])
}

// Forgets the box's turn and its failed calls.
pub fn Schedule.start_over(edit self, box: BoxId) {
  @stuck.swap_remove(box)
  @latest_turns.swap_remove(box)
}
