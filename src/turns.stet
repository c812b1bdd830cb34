// Whose turn it is with a warehouse that only takes so many calls.
import ./box { BoxId }
import ./steps { Step, Task }

// Whether a server took any of a task's calls, even if they then failed.
pub type Reception = not_asked | heard | turned_away

data Turn { poll: Size, step: Step }

// A round goes through the steps, checks the boxes that are waiting to leave, and goes through the
// steps again for whatever those checks have changed. If the warehouse cut the last round short,
// the first pass begins where that one stopped, so that no step can keep the later ones waiting.
pub type Turns {
  poll: Size = 0,
  latest: Map<BoxId, Turn> = Map(),  // Each box's latest call that the warehouse didn't turn away.
  pub readonly checked: Set<BoxId> = Set(),  // The boxes that it has told this run about.
  pub readonly is_shelf_fresh: Bool = false,
  pub readonly bookmark: Task? = none,
  was_heard: Bool = false,  // The warehouse has taken a call in this round.
}

pub fn Turns.new() -> Turns { Turns {} }

// Between polls, a round only makes the calls that have been put off.
pub fn Turns.begin_poll(edit self) {
  @poll += 1
  @is_shelf_fresh = false
}

pub fn Turns.begin_round(edit self) { @was_heard = false }

pub fn Turns.note_whole_round(edit self) { @bookmark = none }

// A pass that goes on from a bookmark leaves out the warehouse's tasks as far as that one, unless
// they're urgent.
pub fn is_skipped(task: Task, bookmark: Task?) -> Bool {
  if task is :boxes(step) and (step.server is :carrier or step.urgency is :urgent) { return false }
  bookmark is some(reached) and not task.comes_after(reached)
}

pub fn Turns.allows(self, step: Step, box: BoxId) -> Bool {
  // A box is only passed over for these if it has had its turn since the latest poll.
  claim result
    or step is not :check_ready | :check_recalled | :cancel | :void
    or @latest.get(box) is some(turn) and turn.poll >= @poll

  if step.server is :carrier { return true }
  if step is :attach and not @checked.has(box) { return false }
  turn = @latest.get(box) else return true
  turn.poll < @poll or Task.boxes(step).comes_after(:boxes(turn.step))
}

// Those with the lowest number have waited longest.
pub fn Turns.place_in_line(self, step: Step, box: BoxId) -> Size {
  if step.server is :carrier { 0 } else { @latest.get(box)?.poll else 0 }
}

pub fn Turns.note_turn(edit self, step: Step, box: BoxId, has_succeeded: Bool) {
  if step.server is :carrier { return }
  @latest[box] = Turn { poll: @poll, step }
  if has_succeeded and step is not :order { @checked.add(box) }
}

// A task that was turned away comes first in the next round, unless it came first in this one.
pub fn Turns.move_bookmark(edit self, task: Task, reception: Reception) {
  match reception {
    :not_asked => {}
    :turned_away => if not @was_heard { @bookmark = task }
    :heard => {
      @bookmark = task
      @was_heard = true
    }
  }
}

pub fn Turns.note_listed(edit self) { @is_shelf_fresh = true }

pub fn Turns.list_again(edit self) { @is_shelf_fresh = false }

pub fn Turns.start_over(edit self, box: BoxId) { @latest.swap_remove(box) }
