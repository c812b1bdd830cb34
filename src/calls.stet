// Makes one step's calls to the warehouse or the carrier, for several boxes at a time.
import random
import tasks
import web { Http }
import ./box { Box, BoxId, shows_change, usable_label }
import ./carrier { Carrier }
import ./cooldowns { Polite }
import ./remote { Cause, Trouble }
import ./schedule { Schedule }
import ./steps { Step }
import ./warehouse { Warehouse }

const calls_at_once = 8

pub data Servers { warehouse: Warehouse, carrier: Carrier }

// Makes the step's call, and returns the box as it stands afterward.
fn advance(take box: Box, step: Step, servers: Servers) -> Box {
  // The only label that's ever bought for a box is the one that it has on record.
  claim before Carrier.buy(_, id, plan, label) {
    id == (old box).id and plan == (old box).plan and (old box).label() == label
  }

  // That record stays as it is until the carrier has confirmed that the label is void.
  claim if succeeds and (old box).label() is some(label) and result.label() != label {
    Carrier.void(reference: label.reference) returned _ and result.label() is none
  }

  // A reference is only bought or voided in the stage for that, which the box never goes back to.
  // The purchase is only sent after that if the carrier has said that the label is used.
  claim before Carrier.buy(_, _, _, label) {
    step is :buy and (old box).stage == :buying(label)
      or (old box).stage == :voiding_after_departure(label)
        and Carrier.try_void(reference: label.reference) returned :used
  }

  claim before Carrier.void(_, reference) {
    (old box).stage is :voiding_after_cancel(label, _)
        | :voiding(label)
        | :voiding_after_departure(label)
      and reference == label.reference
  }

  claim if succeeds { result.is_later_form_of(old box) }

  // If a check shows that a labeled box has changed, its label is given up.
  claim if succeeds
      and step is :check_labeled | :check_ready
      and usable_label(old box) is some(label) {
    last Warehouse.repack(_, id) returned repack
      and id == (old box).id
      and (result.stage == :voiding(label) or not shows_change(repack, label, result.plan))
  }

  // Every mark that a check shows is kept with the box.
  claim if succeeds {
    every Warehouse.repack(_, _) returned repack {
      repack is not :packed(_)
        or repack is :packed(packed)
          and every found in packed.parcels { result.marked.has(found.id) or not found.sea_only }
    }
  }

  // A box's parcels are only freed once the warehouse has confirmed that it's unpacked.
  claim if succeeds and result.is_unpacked() and not (old box).is_unpacked() {
    Warehouse.unpack returned _ or (old box).stage is :voiding_after_cancel(_, _)
  }

  claim if succeeds
      and result.stage is :voiding_after_cancel(_, _)
      and (old box).stage is not :voiding_after_cancel(_, _) {
    Warehouse.unpack returned _
  }

  // The step to void a label only succeeds once the carrier has voided it.
  claim if succeeds and step is :void {
    (old box).label() is some(label) and Carrier.void(reference: label.reference) returned _
  }

  // Only the cancel for a stop is sent while a box may have a label.
  claim before Warehouse.unpack(_, id) {
    id == (old box).id and (step is :cancel or (old box).label() is none)
  }

  // A parcel that the warehouse reported as marked never gets an air label.
  claim before Carrier.buy(_, _, plan, label) {
    every found in label.packed.parcels { not (found.sea_only and plan.mode is :air) }
  }

  // The warehouse is only given a label for the revision that it was bought for.
  claim before Warehouse.attach(_, id, revision, _) {
    id == (old box).id and (old box).label()?.packed.revision == revision
  }

  claim before Warehouse.attach(_, _, _, tracking) {
    step is :attach and (old box).stage is :attaching(_, purchase) and tracking == purchase.tracking
  }

  // A box only becomes ready once the warehouse has confirmed that its label is on.
  claim if succeeds and result.stage is :ready(_, _) and (old box).stage is not :ready(_, _) {
    Warehouse.attach returned true
  }

  // The warehouse is asked for the plan's parcels.
  claim before Warehouse.order(_, id, parcels) {
    id == (old box).id and parcels == (old box).plan.items.map(item => item.parcel.id)
  }

  match (step, copy box.stage) {
    (:order, :ordering) => {
      servers.warehouse.order(box.id, box.plan.parcel_ids())
      box.note_ordered()
    }
    (:check_ready | :check_before_void | :check_labeled | :check_packing | :check_stalled, _) =>
      box.hear(servers.warehouse.repack(box.id), Clock.now())
    (:cancel, _) => {
      servers.warehouse.unpack(box.id)
      box.note_canceled(Clock.now())
    }
    (:unpack, :unpacking(_)) => {
      servers.warehouse.unpack(box.id)
      box.note_unpacked()
    }
    (:buy, :buying(label)) => box.note_bought(servers.carrier.buy(box.id, box.plan, label))
    (:attach, :attaching(label, purchase)) => {
      // If the box has just changed, the next check says how.
      if servers.warehouse.attach(box.id, label.packed.revision, purchase.tracking) {
        box.note_attached()
      }
    }
    (:void, :voiding_after_cancel(label, _) | :voiding(label)) => {
      servers.carrier.void(label.reference)
      box.note_voided()
    }
    (:void_departed, :voiding_after_departure(label)) => match servers.carrier.try_void(
      label.reference
    ) {
      :voided => box.note_voided()
      // Earlier releases didn't keep the tracking number of a label that was being voided.
      :used if box.purchase() is none =>
        box.note_void_refused(servers.carrier.look_up(box.id, box.plan, label))
      :used | :refused => box.note_void_refused(box.purchase())
    }
    else => panic("the box doesn't need this step")
  }

  box
}

pub type Outcome = advanced(Box) | stuck(BoxId, Trouble) | untried(BoxId, Trouble)

pub fn Outcome.was_turned_away(self) -> Bool {
  self is :stuck(_, trouble) | :untried(_, trouble) and trouble.cause is :busy
}

fn attempt(box: Box, step: Step, servers: Servers) -> Outcome {
  with Http = Polite { server: step.server } {
    :advanced(advance(box, step, servers) catch e {
      return :stuck(box.id, remote.trouble(step.server, "{step.action} box {box.id}", e))
    })
  }
}

// Gives up once a whole batch has gone unanswered or been turned away, and doesn't wait out a
// timeout for every box. Those that have waited equally long go in a random order, so that boxes
// which never get an answer can't keep the others waiting.
pub fn attempt_all(
  boxes: [Box],
  step: Step,
  servers: Servers,
  schedule: Schedule,
) -> List<Outcome> {
  var rng = random.new(Random.bytes(8).load_le64(0))
  var line = rng.sample(boxes, boxes.size)
  line.sort_by_int(box => schedule.place_in_line(step, box.id))

  var outcomes = List<Outcome>(), is_busy = false
  for batch in line.chunks(calls_at_once) {
    answers = tasks.map(batch, box => attempt(box, step, servers))
    outcomes.extend(answers)
    is_busy = answers.all(answer => answer.was_turned_away())
    if is_busy or answers.all(answer => answer is :stuck(_, Trouble { cause: :silent, .. })) {
      break
    }
  }

  (cause, why): (Cause, Str) = if is_busy {
    (:busy, "is busy")
  } else {
    (:silent, "isn't answering")
  }

  for box in line[outcomes.size..] {
    message = "didn't try to {step.action} box {box.id}, since the server {why}"
    outcomes.push(:untried(box.id, Trouble { cause, message }))
  }

  outcomes
}
