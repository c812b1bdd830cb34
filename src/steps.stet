// The calls that are made for boxes: which boxes need each one, and in what order they're made.
import ./box { Box, usable_label }
import ./cooldowns { Server }

// One kind of call about a box. The rows are alphabetical, and `pass_order` puts them in order.
pub table Step      | action: Str           | server: Server | urgency: Urgency {
  attach            | "attach the label to" | :warehouse     | :routine
  buy               | "buy a label for"     | :carrier       | :routine
  cancel            | "cancel"              | :warehouse     | :urgent
  check_before_void | "check"               | :warehouse     | :urgent
  check_labeled     | "check"               | :warehouse     | :routine
  check_packing     | "check"               | :warehouse     | :routine
  check_ready       | "check"               | :warehouse     | :routine
  check_stalled     | "check"               | :warehouse     | :despite_trouble
  order             | "order"               | :warehouse     | :routine
  unpack            | "unpack"              | :warehouse     | :routine
  void              | "void the label of"   | :carrier       | :despite_trouble
  void_departed     | "void the label of"   | :carrier       | :routine
}

pub type Urgency =
  | routine
  | despite_trouble  // It's taken even if the box's other calls have failed.
  | urgent           // So is this, and no pass skips it, since it keeps a box from leaving.

// A step for all the boxes that need it, or reading the shelf and planning new boxes.
pub type Task = boxes(Step) | shelf

// In this order, a box that has changed gets its new label or its replacement in one pass. A round
// has two passes, with `check_ready` between them.
pub const pass_order: List<Task> = [
  :boxes(:check_before_void),
  :boxes(:cancel),
  :boxes(:check_labeled),
  :boxes(:void),
  :boxes(:check_packing),
  :boxes(:unpack),
  :boxes(:check_stalled),
  :boxes(:void_departed),
  :shelf,
  :boxes(:order),
  :boxes(:buy),
  :boxes(:attach),
]

pub fn Task.server(self) -> Server {
  if self is :boxes(step) { step.server } else { :warehouse }
}

// A whole pass comes after `check_ready`.
pub fn Task.comes_after(self, other: Task) -> Bool {
  place = pass_order.find(self) else return false
  not pass_order[place..].has(other)
}

pub fn is_needed(step: Step, box: Box) -> Bool {
  match step {
    :check_ready => box.stage is :ready(_, _)
    :check_before_void => box.stage is :checking_before_void(_, _)
    :cancel => box.is_to_be_canceled()
    :check_labeled => box.stage is :buying(_) | :attaching(_, _)
    :void => box.is_to_be_voided()
    :check_packing => box.stage is :packing
    :unpack => box.stage is :unpacking(_)
    // Its call has failed, which may be because it has left.
    :check_stalled => box.stage is :canceling_before_void(_, _) | :voiding(_) | :unpacking(_)
    :void_departed => box.stage is :voiding_after_departure(_)
    :order => box.stage is :ordering
    :buy => box.stage is :buying(_)
    :attach => box.stage is :attaching(_, _)
  }
}

// Every label that may be used is checked, and every one that's given up is voided, once any
// stopped box that may have it on has been canceled.
claim every box: Box {
  usable_label(box) is none or is_needed(:check_labeled, box) or is_needed(:check_ready, box)
}

claim every box: Box {
  box.stage is not :checking_before_void(_, _) | :canceling_before_void(_, _)
    or is_needed(:check_before_void, box)
    or is_needed(:check_stalled, box)
}

claim every box: Box {
  box.stage is not :checking_before_void(_, _) | :canceling_before_void(_, _)
    or box.stopped.is_empty()
    or is_needed(:cancel, box)
}

claim every box: Box {
  box.stage is not :voiding_after_cancel(_, _) | :voiding(_)
    or is_needed(:void, box)
    or is_needed(:cancel, box)
}
