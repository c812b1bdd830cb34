// The stages that a box goes through, and the paths among them.
import json { Json }
import ./parcel { Name }
import ./repack { Findings, Packed }

// A label for one revision of a box. The carrier sells at most one for each reference.
pub data Label { reference: Text, packed: Packed }
pub data Purchase is Json { tracking: Name, cents: Size }

// A stage whose first word ends in "ing" waits on a server. A call may have taken effect without
// our hearing of it, so a label counts as paid from the moment that it's in a stage.
pub type Stage =
  // If all goes well, a box takes these in order.
  | ordering
  | packing
  | buying(Label)
  | attaching(Label, Purchase)
  | ready(Label, Purchase)
  | departed(Label, Purchase)
  // Its label has been given up, but may be on the box, so the warehouse is called first.
  | checking_before_void(Label, Purchase)   // The box may have left already.
  | canceling_before_void(Label, Purchase)  // It holds a stopped parcel, and could still leave.
  // The carrier is to void its label.
  | voiding(Label)                          // The box is then checked again, and may get another.
  | voiding_after_cancel(Label, Findings)
  | voiding_after_departure(Label)  // The answer shows whether the box left with it.
  // It can't go as planned, and has no label.
  | unpacking(Findings)
  | unpacked(Findings)
  // It left when it shouldn't have.
  | escaped(Label)  // Its label couldn't be voided in time.
  | unlabeled       // It had no valid label.

// These are the names that ledgers already have.
pub Stage is Json {
  checking_before_void as "recalling"
  canceling_before_void as "revoking"
  voiding_after_cancel as "withdrawn"
  voiding_after_departure as "settling"
}

// Every path from one stage to another. A claim on Box keeps this complete. A stage leads to itself
// if a stop can add to its findings.
pub spec fn leads_to(from: Stage, to: Stage) -> Bool {
  match from {
    :ordering => to is :packing
    :packing => to is :buying(_) | :unpacking(_) | :unlabeled
    :buying(_) => to is :attaching(_, _) | :voiding(_) | :voiding_after_departure(_)
    :attaching(_, _) =>
      to is :ready(_, _) | :departed(_, _) | :checking_before_void(_, _) | :voiding(_)
    :ready(_, _) => to is :departed(_, _) | :checking_before_void(_, _) | :voiding(_)

    // If the check fails, a stopped box is canceled without it.
    :checking_before_void(_, _) => to is :voiding(_)
      | :canceling_before_void(_, _)
      | :voiding_after_cancel(_, _)
      | :departed(_, _)
    :canceling_before_void(_, _) =>
      to is :voiding_after_cancel(_, _) | :voiding(_) | :departed(_, _)

    :voiding(_) => to is :packing | :voiding_after_cancel(_, _) | :voiding_after_departure(_)
    :voiding_after_cancel(_, _) => to is :unpacked(_) | :voiding_after_cancel(_, _)
    :voiding_after_departure(_) => to is :escaped(_) | :unlabeled

    :unpacking(_) => to is :unpacked(_) | :unlabeled | :unpacking(_)
    :departed(_, _) | :unpacked(_) | :escaped(_) | :unlabeled => false
  }
}

pub fn Stage.label(self) -> Label? {
  match self {
    :buying(label) | :attaching(label, _) | :ready(label, _) | :departed(label, _) => label
    :checking_before_void(label, _)
      | :canceling_before_void(label, _)
      | :voiding_after_cancel(label, _)
      | :voiding(label) => label
    :voiding_after_departure(label) | :escaped(label) => label
    :ordering | :packing | :unpacking(_) | :unpacked(_) | :unlabeled => none
  }
}

// If a label may be on its box, the warehouse first has to say whether the box is still there.
pub fn Stage.given_up(self) -> Stage {
  match self {
    :buying(label) => :voiding(copy label)
    :attaching(label, purchase) | :ready(label, purchase) =>
      :checking_before_void(copy label, copy purchase)
    else => self
  }
}
