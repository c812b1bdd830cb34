// The text that the commands print.
import time { Date }
import ./box { Box }
import ./orders { Escalated, Order, Paused, Proposal, Unchecked }
import ./parcel { Grams, Parcel }
import ./plan { Plan }
import ./repack { Findings }
import ./requests { Requests }
import ./shelf { BadEntry }
import ./stage { Purchase }
import ./tariff { Charge, Mode, Usd }

fn dollars(amount: Usd) -> Text { "${amount.text().with_commas()}" }

fn kilograms(grams: Grams) -> Text {
  "{grams / 1000}.{(grams % 1000).zero_pad(3)}".without_trailing_zeros() + " kg"
}

fn billed(charge: Charge) -> Text { "{dollars(charge.amount)} for {charge.kg} kg" }

fn contents(plan: Plan) -> Text { "by {plan.mode.name}: {plan.parcel_ids().join(", ")}" }

fn named(parcel: Parcel) -> Text { "{parcel.id} for {parcel.owner}" }

pub fn why_escalated(escalated: Escalated) -> Text {
  why = match escalated.reason {
    :too_heavy => "is too heavy to ship, at {kilograms(escalated.item.grams)}"
    :too_heavy_by(mode) => "is too heavy to go by {mode.name}, at {kilograms(escalated.item.grams)}"
    :keeps_failing => "is set aside for a day, since its boxes keep failing"
    :came_back(box) => "is back on the shelf, though it left in box {box}"
  }

  "{named(escalated.item.parcel)} {why}"
}

pub fn why_paused(paused: Paused) -> Text {
  match paused.pause {
    :on_hold(until) => "{named(paused.parcel)} is on hold until {until}"
    :stopped => "{named(paused.parcel)} is stopped"
  }
}

pub fn why_too_late(parcel: Str, box: Str) -> Text {
  "{parcel} was stopped too late, and left in box {box}"
}

pub fn how_it_left(box: Box) -> Text {
  how = if box.label() is none { "without a label" } else { "before its label could be voided" }
  "box {box.id} left {how}"
}

pub fn why_bad(entry: BadEntry) -> Text {
  match entry {
    :repeated(id) => "{id} is listed wrongly: it's listed more than once"
    :malformed(id, fault) => "{id} is listed wrongly: {fault}"
    :nameless(number, fault) => "Entry {number} is listed wrongly: {fault}"
  }
}

pub fn hold_line(owner: Str, until: Date?) -> Text {
  if until is some(day) { "{owner} is on hold until {day}." } else { "{owner} isn't on hold." }
}

pub fn stop_line(parcel: Str) -> Text { "{parcel} is stopped." }

pub fn choice_line(owner: Str, choice: Mode?) -> Text {
  if choice is some(mode) { "{owner} ships by {mode.name}." } else { "{owner} ships either way." }
}

pub fn requests_in_force(wanted: Requests, now: Moment) -> Text {
  var text = ""
  for owner in wanted.wishes.keys().sorted() {
    if wanted.hold_on(owner, now) is some(until) { text.add("{hold_line(owner, until)}\n") }
  }

  for parcel in wanted.stops.keys().sorted() { text.add("{stop_line(parcel)}\n") }
  for owner in wanted.choices.keys().sorted() {
    text.add("{choice_line(owner, wanted.choices[owner])}\n")
  }

  text
}

// What `ship` would order.
pub fn preview(proposal: Proposal, bad_entries: [BadEntry]) -> Text {
  var text = ""
  for draft in proposal.drafts {
    plan = draft.plan
    text.add("For {plan.owner}, to {plan.island} {contents(plan)}")
    text.add(" (about {billed(plan.estimate())})\n")
  }

  for escalated in proposal.escalated { text.add("{why_escalated(escalated)}\n") }
  for paused in proposal.paused { text.add("{why_paused(paused)}\n") }
  for entry in bad_entries { text.add("{why_bad(entry)}\n") }
  for unchecked in proposal.unchecked {
    Unchecked { parcel, box } = unchecked
    text.add(
      "{named(parcel)} is on the shelf, but is on record in box {box} until ship checks it\n"
    )
  }

  boxes = proposal.drafts.size.with_noun("box", "boxes")
  text + "{boxes} to order, {proposal.not_due.size.with_noun("parcel", "parcels")} not due yet.\n"
}

// An order's charges, and how far each of its boxes has got.
pub fn statement(order: Order) -> Text {
  (quote, total) = (order.quote(), order.total())
  change = if total == quote { "as quoted" } else { "revised from {dollars(quote)}" }
  var text =
    "Order {order.number} for {order.owner}, to {order.island}: {dollars(total)}, {change}\n"
  for box in order.boxes {
    text.add("  {box.id} {contents(box.plan)}\n    {box_charge(box)}; {progress(box)}\n")
    for reference in box.voided {
      text.add("    voided the label with reference {reference}\n")
    }
  }

  if not order.left_out.is_empty() {
    text.add("  In no box, and not charged for: {order.left_out.join(", ")}\n")
  }

  text
}

fn box_charge(box: Box) -> Text {
  charge = box.charge() else return "no charge"
  if box.label() is none { "about {billed(charge)}" } else { billed(charge) }
}

fn progress(box: Box) -> Text {
  match box.stage {
    :ordering => "the warehouse hasn't confirmed the order"
    :packing => "being packed"
    :buying(_) => "the carrier hasn't confirmed its label"
    :attaching(_, purchase) => "{label(purchase)} isn't on it yet"
    :ready(_, purchase) => "ready to leave with {label(purchase)}"
    :departed(_, purchase) => "left with {label(purchase)}"
    :checking_before_void(_, purchase) | :canceling_before_void(_, purchase) =>
      "{label(purchase)} is to be voided, unless it has left"
    :voiding_after_cancel(_, findings) =>
      "canceled, because {reasons(findings)}, and its label has yet to be voided"
    :voiding(_) => "it has changed, and its label has yet to be voided"
    :unpacking(findings) => "to be unpacked, because {reasons(findings)}"
    :unpacked(findings) => "unpacked, because {reasons(findings)}"
    :voiding_after_departure(_) =>
      "it has left, and the carrier has yet to say whether its label is void"
    :escaped(kept) => match box.purchase() {
      some(purchase) => "left with {label(purchase)}"
      none => "left with label of reference {kept.reference}"
    }
    :unlabeled => "left without a label"
  }
}

fn label(purchase: Purchase) -> Text {
  "label {purchase.tracking} (cost {dollars(Usd.units(purchase.cents))})"
}

fn reasons(findings: Findings) -> Text {
  var found = findings.missing.map(id => "{id} was missing")
    + findings.strays.map(id => "{id} didn't belong in it")
    + findings.grounded.map(id => "{id} was marked for sea freight")
    + findings.readdressed.map(id => "{id} was readdressed")
    + findings.stopped.map(id => "{id} was stopped")
  if findings.overweight is some(grams) { found.push("it was overweight at {kilograms(grams)}") }
  if found.is_empty() { "the warehouse canceled it" } else { found.join(" and ") }
}

expect kilograms(30_000) == "30 kg" and kilograms(1_050) == "1.05 kg"
expect dollars(1234.50) == "$1,234.50"
