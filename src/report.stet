// The text that the commands print.
import ./orders { Proposal }
import ./parcel { Grams }
import ./plan { Item, Plan }
import ./tariff { Charge, Usd }

fn dollars(amount: Usd) -> Text { "${amount.text().with_commas()}" }

fn kilograms(grams: Grams) -> Text {
  "{grams / 1000}.{(grams % 1000).zero_pad(3)}".without_trailing_zeros() + " kg"
}

fn billed(charge: Charge) -> Text { "{dollars(charge.amount)} for {charge.kg} kg" }

fn contents(plan: Plan) -> Text { "by {plan.mode.name}: {plan.parcel_ids().join(", ")}" }

pub fn too_heavy(item: Item) -> Text {
  "{item.parcel.id} for {item.parcel.owner} is too heavy to ship, at {kilograms(item.grams)}"
}

// What `ship` would order.
pub fn preview(proposal: Proposal) -> Text {
  var text = ""
  for draft in proposal.drafts {
    plan = draft.plan
    text.add("For {plan.owner}, to {plan.island} {contents(plan)}")
    text.add(" (about {billed(plan.estimate())})\n")
  }

  for item in proposal.too_heavy { text.add("{too_heavy(item)}\n") }

  boxes = proposal.drafts.size.with_noun("box", "boxes")
  text + "{boxes} to order, {proposal.not_due.size.with_noun("parcel", "parcels")} not due yet.\n"
}

expect kilograms(30_000) == "30 kg" and kilograms(1_050) == "1.05 kg"
expect dollars(1234.50) == "$1,234.50"
