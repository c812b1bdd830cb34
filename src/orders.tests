import ./samples { plan_of_items, usual_tariff, sample, today }
import ./tariff { Price, Rate }

type Which = Int where 0 <= it <= 3
type Kilograms = Int where 1 <= it <= 75
data Arrival { is_bobs: Bool, is_for_nevis: Bool, kg: Kilograms, sea_only: Bool }
type Event = list(Which, Arrival) | cancel(Which) | draft

fn cancel(edit book: Ledger, parcel: Str) {
  var box = copy book.box_of(parcel) else return
  if box.is_closed() { return }
  box.note_ordered()
  box.hear(:canceled, today())
  box.note_unpacked()
  book.update(box)
}

test "however parcels are relisted, an order has one owner and island, and marks stay" (
  events: List<Event>,
) {
  var book = Ledger(), shelf = Map<Int, Parcel>(), boxed_marked = Set<Text>()
  for event in events {
    match event {
      :list(i, arrival) => {
        owner = if arrival.is_bobs { "bob" } else { "ann" }
        shelf[i] = sample("P{i}", arrival.kg * 1000, owner, sea_only: arrival.sea_only)
        if arrival.is_for_nevis { shelf[i].island = "Nevis" }
      }
      :cancel(i) => cancel(edit book, "P{i}")
      :draft => for draft in propose(
        book,
        shelf.values(),
        usual_tariff,
        Requests(),
        today(),
      ).drafts {
        for item in draft.plan.items {
          if item.parcel.sea_only { boxed_marked.add(item.parcel.id) }
          expect draft.plan.mode is :sea or not boxed_marked.has(item.parcel.id)
        }

        book.add(Box("B{book.boxes.size}", draft.order, draft.plan, draft.is_regrouped))
      }
    }
  }

  for order in all_in(book) {
    expect order.boxes.all(box => box.plan.owner == order.owner and box.plan.island == order.island)
  }
}

data Round { arrivals: List<Arrival>, canceled: List<Which>, anns: Mode?, bobs: Mode? }
type Rounds = List<Round> where it.size <= 4

fn plans_for(owner: Str, proposal: Proposal) -> List<Plan> {
  proposal.drafts.map(draft => draft.plan).filter(plan => plan.owner == owner)
}

test "whatever a customer chooses and whenever, she gets her way and another's boxes are the same" (
  rounds: Rounds,
) {
  var book = Ledger(), shelf = List<Parcel>()
  for round in rounds {
    for one in round.arrivals {
      owner = if one.is_bobs { "bob" } else { "ann" }
      parcel = sample("P{shelf.size}", one.kg * 1000, owner, sea_only: one.sea_only)
      shelf.push(if one.is_for_nevis { Parcel { ..parcel, island: "Nevis" } } else { parcel })
    }

    for i in round.canceled { cancel(edit book, "P{i}") }

    var wanted = Requests()
    wanted.choose("bob", round.bobs)
    without = propose(book, shelf, usual_tariff, wanted, today())
    wanted.choose("ann", round.anns)
    proposal = propose(book, shelf, usual_tariff, wanted, today())
    expect plans_for("bob", proposal) == plans_for("bob", without)
    for box in plans_for("ann", proposal) {
      expect round.anns != :sea or box.mode is :sea
      expect round.anns != :air or box.items.all(item => item.parcel.sea_only == (box.mode is :sea))
    }

    for draft in proposal.drafts {
      book.add(Box("B{book.boxes.size}", draft.order, draft.plan, draft.is_regrouped))
    }
  }
}

fn at_per_kg(per_kg: Price) -> Tariff {
  Tariff {
    ..usual_tariff,
    air: Rate { ..usual_tariff.air, per_kg },
    sea: Rate { ..usual_tariff.sea, per_kg },
  }
}

// Cancels the parcel's box, and returns the price of a kilogram in its replacement.
fn regroup_at(edit book: Ledger, parcel: Parcel, per_kg: Price) -> Price {
  cancel(edit book, parcel.id)
  [draft] = propose(book, [parcel], at_per_kg(per_kg), Requests(), today()).drafts
    else panic("expected one")
  book.add(Box("B{book.boxes.size}", draft.order, draft.plan, draft.is_regrouped))
  draft.plan.rate.per_kg
}

test "an order with no price list goes by its first box that travels the same way, or else today" {
  var book = Ledger()
  for (order, id, per_kg) in [(1, "X", 1), (2, "P", 2), (2, "Q", 3)] {
    book.add(Box(id, order, plan_of_items([Item(sample(id, 1000))], at_per_kg(Usd(per_kg)))))
  }

  expect regroup_at(edit book, sample("Q", 1000), 4) == 2
  expect regroup_at(edit book, sample("Q", 1000, sea_only: true), 5) == 5
  expect regroup_at(edit book, sample("P", 1000, sea_only: true), 6) == 5
}
