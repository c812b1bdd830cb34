import ./samples { prices, sample, today }
import ./tariff { Price, Rate }

type Which = Int where 0 <= it <= 3
type Kilograms = Int where 1 <= it <= 75
data Listing { is_bobs: Bool, is_for_nevis: Bool, kg: Kilograms, sea_only: Bool }
type Event = list(Which, Listing) | cancel(Which) | draft

fn cancel(edit book: Ledger, parcel: Str) {
  var box = copy book.box_of(parcel) else return
  if box.is_closed() { return }
  box.note_ordered()
  box.hear(:canceled, today())
  box.note_unpacked()
  book.update(box)
}

test "however parcels are relisted, an order has one owner and island, and marks stay" (
  events: List<Event>,
) {
  var book = Ledger(), shelf = Map<Int, Parcel>(), boxed_marked = Set<Text>()
  for event in events {
    match event {
      :list(i, listing) => {
        owner = if listing.is_bobs { "bob" } else { "ann" }
        shelf[i] = sample("P{i}", listing.kg * 1000, owner, sea_only: listing.sea_only)
        if listing.is_for_nevis { shelf[i].island = "Nevis" }
      }
      :cancel(i) => cancel(edit book, "P{i}")
      :draft => for draft in propose(book, shelf.values(), prices, Requests(), today()).drafts {
        for item in draft.plan.items {
          if item.parcel.sea_only { boxed_marked.add(item.parcel.id) }
          expect draft.plan.mode is :sea or not boxed_marked.has(item.parcel.id)
        }

        book.add(Box("B{book.boxes.size}", draft.order, draft.plan, draft.is_regrouped))
      }
    }
  }

  for order in all_in(book) {
    expect order.boxes.all(box => box.plan.owner == order.owner and box.plan.island == order.island)
  }
}

fn at_per_kg(per_kg: Price) -> Tariff {
  Tariff { ..prices, air: Rate { ..prices.air, per_kg }, sea: Rate { ..prices.sea, per_kg } }
}

// Cancels the parcel's box, and returns the price of a kilogram in its replacement.
fn regroup_at(edit book: Ledger, parcel: Parcel, per_kg: Price) -> Price {
  cancel(edit book, parcel.id)
  [draft] = propose(book, [parcel], at_per_kg(per_kg), Requests(), today()).drafts
    else panic("expected one")
  book.add(Box("B{book.boxes.size}", draft.order, draft.plan, draft.is_regrouped))
  draft.plan.rate.per_kg
}

test "an order with no price list goes by its first box that travels the same way, or else today" {
  var book = Ledger()
  for (order, id, per_kg) in [(1, "X", 1), (2, "P", 2), (2, "Q", 3)] {
    [box] = plan.pack([Item(sample(id, 1000))], at_per_kg(Usd(per_kg)), Requests()).plans
      else panic("expected one")
    book.add(Box(id, order, box))
  }

  expect regroup_at(edit book, sample("Q", 1000), 4) == 2
  expect regroup_at(edit book, sample("Q", 1000, sea_only: true), 5) == 5
  expect regroup_at(edit book, sample("P", 1000, sea_only: true), 6) == 5
}
