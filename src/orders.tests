import ./samples { prices, sample, today }

type Which = Int where 0 <= it <= 3
type Kilograms = Int where 1 <= it <= 75
data Listing { is_bobs: Bool, is_for_nevis: Bool, kg: Kilograms, sea_only: Bool }
type Event = list(Which, Listing) | cancel(Which) | draft

fn cancel(edit book: Ledger, parcel: Str) {
  var box = copy book.box_of(parcel) else return
  if box.is_closed() { return }
  box.note_ordered()
  box.hear(:canceled, today())
  box.note_unpacked()
  book.update(box)
}

test "however parcels are relisted, an order has one owner and island, and marks stay" (
  events: List<Event>,
) {
  var book = Ledger(), shelf = Map<Int, Parcel>(), boxed_marked = Set<Text>()
  for event in events {
    match event {
      :list(i, listing) => {
        owner = if listing.is_bobs { "bob" } else { "ann" }
        shelf[i] = sample("P{i}", listing.kg * 1000, owner, sea_only: listing.sea_only)
        if listing.is_for_nevis { shelf[i].island = "Nevis" }
      }
      :cancel(i) => cancel(edit book, "P{i}")
      :draft => for draft in propose(book, shelf.values(), prices, today()).drafts {
        for item in draft.plan.items {
          if item.parcel.sea_only { boxed_marked.add(item.parcel.id) }
          expect draft.plan.mode is :sea or not boxed_marked.has(item.parcel.id)
        }

        book.add(Box("B{book.boxes.size}", draft.order, draft.plan, draft.is_regrouped))
      }
    }
  }

  for order in all_in(book) {
    expect order.boxes.all(box => box.plan.owner == order.owner and box.plan.island == order.island)
  }
}
