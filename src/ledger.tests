import ./samples { plan_of, sample, today }

fn with_one_box() -> Ledger {
  var book = Ledger()
  book.add(Box("B1", 1, plan_of([sample("a", 1000), sample("b", 1000)])))
  book
}

test "a parcel is boxed until its box has been unpacked" {
  var book = with_one_box()
  var box = book.boxes["B1"]
  box.note_ordered()
  box.hear(:canceled, today())
  book.update(box)
  expect book.is_boxed("a") and not book.is_boxed("c")

  box.note_unpacked()
  book.update(box)
  expect not book.is_boxed("a")

  book.add(Box("B2", 1, plan_of([sample("a", 1000)])))
  expect book.box_of("a")?.id == "B2" and book.box_of("b")?.id == "B1"
}

test "a ledger reads back, unless it has a parcel in two boxes" {
  var book = with_one_box()
  book.add(Box("B2", 1, plan_of([sample("c", 1000)])))
  saved = json.encode(book)
  expect json.decode_saved<Ledger>(saved) == book
  expect json.decode_saved<Ledger>(saved.replace(`"id":"c"`, `"id":"a"`)) fails json.Error { .. }
}
