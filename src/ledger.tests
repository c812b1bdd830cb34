import ./samples { packed, plan_of, sample, today }
import ./stage { Purchase }

fn with_one_box() -> Ledger {
  var book = Ledger()
  book.add(Box("B1", 1, plan_of([sample("a", 1000), sample("b", 1000)])))
  book
}

test "a parcel is boxed until its box has been unpacked" {
  var book = with_one_box()
  var box = book.boxes["B1"]
  box.note_ordered()
  box.hear(:canceled, today())
  book.update(box)
  expect book.is_boxed("a") and not book.is_boxed("c")

  box.note_unpacked()
  book.update(box)
  expect not book.is_boxed("a")

  book.add(Box("B2", 1, plan_of([sample("a", 1000)])))
  expect book.box_of("a")?.id == "B2" and book.box_of("b")?.id == "B1"
}

test "a ledger reads back, unless it has a parcel in two boxes" {
  var book = with_one_box()
  book.add(Box("B2", 1, plan_of([sample("c", 1000)])))
  saved = json.encode(book)
  expect json.decode_saved<Ledger>(saved) == book
  expect json.decode_saved<Ledger>(saved.replace(`"id":"c"`, `"id":"a"`)) fails json.Error { .. }
}

test "a mark that's seen in one box stops another's air label, even from an older copy of that box" {
  var book = with_one_box()
  book.add(Box("B2", 2, plan_of([sample("c", 1000, "bob")])))
  var first = book.boxes["B1"], second = book.boxes["B2"]
  first.note_ordered()
  first.hear(:packed(packed("a b c!")), today())
  second.note_ordered()
  second.hear(:packed(packed("c")), today())
  for box in if each(true, false) { [first, second] } else { [second, first] } { book.update(box) }

  expect book.boxes["B2"].stage is :voiding(_)
  expect json.decode_saved<Ledger>(json.encode(book)).marked.keys() == ["c"]
}

// The first release saved this, after a box was weighed again.
const first_ledger: [u8] = embed "old_ledgers/first_release.json"

test "a ledger from the first release reads back, unless its label has a voided reference" {
  expect json.decode_saved<Ledger>(first_ledger).boxes["B"].label()?.reference == "B-2"
  expect json.decode_saved<Ledger>(first_ledger.replace("B-2", "B-1")) fails json.Error { .. }
}

const weighed_ledger: [u8] = embed "old_ledgers/weighed.json"
const given_up_ledger: [u8] = embed "old_ledgers/given_up.json"

test "a ledger is written with the names that earlier releases gave its stages and fields" {
  for saved in [weighed_ledger, given_up_ledger] {
    expect json.encode(json.decode_saved<Ledger>(saved)).bytes == saved.trim_end()
  }
}

test "an older copy of a box can still say that it left, after another box has shown a mark" {
  var book = with_one_box()
  var box = book.boxes["B1"]
  box.note_ordered()
  box.hear(:packed(packed("a b")), today())
  box.note_bought(Purchase { tracking: "T1", cents: 1000 })
  book.update(box)
  book.mark("a")

  box.hear(:departed, today())
  book.update(box)
  expect book.boxes["B1"].stage is :departed(_, _)
}
