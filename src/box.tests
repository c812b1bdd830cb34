import ./repack { Short }
import ./samples { packed, plan_of, sample, today }

fn being_packed() -> Box {
  var box = Box("B", 1, plan_of([sample("a", 1000), sample("b", 1000)]))
  box.note_ordered()
  box
}

fn labeled() -> Box {
  var box = being_packed()
  box.hear(:packed(packed("a b")), today())
  box.note_bought(Purchase { tracking: "T1", cents: 1000 })
  box.note_attached()
  box
}

test "a box that follows its plan gets one label, and leaves with it" {
  var box = labeled()
  box.hear(:packed(packed("b a")), today())
  expect box.stage is :ready(_, _)

  box.hear(:departed, today())
  expect box.stage is :departed(Label { reference: "B-1", .. }, Purchase { tracking: "T1", .. })
}

test "the charge is an estimate until the box is measured" {
  var box = being_packed()
  box.hear(:working, today())
  expect box.stage is :packing and box.charge() == Charge { kg: 3, amount: 21.50 }
  expect labeled().charge() == Charge { kg: 5, amount: 30.50 }
}

test "a box that differs from its plan is unpacked, with no label and no charge" {
  var box = being_packed()
  repack: Repack = each(
    Repack.packed(packed("a")),
    Repack.packed(packed("a b!")),
    Repack.packed(packed("a b", grams: 30_001)),
    Repack.short(Short { missing: ["b"] }),
    Repack.canceled,
  )
  box.hear(repack, today())
  expect box.stage is :unpacking(_)

  box.note_unpacked()
  expect box.label() is none and box.charge() is none
}

test "each difference from the plan is found" {
  at = today()
  (found, expected) = each(
    (packed("a"), Findings { at, missing: ["b"] }),
    (packed(""), Findings { at, missing: ["a", "b"] }),
    (packed("a b c"), Findings { at, strays: ["c"] }),
    (packed("a b!"), Findings { at, grounded: ["b"] }),
    (packed("a b", grams: 30_001), Findings { at, overweight: 30_001 }),
    (packed("a! c!"), Findings { at, missing: ["b"], strays: ["c"], grounded: ["a"] }),
  )
  var box = being_packed()
  box.hear(:packed(found), at)
  expect not found.follows(box.plan) and box.stage == :unpacking(expected)
}

test "a box that left without a label is closed, and keeps its estimate" {
  var box = being_packed()
  box.hear(:departed, today())
  expect box.stage is :unlabeled and box.charge() == being_packed().charge()
}

test "a label is voided when its box changes, and the next has a new reference" {
  var box = labeled()
  heavier = Repack.packed(packed("a b", grams: 9000, revision: 2))
  box.hear(heavier, today())
  box.hear(heavier, today())
  expect box.stage is :voiding(Label { reference: "B-1", .. })

  box.note_voided()
  box.hear(heavier, today())
  expect box.stage is :buying(Label { reference: "B-2", .. }) and box.charge()?.kg == 9
}

test "a label is kept while the warehouse may not be holding its box" {
  var box = labeled()
  box.hear(each(Repack.working, Repack.packed(packed("a b", grams: 9000, revision: 0))), today())
  expect box == labeled()
}

test "a mark that's seen elsewhere voids an air label, once the box is known not to have left" {
  var box = labeled()
  box.note_mark("a")
  expect box.stage is :checking_before_void(_, _)

  box.hear(each(Repack.working, Repack.packed(packed("a b"))), today())
  expect box.stage is :voiding(_)
}

test "a mark voids an air label, even if the revision stays the same" {
  var box = labeled()
  box.hear(:packed(packed("a b!")), today())
  expect box.stage is :voiding(_)
}
