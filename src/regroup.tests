import ./requests { Requests }
import ./samples { plan_of, plan_of_items, usual_tariff, sample, today }

fn weights_after(parcels: [Parcel], findings: Findings) -> List<Grams> {
  parcels.map(parcel => revise(parcel, plan_of(parcels), findings, none).grams)
}

fn overweight(grams: Grams) -> Findings { Findings { at: today(), overweight: grams } }

test "an overweight box's weight is shared in proportion, up to what a box can hold" {
  parcels = [sample("a", 20_000), sample("b", 5_000)]
  expect weights_after(parcels, overweight(30_500)) == [24_000, 6_000]
  expect weights_after(parcels, overweight(50_500)) == [29_500, 10_000]
  expect weights_after([sample("a", 20_000)], overweight(50_500)) == [50_000]
}

test "a share is kept within the chosen way's limit, unless the parcel couldn't go that way anyhow" {
  var wanted = Requests()
  wanted.choose("ann", :sea)
  parcels = [sample("a", 10_000), sample("b", 10_000, sea_only: true), sample("c", 30_000)]
  box = plan_of_items(parcels.map(parcel => Item(parcel)), usual_tariff, wanted)
  items = parcels.map(parcel => revise(parcel, box, overweight(201_000), none))
  wanted.choose("ann", :air)
  expect items.map(item => item.within_limit(usual_tariff, wanted).grams)
    == [29_500, 40_000, 30_000]
}

fn shares_of(measured: Grams, items: [Item]) -> List<Grams> {
  box = plan_of_items(items)
  items.map(item => revise(item.parcel, box, overweight(measured), none).grams)
}

test "a parcel that has been weighed alone takes no share, unless the others have been too" {
  (a, b) = (Item(sample("a", 10_000)), Item(sample("b", 5_000)))
  expect shares_of(30_500, [Item { ..a, net_alone: 9_000 }, b]) == [9_000, 21_000]
  expect shares_of(30_500, [Item { ..a, net_alone: 40_000 }, b]) == [40_000, 5_000]
  expect shares_of(30_500, [Item { ..a, net_alone: 10_000 }, Item { ..b, net_alone: 5_000 }])
    == [20_000, 10_000]
}

test "a box of one parcel replaces a guess, but not a listed weight that fitted" {
  (planned, measured, expected) =
    each((9_000, 3_400, 2_900), (9_000, 500, 1), (2_000, 3_400, 2_000))
  item = Item { parcel: sample("a", 2_000), grams: planned }
  box = plan_of_items([item])
  expect revise(item.parcel, box, Findings { at: today() }, measured).grams == expected
}

test "a weight says nothing of the parcels if the wrong ones were weighed" {
  expect weights_after([sample("a", 20_000)], Findings { ..overweight(50_500), strays: ["x"] })
    == [20_000]
}

type Light = Int where 1 <= it <= 5_900
type Few = List<Light> where 1 <= it.size <= 5
type Over = Int where 30_000 < it <= 1_000_000_000

test "the box that was overweight is never planned again" (weights: Few, measured: Over) {
  var parcels = List<Parcel>()
  for i, grams in weights { parcels.push(sample("p{i}", grams)) }
  items = parcels.map(parcel => revise(parcel, plan_of(parcels), overweight(measured), none))
  grouping = plan.pack(items, usual_tariff, Requests())
  expect not grouping.plans.any(box => box.mode is :air and box.items.size == parcels.size)
  expect parcels.size == 1
    or grouping.plans.all(box => box.mode is :air) and grouping.too_heavy.is_empty()
}

test "the shelf is believed about a new weight, but not about a mark that's gone" {
  findings = Findings { ..overweight(90_000), grounded: ["a"] }
  item = revise(sample("a", 3_000), plan_of([sample("a", 2_000)]), findings, none)
  expect item.grams == 3_000 and item.parcel.sea_only
  again = revise(sample("a", 3_000), plan_of([item.parcel]), Findings { at: today() }, none)
  expect again.parcel.sea_only
}

test "a parcel leaves its order if it was missing, or has another owner or island" {
  (parcel, at) = (sample("a", 1000), today())
  box = plan_of([parcel])
  lost = Findings { at, missing: ["a"] }
  expect fate(parcel, box, Findings { at }, at, none) is :same_order(_)
  expect fate(parcel, box, lost, at + 24h - 1ms, none) is :too_soon(_)
  expect fate(Parcel { ..parcel, owner: "bob" }, box, lost, at + 24h - 1ms, none) is :too_soon(_)
  expect fate(parcel, box, lost, at + 24h, none) is :new_order(_)
  expect fate(Parcel { ..parcel, owner: "bob" }, box, Findings { at }, at, none) is :new_order(_)
  expect fate(Parcel { ..parcel, island: "Nevis" }, box, Findings { at }, at, none) is :new_order(_)
}

test "changing its owner or its weight doesn't keep a parcel's boxes coming" {
  var item = Item(sample("a", 1000)), boxes = 0
  findings = each(Findings { at: today() }, overweight(30_001))
  while boxes < 100 {
    box = plan_of_items([item])
    boxes += 1
    listed = sample("a", 1000 + boxes, if boxes % 2 == 0 { "ann" } else { "bob" })
    :new_order(next) = fate(listed, box, findings, today(), none) else break
    item = next
  }

  expect boxes == 10
}
