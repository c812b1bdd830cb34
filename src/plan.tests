import ./parcel { Dimensions }
import ./samples { usual_tariff, sample, today }

fn group(parcels: [Parcel], anns_choice: Mode? = none) -> Grouping {
  var wanted = Requests()
  wanted.choose("ann", anns_choice)
  pack_due(parcels.map(parcel => Item(parcel)), usual_tariff, wanted, today())
}

fn boxes(parcels: [Parcel], anns_choice: Mode? = none) -> List<Text> {
  group(parcels, anns_choice).plans
    .map(plan => "{plan.owner} {plan.mode.name} {plan.parcel_ids().join("+")}")
}

test "owners, islands and ways of traveling aren't mixed" {
  expect boxes([
    sample("a", 1000),
    sample("b", 1000, owner: "bob"),
    sample("c", 1000, sea_only: true),
    Parcel { ..sample("d", 1000), island: "Carriacou" },
    sample("e", 1000),
  ]) == ["ann air a+e", "bob air b", "ann sea c", "ann air d"]
}

test "a parcel that has waited takes newer ones on its route along, and no others" {
  expect boxes([
    sample("a", 1000, days: 0),
    sample("b", 1000, days: 7),
    sample("c", 1000, days: 6, sea_only: true),
    sample("d", 1000, owner: "bob", days: 6),
  ]) == ["ann air a+b"]
}

test "nothing is due early, from the future or from an empty shelf" {
  expect boxes([Parcel { ..sample("a", 1000), received_at: today() - 24h * 7 + 1ms }]).is_empty()
  expect boxes([sample("a", 1000, days: -400_000)]).is_empty()
  expect boxes([]).is_empty()
}

test "a rush covers a parcel that came at that very moment, which takes later ones along" {
  var wanted = Requests()
  wanted.rush("ann", today())
  (at_once, after) =
    (sample("a", 1000, days: 0), Parcel { ..sample("b", 1000), received_at: today() + 1us })
  expect pack_due([Item(after)], usual_tariff, wanted, today() + 1h).plans.is_empty()
  expect pack_due([Item(at_once), Item(after)], usual_tariff, wanted, today() + 1h).not_due
    .is_empty()
}

test "a box is filled to its limit, with the carton's weight" {
  expect boxes([sample("a", 9_500), sample("b", 20_000)]) == ["ann air b+a"]
  expect boxes([sample("a", 9_501), sample("b", 20_000)]) == ["ann air b", "ann air a"]
}

test "parcels share a carton only while they fit, and an outsize one goes alone" {
  half = Dimensions { length: 50, width: 50, height: 30 }
  expect boxes([
    Parcel { ..sample("a", 1000), cm: half },
    Parcel { ..sample("b", 1000), cm: half },
    sample("c", 1000),
    Parcel { ..sample("d", 1000), cm: Dimensions { length: 200, width: 50, height: 50 } },
  ]) == ["ann air a+b", "ann air c", "ann air d"]
}

test "a parcel that's too heavy to fly sails, and one that's too heavy for that is set aside" {
  expect boxes([sample("a", 29_500), sample("b", 29_501)]) == ["ann sea b", "ann air a"]
  expect group([sample("a", 69_000), sample("b", 69_001, days: 0)]).too_heavy.size == 1
}

test "by sea, a customer's parcels all wait for each other, and share the sea's larger boxes" {
  expect boxes([sample("a", 1000, days: 0), sample("b", 1000, sea_only: true)], :sea)
    == ["ann sea a+b"]
  expect boxes([sample("a", 1000, days: 6)], :sea).is_empty()
  expect boxes([sample("a", 29_000), sample("b", 40_000)], :sea) == ["ann sea b+a"]
  expect boxes([sample("a", 29_001), sample("b", 40_000)], :sea) == ["ann sea b", "ann sea a"]
}

test "a marked parcel sails even if its owner has chosen air, and waits apart from her others" {
  marked = sample("a", each(1000, 69_000), sea_only: true)
  expect boxes([marked, sample("b", 500)], :air) == ["ann sea a", "ann air b"]
  expect boxes([marked, sample("b", 500, days: 6)], :air) == ["ann sea a"]
}

test "an estimate counts the carton" {
  expect group([sample("a", 1_600), sample("b", 1_000)]).plans[0].estimate().amount == 26.00
}

type Kilograms = Int where 1 <= it <= 75
data Drawn { is_bobs: Bool, kg: Kilograms, is_old: Bool, sea_only: Bool }

test "each parcel ends up in one place, and in a box if it has waited and can go" (
  drawn: List<Drawn>,
) {
  var parcels = List<Parcel>()
  for i, one in drawn {
    (owner, days) = (if one.is_bobs { "bob" } else { "ann" }, if one.is_old { 7 } else { 6 })
    parcels.push(sample("p{i}", one.kg * 1000, owner, days, one.sea_only))
  }

  grouping = group(parcels)
  placed = grouping.plans.flat_map(plan => copy plan.items) + grouping.not_due + grouping.too_heavy
  expect placed.map(item => item.parcel.id).sorted() == parcels.map(parcel => parcel.id).sorted()
  expect grouping.not_due.all(item => item.parcel.received_at > today() - 24h * 7)
  expect grouping.too_heavy.size == drawn.count(one => one.kg > 69)
  expect boxes(parcels.reversed()) == boxes(parcels)
}
