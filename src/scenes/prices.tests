// Prices that change after an order has been quoted.
import server/scenarios { Peers, wait }
import ../samples { usual_tariff, sample }
import ../tariff { Rate, Tariff, Usd }
import ./billing { Terms, owed_by }
import ./servers { FakeServers }
import ./shop {
  Kilograms, Which, ask, billed_to, double_air_price, headings, printed, set_tariff, shipped,
  with_shop,
}

with scenarios, Peers = FakeServers {}

test "a new tariff doesn't change the price of a box that's been ordered" {
  with_shop([sample("P1", 2000)], () => {
    ask("ship --wait 0s", exit_code: 3)
    double_air_price()
    expect printed("ship").contains("$21.50, as quoted")
  })
}

test "a regrouped box takes its order's prices and today's limits, and a new order today's prices" {
  shelf = [
    sample("P1", 2000),
    sample("P2", 10_000, "bob"),
    sample("P3", 10_000, "bob"),
    sample("P4", 2000, "cy"),
  ]
  with_shop(shelf, () => {
    expect headings(printed("ship --wait 0s", exit_code: 3)) == [
      "Order 1 for ann, to Grenada: $21.50, as quoted",
      "Order 2 for bob, to Grenada: $102.50, as quoted",
      "Order 3 for cy, to Grenada: $21.50, as quoted",
    ]

    set_tariff(Tariff {
      ..usual_tariff,
      air: Rate { ..usual_tariff.air, per_kg: 9.00, max_grams: 15_000 },
      sea: Rate { ..usual_tariff.sea, per_kg: 2.40 },
    })

    for id in ["P1", "P2"] { Peers.discover(id, :box_canceled) }
    Peers.discover("P4", :marked)
    Peers.receive(sample("P5", 2000, "di"))
    report = printed("ship")
    expect headings(report) == [
      "Order 1 for ann, to Grenada: $21.50, as quoted",
      "Order 2 for bob, to Grenada: $115.00, revised from $102.50",
      "Order 3 for cy, to Grenada: $18.60, revised from $21.50",
      "Order 4 for di, to Grenada: $35.00, as quoted",
    ]
    expect report.count("$57.50 for 11 kg") == 2
    expect shipped() == ["air P1", "air P2", "air P3", "air P5", "sea P4"]
  })
}

test "plan shows a regrouped box at its order's prices, even if they've fallen" {
  with_shop([sample("P1", 2000)], () => {
    ask("ship --wait 0s", exit_code: 3)
    Peers.discover("P1", :box_canceled)
    Peers.list_wrongly("P1", :left_out(:grams))
    ask("ship", exit_code: 1)

    Peers.mend_listing("P1")
    set_tariff(Tariff {
      ..usual_tariff,
      air: Rate { ..usual_tariff.air, per_box: 1, carton_grams: 1500 },
    })

    expect printed("plan").starts_with("For ann, to Grenada by air: P1 (about $26.00 for 4 kg)")
  })
}

test "a parcel that leaves its order for a new one pays today's prices" {
  with_shop([sample("P1", 2000)], () => {
    Peers.discover("P1", :lost)
    ask("ship")
    Peers.discover("P1", :found)
    double_air_price()
    wait(24h)
    expect headings(printed("ship")) == ["Order 2 for ann, to Grenada: $35.00, as quoted"]
  })
}

// The prices change, something befalls a parcel, and a new customer's parcel arrives.
data Repricing { air: Terms, sea: Terms, parcel: Which, discovery: Discovery }
type Discovery = lost | marked | weighs(Kilograms) | box_canceled
type Repricings = List<Repricing> where 1 <= it.size <= 4

fn rate_on(terms: Terms, rate: Rate) -> Rate {
  Rate {
    ..rate,
    per_box: Usd.units(terms.per_box),
    per_kg: Usd.units(terms.per_kg),
    cm3_per_kg: terms.cm3_per_kg,
  }
}

test "however prices change, each order is billed at those that it was quoted under" (
  repricings: Repricings,
) {
  set_time_limit(120s)
  with_shop([sample("P0", 8000), sample("Q0", 8000)], () => {
    ask("ship --poll 1m")
    for i, one in repricings {
      (air, sea) = (rate_on(one.air, usual_tariff.air), rate_on(one.sea, usual_tariff.sea))
      set_tariff(Tariff { ..usual_tariff, air, sea })
      Peers.discover("P{one.parcel % (i + 1)}", match one.discovery {
        :lost => :lost
        :marked => :marked
        :weighs(kg) => :weighs(kg * 1000)
        :box_canceled => :box_canceled
      })

      Peers.receive(sample("P{i + 1}", 8000, "customer{i}"))
      ask("ship --poll 1m")
    }

    expect billed_to("ann") == owed_by("ann")
    for i, one in repricings {
      expect billed_to("customer{i}") == owed_by("customer{i}", one.air, one.sea)
    }
  })
}
