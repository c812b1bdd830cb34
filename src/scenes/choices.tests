// A customer's choice of air or sea.
import server/scenarios { Peers, checkpoint, run_command, start_command, wait }
import ../samples { usual_tariff, sample }
import ../tariff { Rate, Tariff }
import ./servers { Call, FakeServers }
import ./shop {
  ask, billed_to, double_air_price, expect_report, expect_to_finish, headings, notices, ordered,
  printed, set_tariff, shipped, with_labeled_box, with_shop,
}

with scenarios, Peers = FakeServers {}

// ## Going her way

test "a customer who chooses sea has her parcels sail together, and another's still flies" {
  shelf = [
    sample("P1", 2000),
    sample("P2", 2000),
    sample("P3", 31_000, days: 1),
    sample("P4", 2000, "bob"),
  ]
  with_shop(shelf, () => {
    ask("via ann sea")
    expect printed("plan") == """
      For ann, to Grenada by sea: P3, P1, P2 (about $58.20 for 36 kg)
      For bob, to Grenada by air: P4 (about $21.50 for 3 kg)
      2 boxes to order, 0 parcels not due yet.
      """
    expect headings(printed("ship")) == [
      "Order 1 for ann, to Grenada: $58.20, as quoted",
      "Order 2 for bob, to Grenada: $21.50, as quoted",
    ]
    expect Peers.labels.size == 2 and shipped() == ["air P4", "sea P1+P2+P3"]
  })
}

test "a box that's ordered carries on, and is regrouped by the new choice at its order's prices" {
  with_shop([sample("P1", 2000), sample("P2", 2000)], () => {
    ask("via ann sea")
    ready = printed("ship")
    expect ready.contains("B1 by sea: P1, P2\n    $21.00 for 5 kg; ready to leave")

    double_air_price()
    ask("via ann air")
    since = checkpoint()
    expect printed("ship") == ready
    expect since.outgoing_calls("PUT /").is_empty() and since.outgoing_calls("DELETE /").is_empty()

    Peers.discover("P1", :box_canceled)
    expect headings(printed("ship")) == ["Order 1 for ann, to Grenada: $30.50, revised from $21.00"]
    expect Peers.voided.size == 1 and Peers.labels.size == 2 and shipped() == ["air P1+P2"]
  })
}

test "whichever call a box is waiting for, a choice leaves it its way and its one label" {
  run_as_written()  // The other tests try each of these calls on damaged replies.
  call = each(Call.order, Call.check, Call.buy, Call.attach)
  with_shop([sample("P1", 2000)], () => {
    Peers.put_off_calls([call], 503)
    ask("ship --poll 1m --wait 2m", exit_code: 3)

    Peers.put_off_nothing()
    ask("via ann sea")
    expect notices().is_empty() and shipped() == ["air P1"]
    expect Peers.jobs.size == 1 and Peers.labels.size == 1 and Peers.voided.is_empty()
  })
}

test "whatever fails, a box that's canceled after a choice is replaced by one that goes her way" {
  set_time_limit(120s)
  with_labeled_box(() => {
    ask("via ann sea")
    Peers.discover("P1", :box_canceled)
    _ = simulate(() => run_command("ship --wait 0s"))
    expect_to_finish(["sea P1+P2"])
    expect billed_to("ann") == 1980
  })
}

test "a waiting run heeds a choice from its next round" {
  with_shop([sample("P1", 2000)], () => {
    process = start_command("ship")
    wait(5s)
    ask("via ann sea")
    Peers.receive(sample("P2", 2000))
    expect process.wait_for_exit(10m) == 0 and shipped() == ["air P1", "sea P2"]
  })
}

test "a choice ends neither a hold nor a rush, and outlasts both" {
  with_shop([sample("P1", 2000, days: 0)], () => {
    for request in ["hold ann 2099-01-01", "via ann air"] { ask(request) }
    expect notices() == ["P1 for ann is on hold until 2099-01-01"]

    for request in each(["via ann sea", "rush ann"], ["rush ann", "via ann sea"]) { ask(request) }
    expect notices().is_empty() and shipped() == ["sea P1"]
  })
}

test "a parcel that's marked during repacking sails, even if its owner has chosen air" {
  with_shop([sample("P1", 2000), sample("P2", 2000)], () => {
    ask("via ann air")
    Peers.discover("P2", :marked)
    expect notices().is_empty() and shipped() == ["air P1", "sea P2"]
  })
}

test "a parcel that turns out to be someone else's goes by its new owner's choice" {
  with_labeled_box(() => {
    ask("via ann sea")
    Peers.discover("P1", :box_canceled)
    Peers.readdress("P2", "bob", "Grenada")
    expect notices().is_empty() and shipped() == ["air P2", "sea P1"]
  })
}

// ## Parcels that are too heavy for it

test "a parcel that's too heavy to fly waits for a person, until its owner lets it sail" {
  with_shop([sample("P1", 2000), sample("P2", 31_000)], () => {
    ask("via ann air")
    run = run_command("ship")
    expect run.exit_code == 1
      and headings(run.stdout) == ["Order 1 for ann, to Grenada: $21.50, as quoted"]
    expect run.stderr == "consolidate: P2 for ann is too heavy to go by air, at 31 kg\n"

    expect_report("via ann any", "ann ships either way.\n")
    expect_report("requests", "")
    expect printed("ship").contains("Order 2 for ann, to Grenada: $53.40, as quoted")
    expect shipped() == ["air P1", "sea P2"]
  })
}

test "a parcel's line names her way only if the other could take it" {
  small_boat = Tariff { ..usual_tariff, sea: Rate { ..usual_tariff.sea, max_grams: 20_000 } }
  (way, terms, parcel, why) = each(
    ("air", usual_tariff, sample("P1", 29_501), "go by air, at 29.501 kg"),
    ("air", usual_tariff, sample("P1", 69_000), "go by air, at 69 kg"),
    ("air", usual_tariff, sample("P1", 69_001), "ship, at 69.001 kg"),
    ("air", usual_tariff, sample("P1", 70_000, sea_only: true), "ship, at 70 kg"),
    ("sea", usual_tariff, sample("P1", 70_000), "ship, at 70 kg"),
    ("sea", small_boat, sample("P1", 19_001), "go by sea, at 19.001 kg"),
    ("sea", small_boat, sample("P1", 25_000, sea_only: true), "ship, at 25 kg"),
  )
  with_shop([parcel], () => {
    set_tariff(terms)
    ask("via ann {way}")
    expect printed("plan", exit_code: 1)
      == "P1 for ann is too heavy to {why}\n0 boxes to order, 0 parcels not due yet."
  })
}

test "one that's too heavy for her way is reported at once unless it's stopped, and takes none along" {
  shelf = [sample("P1", 31_000, days: each(0, 8)), sample("P2", 29_500, days: 0)]
  too_heavy = "P1 for ann is too heavy to go by air, at 31 kg"
  with_shop(shelf, () => {
    ask("via ann air")
    expect notices(exit_code: 1) == [too_heavy] and ordered().is_empty()
    ask("hold ann 2099-01-01")
    expect notices(exit_code: 1) == [too_heavy, "P2 for ann is on hold until 2099-01-01"]
    for request in ["rush ann", "stop P1"] { ask(request) }
    expect notices() == ["P1 for ann is stopped"] and shipped() == ["air P2"]
  })
}

test "a parcel that turns out too heavy to fly stays in its order, until its owner lets it sail" {
  with_shop([sample("P1", 2000)], () => {
    ask("via ann air")
    Peers.discover("P1", :weighs(31_100))
    expect notices(exit_code: 1) == ["P1 for ann is too heavy to go by air, at 31 kg"]

    set_tariff(Tariff { ..usual_tariff, sea: Rate { ..usual_tariff.sea, per_kg: 2.40 } })
    ask("via ann {each("sea", "any")}")
    expect headings(printed("ship")) == ["Order 1 for ann, to Grenada: $53.40, revised from $21.50"]
  })
}

test "a parcel isn't too heavy to fly by its share of an overweight sea box" {
  with_shop([sample("P1", 20_000), sample("P2", 20_000)], () => {
    ask("via ann sea")
    ask("ship")
    ask("via ann air")
    Peers.discover("P2", :weighs(52_100))
    expect notices(exit_code: 1) == ["P2 for ann is too heavy to go by air, at 52 kg"]
    expect shipped() == ["air P1"]
  })
}
