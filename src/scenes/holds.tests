// Holds and rushes, which change when a customer gets a new order.
import server/scenarios { Peers, wait }
import ../parcel { Parcel }
import ../samples { sample, today }
import ./servers { FakeServers }
import ./shop {
  ask, expect_report, labels_sold_to, notices, ordered, printed, shipped, with_labeled_box,
  with_shop,
}

with scenarios, Peers = FakeServers {}

test "a customer on hold gets no new order until that day begins, and then waits as usual" {
  shelf = [
    sample("P1", 2000),
    Parcel { ..sample("P2", 2000), island: "Nevis" },
    sample("P3", 2000, days: 1, sea_only: true),
    sample("P4", 2000, "Ann"),
  ]
  with_shop(shelf, () => {
    ask("hold ann 2027-03-02")
    on_hold = ["P1", "P2", "P3"].map(id => "{id} for ann is on hold until 2027-03-02")
    expect printed("plan") == """
      For Ann, to Grenada by air: P4 (about $21.50 for 3 kg)
      {on_hold.join("\n")}
      1 box to order, 0 parcels not due yet.
      """
    expect notices() == on_hold and ordered() == ["P4"]

    wait(today() + 15h - 1s - Clock.now())
    expect printed("plan").ends_with("0 boxes to order, 0 parcels not due yet.")
    wait(1s)
    expect printed("plan").ends_with("2 boxes to order, 1 parcel not due yet.")
    expect notices().is_empty() and ordered() == ["P1", "P2", "P4"]
  })
}

test "under a hold, an order is still regrouped, but its missing parcel waits for a new one" {
  with_labeled_box(() => {
    ask("hold ann 2099-01-01")
    Peers.discover("P2", :lost)
    for _ in 0..2 {
      expect notices() == ["P2 for ann is on hold until 2099-01-01"] and shipped() == ["air P1"]
      wait(24h)
    }
  })
}

test "a parcel that's too heavy is reported as that, and not as on hold" {
  with_shop([sample("P1", 80_000)], () => {
    ask("hold ann 2099-01-01")
    expect notices(exit_code: 1) == ["P1 for ann is too heavy to ship, at 80 kg"]
  })
}

test "a rush ends a hold and sends what has come, but a later parcel waits as usual" {
  with_shop([sample("P1", 2000, days: 0), sample("P2", 2000, "bob", days: 0)], () => {
    ask("hold ann 2099-01-01")
    expect_report("rush ann", "ann is rushed.\n")
    expect_report("requests", "")
    expect notices().is_empty() and ordered() == ["P1"]

    Peers.receive(Parcel { ..sample("P3", 2000), received_at: Clock.now() })
    expect notices().is_empty() and ordered() == ["P1"]

    ask("rush ann")
    expect notices().is_empty() and ordered() == ["P1", "P3"]
  })
}

test "a hold replaces a rush, even if its day has begun" {
  with_shop([sample("P1", 2000, days: 1)], () => {
    ask("rush ann")
    ask("hold ann {each("2020-01-01", "2027-03-02")}")
    wait(24h)
    expect printed("plan") == "0 boxes to order, 1 parcel not due yet."
  })
}

test "a rush doesn't send a parcel that's too heavy, or was just missed" {
  with_shop([sample("P1", 2000), sample("P2", 80_000)], () => {
    Peers.discover("P1", :lost)
    ask("ship --poll 1m", exit_code: 1)
    Peers.discover("P1", :found)
    ask("rush ann")
    expect notices(exit_code: 1) == ["P2 for ann is too heavy to ship, at 80 kg"]
    expect Peers.jobs.size == 1
  })
}

test "a hold, a rush and a stop each affect just their own parcels" {
  shelf = [
    sample("P1", 2000),
    sample("P2", 2000, days: 1),
    sample("P3", 2000, "bob", days: 1),
    sample("P4", 2000, "cy"),
    sample("P5", 2000, "cy", days: 1),
  ]
  paused: List<Text> = [
    "P1 for ann is on hold until 2099-01-01",
    "P2 for ann is on hold until 2099-01-01",
    "P4 for cy is stopped",
  ]
  with_shop(shelf, () => {
    for request in ["hold ann 2099-01-01", "rush bob", "stop P4"] { ask(request) }
    expect printed("plan") == """
      For bob, to Grenada by air: P3 (about $21.50 for 3 kg)
      {paused.join("\n")}
      1 box to order, 1 parcel not due yet.
      """
    expect notices() == paused and ordered() == ["P3"] and labels_sold_to("bob") == 1

    Peers.receive(Parcel { ..sample("P6", 2000, "bob"), received_at: Clock.now() })
    ask("rush ann")
    expect printed("ship").contains("Order 2 for ann, to Grenada: $30.50, as quoted")
    expect ordered() == ["P1+P2", "P3"] and shipped() == ["air P1+P2", "air P3"]
    expect_report("requests", "P4 is stopped.\n")
  })
}
