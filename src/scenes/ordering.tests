// Planning the boxes that are due, and ordering them.
import json
import server/scenarios {
  Behavior, CommandResult, Peers, read_file, run_command, set_peer, set_peer_behavior, write_file,
}
import ../samples { usual_tariff, sample }
import ./servers { FakeServers }
import ./shop { ask, ordered, with_shop }

with scenarios, Peers = FakeServers {}

test "plan shows the boxes that are due, and what they should cost" {
  shelf = [
    sample("P1", 2000),
    sample("P2", 1000, days: 1),
    sample("P3", 4000, sea_only: true),
    sample("P4", 1000, "bob", days: 1),
  ]
  with_shop(shelf, () => {
    expect run_command("plan") == CommandResult {
      stdout: """
        For ann, to Grenada by sea: P3 (about $21.00 for 5 kg)
        For ann, to Grenada by air: P1, P2 (about $26.00 for 4 kg)
        2 boxes to order, 1 parcel not due yet.

        """,
    }
  })
}

test "plan names a parcel that can't be shipped" {
  with_shop([sample("P1", 80_500)], () => {
    run = run_command("plan")
    expect run.exit_code == 1 and run.stdout.contains("P1 for ann is too heavy to ship, at 80.5 kg")
  })
}

test "a bad tariff or setting stops the run" {
  with_shop([], () => {
    ask("WAREHOUSE_URL= plan", exit_code: 2)
    ask("--tariff nowhere.json plan", exit_code: 2)

    write_file("tariff.json", json.encode(usual_tariff).replace("hold_days", "hold_dais"))
    run = run_command("plan")
    expect run.exit_code == 2 and run.stderr.contains("hold_da")
  })
}

test "ship orders each box once" {
  with_shop([sample("P1", 2000), sample("P2", 1000), sample("P3", 1000, "bob")], () => {
    for _ in 0..2 { ask("ship") }
    expect ordered() == ["P1+P2", "P3"]
  })
}

test "an order that got no answer keeps its parcels, and is sent again by the next run" {
  with_shop([sample("P1", 2000)], () => {
    set_peer_behavior("warehouse", Behavior { path: "/repacks", response: :drop })
    run = run_command("ship")
    expect run.exit_code == 3 and run.stderr.contains("can't order box B-")
    expect run_command("plan").stdout == "0 boxes to order, 0 parcels not due yet.\n"

    set_peer("warehouse", :ok)
    ask("ship")
    expect ordered() == ["P1"]
  })
}

test "a wrong token or a parcel that can't be shipped needs a person" {
  with_shop([sample("P1", 80_000), sample("P2", 1000)], () => {
    heavy = run_command("ship")
    expect heavy.exit_code == 1 and heavy.stdout.starts_with("Order 1 for ann, to Grenada: $17.00,")
    expect heavy.stderr == "consolidate: P1 for ann is too heavy to ship, at 80 kg\n"
    expect ordered() == ["P2"]

    set_peer("warehouse", :status(401))
    run = run_command("ship")
    expect run.exit_code == 1 and run.stderr.contains("401")
  })
}

test "a damaged ledger is left alone, and nothing is ordered" {
  with_shop([sample("P1", 2000)], () => {
    write_file("data/ledger.json", `{"boxes":`)
    run = run_command("ship")
    expect run.exit_code == 2 and run.stderr.contains("ledger.json is damaged")
    expect read_file("data/ledger.json") == `{"boxes":` and ordered().is_empty()
  })
}
