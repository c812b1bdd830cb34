// Boxes that are short, canceled or readdressed, or hold the wrong parcels.
import json
import server/scenarios { Behavior, Peers, run_command, set_peer, set_peer_behavior, wait }
import ../parcel { Parcel }
import ../repack { Repack }
import ../samples { packed, sample }
import ./servers { FakeServers }
import ./shop { ask, billed_to, fail_endpoint, printed, shipped, with_shop }

with scenarios, Peers = FakeServers {}

test "the others go without a missing parcel, which goes by itself once it's found" {
  with_shop([sample("P1", 2000), sample("P2", 5000), sample("P3", 1000, days: 0)], () => {
    Peers.discover("P2", :lost)
    expect printed("ship") == """
      Order 1 for ann, to Grenada: $26.00, revised from $48.50
        B1 by air: P2, P1, P3
          no charge; unpacked, because P2 was missing
        B2 by air: P1, P3
          $26.00 for 4 kg; ready to leave with label T/B2-1 (cost $13.40)
        In no box, and not charged for: P2
      """
    expect shipped() == ["air P1+P3"]

    Peers.discover("P2", :found)
    wait(24h)
    expect printed("ship").contains("Order 2 for ann, to Grenada: $35.00, as quoted")
    expect shipped() == ["air P1+P3", "air P2"] and not printed("status").contains("In no box")
  })
}

test "a box with a stranger's parcel in it gets no label" {
  with_shop([sample("P1", 2000)], () => {
    ask("ship --wait 0s", exit_code: 3)
    body = json.encode(Repack.packed(packed("P1 X9")))
    set_peer_behavior("warehouse", Behavior { path: "/repacks", body })
    expect printed("ship --wait 0s", exit_code: 3).contains("because X9 didn't belong in it")
    expect Peers.labels.is_empty()
  })
}

test "a box that the warehouse cancels is ordered again" {
  with_shop([sample("P1", 2000)], () => {
    ask("ship --wait 0s", exit_code: 3)
    Peers.discover("P1", :box_canceled)
    expect printed("ship").contains("unpacked, because the warehouse canceled it")
    expect shipped() == ["air P1"]
  })
}

test "parcels aren't regrouped until the warehouse has confirmed the unpacking" {
  with_shop([sample("P1", 2000), sample("P2", 1000)], () => {
    Peers.discover("P2", :lost)
    Peers.put_off_calls([:unpack, :void], 500)
    expect printed("ship --wait 5m", exit_code: 3)
      .contains("to be unpacked, because P2 was missing")
    expect Peers.jobs.size == 1

    Peers.put_off_nothing()
    ask("ship")
    expect shipped() == ["air P1"]
  })
}

test "a parcel that turns out to be someone else's comes off the first customer's bill" {
  with_shop([sample("P1", 2000), sample("P2", 5000)], () => {
    ask("ship --wait 0s", exit_code: 3)
    Peers.discover("P2", :box_canceled)
    Peers.receive(sample("P2", 5000, "bob"))
    ask("ship")
    expect shipped() == ["air P1", "air P2"]
    expect billed_to("ann") == 2150 and billed_to("bob") == 3500
  })
}

test "a parcel that's readdressed while its box's order is failing goes to its new address" {
  (owner, island) = each(("bob", "Grenada"), ("ann", "Nevis"))
  with_shop([sample("P1", 2000)], () => {
    fail_endpoint(:repacks)
    ask("ship --wait 0s", exit_code: 3)

    Peers.receive(Parcel { ..sample("P1", 2000, owner), island })
    set_peer("warehouse", :ok)
    expect printed("ship").contains("unpacked, because P1 was readdressed")
    expect Peers.labels.values().map(label => "{label.recipient} {label.island}")
      == ["{owner} {island}"]
    expect billed_to("ann") + billed_to("bob") == 2150 and billed_to(owner) == 2150
  })
}

test "a parcel whose boxes keep failing needs a person, and is tried again after a day" {
  answer = each(
    `{"state":"canceled"}`,
    `{"state":"short","missing":["X9"]}`,
    json.encode(Repack.packed(packed("P1 X9"))),
  )
  (runs, arguments) = each((1, "ship"), (11, "ship --wait 0s"))
  with_shop([sample("P1", 2000)], () => {
    Peers.answer_for_boxes(answer)
    for _ in 1..runs { ask(arguments, exit_code: 3) }
    run = run_command(arguments)
    expect run.exit_code == 1 and Peers.jobs.size == 10
    expect run.stderr
      == "consolidate: P1 for ann is set aside for a day, since its boxes keep failing\n"
    expect run.stdout.contains("$0.00, revised from $21.50")

    Peers.answer_for_boxes(none)
    wait(23h)
    ask("plan", exit_code: 1)
    ask("ship", exit_code: 1)
    wait(1h)
    expect printed("ship").starts_with("Order 2 for ann") and shipped() == ["air P1"]
  })
}
