// Buying labels, and replacing those whose boxes change.
import server/scenarios {
  Behavior, CommandResult, Peers, checkpoint, run_command, set_peer, set_peer_behavior,
  start_command, wait,
}
import ../parcel { Parcel }
import ../samples { sample }
import ./servers { Call, FakeServers, Surprise, Unrest }
import ./shop {
  Few, ask, expect_to_finish, labels_sold_to, printed, shipped, with_labeled_box, with_shop,
}

with scenarios, Peers = FakeServers {}

// ## Buying a label

test "ship waits for each box's measurements, and buys it one label" {
  with_shop([sample("P1", 2000), sample("P2", 1000), sample("P3", 4000, sea_only: true)], () => {
    ask("ship")
    expect Peers.labels.values().map(label => label.grams).sorted() == [3400, 4400]

    Peers.send_off()
    ask("ship")
    expect Peers.departures() == ["air P1+P2", "sea P3"] and Peers.labels.size == 2
  })
}

test "when the wait is up, a later run carries on" {
  with_shop([sample("P1", 2000)], () => {
    start = Clock.now()
    ask("ship --wait 20s --poll 1h", exit_code: 3)
    expect 20s <= Clock.now() - start < 21s and Peers.labels.is_empty()

    wait(1h)
    ask("ship --wait 0s")
    expect Peers.labels.size == 1
    ask("ship --poll 0s", exit_code: 2)
  })
}

test "a label whose reply is lost or unreadable isn't bought again" {
  behavior = each(Behavior { delay: 20s }, Behavior { body: "<html>" })
  with_shop([sample("P1", 2000)], () => {
    set_peer_behavior("carrier", behavior)
    run = run_command("ship --wait 3m")
    expect run.exit_code == 3 and run.stderr.contains("can't buy a label for box B-")

    set_peer("carrier", :ok)
    ask("ship")
    expect Peers.labels.size == 1
  })
}

test "a label isn't on its box while the warehouse answers 202, and is attached again" {
  with_shop([sample("P1", 2000)], () => {
    ask("ship --wait 0s", exit_code: 3)
    wait(1m)  // The fake takes this long to pack a box.

    Peers.put_off_calls([:attach], 202)
    run = run_command("ship --poll 10ms --wait 1s")
    expect run.exit_code == 3 and run.stderr.contains("can't attach the label to box B-")
    expect printed("status").contains("label T/B1-1 (cost $12.40) isn't on it yet")

    Peers.put_off_nothing()
    ask("ship")
    expect shipped() == ["air P1"]
    expect Peers.labels.size == 1
  })
}

test "a label that the carrier refuses doesn't hold up the other boxes" {
  with_shop([Parcel { ..sample("P1", 2000), island: "Atlantis" }, sample("P2", 1000)], () => {
    since = checkpoint()
    run = run_command("ship")
    expect run.exit_code == 1 and run.stderr.contains("422")
    expect since.outgoing_calls("PUT /labels").size == 2

    Peers.send_off()
    expect Peers.departures() == ["air P2"]
  })
}

// ## Replacing a label

test "a box that's weighed again gets a new label and a new charge" {
  with_labeled_box(() => {
    Peers.discover("P1", :weighs(6000))
    expect printed("ship --wait 0s") == """
      Order 1 for ann, to Grenada: $44.00, revised from $26.00
        B1 by air: P1, P2
          $44.00 for 8 kg; ready to leave with label T/B1-2 (cost $17.40)
          voided the label with reference B1-1
      """
    expect shipped() == ["air P1+P2"] and Peers.valid_labels().size == 1
  })
}

test "a labeled box that has to be regrouped loses its label first" {
  (surprise, departures) = each(
    (Surprise.lost, "air P2"),
    (Surprise.marked, "air P2, sea P1"),
    (Surprise.weighs(29_000), "air P1, air P2"),
    (Surprise.box_canceled, "air P1+P2"),
  )
  with_labeled_box(() => {
    Peers.discover("P1", surprise)
    ask("ship")
    expect shipped().join(", ") == departures and Peers.voided.size == 1
  })
}

test "no replacement is bought until the carrier confirms the void" {
  (status, exit_code) = each((409, 1), (404, 1), (500, 3), (202, 3))
  with_labeled_box(() => {
    Peers.discover("P1", each(Surprise.marked, Surprise.weighs(6000)))
    Peers.put_off_calls([:unpack, :void], status)
    run = run_command("ship --wait 2m")
    expect run.exit_code == exit_code and run.stderr.contains("can't void the label of box B-")
    expect Peers.labels.size == 1 and shipped().is_empty()

    Peers.put_off_nothing()
    ask("ship")
    expect not shipped().is_empty()
  })
}

test "an unconfirmed air label is voided if a parcel has been marked meanwhile" {
  was_sold = each(true, false)
  with_shop([sample("P1", 2000)], () => {
    set_peer("carrier", if was_sold { :slow(20s) } else { :down })
    ask("ship --wait 2m", exit_code: 3)

    wait(1m)
    Peers.discover("P1", :marked)
    set_peer("carrier", :ok)
    ask("ship")
    expect shipped() == ["sea P1"]
    expect Peers.valid_labels().size == 1 and Peers.labels.size == if was_sold { 2 } else { 1 }
  })
}

test "a box that changes while its label is being bought doesn't leave with that label" {
  with_shop([sample("P1", 2000)], () => {
    set_peer("carrier", :slow(5s))
    process = start_command("ship")
    wait(62s)
    Peers.discover("P1", :marked)
    wait(10s)
    expect Peers.labels.size == 1 and shipped().is_empty()
    expect process.wait_for_exit(10m) == 0 and shipped() == ["sea P1"]
  })
}

// `ship` may only say that a box is ready if the warehouse has a label on it.
fn expect_true_report(run: CommandResult) {
  labeled = Peers.jobs.count((_, job) => job.state is :open and job.tracking is not none)
  expect run.stdout.count("ready to leave") == labeled
  if run.exit_code == 0 {
    expect labeled == Peers.jobs.count((_, job) => job.state is :open)
  }
}

test "whichever call is answered but not done, no box is called ready until it has its label" {
  set_time_limit(120s)
  run_as_written()  // The other tests try each of these calls on damaged replies.
  (call, status) = (each(Call.all), each(202, 409, 429, 503))
  with_shop([sample("P1", 2000), sample("P2", 1000)], () => {
    Peers.discover("P1", :marked)
    Peers.unsettle(Unrest { parcel: "P2", call: :buy, times: 1 })
    Peers.put_off_calls([call], status)
    expect_true_report(run_command("ship --poll 1m --wait 5m"))

    Peers.put_off_nothing()
    run = run_command("ship --poll 1m")
    expect_true_report(run)
    if call is :order and status == 202 {
      // By API.md that order was taken, so a person has to ask why the warehouse doesn't have it.
      expect run.exit_code == 1 and run.stderr.contains("404")
      return
    }

    expect shipped() == ["air P2", "sea P1"] and Peers.valid_labels().size == 2
  })
}

// ## Boxes that keep changing

test "a run buys three labels for a box that keeps changing, and leaves it to the next" {
  with_shop([sample("P1", 2000), sample("P2", 2000, "bob")], () => {
    Peers.unsettle(Unrest { parcel: "P1", call: :attach, times: 1000 })
    start = Clock.now()
    run = run_command("ship")
    expect labels_sold_to("ann") == 3 and Peers.voided.size == 3
    expect run.exit_code == 1 and Clock.now() - start < 3m and shipped() == ["air P2"]

    box = Peers.labels[Peers.voided.keys()[0]].box
    expect run.stderr == "consolidate: box {box} keeps changing\n"

    Peers.unsettle(none)
    ask("ship")
    expect shipped() == ["air P1", "air P2"]
    expect labels_sold_to("ann") == 4 and Peers.voided.size == 3
  })
}

test "a box's third label is used if it's up to date, and each run may buy three more" {
  (changes, runs) = each((2, 1), (3, 2), (5, 2), (6, 3))
  with_shop([sample("P1", 2000)], () => {
    Peers.unsettle(Unrest { parcel: "P1", call: each(Call.buy, Call.attach), times: changes })
    for _ in 1..runs { ask("ship", exit_code: 1) }
    expect_to_finish(["air P1"])
    expect Peers.labels.size == changes + 1
  })
}

test "a box that's canceled after its third label is regrouped, and its replacement gets one" {
  with_shop([sample("P1", 2000)], () => {
    Peers.unsettle(Unrest { parcel: "P1", call: :attach, times: 3 })
    process = start_command("ship --poll 1m")
    wait(3m + 30s)
    expect Peers.labels.size == 3

    Peers.discover("P1", :box_canceled)
    expect process.wait_for_exit(10m) == 0 and shipped() == ["air P1"] and Peers.labels.size == 4
  })
}

// A run that waits for some minutes, during which a box changes at one kind of call.
data Spell { call: Call, changes: Few, minutes: Few, are_sales_hidden: Bool }
type Spells = List<Spell> where 1 <= it.size <= 3

test "however a box changes and whichever sales are hidden, no run buys it a fourth label" (
  spells: Spells,
) {
  set_time_limit(120s)
  with_shop([sample("P1", 2000)], () => {
    ask("ship --poll 1m")
    for spell in spells {
      Peers.discover("P1", :weighs(2000))
      Peers.unsettle(Unrest { parcel: "P1", call: spell.call, times: spell.changes })
      Peers.hide_sales(spell.are_sales_hidden)
      earlier = Peers.labels.size
      run = run_command("ship --poll 1m --wait {spell.minutes}m")
      bought = Peers.labels.size - earlier
      expect bought <= 3

      // Nor does a run give up on it sooner.
      expect (run.exit_code == 1) == run.stderr.contains("keeps changing")
      if run.exit_code == 1 { expect bought == 3 and Peers.valid_labels().is_empty() }
    }

    Peers.unsettle(none)
    Peers.hide_sales(false)
    expect_to_finish(["air P1"])
  })
}
