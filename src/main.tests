// These tests run the real main against fake servers, on a simulated machine.
import tasks
import server/scenarios {
  Behavior, CommandResult, Peers, checkpoint, run_command, set_peer, set_peer_behavior,
  start_command, wait,
}
import ./parcel { Parcel }
import ./repack { Repack }
import ./samples { packed, prices, sample }
import ./tariff { Rate, Usd }
import ./scenes/servers { Call, Servers, Sold, Surprise, Unrest, unheard_token }
import ./scenes/shop {
  ask, billed_to, double_air_price, expect_to_finish, fail_endpoint, gone, headings, labels_sold_to,
  notices, printed, resume, set_tariff, shipped, stop, with_labeled_box, with_shop,
}

with scenarios, Peers = Servers {}

// ## Labels

test "ship waits for each box's measurements, and buys it one label" {
  with_shop([sample("P1", 2000), sample("P2", 1000), sample("P3", 4000, sea_only: true)], () => {
    ask("ship")
    expect Peers.labels.values().map(label => label.grams).sorted() == [3400, 4400]

    Peers.send_off()
    ask("ship")
    expect Peers.departures() == ["air P1+P2", "sea P3"] and Peers.labels.size == 2
  })
}

test "when the wait is up, a later run carries on" {
  with_shop([sample("P1", 2000)], () => {
    start = Clock.now()
    ask("ship --wait 20s --poll 1h", exit_code: 3)
    expect 20s <= Clock.now() - start < 21s and Peers.labels.is_empty()

    wait(1h)
    ask("ship --wait 0s")
    expect Peers.labels.size == 1
    ask("ship --poll 0s", exit_code: 2)
  })
}

test "a label whose reply is lost or unreadable isn't bought again" {
  behavior = each(Behavior { delay: 20s }, Behavior { body: "<html>" })
  with_shop([sample("P1", 2000)], () => {
    set_peer_behavior("carrier", behavior)
    run = run_command("ship --wait 3m")
    expect run.exit_code == 3 and run.stderr.contains("can't buy a label for box B-")

    set_peer("carrier", :ok)
    ask("ship")
    expect Peers.labels.size == 1
  })
}

test "a label isn't on its box while the warehouse answers 202, and is attached again" {
  with_shop([sample("P1", 2000)], () => {
    ask("ship --wait 0s", exit_code: 3)
    wait(1m)  // The fake takes this long to pack a box.

    Peers.put_off_calls([:attach], 202)
    run = run_command("ship --poll 10ms --wait 1s")
    expect run.exit_code == 3 and run.stderr.contains("can't attach the label to box B-")
    expect printed("status").contains("label T/B1-1 (cost $12.40) isn't on it yet")

    Peers.put_off_nothing()
    ask("ship")
    expect shipped() == ["air P1"]
    expect Peers.labels.size == 1
  })
}

test "a label that the carrier refuses doesn't hold up the other boxes" {
  with_shop([Parcel { ..sample("P1", 2000), island: "Atlantis" }, sample("P2", 1000)], () => {
    since = checkpoint()
    run = run_command("ship")
    expect run.exit_code == 1 and run.stderr.contains("422")
    expect since.outgoing_calls("PUT /labels").size == 2

    Peers.send_off()
    expect Peers.departures() == ["air P2"]
  })
}

// ## Reports

test "ship reports the quote, and then the charge for the box as it was measured" {
  with_shop([sample("P1", 1550), sample("P2", 2000, "bob")], () => {
    expect printed("ship --wait 0s", exit_code: 3) == """
      Order 1 for ann, to Grenada: $21.50, as quoted
        B1 by air: P1
          about $21.50 for 3 kg; being packed

      Order 2 for bob, to Grenada: $21.50, as quoted
        B2 by air: P2
          about $21.50 for 3 kg; being packed
      """
    expect printed("ship") == """
      Order 1 for ann, to Grenada: $17.00, revised from $21.50
        B1 by air: P1
          $17.00 for 2 kg; ready to leave with label T/B1-1 (cost $11.95)

      Order 2 for bob, to Grenada: $21.50, as quoted
        B2 by air: P2
          $21.50 for 3 kg; ready to leave with label T/B2-1 (cost $12.40)
      """
  })
}

test "once an order has left, only status shows it, and that needs no server" {
  with_shop([sample("P1", 2000), sample("P2", 2000, "bob")], () => {
    expect printed("status") == ""
    ask("ship")
    Peers.send_off()
    expect printed("ship").count("left with label") == 2
    expect printed("ship") == ""

    set_peer("warehouse", :down, optional: true)
    expect printed("status").count("Order") == 2
    expect printed("status bob") == """
      Order 2 for bob, to Grenada: $21.50, as quoted
        B1 by air: P2
          $21.50 for 3 kg; left with label T/B1-1 (cost $12.40)
      """
  })
}

test "if a report is lost, the next run tells of the missing parcel and the revised charge" {
  with_shop([sample("P1", 2000)], () => {
    Peers.discover("P1", :lost)
    process = start_command("ship")
    process.close_output()
    expect process.wait_for_exit(10m) == 3

    expect printed("ship") == """
      Order 1 for ann, to Grenada: $0.00, revised from $21.50
        B1 by air: P1
          no charge; unpacked, because P1 was missing
        In no box, and not charged for: P1
      """
    expect printed("ship") == ""
  })
}

test "a new tariff doesn't change the price of a box that's been ordered" {
  with_shop([sample("P1", 2000)], () => {
    ask("ship --wait 0s", exit_code: 3)
    double_air_price()
    expect printed("ship").contains("$21.50, as quoted")
  })
}

// ## Regrouping

test "the others go without a missing parcel, which goes by itself once it's found" {
  with_shop([sample("P1", 2000), sample("P2", 5000), sample("P3", 1000, days: 0)], () => {
    Peers.discover("P2", :lost)
    expect printed("ship") == """
      Order 1 for ann, to Grenada: $26.00, revised from $48.50
        B1 by air: P2, P1, P3
          no charge; unpacked, because P2 was missing
        B2 by air: P1, P3
          $26.00 for 4 kg; ready to leave with label T/B2-1 (cost $13.40)
        In no box, and not charged for: P2
      """
    expect shipped() == ["air P1+P3"]

    Peers.discover("P2", :found)
    wait(24h)
    expect printed("ship").contains("Order 2 for ann, to Grenada: $35.00, as quoted")
    expect shipped() == ["air P1+P3", "air P2"] and not printed("status").contains("In no box")
  })
}

test "an overweight box is split" {
  with_shop([sample("P1", 15_000), sample("P2", 10_000), sample("P3", 4_000)], () => {
    Peers.discover("P2", :weighs(13_000))
    expect printed("ship") == """
      Order 1 for ann, to Grenada: $169.00, revised from $143.00
        B1 by air: P1, P2, P3
          no charge; unpacked, because it was overweight at 32.4 kg
        B2 by air: P1, P2
          $138.50 for 29 kg; ready to leave with label T/B2-1 (cost $38.40)
        B3 by air: P3
          $30.50 for 5 kg; ready to leave with label T/B3-1 (cost $14.40)
      """
  })
}

test "a parcel that's marked during repacking sails, and the others still fly" {
  with_shop([sample("P1", 2000), sample("P2", 1000)], () => {
    Peers.discover("P2", :marked)
    expect printed("ship").contains("unpacked, because P2 was marked for sea freight")
    expect shipped() == ["air P1", "sea P2"]
  })
}

test "a parcel that's far heavier than listed is singled out, and sails if it can" {
  (grams, exit_code, departures) =
    each((45_000, 0, "air P1, air P3, sea P2"), (90_000, 1, "air P1, air P3"))
  with_shop([sample("P1", 3000), sample("P2", 2000), sample("P3", 1000)], () => {
    Peers.discover("P2", :weighs(grams))
    ask("ship", exit_code)
    expect shipped().join(", ") == departures
  })
}

test "a box with a stranger's parcel in it gets no label" {
  with_shop([sample("P1", 2000)], () => {
    ask("ship --wait 0s", exit_code: 3)
    body = json.encode(Repack.packed(packed("P1 X9")))
    set_peer_behavior("warehouse", Behavior { path: "/repacks", body })
    expect printed("ship --wait 0s", exit_code: 3).contains("because X9 didn't belong in it")
    expect Peers.labels.is_empty()
  })
}

test "a box that the warehouse cancels is ordered again" {
  with_shop([sample("P1", 2000)], () => {
    ask("ship --wait 0s", exit_code: 3)
    Peers.discover("P1", :box_canceled)
    expect printed("ship").contains("unpacked, because the warehouse canceled it")
    expect shipped() == ["air P1"]
  })
}

test "parcels aren't regrouped until the warehouse has confirmed the unpacking" {
  with_shop([sample("P1", 2000), sample("P2", 1000)], () => {
    Peers.discover("P2", :lost)
    Peers.put_off_calls([:unpack, :void], 500)
    expect printed("ship --wait 5m", exit_code: 3)
      .contains("to be unpacked, because P2 was missing")
    expect Peers.jobs.size == 1

    Peers.put_off_nothing()
    ask("ship")
    expect shipped() == ["air P1"]
  })
}

test "a parcel that turns out to be someone else's comes off the first customer's bill" {
  with_shop([sample("P1", 2000), sample("P2", 5000)], () => {
    ask("ship --wait 0s", exit_code: 3)
    Peers.discover("P2", :box_canceled)
    Peers.receive(sample("P2", 5000, "bob"))
    ask("ship")
    expect shipped() == ["air P1", "air P2"]
    expect billed_to("ann") == 2150 and billed_to("bob") == 3500
  })
}

test "a parcel that's readdressed while its box's order is failing goes to its new address" {
  (owner, island) = each(("bob", "Grenada"), ("ann", "Nevis"))
  with_shop([sample("P1", 2000)], () => {
    fail_endpoint(:repacks)
    ask("ship --wait 0s", exit_code: 3)

    Peers.receive(Parcel { ..sample("P1", 2000, owner), island })
    set_peer("warehouse", :ok)
    expect printed("ship").contains("unpacked, because P1 was readdressed")
    expect Peers.labels.values().map(label => "{label.recipient} {label.island}")
      == ["{owner} {island}"]
    expect billed_to("ann") + billed_to("bob") == 2150 and billed_to(owner) == 2150
  })
}

test "a parcel whose boxes keep failing needs a person, and is tried again after a day" {
  answer = each(
    `{"state":"canceled"}`,
    `{"state":"short","missing":["X9"]}`,
    json.encode(Repack.packed(packed("P1 X9"))),
  )
  (runs, arguments) = each((1, "ship"), (11, "ship --wait 0s"))
  with_shop([sample("P1", 2000)], () => {
    Peers.answer_for_boxes(answer)
    for _ in 1..runs { ask(arguments, exit_code: 3) }
    run = run_command(arguments)
    expect run.exit_code == 1 and Peers.jobs.size == 10
    expect run.stderr
      == "consolidate: P1 for ann is set aside for a day, since its boxes keep failing\n"
    expect run.stdout.contains("$0.00, revised from $21.50")

    Peers.answer_for_boxes(none)
    wait(23h)
    ask("plan", exit_code: 1)
    ask("ship", exit_code: 1)
    wait(1h)
    expect printed("ship").starts_with("Order 2 for ann") and shipped() == ["air P1"]
  })
}

test "regrouping goes on for as long as each box is smaller than the last" {
  var shelf = List<Parcel>()
  for i in 0..60 { shelf.push(sample("P{i}", 100)) }
  with_shop(shelf, () => {
    Peers.discover("P0", :weighs(29_400))
    ask("ship --poll 1m --wait 2h")
    expect Peers.jobs.count((_, job) => job.ordered.has("P0")) > 10
    expect shipped().sum(box => box.count("P")) == 60
  })
}

// ## Prices that change

test "a regrouped box takes its order's prices and today's limits, and a new order today's prices" {
  shelf = [
    sample("P1", 2000),
    sample("P2", 10_000, "bob"),
    sample("P3", 10_000, "bob"),
    sample("P4", 2000, "cy"),
  ]
  with_shop(shelf, () => {
    expect headings(printed("ship --wait 0s", exit_code: 3)) == [
      "Order 1 for ann, to Grenada: $21.50, as quoted",
      "Order 2 for bob, to Grenada: $102.50, as quoted",
      "Order 3 for cy, to Grenada: $21.50, as quoted",
    ]

    set_tariff(Tariff {
      ..prices,
      air: Rate { ..prices.air, per_kg: 9.00, max_grams: 15_000 },
      sea: Rate { ..prices.sea, per_kg: 2.40 },
    })

    for id in ["P1", "P2"] { Peers.discover(id, :box_canceled) }
    Peers.discover("P4", :marked)
    Peers.receive(sample("P5", 2000, "di"))
    report = printed("ship")
    expect headings(report) == [
      "Order 1 for ann, to Grenada: $21.50, as quoted",
      "Order 2 for bob, to Grenada: $115.00, revised from $102.50",
      "Order 3 for cy, to Grenada: $18.60, revised from $21.50",
      "Order 4 for di, to Grenada: $35.00, as quoted",
    ]
    expect report.count("$57.50 for 11 kg") == 2
    expect shipped() == ["air P1", "air P2", "air P3", "air P5", "sea P4"]
  })
}

test "plan shows a regrouped box at its order's prices, even if they've fallen" {
  with_shop([sample("P1", 2000)], () => {
    ask("ship --wait 0s", exit_code: 3)
    Peers.discover("P1", :box_canceled)
    Peers.list_wrongly("P1", :left_out(:grams))
    ask("ship", exit_code: 1)

    Peers.mend_listing("P1")
    set_tariff(Tariff { ..prices, air: Rate { ..prices.air, per_box: 1, carton_grams: 1500 } })
    expect printed("plan").starts_with("For ann, to Grenada by air: P1 (about $26.00 for 4 kg)")
  })
}

test "a parcel that leaves its order for a new one pays today's prices" {
  with_shop([sample("P1", 2000)], () => {
    Peers.discover("P1", :lost)
    ask("ship")
    Peers.discover("P1", :found)
    double_air_price()
    wait(24h)
    expect headings(printed("ship")) == ["Order 2 for ann, to Grenada: $35.00, as quoted"]
  })
}

// ## Replacing labels

test "a box that's weighed again gets a new label and a new charge" {
  with_labeled_box(() => {
    Peers.discover("P1", :weighs(6000))
    expect printed("ship --wait 0s") == """
      Order 1 for ann, to Grenada: $44.00, revised from $26.00
        B1 by air: P1, P2
          $44.00 for 8 kg; ready to leave with label T/B1-2 (cost $17.40)
          voided the label with reference B1-1
      """
    expect shipped() == ["air P1+P2"] and Peers.valid_labels().size == 1
  })
}

test "a labeled box that has to be regrouped loses its label first" {
  (surprise, departures) = each(
    (Surprise.lost, "air P2"),
    (Surprise.marked, "air P2, sea P1"),
    (Surprise.weighs(29_000), "air P1, air P2"),
    (Surprise.box_canceled, "air P1+P2"),
  )
  with_labeled_box(() => {
    Peers.discover("P1", surprise)
    ask("ship")
    expect shipped().join(", ") == departures and Peers.voided.size == 1
  })
}

test "no replacement is bought until the carrier confirms the void" {
  (status, exit_code) = each((409, 1), (404, 1), (500, 3), (202, 3))
  with_labeled_box(() => {
    Peers.discover("P1", each(Surprise.marked, Surprise.weighs(6000)))
    Peers.put_off_calls([:unpack, :void], status)
    run = run_command("ship --wait 2m")
    expect run.exit_code == exit_code and run.stderr.contains("can't void the label of box B-")
    expect Peers.labels.size == 1 and shipped().is_empty()

    Peers.put_off_nothing()
    ask("ship")
    expect not shipped().is_empty()
  })
}

test "an unconfirmed air label is voided if a parcel has been marked meanwhile" {
  was_sold = each(true, false)
  with_shop([sample("P1", 2000)], () => {
    set_peer("carrier", if was_sold { :slow(20s) } else { :down })
    ask("ship --wait 2m", exit_code: 3)

    wait(1m)
    Peers.discover("P1", :marked)
    set_peer("carrier", :ok)
    ask("ship")
    expect shipped() == ["sea P1"]
    expect Peers.valid_labels().size == 1 and Peers.labels.size == if was_sold { 2 } else { 1 }
  })
}

test "a box that changes while its label is being bought doesn't leave with that label" {
  with_shop([sample("P1", 2000)], () => {
    set_peer("carrier", :slow(5s))
    process = start_command("ship")
    wait(62s)
    Peers.discover("P1", :marked)
    wait(10s)
    expect Peers.labels.size == 1 and shipped().is_empty()
    expect process.wait_for_exit(10m) == 0 and shipped() == ["sea P1"]
  })
}

// `ship` may only say that a box is ready if the warehouse has a label on it.
fn expect_true_report(run: CommandResult) {
  labeled = Peers.jobs.count((_, job) => job.state is :open and job.tracking is not none)
  expect run.stdout.count("ready to leave") == labeled
  if run.exit_code == 0 {
    expect labeled == Peers.jobs.count((_, job) => job.state is :open)
  }
}

test "whichever call is answered but not done, no box is called ready until it has its label" {
  set_time_limit(120s)
  run_as_written()  // The other tests try each of these calls on damaged replies.
  (call, status) = (each(Call.all), each(202, 409, 429, 503))
  with_shop([sample("P1", 2000), sample("P2", 1000)], () => {
    Peers.discover("P1", :marked)
    Peers.unsettle(Unrest { parcel: "P2", call: :buy, times: 1 })
    Peers.put_off_calls([call], status)
    expect_true_report(run_command("ship --poll 1m --wait 5m"))

    Peers.put_off_nothing()
    run = run_command("ship --poll 1m")
    expect_true_report(run)
    if call is :order and status == 202 {
      // By API.md that order was taken, so a person has to ask why the warehouse doesn't have it.
      expect run.exit_code == 1 and run.stderr.contains("404")
      return
    }

    expect shipped() == ["air P2", "sea P1"] and Peers.valid_labels().size == 2
  })
}

// ## Boxes that keep changing

test "a run buys three labels for a box that keeps changing, and leaves it to the next" {
  with_shop([sample("P1", 2000), sample("P2", 2000, "bob")], () => {
    Peers.unsettle(Unrest { parcel: "P1", call: :attach, times: 1000 })
    start = Clock.now()
    run = run_command("ship")
    expect labels_sold_to("ann") == 3 and Peers.voided.size == 3
    expect run.exit_code == 1 and Clock.now() - start < 3m and shipped() == ["air P2"]

    box = Peers.labels[Peers.voided.keys()[0]].box
    expect run.stderr == "consolidate: box {box} keeps changing\n"

    Peers.unsettle(none)
    ask("ship")
    expect shipped() == ["air P1", "air P2"]
    expect labels_sold_to("ann") == 4 and Peers.voided.size == 3
  })
}

test "a box's third label is used if it's up to date, and each run may buy three more" {
  (changes, runs) = each((2, 1), (3, 2), (5, 2), (6, 3))
  with_shop([sample("P1", 2000)], () => {
    Peers.unsettle(Unrest { parcel: "P1", call: each(Call.buy, Call.attach), times: changes })
    for _ in 1..runs { ask("ship", exit_code: 1) }
    expect_to_finish(["air P1"])
    expect Peers.labels.size == changes + 1
  })
}

test "a box that's canceled after its third label is regrouped, and its replacement gets one" {
  with_shop([sample("P1", 2000)], () => {
    Peers.unsettle(Unrest { parcel: "P1", call: :attach, times: 3 })
    process = start_command("ship --poll 1m")
    wait(3m + 30s)
    expect Peers.labels.size == 3

    Peers.discover("P1", :box_canceled)
    expect process.wait_for_exit(10m) == 0 and shipped() == ["air P1"] and Peers.labels.size == 4
  })
}

// A run that waits for some minutes, during which a box changes at one kind of call.
data Spell { call: Call, changes: Few, minutes: Few, are_sales_hidden: Bool }
type Few = Int where 0 <= it <= 12
type Spells = List<Spell> where 1 <= it.size <= 3

test "however a box changes and whichever sales are hidden, no run buys it a fourth label" (
  spells: Spells,
) {
  set_time_limit(120s)
  with_shop([sample("P1", 2000)], () => {
    ask("ship --poll 1m")
    for spell in spells {
      Peers.discover("P1", :weighs(2000))
      Peers.unsettle(Unrest { parcel: "P1", call: spell.call, times: spell.changes })
      Peers.hide_sales(spell.are_sales_hidden)
      earlier = Peers.labels.size
      run = run_command("ship --poll 1m --wait {spell.minutes}m")
      bought = Peers.labels.size - earlier
      expect bought <= 3

      // Nor does a run give up on it sooner.
      expect (run.exit_code == 1) == run.stderr.contains("keeps changing")
      if run.exit_code == 1 { expect bought == 3 and Peers.valid_labels().is_empty() }
    }

    Peers.unsettle(none)
    Peers.hide_sales(false)
    expect_to_finish(["air P1"])
  })
}

// ## Marks that the warehouse forgets

test "a mark stays if its box is canceled, or loses the mark, while the label is being voided" {
  is_canceled = each(true, false)
  with_labeled_box(() => {
    Peers.discover("P1", :marked)
    Peers.put_off_calls([:unpack, :void], 500)
    ask("ship --wait 0s", exit_code: 3)

    if is_canceled { Peers.discover("P1", :box_canceled) }
    Peers.discover("P1", :unmarked)
    Peers.put_off_nothing()
    ask("ship")
    expect shipped() == ["air P2", "sea P1"]
  })
}

test "a mark that was seen in a sea box stays, when its parcel turns out light enough to fly" {
  with_shop([sample("P1", 31_000)], () => {
    Peers.discover("P1", :marked)
    ask("ship")

    Peers.discover("P1", :box_canceled)
    Peers.receive(sample("P1", 3100))
    ask("ship")
    expect shipped() == ["sea P1"]
  })
}

test "a mark that was seen on a parcel in someone else's box stays" {
  with_shop([sample("P1", 2000), sample("P2", 1000, "bob", days: 6)], () => {
    ask("ship --wait 0s", exit_code: 3)
    body = json.encode(Repack.packed(packed("P1 P2!")))
    set_peer_behavior("warehouse", Behavior { path: "/repacks", body })
    ask("ship --wait 0s", exit_code: 3)

    set_peer("warehouse", :ok)
    Peers.discover("P1", :box_canceled)
    wait(24h)
    ask("ship")
    expect shipped() == ["air P1", "sea P2"]
  })
}

test "a mark that the shelf shows before the warehouse has the box's order stays" {
  with_shop([sample("P1", 2000)], () => {
    fail_endpoint(:repacks)
    ask("ship --wait 0s", exit_code: 3)

    Peers.receive(sample("P1", 2000, sea_only: true))
    Peers.discover("P1", :unmarked)
    set_peer("warehouse", :ok)
    ask("ship")
    expect shipped() == ["sea P1"]
  })
}

test "a mark that the shelf shows on a labeled box's parcel voids the label" {
  with_labeled_box(() => {
    Peers.discover("P1", :box_canceled)
    Peers.receive(sample("P1", 2000, sea_only: true))
    fail_endpoint(:repacks)
    expect printed("ship --wait 0s", exit_code: 3).contains("is to be voided, unless it has left")

    Peers.receive(sample("P1", 2000))
    set_peer("warehouse", :ok)
    ask("ship")
    expect shipped() == ["air P2", "sea P1"]
  })
}

// ## Crashes, lost replies and races

test "whatever fails, a box is ordered once and gets one label" {
  set_time_limit(120s)
  with_shop([sample("P1", 2000), sample("P2", 1000, sea_only: true)], () => {
    _ = simulate(() => run_command("ship --wait 2m --poll 1m"))
    expect_to_finish(["air P1", "sea P2"])
    expect Peers.jobs.size == 2 and Peers.labels.size == 2
  })
}

test "whatever fails, a box that's weighed again ends up with one valid label" {
  set_time_limit(120s)
  with_labeled_box(() => {
    Peers.discover("P1", :weighs(6000))
    _ = simulate(() => run_command("ship --wait 0s"))

    // The label that was being bought is out of date too, whether or not it was paid for.
    Peers.discover("P1", :weighs(7000))
    expect_to_finish(["air P1+P2"])
  })
}

test "whatever fails, a parcel that's marked after labeling sails" {
  set_time_limit(120s)
  with_labeled_box(() => {
    Peers.discover("P1", :marked)
    _ = simulate(() => run_command("ship --wait 0s"))
    expect_to_finish(["air P2", "sea P1"])
    expect printed("status").starts_with("Order 1 for ann, to Grenada: $35.60, revised from $26.00")
  })
}

test "whatever fails, a mark that led to a void isn't forgotten" {
  set_time_limit(120s)
  with_labeled_box(() => {
    Peers.discover("P1", :marked)
    _ = simulate(() => run_command("ship --wait 0s"))

    // A run that's killed as it hears of the mark can't save it, but one that voids has done so.
    if not Peers.voided.is_empty() {
      Peers.discover("P1", :box_canceled)
      Peers.discover("P1", :unmarked)
    }

    expect_to_finish(["air P2", "sea P1"])
  })
}

test "whatever fails, ship reports how each order ended" {
  set_time_limit(120s)
  with_shop([sample("P1", 2000), sample("P2", 1000, "bob")], () => {
    ask("ship")
    Peers.discover("P1", :lost)
    Peers.send_off()
    reports = simulate(() => run_command("ship --wait 0s")).stdout + run_command("ship").stdout

    statements = run_command("status").stdout.split_text("\n\n").map(text => copy text)
    expect statements.size == 2 and statements.all(statement => reports.contains(statement))
    expect run_command("ship") == CommandResult {}
  })
}

test "three runs at once, against flaky servers, ship each parcel once" {
  set_time_limit(120s)
  with_shop([sample("P1", 2000), sample("P2", 1000), sample("P3", 1000, "bob")], () => {
    Peers.discover("P2", :marked)
    for name in ["warehouse", "carrier"] { set_peer(name, :flaky(30), optional: true) }
    _ = simulate(only: [], () => tasks.map_index(3, _ => run_command("ship --wait 4m --poll 1m")))

    for name in ["warehouse", "carrier"] { set_peer(name, :ok, optional: true) }
    expect_to_finish(["air P1", "air P3", "sea P2"])
  })
}

test "a second ship is turned away, but status can be read meanwhile" {
  with_shop([sample("P1", 2000)], () => {
    first = start_command("ship")
    wait(5s)
    expect run_command("ship")
      == CommandResult { exit_code: 3, stderr: "consolidate: another run is shipping\n" }
    expect printed("status").contains("being packed")
    expect first.wait_for_exit(5m) == 0
  })
}

type Which = Int where 0 <= it <= 4
type Kilograms = Int where 1 <= it <= 69

type Event =
  | lose(Which)
  | mark(Which)
  | unmark(Which)
  | reweigh(Which, Kilograms)
  | list_at(Which, Kilograms)
  | readdress(Which, is_bobs: Bool, is_for_nevis: Bool)
  | cancel(Which)
  | run_once
  | run_with_boxes_failing
  | run_with_replies_lost(by_carrier: Bool)
  | run_with_deletes_failing
  | send_off

type Story = List<Event> where it.size <= 12

fn story_shelf() -> List<Parcel> {
  List.filled_by(5, i => sample("P{i}", 8000, if i < 4 { "ann" } else { "bob" }))
}

// A person is only needed if a parcel that's stopped has left, or one is too heavy for Ann's
// choice.
fn run_in_story(arguments: Str) {
  run = run_command(arguments)
  if run.stderr.contains("was stopped too late") {
    expect run.exit_code == 1 and gone().any(id => Peers.stopped.has(id))
  } else if run.stderr.contains("for ann is too heavy to go by air") {
    expect run.exit_code == 1 and printed("requests").contains("ann ships by air.")
  } else {
    expect run.exit_code is 0 | 3
  }
}

fn play(event: Event) {
  match event {
    :lose(i) => Peers.discover("P{i}", :lost)
    :mark(i) => Peers.discover("P{i}", :marked)
    :unmark(i) => Peers.discover("P{i}", :unmarked)
    :list_at(i, kg) => Peers.list_at("P{i}", kg * 1000)
    :reweigh(i, kg) => Peers.discover("P{i}", :weighs(kg * 1000))
    :readdress(i, is_bobs, is_for_nevis) => {
      // No program could hear of a new address if a late order then took the parcel off the shelf.
      wait(6s)
      island = if is_for_nevis { "Nevis" } else { "Grenada" }
      Peers.readdress("P{i}", if is_bobs { "bob" } else { "ann" }, island)
    }
    :cancel(i) => Peers.discover("P{i}", :box_canceled)
    :run_once => run_in_story("ship --wait 1m --poll 1m")
    :run_with_boxes_failing => {
      fail_endpoint(:repacks, optional: true)
      run_in_story("ship --wait 0s")
      set_peer("warehouse", :ok, optional: true)
    }
    :run_with_replies_lost(by_carrier) => {
      name = if by_carrier { "carrier" } else { "warehouse" }
      path = if by_carrier { "/labels" } else { "/repacks" }
      set_peer_behavior(name, Behavior { path, response: :late(5s) }, optional: true)
      token = if by_carrier { "warehouse-token" } else { copy unheard_token }
      run_in_story("WAREHOUSE_TOKEN={token} ship --wait 1m --poll 1m")
      set_peer(name, :ok, optional: true)
    }
    :run_with_deletes_failing => {
      Peers.put_off_calls([:unpack, :void], 500)
      run_in_story("ship --wait 1m --poll 1m")
      Peers.put_off_nothing()
    }
    :send_off => Peers.send_off()
  }
}

// In cents.
data Terms { per_box: u16, per_kg: u16, cm3_per_kg: Divisor }
type Divisor = Int where 100 <= it <= 10_000

const usual_air = Terms { per_box: 800, per_kg: 450, cm3_per_kg: 5000 }
const usual_sea = Terms { per_box: 1500, per_kg: 120, cm3_per_kg: 6000 }

// Works out in cents, from the tariff's words, what a customer owes for the labels that are valid.
fn owed_by(owner: Str, air: Terms = usual_air, sea: Terms = usual_sea) -> Int {
  price_of(Peers.valid_labels().filter(label => label.recipient == owner), air, sea)
}

fn price_of(labels: [Sold], air: Terms = usual_air, sea: Terms = usual_sea) -> Int {
  var cents = 0
  for label in labels {
    Terms { per_box, per_kg, cm3_per_kg } = if label.service == "air" { air } else { sea }
    var kg = 0
    while kg * 1000 < label.grams
        or kg * cm3_per_kg < label.cm.length * label.cm.width * label.cm.height {
      kg += 1
    }

    cents += per_box + per_kg * kg
  }

  cents
}

test "a mark that was only in a lost reply, and was then dropped, doesn't ground its parcel" {
  with_shop([sample("P0", 2000)], () => {
    story: List<Event> = [:run_once, :mark(0), :run_with_replies_lost(false), :unmark(0)]
    for event in story { play(event) }
    ask("ship")
    expect shipped() == ["air P0"]
  })
}

test "after any story, every parcel that isn't lost has left, and each box is billed once" (
  story: Story,
) {
  set_time_limit(120s)
  with_shop(story_shelf(), () => {
    for event in story { play(event) }
    ask("ship --poll 1m")

    Peers.send_off()
    expect gone() == Peers.real.keys().filter(id => not Peers.lost.has(id))
    expect Peers.valid_labels().size == Peers.departures().size
    for owner in ["ann", "bob"] { expect billed_to(owner) == owed_by(owner) }
  })
}

// The prices change, something befalls a parcel, and a new customer's parcel arrives.
data Repricing { air: Terms, sea: Terms, parcel: Which, mishap: Mishap }
type Mishap = lost | marked | weighs(Kilograms) | box_canceled
type Repricings = List<Repricing> where 1 <= it.size <= 4

fn rate_on(terms: Terms, rate: Rate) -> Rate {
  Rate {
    ..rate,
    per_box: Usd.units(terms.per_box),
    per_kg: Usd.units(terms.per_kg),
    cm3_per_kg: terms.cm3_per_kg,
  }
}

test "however prices change, each order is billed at those that it was quoted under" (
  repricings: Repricings,
) {
  set_time_limit(120s)
  with_shop([sample("P0", 8000), sample("Q0", 8000)], () => {
    ask("ship --poll 1m")
    for i, one in repricings {
      (air, sea) = (rate_on(one.air, prices.air), rate_on(one.sea, prices.sea))
      set_tariff(Tariff { ..prices, air, sea })
      Peers.discover("P{one.parcel % (i + 1)}", match one.mishap {
        :lost => :lost
        :marked => :marked
        :weighs(kg) => :weighs(kg * 1000)
        :box_canceled => :box_canceled
      })

      Peers.receive(sample("P{i + 1}", 8000, "customer{i}"))
      ask("ship --poll 1m")
    }

    expect billed_to("ann") == owed_by("ann")
    for i, one in repricings {
      expect billed_to("customer{i}") == owed_by("customer{i}", one.air, one.sea)
    }
  })
}

// ## Requests among crashes, lost replies and mishaps

type Turn = event(Event) | run | stop(Which) | resume(Which) | hold | release | rush | via(Way)
type Turns = List<Turn> where it.size <= 12

fn take_turn(turn: Turn) {
  match turn {
    :event(event) => play(event)
    :run => play(:run_once)
    :stop(i) => {
      wait(6s)  // A call from an earlier run may still be on its way.
      id = "P{i}"
      if run_command("stop {id}").exit_code == 0 { stop(id) } else { expect gone().has(id) }
    }
    :resume(i) => if Peers.stopped.has("P{i}") { resume("P{i}") }
    :hold => ask("hold ann 2099-01-01")
    :release => ask("hold ann 2020-01-01")
    :rush => ask("rush ann")
    :via(way) => ask("via ann {way.name}")
  }
}

test "after any requests and mishaps, just the parcels that are wanted leave, and are billed once" (
  turns: Turns,
) {
  set_time_limit(120s)
  with_shop(story_shelf(), () => {
    for turn in turns {
      (asked, before) = (printed("requests"), printed("status ann"))
      take_turn(turn)
      if asked.contains("ann is on hold") {
        expect headings(printed("status ann")).size == headings(before).size
      }

      if asked.contains("ann ships by sea") {
        expect printed("status ann").count("by air") == before.count("by air")
      }
    }

    ask("hold ann 2020-01-01")
    if printed("requests").contains("ann ships by air") { ask("via ann any") }
    gone_before = gone()
    is_too_late = gone_before.any(id => Peers.stopped.has(id))
    ask("ship --poll 1m", exit_code: if is_too_late { 1 } else { 0 })
    Peers.send_off()
    present = Peers.real.keys().filter(id => not Peers.lost.has(id))
    expect gone() == present.filter(id => gone_before.has(id) or not Peers.stopped.has(id))

    for id in Peers.stopped.keys() { resume(id) }
    expect notices().is_empty()
    Peers.send_off()
    expect gone() == present

    expect Peers.valid_labels().size == Peers.departures().size
    for owner in ["ann", "bob"] { expect billed_to(owner) == owed_by(owner) }
  })
}

// ## Guessed weights

test "a parcel that was weighed alone after an overweight box flies by that weight" {
  with_shop([sample("P1", 20_000), sample("P2", 20_000)], () => {
    Peers.discover("P2", :weighs(55_000))
    ask("via ann sea")
    by_sea = printed("ship")
    expect by_sea.contains("$40.20 for 21 kg; ready") and by_sea.contains("$82.20 for 56 kg; ready")

    ask("via ann {each("air", "any")}")
    Peers.discover("P1", :box_canceled)
    report = printed("ship")
    expect report.contains("by air: P1\n    $102.50 for 21 kg; ready")
    expect headings(report) == ["Order 1 for ann, to Grenada: $184.70, revised from $64.20"]
  })
}

test "a parcel whose share is over a new limit is tried alone" {
  with_shop([sample("P1", 20_000, sea_only: true), sample("P2", 5000, sea_only: true)], () => {
    Peers.discover("P2", :weighs(60_000))
    ask("ship --wait 0s", exit_code: 3)
    set_tariff(Tariff { ..prices, sea: Rate { ..prices.sea, max_grams: 50_000 } })
    expect notices(exit_code: 1) == ["P2 for ann is too heavy to ship, at 59.4 kg"]
    expect printed("status").contains("by sea: P1\n    $40.20 for 21 kg; ready")
  })
}

test "a parcel that was weighed alone is quoted by that weight in a new order, until it's relisted" {
  with_shop([sample("P1", 2000), sample("P2", 100)], () => {
    Peers.discover("P2", :weighs(28_000))
    ask("ship")
    stop("P1")
    ask("ship")
    resume("P1")
    expect printed("plan").starts_with("For ann, to Grenada by air: P1 (about $21.50 for 3 kg)\n")
    Peers.list_at("P1", 4000)
    expect printed("plan").starts_with("For ann, to Grenada by air: P1 (about $30.50 for 5 kg)\n")
  })
}

type Light = Int where 1 <= it <= 25
type Limit = Int where 10 <= it <= 70
data Weights { listed: Light, real: Kilograms }
type Shelfful = List<Weights> where 2 <= it.size <= 3

// What changes before a run.
data Change { way: Way, air_limit: Limit, sea_limit: Limit, cancels: Bool, minutes: Few }
type Changes = List<Change> where 1 <= it.size <= 4

// The weights that have been listed for a parcel or measured of it alone, less either carton.
fn known_weights(id: Str) -> List<Int> {
  (listed, alone) = (Peers.parcels[id].grams, Peers.real[id].grams + 400)
  if Peers.jobs.any((_, job) => job.ordered == [id]) {
    [listed, alone - prices.air.carton_grams, alone - prices.sea.carton_grams]
  } else {
    [listed]
  }
}

test "however weights, ways and limits differ, a parcel is only too heavy by a weight that's known" (
  shelf: Shelfful,
  changes: Changes,
) {
  set_time_limit(120s)
  with_shop(List.filled_by(shelf.size, i => sample("P{i}", shelf[i].listed * 1000)), () => {
    for i, one in shelf { Peers.discover("P{i}", :weighs(one.real * 1000)) }
    for change in changes {
      ask("via ann {change.way.name}")
      air = Rate { ..prices.air, max_grams: min(change.air_limit, 30) * 1000 }
      sea = Rate { ..prices.sea, max_grams: change.sea_limit * 1000 }
      set_tariff(Tariff { ..prices, air, sea })
      if change.cancels {
        for i in 0..shelf.size { Peers.discover("P{i}", :box_canceled) }
      }

      run = run_command("ship --poll 1m --wait {change.minutes}m")
      for line in run.stderr.lines() {
        [_, id, .., "at", kg, "kg"] = line.words().list() else panic("only weight is at fault")
        expect known_weights(id).any(grams => kg == "{F64(grams) / 1000.0}")
      }

      wait(1m)
    }
  })
}
