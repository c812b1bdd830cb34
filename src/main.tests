// These tests run the real main against fake servers, on a simulated machine.
import tasks
import server/scenarios {
  Behavior, CommandResult, Peers, run_command, set_peer, set_peer_behavior, start_command, wait,
}
import ./parcel { Parcel }
import ./samples { prices, sample }
import ./tariff { Rate, Usd }
import ./scenes/servers { Servers, Sold, unheard_token }
import ./scenes/shop {
  Kilograms, Which, ask, billed_to, double_air_price, expect_to_finish, fail_endpoint, gone,
  headings, notices, printed, resume, set_tariff, shipped, stop, with_labeled_box, with_shop,
}

with scenarios, Peers = Servers {}

// ## Reports

test "ship reports the quote, and then the charge for the box as it was measured" {
  with_shop([sample("P1", 1550), sample("P2", 2000, "bob")], () => {
    expect printed("ship --wait 0s", exit_code: 3) == """
      Order 1 for ann, to Grenada: $21.50, as quoted
        B1 by air: P1
          about $21.50 for 3 kg; being packed

      Order 2 for bob, to Grenada: $21.50, as quoted
        B2 by air: P2
          about $21.50 for 3 kg; being packed
      """
    expect printed("ship") == """
      Order 1 for ann, to Grenada: $17.00, revised from $21.50
        B1 by air: P1
          $17.00 for 2 kg; ready to leave with label T/B1-1 (cost $11.95)

      Order 2 for bob, to Grenada: $21.50, as quoted
        B2 by air: P2
          $21.50 for 3 kg; ready to leave with label T/B2-1 (cost $12.40)
      """
  })
}

test "once an order has left, only status shows it, and that needs no server" {
  with_shop([sample("P1", 2000), sample("P2", 2000, "bob")], () => {
    expect printed("status") == ""
    ask("ship")
    Peers.send_off()
    expect printed("ship").count("left with label") == 2
    expect printed("ship") == ""

    set_peer("warehouse", :down, optional: true)
    expect printed("status").count("Order") == 2
    expect printed("status bob") == """
      Order 2 for bob, to Grenada: $21.50, as quoted
        B1 by air: P2
          $21.50 for 3 kg; left with label T/B1-1 (cost $12.40)
      """
  })
}

test "if a report is lost, the next run tells of the missing parcel and the revised charge" {
  with_shop([sample("P1", 2000)], () => {
    Peers.discover("P1", :lost)
    process = start_command("ship")
    process.close_output()
    expect process.wait_for_exit(10m) == 3

    expect printed("ship") == """
      Order 1 for ann, to Grenada: $0.00, revised from $21.50
        B1 by air: P1
          no charge; unpacked, because P1 was missing
        In no box, and not charged for: P1
      """
    expect printed("ship") == ""
  })
}

test "a new tariff doesn't change the price of a box that's been ordered" {
  with_shop([sample("P1", 2000)], () => {
    ask("ship --wait 0s", exit_code: 3)
    double_air_price()
    expect printed("ship").contains("$21.50, as quoted")
  })
}

// ## Prices that change

test "a regrouped box takes its order's prices and today's limits, and a new order today's prices" {
  shelf = [
    sample("P1", 2000),
    sample("P2", 10_000, "bob"),
    sample("P3", 10_000, "bob"),
    sample("P4", 2000, "cy"),
  ]
  with_shop(shelf, () => {
    expect headings(printed("ship --wait 0s", exit_code: 3)) == [
      "Order 1 for ann, to Grenada: $21.50, as quoted",
      "Order 2 for bob, to Grenada: $102.50, as quoted",
      "Order 3 for cy, to Grenada: $21.50, as quoted",
    ]

    set_tariff(Tariff {
      ..prices,
      air: Rate { ..prices.air, per_kg: 9.00, max_grams: 15_000 },
      sea: Rate { ..prices.sea, per_kg: 2.40 },
    })

    for id in ["P1", "P2"] { Peers.discover(id, :box_canceled) }
    Peers.discover("P4", :marked)
    Peers.receive(sample("P5", 2000, "di"))
    report = printed("ship")
    expect headings(report) == [
      "Order 1 for ann, to Grenada: $21.50, as quoted",
      "Order 2 for bob, to Grenada: $115.00, revised from $102.50",
      "Order 3 for cy, to Grenada: $18.60, revised from $21.50",
      "Order 4 for di, to Grenada: $35.00, as quoted",
    ]
    expect report.count("$57.50 for 11 kg") == 2
    expect shipped() == ["air P1", "air P2", "air P3", "air P5", "sea P4"]
  })
}

test "plan shows a regrouped box at its order's prices, even if they've fallen" {
  with_shop([sample("P1", 2000)], () => {
    ask("ship --wait 0s", exit_code: 3)
    Peers.discover("P1", :box_canceled)
    Peers.list_wrongly("P1", :left_out(:grams))
    ask("ship", exit_code: 1)

    Peers.mend_listing("P1")
    set_tariff(Tariff { ..prices, air: Rate { ..prices.air, per_box: 1, carton_grams: 1500 } })
    expect printed("plan").starts_with("For ann, to Grenada by air: P1 (about $26.00 for 4 kg)")
  })
}

test "a parcel that leaves its order for a new one pays today's prices" {
  with_shop([sample("P1", 2000)], () => {
    Peers.discover("P1", :lost)
    ask("ship")
    Peers.discover("P1", :found)
    double_air_price()
    wait(24h)
    expect headings(printed("ship")) == ["Order 2 for ann, to Grenada: $35.00, as quoted"]
  })
}

// ## Crashes, lost replies and races

test "whatever fails, a box is ordered once and gets one label" {
  set_time_limit(120s)
  with_shop([sample("P1", 2000), sample("P2", 1000, sea_only: true)], () => {
    _ = simulate(() => run_command("ship --wait 2m --poll 1m"))
    expect_to_finish(["air P1", "sea P2"])
    expect Peers.jobs.size == 2 and Peers.labels.size == 2
  })
}

test "whatever fails, a box that's weighed again ends up with one valid label" {
  set_time_limit(120s)
  with_labeled_box(() => {
    Peers.discover("P1", :weighs(6000))
    _ = simulate(() => run_command("ship --wait 0s"))

    // The label that was being bought is out of date too, whether or not it was paid for.
    Peers.discover("P1", :weighs(7000))
    expect_to_finish(["air P1+P2"])
  })
}

test "whatever fails, a parcel that's marked after labeling sails" {
  set_time_limit(120s)
  with_labeled_box(() => {
    Peers.discover("P1", :marked)
    _ = simulate(() => run_command("ship --wait 0s"))
    expect_to_finish(["air P2", "sea P1"])
    expect printed("status").starts_with("Order 1 for ann, to Grenada: $35.60, revised from $26.00")
  })
}

test "whatever fails, a mark that led to a void isn't forgotten" {
  set_time_limit(120s)
  with_labeled_box(() => {
    Peers.discover("P1", :marked)
    _ = simulate(() => run_command("ship --wait 0s"))

    // A run that's killed as it hears of the mark can't save it, but one that voids has done so.
    if not Peers.voided.is_empty() {
      Peers.discover("P1", :box_canceled)
      Peers.discover("P1", :unmarked)
    }

    expect_to_finish(["air P2", "sea P1"])
  })
}

test "whatever fails, ship reports how each order ended" {
  set_time_limit(120s)
  with_shop([sample("P1", 2000), sample("P2", 1000, "bob")], () => {
    ask("ship")
    Peers.discover("P1", :lost)
    Peers.send_off()
    reports = simulate(() => run_command("ship --wait 0s")).stdout + run_command("ship").stdout

    statements = run_command("status").stdout.split_text("\n\n").map(text => copy text)
    expect statements.size == 2 and statements.all(statement => reports.contains(statement))
    expect run_command("ship") == CommandResult {}
  })
}

test "three runs at once, against flaky servers, ship each parcel once" {
  set_time_limit(120s)
  with_shop([sample("P1", 2000), sample("P2", 1000), sample("P3", 1000, "bob")], () => {
    Peers.discover("P2", :marked)
    for name in ["warehouse", "carrier"] { set_peer(name, :flaky(30), optional: true) }
    _ = simulate(only: [], () => tasks.map_index(3, _ => run_command("ship --wait 4m --poll 1m")))

    for name in ["warehouse", "carrier"] { set_peer(name, :ok, optional: true) }
    expect_to_finish(["air P1", "air P3", "sea P2"])
  })
}

test "a second ship is turned away, but status can be read meanwhile" {
  with_shop([sample("P1", 2000)], () => {
    first = start_command("ship")
    wait(5s)
    expect run_command("ship")
      == CommandResult { exit_code: 3, stderr: "consolidate: another run is shipping\n" }
    expect printed("status").contains("being packed")
    expect first.wait_for_exit(5m) == 0
  })
}

type Event =
  | lose(Which)
  | mark(Which)
  | unmark(Which)
  | reweigh(Which, Kilograms)
  | list_at(Which, Kilograms)
  | readdress(Which, is_bobs: Bool, is_for_nevis: Bool)
  | cancel(Which)
  | run_once
  | run_with_boxes_failing
  | run_with_replies_lost(by_carrier: Bool)
  | run_with_deletes_failing
  | send_off

type Story = List<Event> where it.size <= 12

fn story_shelf() -> List<Parcel> {
  List.filled_by(5, i => sample("P{i}", 8000, if i < 4 { "ann" } else { "bob" }))
}

// A person is only needed if a parcel that's stopped has left, or one is too heavy for Ann's
// choice.
fn run_in_story(arguments: Str) {
  run = run_command(arguments)
  if run.stderr.contains("was stopped too late") {
    expect run.exit_code == 1 and gone().any(id => Peers.stopped.has(id))
  } else if run.stderr.contains("for ann is too heavy to go by air") {
    expect run.exit_code == 1 and printed("requests").contains("ann ships by air.")
  } else {
    expect run.exit_code is 0 | 3
  }
}

fn play(event: Event) {
  match event {
    :lose(i) => Peers.discover("P{i}", :lost)
    :mark(i) => Peers.discover("P{i}", :marked)
    :unmark(i) => Peers.discover("P{i}", :unmarked)
    :list_at(i, kg) => Peers.list_at("P{i}", kg * 1000)
    :reweigh(i, kg) => Peers.discover("P{i}", :weighs(kg * 1000))
    :readdress(i, is_bobs, is_for_nevis) => {
      // No program could hear of a new address if a late order then took the parcel off the shelf.
      wait(6s)
      island = if is_for_nevis { "Nevis" } else { "Grenada" }
      Peers.readdress("P{i}", if is_bobs { "bob" } else { "ann" }, island)
    }
    :cancel(i) => Peers.discover("P{i}", :box_canceled)
    :run_once => run_in_story("ship --wait 1m --poll 1m")
    :run_with_boxes_failing => {
      fail_endpoint(:repacks, optional: true)
      run_in_story("ship --wait 0s")
      set_peer("warehouse", :ok, optional: true)
    }
    :run_with_replies_lost(by_carrier) => {
      name = if by_carrier { "carrier" } else { "warehouse" }
      path = if by_carrier { "/labels" } else { "/repacks" }
      set_peer_behavior(name, Behavior { path, response: :late(5s) }, optional: true)
      token = if by_carrier { "warehouse-token" } else { copy unheard_token }
      run_in_story("WAREHOUSE_TOKEN={token} ship --wait 1m --poll 1m")
      set_peer(name, :ok, optional: true)
    }
    :run_with_deletes_failing => {
      Peers.put_off_calls([:unpack, :void], 500)
      run_in_story("ship --wait 1m --poll 1m")
      Peers.put_off_nothing()
    }
    :send_off => Peers.send_off()
  }
}

// In cents.
data Terms { per_box: u16, per_kg: u16, cm3_per_kg: Divisor }
type Divisor = Int where 100 <= it <= 10_000

const usual_air = Terms { per_box: 800, per_kg: 450, cm3_per_kg: 5000 }
const usual_sea = Terms { per_box: 1500, per_kg: 120, cm3_per_kg: 6000 }

// Works out in cents, from the tariff's words, what a customer owes for the labels that are valid.
fn owed_by(owner: Str, air: Terms = usual_air, sea: Terms = usual_sea) -> Int {
  price_of(Peers.valid_labels().filter(label => label.recipient == owner), air, sea)
}

fn price_of(labels: [Sold], air: Terms = usual_air, sea: Terms = usual_sea) -> Int {
  var cents = 0
  for label in labels {
    Terms { per_box, per_kg, cm3_per_kg } = if label.service == "air" { air } else { sea }
    var kg = 0
    while kg * 1000 < label.grams
        or kg * cm3_per_kg < label.cm.length * label.cm.width * label.cm.height {
      kg += 1
    }

    cents += per_box + per_kg * kg
  }

  cents
}

test "a mark that was only in a lost reply, and was then dropped, doesn't ground its parcel" {
  with_shop([sample("P0", 2000)], () => {
    story: List<Event> = [:run_once, :mark(0), :run_with_replies_lost(false), :unmark(0)]
    for event in story { play(event) }
    ask("ship")
    expect shipped() == ["air P0"]
  })
}

test "after any story, every parcel that isn't lost has left, and each box is billed once" (
  story: Story,
) {
  set_time_limit(120s)
  with_shop(story_shelf(), () => {
    for event in story { play(event) }
    ask("ship --poll 1m")

    Peers.send_off()
    expect gone() == Peers.real.keys().filter(id => not Peers.lost.has(id))
    expect Peers.valid_labels().size == Peers.departures().size
    for owner in ["ann", "bob"] { expect billed_to(owner) == owed_by(owner) }
  })
}

// The prices change, something befalls a parcel, and a new customer's parcel arrives.
data Repricing { air: Terms, sea: Terms, parcel: Which, mishap: Mishap }
type Mishap = lost | marked | weighs(Kilograms) | box_canceled
type Repricings = List<Repricing> where 1 <= it.size <= 4

fn rate_on(terms: Terms, rate: Rate) -> Rate {
  Rate {
    ..rate,
    per_box: Usd.units(terms.per_box),
    per_kg: Usd.units(terms.per_kg),
    cm3_per_kg: terms.cm3_per_kg,
  }
}

test "however prices change, each order is billed at those that it was quoted under" (
  repricings: Repricings,
) {
  set_time_limit(120s)
  with_shop([sample("P0", 8000), sample("Q0", 8000)], () => {
    ask("ship --poll 1m")
    for i, one in repricings {
      (air, sea) = (rate_on(one.air, prices.air), rate_on(one.sea, prices.sea))
      set_tariff(Tariff { ..prices, air, sea })
      Peers.discover("P{one.parcel % (i + 1)}", match one.mishap {
        :lost => :lost
        :marked => :marked
        :weighs(kg) => :weighs(kg * 1000)
        :box_canceled => :box_canceled
      })

      Peers.receive(sample("P{i + 1}", 8000, "customer{i}"))
      ask("ship --poll 1m")
    }

    expect billed_to("ann") == owed_by("ann")
    for i, one in repricings {
      expect billed_to("customer{i}") == owed_by("customer{i}", one.air, one.sea)
    }
  })
}

// ## Requests among crashes, lost replies and mishaps

type Turn = event(Event) | run | stop(Which) | resume(Which) | hold | release | rush | via(Way)
type Turns = List<Turn> where it.size <= 12

fn take_turn(turn: Turn) {
  match turn {
    :event(event) => play(event)
    :run => play(:run_once)
    :stop(i) => {
      wait(6s)  // A call from an earlier run may still be on its way.
      id = "P{i}"
      if run_command("stop {id}").exit_code == 0 { stop(id) } else { expect gone().has(id) }
    }
    :resume(i) => if Peers.stopped.has("P{i}") { resume("P{i}") }
    :hold => ask("hold ann 2099-01-01")
    :release => ask("hold ann 2020-01-01")
    :rush => ask("rush ann")
    :via(way) => ask("via ann {way.name}")
  }
}

test "after any requests and mishaps, just the parcels that are wanted leave, and are billed once" (
  turns: Turns,
) {
  set_time_limit(120s)
  with_shop(story_shelf(), () => {
    for turn in turns {
      (asked, before) = (printed("requests"), printed("status ann"))
      take_turn(turn)
      if asked.contains("ann is on hold") {
        expect headings(printed("status ann")).size == headings(before).size
      }

      if asked.contains("ann ships by sea") {
        expect printed("status ann").count("by air") == before.count("by air")
      }
    }

    ask("hold ann 2020-01-01")
    if printed("requests").contains("ann ships by air") { ask("via ann any") }
    gone_before = gone()
    is_too_late = gone_before.any(id => Peers.stopped.has(id))
    ask("ship --poll 1m", exit_code: if is_too_late { 1 } else { 0 })
    Peers.send_off()
    present = Peers.real.keys().filter(id => not Peers.lost.has(id))
    expect gone() == present.filter(id => gone_before.has(id) or not Peers.stopped.has(id))

    for id in Peers.stopped.keys() { resume(id) }
    expect notices().is_empty()
    Peers.send_off()
    expect gone() == present

    expect Peers.valid_labels().size == Peers.departures().size
    for owner in ["ann", "bob"] { expect billed_to(owner) == owed_by(owner) }
  })
}
