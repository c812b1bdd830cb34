// Overweight boxes, and the weights that are guessed or measured afterward.
import server/scenarios { Peers, run_command, wait }
import ../main { Way }
import ../parcel { Parcel }
import ../samples { usual_tariff, sample }
import ../tariff { Rate, Tariff }
import ./servers { FakeServers }
import ./shop {
  Few, Kilograms, ask, headings, notices, printed, resume, set_tariff, shipped, stop, with_shop,
}

with scenarios, Peers = FakeServers {}

test "an overweight box is split" {
  with_shop([sample("P1", 15_000), sample("P2", 10_000), sample("P3", 4_000)], () => {
    Peers.discover("P2", :weighs(13_000))
    expect printed("ship") == """
      Order 1 for ann, to Grenada: $169.00, revised from $143.00
        B1 by air: P1, P2, P3
          no charge; unpacked, because it was overweight at 32.4 kg
        B2 by air: P1, P2
          $138.50 for 29 kg; ready to leave with label T/B2-1 (cost $38.40)
        B3 by air: P3
          $30.50 for 5 kg; ready to leave with label T/B3-1 (cost $14.40)
      """
  })
}

test "a parcel that's far heavier than listed is singled out, and sails if it can" {
  (grams, exit_code, departures) =
    each((45_000, 0, "air P1, air P3, sea P2"), (90_000, 1, "air P1, air P3"))
  with_shop([sample("P1", 3000), sample("P2", 2000), sample("P3", 1000)], () => {
    Peers.discover("P2", :weighs(grams))
    ask("ship", exit_code)
    expect shipped().join(", ") == departures
  })
}

test "regrouping goes on for as long as each box is smaller than the last" {
  var shelf = List<Parcel>()
  for i in 0..60 { shelf.push(sample("P{i}", 100)) }
  with_shop(shelf, () => {
    Peers.discover("P0", :weighs(29_400))
    ask("ship --poll 1m --wait 2h")
    expect Peers.jobs.count((_, job) => job.ordered.has("P0")) > 10
    expect shipped().sum(box => box.count("P")) == 60
  })
}

test "a parcel that was weighed alone after an overweight box flies by that weight" {
  with_shop([sample("P1", 20_000), sample("P2", 20_000)], () => {
    Peers.discover("P2", :weighs(55_000))
    ask("via ann sea")
    by_sea = printed("ship")
    expect by_sea.contains("$40.20 for 21 kg; ready") and by_sea.contains("$82.20 for 56 kg; ready")

    ask("via ann {each("air", "any")}")
    Peers.discover("P1", :box_canceled)
    report = printed("ship")
    expect report.contains("by air: P1\n    $102.50 for 21 kg; ready")
    expect headings(report) == ["Order 1 for ann, to Grenada: $184.70, revised from $64.20"]
  })
}

test "a parcel whose share is over a new limit is tried alone" {
  with_shop([sample("P1", 20_000, sea_only: true), sample("P2", 5000, sea_only: true)], () => {
    Peers.discover("P2", :weighs(60_000))
    ask("ship --wait 0s", exit_code: 3)
    set_tariff(Tariff { ..usual_tariff, sea: Rate { ..usual_tariff.sea, max_grams: 50_000 } })
    expect notices(exit_code: 1) == ["P2 for ann is too heavy to ship, at 59.4 kg"]
    expect printed("status").contains("by sea: P1\n    $40.20 for 21 kg; ready")
  })
}

test "a parcel that was weighed alone is quoted by that weight in a new order, until it's relisted" {
  with_shop([sample("P1", 2000), sample("P2", 100)], () => {
    Peers.discover("P2", :weighs(28_000))
    ask("ship")
    stop("P1")
    ask("ship")
    resume("P1")
    expect printed("plan").starts_with("For ann, to Grenada by air: P1 (about $21.50 for 3 kg)\n")
    Peers.list_at("P1", 4000)
    expect printed("plan").starts_with("For ann, to Grenada by air: P1 (about $30.50 for 5 kg)\n")
  })
}

type Light = Int where 1 <= it <= 25
type Limit = Int where 10 <= it <= 70
data Weights { listed: Light, real: Kilograms }
type Shelfful = List<Weights> where 2 <= it.size <= 3

// What changes before a run.
data Change { way: Way, air_limit: Limit, sea_limit: Limit, cancels: Bool, minutes: Few }
type Changes = List<Change> where 1 <= it.size <= 4

// The weights that have been listed for a parcel or measured of it alone, less either carton.
fn known_weights(id: Str) -> List<Int> {
  (listed, alone) = (Peers.parcels[id].grams, Peers.real[id].grams + 400)
  if Peers.jobs.any((_, job) => job.ordered == [id]) {
    [listed, alone - usual_tariff.air.carton_grams, alone - usual_tariff.sea.carton_grams]
  } else {
    [listed]
  }
}

test "however weights, ways and limits differ, a parcel is only too heavy by a weight that's known" (
  shelf: Shelfful,
  changes: Changes,
) {
  set_time_limit(120s)
  with_shop(List.filled_by(shelf.size, i => sample("P{i}", shelf[i].listed * 1000)), () => {
    for i, one in shelf { Peers.discover("P{i}", :weighs(one.real * 1000)) }
    for change in changes {
      ask("via ann {change.way.name}")
      air = Rate { ..usual_tariff.air, max_grams: min(change.air_limit, 30) * 1000 }
      sea = Rate { ..usual_tariff.sea, max_grams: change.sea_limit * 1000 }
      set_tariff(Tariff { ..usual_tariff, air, sea })
      if change.cancels {
        for i in 0..shelf.size { Peers.discover("P{i}", :box_canceled) }
      }

      run = run_command("ship --poll 1m --wait {change.minutes}m")
      for line in run.stderr.lines() {
        [_, id, .., "at", kg, "kg"] = line.words().list() else panic("only weight is at fault")
        expect known_weights(id).any(grams => kg == "{F64(grams) / 1000.0}")
      }

      wait(1m)
    }
  })
}
