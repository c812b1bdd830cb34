// Reading the shelf, when it has bad entries, can't be read or is slow to arrive.
import json
import server/scenarios {
  Behavior, CommandResult, Peers, checkpoint, run_command, set_peer, set_peer_behavior, wait,
}
import ../parcel { Parcel }
import ../samples { sample }
import ./servers { Field, Flaw, Junk, FakeServers }
import ./shop { ask, fail_endpoint, notices, ordered, printed, shipped, with_shop }

with scenarios, Peers = FakeServers {}

// ## Bad entries

test "an entry that can't be trusted is reported, and isn't planned" {
  one = json.encode(sample("P1", 1000))
  (listed, reason) = each(
    ("{one},{one}", "it's listed more than once"),
    ("{one},{one.replace("1000", "0")},{one}", "it's listed more than once"),
    (one.replace(`,"sea_only":false`, ""), "sea_only is needed"),
    (one.replace("1000", "-1"), "grams must be 1 to 1000000000"),
    (one.replace("1000", `1000,"grams":2000`), "grams appears twice"),
    (one.replace("1000", "[".repeat(200) + "]".repeat(200)), "grams must be a whole number"),
    (one.replace(":20,", ":2001,"), "cm.length must be 1 to 2000"),
    (one.replace("ann", `\u001b[2J`), "owner can't be blank or hold control characters"),
  )
  with_shop([], () => {
    set_peer_behavior("warehouse", Behavior { body: `{"parcels":[` + listed + "]}" })
    expect run_command("plan") == CommandResult {
      exit_code: 1,
      stdout: "P1 is listed wrongly: {reason}\n0 boxes to order, 0 parcels not due yet.\n",
    }
  })
}

test "a bad entry holds back only its own parcel, until it's put right" {
  shelf = [
    sample("P1", 2000),
    sample("P2", 2000, "bob"),
    sample("P3", 2000, "cy"),
    sample("P4", 2000, "di"),
  ]
  complaints: List<Text> = [
    "P2 is listed wrongly: grams is null\n",
    "P3 is listed wrongly: it's listed more than once\n",
    "Entry 5 is listed wrongly: id is needed\n",
  ]
  with_shop(shelf, () => {
    Peers.list_wrongly("P2", :spoiled(:grams, :null))
    Peers.list_wrongly("P3", :repeated)
    Peers.list_wrongly("P4", :replaced(:object))
    expect run_command("plan") == CommandResult {
      exit_code: 1,
      stdout: "For ann, to Grenada by air: P1 (about $21.50 for 3 kg)\n"
        + complaints.join("")
        + "1 box to order, 0 parcels not due yet.\n",
    }

    run = run_command("ship")
    expect run.exit_code == 1 and ordered() == ["P1"] and shipped() == ["air P1"]

    // P1 has left the shelf by the end of the run, so the entry with no id has moved up.
    expect run.stderr
      == complaints.map(line => "consolidate: {line}").join("").replace("Entry 5", "Entry 4")

    for id in ["P2", "P3"] { Peers.mend_listing(id) }
    Peers.take_away("P4")
    ask("ship")
    expect shipped() == ["air P1", "air P2", "air P3"]
  })
}

// P1 and P2 share a box whose order hasn't got through. For one run, P1 is listed like this.
fn with_boxed_entry(parcel: Parcel, flaw: Flaw, story: fn()) {
  with_shop([sample("P1", 2000), sample("P2", 1000)], () => {
    fail_endpoint(:repacks)
    ask("ship --wait 0s", exit_code: 3)

    Peers.readdress("P1", parcel.owner, parcel.island)
    Peers.receive(parcel)
    Peers.discover("P1", :unmarked)
    Peers.list_wrongly("P1", flaw)
    set_peer("warehouse", :ok)
    run = run_command("ship --wait 0s")
    expect run.exit_code == 1 and run.stderr.contains("P1 is listed wrongly")

    Peers.receive(Parcel { ..parcel, sea_only: false })
    Peers.mend_listing("P1")
    ask("ship")
    story()
  })
}

test "a mark in a bad entry counts if its parcel is in a box" {
  flaw = each(Flaw.spoiled(:grams, :null), Flaw.left_out(:owner), Flaw.repeated)
  with_boxed_entry(sample("P1", 2000, sea_only: true), flaw, () => {
    expect shipped() == ["air P2", "sea P1"]
  })
}

test "a new address in a bad entry counts if its parcel is in a box" {
  (owner, island, flaw) = each(
    ("bob", "Grenada", Flaw.left_out(:island)),
    ("ann", "Nevis", Flaw.spoiled(:owner, :null)),
    ("bob", "Nevis", Flaw.repeated),
  )
  with_boxed_entry(Parcel { ..sample("P1", 2000, owner), island }, flaw, () => {
    expect shipped() == ["air P1", "air P2"]
  })
}

test "a bad entry with no mark or new address leaves its parcel's box alone" {
  field = each(Field.all.filter(field => field is not :id))
  with_boxed_entry(sample("P1", 2000), :spoiled(field, each(Junk.null, Junk.blank)), () => {
    expect shipped() == ["air P1+P2"] and Peers.jobs.size == 1
  })
}

test "a mark in a bad entry may be taken back if its parcel is in no box" {
  with_shop([sample("P1", 2000, sea_only: true)], () => {
    Peers.list_wrongly("P1", :spoiled(:grams, :null))
    ask("ship", exit_code: 1)

    Peers.receive(sample("P1", 2000))
    Peers.mend_listing("P1")
    ask("ship")
    expect shipped() == ["air P1"]
  })
}

data Arrival { is_bobs: Bool, is_old: Bool, sea_only: Bool, flaw: Flaw? }
type Arrivals = List<Arrival> where it.size <= 6

// How the report on each of these flaws has to begin, if they're listed from the top of the shelf.
fn complaints_of(flawed: [(Parcel, Flaw)]) -> List<Text> {
  var complaints = List<Text>(), entry = 1
  for (parcel, flaw) in flawed {
    complaints.push(match flaw {
      :left_out(:id) | :spoiled(:id, _) => "Entry {entry} is listed wrongly: id "
      :left_out(field) | :spoiled(field, _) => "{parcel.id} is listed wrongly: {field.name}"
      :replaced(_) => "Entry {entry} is listed wrongly: "
      :repeated | :repeated_without_weight =>
        "{parcel.id} is listed wrongly: it's listed more than once"
    })

    entry += if flaw is :repeated | :repeated_without_weight { 2 } else { 1 }
  }

  complaints
}

fn is_complaint(line: Str) -> Bool { line.contains("is listed wrongly") }

fn expect_complaints(report: Str, expected: [Text]) {
  lines = report.lines().filter(line => is_complaint(line))
  expect lines.size == expected.size and not report.contains("\u{1b}")
  for i, line in lines {
    expect line.trim_prefix("consolidate: ").starts_with(expected[i])
  }
}

test "whatever is wrong with some entries, each is reported, and the rest go as if alone" (
  arrivals: Arrivals,
) {
  var sound = List<Parcel>(), flawed = List<(Parcel, Flaw)>()
  for i, one in arrivals {
    (owner, days) = (if one.is_bobs { "bob" } else { "ann" }, if one.is_old { 8 } else { 1 })
    parcel = sample("P{i}", 2000, owner, days, one.sea_only)
    if one.flaw is some(flaw) { flawed.push((parcel, flaw)) } else { sound.push(parcel) }
  }

  with_shop(sound, () => {
    alone = printed("plan")
    for parcel in sound { Peers.take_away(parcel.id) }
    for (parcel, flaw) in flawed {
      Peers.receive(parcel)
      Peers.list_wrongly(parcel.id, flaw)
    }

    for parcel in sound { Peers.receive(parcel) }

    exit_code = if flawed.is_empty() { 0 } else { 1 }
    preview = printed("plan", exit_code)
    expect preview.lines().filter(line => not is_complaint(line)).join("\n") == alone
    expect_complaints(preview, complaints_of(flawed))

    run = run_command("ship --poll 1m")
    expect run.exit_code == exit_code
    expect_complaints(run.stderr, complaints_of(flawed))
    expect shipped().sum(box => box.count("P")) == alone.count("P")
    expect Peers.jobs.all((_, job) => job.ordered.all(id => alone.contains(id)))

    for (parcel, _) in flawed { Peers.mend_listing(parcel.id) }
    wait(24h * 7)
    ask("ship --poll 1m")
    expect shipped().sum(box => box.count("P")) == arrivals.size
  })
}

// ## No list

test "a reply with no list of parcels is refused" {
  body = each(`{}`, `{"parcels":null}`, `{"parcels":{}}`, `{"parcels":[{}`, "[]")
  with_shop([], () => {
    set_peer_behavior("warehouse", Behavior { body })
    run = run_command(each("plan", "ship --wait 0s"))
    expect run.exit_code == 3 and run.stdout == "" and run.stderr.contains("can't list the parcels")
  })
}

test "a warehouse that's down is reported" {
  with_shop([], () => {
    set_peer("warehouse", :down)
    run = run_command("plan")
    expect run.exit_code == 3 and run.stderr.contains("can't list the parcels")
  })
}

// ## A slow line

fn send_shelf_over(send_duration: Duration) {
  set_peer_behavior("warehouse", Behavior { path: "/parcels", send_duration })
}

test "a shelf that takes twelve seconds to arrive is planned and shipped" {
  with_shop([sample("P1", 2000)], () => {
    send_shelf_over(12s)
    expect printed("plan").starts_with("For ann, to Grenada by air: P1 (about $21.50 for 3 kg)\n")
    expect notices().is_empty() and shipped() == ["air P1"]
  })
}

// The fake sends a reply in twenty pieces, so one that takes any longer falls silent between them.
// slow/slow_line.py tries the full five minutes.
type Seconds = Int where 1 <= it < 200

test "a shelf that keeps arriving is read the first time" (seconds: Seconds, is_preview: Bool) {
  with_shop([sample("P1", 2000)], () => {
    send_shelf_over(1s * seconds)
    since = checkpoint()
    run = run_command(if is_preview { "plan" } else { "ship --wait 0s" })
    expect run.stderr == "" and run.stdout.contains("by air: P1")
    expect since.outgoing_calls("GET /parcels").size == 1
  })
}

test "a shelf is given up after three silences of ten seconds, whether or not it has begun" {
  behavior = each(Behavior { response: :stall }, Behavior { send_duration: 1h })
  with_shop([sample("P1", 2000)], () => {
    set_peer_behavior("warehouse", behavior)
    start = Clock.now()
    run = run_command(each("plan", "ship --wait 0s"))
    expect run.exit_code == 3 and run.stderr.contains("can't list the parcels")
    expect 30s <= Clock.now() - start < 31s and ordered().is_empty()
  })
}
