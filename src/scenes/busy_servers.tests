// Servers that don't answer, or that only take so many calls.
import time
import server/scenarios {
  Behavior, PeerResponse, Peers, checkpoint, run_command, set_peer, set_peer_behavior,
  start_command, wait,
}
import ../parcel { Parcel }
import ../samples { sample }
import ./servers { Call, Quota, FakeServers }
import ./shop {
  ask, labels_sold_to, ordered, printed, shipped, states, stop, with_labeled_box, with_shop,
}

with scenarios, Peers = FakeServers {}

// ## Servers that don't answer

test "a server that doesn't answer isn't asked about every box, but one that fails is" {
  var shelf = List<Parcel>()
  for i in 0..20 { shelf.push(sample("P{i}", 1000, "owner {i}")) }
  (response, untried) =
    each((PeerResponse.stall, 12), (PeerResponse.drop, 12), (PeerResponse.status(500), 0))
  with_shop(shelf, () => {
    set_peer_behavior("warehouse", Behavior { path: "/repacks", response })
    run = run_command("ship --wait 0s")
    expect run.exit_code == 3 and run.stderr.count("didn't try to order") == untried
  })
}

test "labels that the carrier never answers about don't hold up the other boxes" {
  var shelf: List<Parcel> = [sample("P", 1000, "bob")]
  for i in 0..8 { shelf.push(sample("A{i}", 20_000)) }

  with_shop(shelf, () => {
    Peers.ignore(:buy, "ann")
    ask("ship --wait 5m", exit_code: 3)
    expect shipped() == ["air P"]
  })
}

test "whichever call goes unanswered for one customer's boxes, another's is replaced and leaves" {
  set_time_limit(120s)
  run_as_written()  // The test above tries this code on damaged replies.
  (call, owner) = (each(Call.all), each("abe", "bob"))  // Orders go by their owners' names.
  (runs, arguments) = each((1, "ship --poll 1m"), (30, "ship --wait 0s"))
  var shelf: List<Parcel> = [sample("P", 1000, owner)]
  for i in 0..each(8, 12) { shelf.push(sample("A{i}", 20_000)) }
  with_shop(shelf, () => {
    ask("ship")
    for parcel in shelf { Peers.discover(parcel.id, :box_canceled) }
    Peers.ignore(call, "ann")
    for _ in 0..runs {
      ask(arguments, exit_code: 3)
      wait(1m)
    }

    expect shipped() == ["air P"]
  })
}

// ## Servers that limit calls

// Each is another customer's, and so gets a box of its own.
fn others(count: Size, prefix: Str = "W") -> List<Parcel> {
  List.filled_by(count, i => sample("{prefix}{i}", 2000, "customer {prefix}{i}"))
}

// These boxes are ready to leave, and P1 has just become due.
fn with_waiting_boxes(count: Size, story: fn([Text])) {
  with_shop(others(count), () => {
    ask("ship --poll 1m")
    Peers.receive(sample("P1", 2000))
    story(Peers.jobs.keys())
  })
}

test "at sixty calls a minute, a new box is labeled and seventy waiting ones are checked" {
  set_time_limit(120s)
  run_as_written()  // The other tests try each of these calls on damaged replies.
  with_waiting_boxes(70, waiting => {
    Peers.limit("warehouse", Quota { calls: 60 })
    run = run_command("ship --wait 5m")
    expect run.exit_code == 0 and run.stderr == "" and labels_sold_to("ann") == 1
    expect waiting.all(box => Peers.checked.has(box)) and shipped().size == 71
  })
}

test "a carrier that asks for a minute gets one batch of calls, and the run ends on time" {
  set_time_limit(120s)
  run_as_written()
  with_shop(others(80), () => {
    ask("ship --wait 0s", exit_code: 3)
    wait(1m)
    Peers.limit("carrier", Quota { calls: 0, status: each(429, 503) })
    (since, start) = (checkpoint(), Clock.now())
    ask("ship --wait 20s", exit_code: 3)
    expect Clock.now() - start < 21s
    expect 1 <= since.outgoing_calls("PUT /labels").size <= 8
  })
}

type Dozen = Int where 1 <= it <= 12
type Score = Int where 0 <= it <= 20

table Poll | text: Str {
  brisk    | "20s"
  slow     | "10m"
}

data Load { waiting: Score, new: Dozen, warehouse: Dozen, carrier: Dozen, is_503: Bool, poll: Poll }

test "however few calls are allowed, each new box is labeled and each waiting one is checked" (
  load: Load,
) {
  set_time_limit(120s)
  run_as_written()
  with_waiting_boxes(load.waiting, waiting => {
    for parcel in others(load.new - 1, "N") { Peers.receive(parcel) }
    if load.waiting > 0 { Peers.discover("W0", :marked) }
    status = if load.is_503 { 503 } else { 429 }
    Peers.limit("warehouse", Quota { calls: load.warehouse, status })
    Peers.limit("carrier", Quota { calls: load.carrier, status })
    run = run_command("ship --poll {load.poll.text} --wait 24h")
    expect run.exit_code == 0 and run.stderr == "" and waiting.all(box => Peers.checked.has(box))
    expect shipped().size == load.waiting + load.new
  })
}

test "a single round orders a new box, however many are waiting" (waiting: Score, says: Bool) {
  set_time_limit(120s)
  run_as_written()
  with_waiting_boxes(waiting, _ => {
    Peers.limit("warehouse", Quota { calls: 2, says_how_long: says })
    ask("ship --wait 0s", exit_code: 3)
    expect ordered().has("P1")
  })
}

test "a warehouse that doesn't say how long to wait still gets through it all" {
  run_as_written()
  with_waiting_boxes(20, waiting => {
    Peers.limit("warehouse", Quota { calls: 12, says_how_long: false })
    ask("ship --wait 5m")
    expect labels_sold_to("ann") == 1
    expect waiting.all(box => Peers.checked.has(box))
  })
}

test "boxes that are never packed shut out neither a waiting box nor a new one" {
  run_as_written()
  with_waiting_boxes(12, waiting => {
    for parcel in others(12, "N") { Peers.receive(parcel) }
    ask("ship --wait 0s", exit_code: 3)
    Peers.answer_for_boxes(`{"state":"working"}`)
    Peers.receive(sample("P2", 2000, "bob"))
    Peers.limit("warehouse", Quota { calls: 6 })
    ask("ship --wait 7m", exit_code: 3)
    expect waiting.all(box => Peers.checked.has(box)) and ordered().has("P2")
  })
}

test "a run that has yet to check a waiting box is unfinished" {
  with_shop(others(3), () => {
    ask("ship")
    Peers.limit("warehouse", Quota { calls: 3 })
    run = run_command("ship --wait 30s")
    expect run.exit_code == 3 and run.stderr.lines().size == 2 and run.stderr.contains("429")
  })
}

test "while the carrier is busy, a stopped box is canceled and a new one is ordered" {
  with_labeled_box(grams: [2000, 2000], () => {
    Peers.receive(sample("P3", 2000, "bob"))
    Peers.limit("carrier", Quota { calls: 0 })
    process = start_command("ship --poll 5s --wait 100s")
    wait(70s)
    stop("P1")
    Peers.receive(sample("P4", 2000, "cy"))
    wait(6s)
    expect states() == ["canceled", "open", "open"] and process.wait_for_exit(30s) == 3
  })
}

test "while the warehouse is busy, labels are bought, and a stop is the first thing it then hears" {
  with_waiting_boxes(12, _ => {
    set_peer("carrier", :down)
    expect printed("ship --wait 2m", exit_code: 3)
      .contains("the carrier hasn't confirmed its label")

    set_peer("carrier", :ok)
    Peers.limit("warehouse", Quota { calls: 0 })
    process = start_command("ship --poll 5s")
    wait(1s)
    expect labels_sold_to("ann") == 1

    stop("W0")
    wait(58s)
    Peers.limit("warehouse", Quota { calls: 2 })
    wait(2s)
    expect states().count(state => state == "canceled") == 1
    expect process.wait_for_exit(30m) == 0 and shipped().size == 12
  })
}

test "a call that has failed isn't tried again once another has been asked to wait" {
  with_shop(others(2), () => {
    Peers.put_off_calls([:order], 500)
    Peers.limit("warehouse", Quota { calls: 2 })
    since = checkpoint()
    ask("ship --wait 30s", exit_code: 3)
    expect since.outgoing_calls("").size == 3
  })
}

test "a wait may be given as a date, and the run carries on as soon as it's over" {
  with_shop([sample("P1", 2000)], () => {
    headers: List<(Text, Text)> = [("retry-after", time.format_http(Clock.now() + 10s))]
    set_peer_behavior("warehouse", Behavior { response: :status(503), headers })
    since = checkpoint()
    _ = start_command("ship --poll 1h")
    wait(9s)
    expect since.outgoing_calls("").size == 1

    set_peer("warehouse", :ok)
    wait(2s)
    expect ordered() == ["P1"]
  })
}
