// Stopping a parcel, from one on the shelf to one that has left.
import tasks
import server/scenarios { Peers, checkpoint, run_command, set_peer, start_command, wait }
import ../parcel { Parcel }
import ../samples { sample }
import ./servers { Call, FakeServers, Surprise }
import ./shop {
  ask, billed_to, double_air_price, expect_to_finish, fail_endpoint, first_box, headings, notices,
  ordered, printed, resume, shipped, states, stop, too_late, with_labeled_box, with_shop,
}

with scenarios, Peers = FakeServers {}

test "a stopped parcel is only reported as stopped, even if it's too heavy, on hold or rushed" {
  with_shop([sample("P1", each(2000, 80_000), days: each(1, 8))], () => {
    ask("stop P1")
    ask(each("hold ann 2099-01-01", "rush ann"))
    expect printed("plan") == "P1 for ann is stopped\n0 boxes to order, 0 parcels not due yet."
    expect notices() == ["P1 for ann is stopped"] and ordered().is_empty()
  })
}

test "the others go without a stopped parcel, which follows once it's resumed" {
  with_shop([sample("P1", 2000), sample("P2", 2000)], () => {
    stop("P2")
    expect notices() == ["P2 for ann is stopped"] and shipped() == ["air P1"]
    resume("P2")
    expect notices().is_empty() and shipped() == ["air P1", "air P2"]
  })
}

test "a stop voids its box's label, the others keep their prices, and it leaves their order" {
  with_shop([sample("P1", 2000), sample("P2", 2000), sample("P3", 2000)], () => {
    ask("ship")
    double_air_price()
    ask("hold ann 2099-01-01")
    stop("P2")
    expect printed("ship") == """
      Order 1 for ann, to Grenada: $30.50, revised from $39.50
        B1 by air: P1, P2, P3
          no charge; unpacked, because P2 was stopped
          voided the label with reference B1-1
        B2 by air: P1, P3
          $30.50 for 5 kg; ready to leave with label T/B2-1 (cost $14.40)
        In no box, and not charged for: P2
      """

    resume("P2")
    expect printed("plan").starts_with("P2 for ann is on hold until 2099-01-01\n")
    ask("hold ann 2020-01-01")
    expect printed("ship").contains("Order 2 for ann, to Grenada: $35.00, as quoted")
    expect shipped() == ["air P1+P3", "air P2"]
  })
}

test "a waiting run heeds stops that are all made at once, and doesn't hold them up" {
  with_shop([sample("P1", 2000)], () => {
    process = start_command("ship --poll 5s")
    wait(1s)
    stops = tasks.map_index(21, i => run_command(if i == 0 { "stop P1" } else { "stop Q{i}" }))
    expect stops.all(run => run.exit_code == 0) and process.exit_code() is none

    expect process.wait_for_exit(10m) == 0 and Peers.labels.is_empty()
    expect process.stdout().contains("$0.00, revised from $21.50")
    expect process.stdout().contains("unpacked, because P1 was stopped")
    expect printed("requests").lines().size == 21
  })
}

test "whichever call a box is waiting for, a stop keeps its parcel back and the other goes" {
  set_time_limit(120s)
  run_as_written()  // The other tests try each of these calls on damaged replies.
  (call, status) = (each(Call.order, Call.check, Call.buy, Call.attach), each(400, 503))
  with_shop([sample("P1", 2000), sample("P2", 1000)], () => {
    Peers.put_off_calls([call], status)
    ask("ship --poll 1m --wait 2m", exit_code: if status == 400 { 1 } else { 3 })

    Peers.put_off_nothing()
    stop("P1")
    expect notices() == ["P1 for ann is stopped"] and shipped() == ["air P2"]
    expect printed("status").contains("unpacked, because P1 was stopped")
    expect Peers.valid_labels().size == 1 and billed_to("ann") == 1700
  })
}

test "a run heeds a stop in a box that it had left for the next run" {
  with_shop([Parcel { ..sample("P1", 2000), island: "Atlantis" }], () => {
    ask("ship", exit_code: 1)
    Peers.receive(sample("P2", 2000))
    process = start_command("ship")
    wait(5s)
    stop("P1")
    expect process.wait_for_exit(10m) == 0 and shipped() == ["air P2"]
    expect process.stderr() == "consolidate: P1 for ann is stopped\n"
  })
}

test "a stop is given as a reason along with whatever else is wrong with the box" {
  (surprise, reasons) = each(
    (Surprise.lost, "P2 was missing and P1 was stopped"),
    (Surprise.box_canceled, "P1 was stopped"),
  )
  was_heard_first = each(true, false)
  with_labeled_box(() => {
    Peers.discover("P2", surprise)
    if was_heard_first {
      Peers.put_off_calls([:unpack], 400)
      ask("ship", exit_code: 1)
      Peers.put_off_nothing()
    }

    stop("P1")
    expect printed("ship").contains("; unpacked, because {reasons}\n")
  })
}

test "a stop that no round saw changes nothing" {
  with_labeled_box(() => {
    before = printed("status")
    stop("P1")
    ask("plan")
    resume("P1")
    expect printed("ship") == before and Peers.voided.is_empty() and shipped() == ["air P1+P2"]
  })
}

test "a stop that a round saw takes its parcel out of the order, even if it's resumed at once" {
  with_shop([sample("P1", 2000), sample("P2", 2000, days: 1)], () => {
    ask("ship --wait 0s", exit_code: 3)
    stop("P2")
    ask("ship --wait 0s", exit_code: 3)
    resume("P2")
    expect printed("ship").ends_with("In no box, and not charged for: P2")
    expect printed("plan") == "0 boxes to order, 1 parcel not due yet." and shipped() == ["air P1"]
  })
}

test "a parcel that's stopped between two boxes leaves its order too" {
  with_labeled_box(() => {
    Peers.discover("P1", :box_canceled)
    fail_endpoint(:parcels)
    ask("ship --wait 0s", exit_code: 3)

    set_peer("warehouse", :ok)
    stop("P1")
    expect printed("ship").contains("unpacked, because the warehouse canceled it")
    resume("P1")
    double_air_price()
    expect headings(printed("ship")) == [
      "Order 1 for ann, to Grenada: $17.00, revised from $26.00",
      "Order 2 for ann, to Grenada: $35.00, as quoted",
    ]
  })
}

test "plan says that a parcel is stopped, even if it's still on record in a box" {
  with_labeled_box(grams: [2000], () => {
    Peers.discover("P1", :box_canceled)
    stop("P1")
    expect printed("plan") == """
      P1 for ann is stopped
      P1 for ann is on the shelf, but is on record in box B1 until ship checks it
      0 boxes to order, 0 parcels not due yet.
      """
  })
}

test "a stopped box is canceled while the carrier is down, and is replaced once its label is void" {
  with_labeled_box(grams: [2000, 2000], () => {
    expect printed("ship").contains("$30.50 for 5 kg; ready to leave")
    stop("P1")
    set_peer("carrier", :status(503))
    ask("ship --poll 50ms --wait 1s", exit_code: 3)
    expect states() == ["canceled"] and shipped().is_empty()

    set_peer("carrier", :ok)
    report = printed("ship")
    expect report.contains("$21.50, revised from $30.50")
    expect report.contains("unpacked, because P1 was stopped")
    expect Peers.voided.size == 1 and shipped() == ["air P2"]
  })
}

test "a box that leaves just before it's canceled keeps its label, and that round says so" {
  with_labeled_box(grams: [2000, 2000], () => {
    stop("P1")
    Peers.send_off_before(:unpack)
    since = checkpoint()
    run = run_command("ship --wait 0s")
    expect since.outgoing_calls("DELETE /labels").is_empty()
    expect run.exit_code == 1 and run.stderr == "consolidate: {too_late()}\n"
    expect run.stdout.contains("$30.50 for 5 kg; left with label T/")
  })
}

fn can_leave() -> Bool {
  Peers.jobs.any(
    (_, job) => job.ordered.has("P1") and job.state is :open and job.tracking is not none
  )
}

test "whichever call fails, a round that sees a stop cancels the box, or leaves it its valid label" {
  set_time_limit(120s)
  run_as_written()  // The other tests try each of these calls on damaged replies.
  (call, status) = (each(Call.check, Call.unpack, Call.void), each(202, 403, 409, 500))
  (is_marked, is_marked_first) = each((false, false), (true, false), (true, true))
  with_labeled_box(grams: [2000, 2000], () => {
    if is_marked { Peers.mark_quietly("P2") }
    if is_marked_first {
      Peers.put_off_calls([:void], 500)
      ask("ship --wait 0s", exit_code: 3)
    }

    stop("P1")
    Peers.put_off_calls([call], status)
    _ = run_command("ship --wait 0s")
    expect can_leave() == (call is :unpack)

    // Only a mark voids the label while the box is still there, and it doesn't wait.
    expect Peers.voided.is_empty() == (call is :void or call is :unpack and not is_marked)
    expect Peers.jobs.size == if call is :check { 2 } else { 1 }

    Peers.put_off_nothing()
    expect_to_finish([if is_marked { "sea P2" } else { "air P2" }])
  })
}

test "whatever fails, a stopped parcel's box loses its label, and the other parcel goes" {
  set_time_limit(120s)
  with_labeled_box(() => {
    stop("P1")
    _ = simulate(() => run_command("ship --wait 0s"))
    expect_to_finish(["air P2"])
    expect billed_to("ann") == 1700 and printed("requests") == "P1 is stopped."
  })
}

test "if a stopped parcel turns out to have left, its charge stands, and each run says so" {
  with_labeled_box(grams: [2000], () => {
    Peers.send_off()
    stop("P1")
    since = checkpoint()
    run = run_command("ship")
    expect run.exit_code == 1 and run.stderr == "consolidate: {too_late()}\n"
    expect run.stdout.contains("$21.50, as quoted") and since.outgoing_calls("DELETE /").is_empty()
    ask("stop P1", exit_code: 1)
    expect notices(exit_code: 1) == [too_late()]

    resume("P1")
    expect notices().is_empty() and billed_to("ann") == 2150
  })
}

test "a box that leaves while it can't be canceled keeps the label and the charge" {
  (status, exit_code) = each((500, 3), (202, 3), (409, 1))
  with_labeled_box(() => {
    stop("P1")
    Peers.put_off_calls([:unpack], status)
    run = run_command("ship --wait 0s")
    expect run.exit_code == exit_code and run.stderr.contains("can't cancel box B-")

    Peers.put_off_nothing()
    expect shipped() == ["air P1+P2"] and notices(exit_code: 1) == [too_late()]
    expect printed("status").contains("left with label") and billed_to("ann") == 2600
  })
}

test "a stopped parcel that comes back after it left is reported as both" {
  with_labeled_box(() => {
    Peers.send_off()
    Peers.list_again("P1")
    stop("P1")
    expect notices(exit_code: 1) == [
      too_late(),
      "P1 for ann is back on the shelf, though it left in box {first_box()}",
      "P1 for ann is stopped",
    ]
  })
}

test "a stopped parcel whose box leaves after its label was voided is reported too" {
  with_labeled_box(() => {
    Peers.discover("P2", :weighs(1100))
    Peers.put_off_calls([:void], 500)
    ask("ship --wait 0s", exit_code: 3)

    stop("P1")
    Peers.put_off_nothing()
    Peers.answer_for_boxes(`{"state":"working"}`)
    ask("ship --wait 0s", exit_code: 3)
    expect Peers.voided.size == 1

    Peers.answer_for_boxes(`{"state":"departed"}`)
    expect notices(exit_code: 1) == ["box {first_box()} left without a label", too_late()]
  })
}
