// Boxes that leave when they shouldn't, and parcels that come back after they've left.
import server/scenarios {
  Behavior, CommandResult, Peers, checkpoint, run_command, set_peer, set_peer_behavior,
}
import ../samples { sample }
import ./servers { Call, FakeServers }
import ./shop {
  Endpoint, ask, billed_to, expect_to_close, fail_endpoint, first_box, notices, printed, shipped,
  too_late, with_labeled_box, with_shop,
}

with scenarios, Peers = FakeServers {}

// ## Boxes that leave when they shouldn't

test "a box that's said to have left without a label needs a person" {
  with_shop([sample("P1", 2000)], () => {
    ask("ship --wait 0s", exit_code: 3)
    set_peer_behavior("warehouse", Behavior { path: "/repacks", body: `{"state":"departed"}` })
    run = run_command("ship")
    expect run.exit_code == 1 and run.stderr.contains("left without a label")
    expect Peers.jobs.size == 1 and Peers.labels.is_empty()
  })
}

fn with_late_mark(story: fn()) {
  with_labeled_box(grams: [2000], () => {
    Peers.mark_quietly("P1")
    story()
  })
}

test "a box that leaves just before its void is closed with its label, and is reported once" {
  with_late_mark(() => {
    Peers.send_off_before(:void)
    since = checkpoint()
    line = "$21.50 for 3 kg; left with label T/{first_box()}-1 (cost $12.40)\n"
    expect_to_close(line, "left before its label could be voided")
    expect since.outgoing_calls("PUT").is_empty()
  })
}

test "a box that leaves just after its void is closed without a label, and is reported once" {
  with_late_mark(() => {
    Peers.send_off_after_void()
    expect_to_close("about $21.50 for 3 kg; left without a label\n", "left without a label")
  })
}

type Upset = nothing | late_mark | new_weight | lost_parcel

test "whatever a box was waiting for when it left, it's closed, and is billed by its valid label" {
  set_time_limit(120s)
  run_as_written()  // The other tests try each of these calls on damaged replies.
  (upset, call) = each(
    (Upset.nothing, Call.check),
    (Upset.late_mark, Call.void),
    (Upset.late_mark, Call.unpack),
    (Upset.new_weight, Call.void),
    (Upset.new_weight, Call.buy),
    (Upset.new_weight, Call.attach),
    (Upset.lost_parcel, Call.unpack),
  )
  (status, is_stopped) = (each(403, 500), each(false, true))
  with_labeled_box(grams: [1550], () => {
    match upset {
      :nothing => {}
      :late_mark => Peers.mark_quietly("P1")
      :new_weight => Peers.discover("P1", :weighs(1600))
      :lost_parcel => Peers.discover("P1", :lost)
    }

    Peers.put_off_calls([call], status)
    expect run_command("ship --wait 0s").exit_code != 0
    Peers.force_out(first_box())
    if is_stopped { ask("stop P1") }

    Peers.put_off_nothing()
    run = run_command("ship --wait 0s")
    is_labeled = not Peers.valid_labels().is_empty()
    expect run.stdout.contains(
      if is_labeled { "; left with label T/" } else { "; left without a label" }
    )
    expect run.stderr.contains("left without a label") == not is_labeled
    expect run.stderr.contains(too_late()) == is_stopped
    expect run.exit_code == if run.stderr.is_empty() { 0 } else { 1 }
    expect billed_to("ann") == if is_labeled { 1700 } else { 2150 }

    if is_stopped {
      expect notices(exit_code: 1) == [too_late()]
      ask("resume P1")
    }

    expect run_command("ship") == CommandResult {}
    ask("stop P1", exit_code: 1)
    Peers.list_again("P1")
    expect notices(exit_code: 1)
      == ["P1 for ann is back on the shelf, though it left in box {first_box()}"]
  })
}

test "whatever fails, a box that left around its void is closed, and some run says so" {
  set_time_limit(120s)
  is_labeled = each(true, false)
  with_late_mark(() => {
    if is_labeled { Peers.send_off_before(:void) } else { Peers.send_off_after_void() }
    said = simulate(() => run_command("ship --wait 0s")).stderr + run_command("ship").stderr
    expect said.contains(if is_labeled { "left before its label" } else { "left without a label" })
    expect run_command("ship") == CommandResult {}
  })
}

test "a box that leaves while the carrier is down can't be stopped, and is closed once it answers" {
  with_late_mark(() => {
    set_peer("carrier", :status(503))
    ask("ship --wait 0s", exit_code: 3)
    Peers.slip_out()
    expect printed("ship --wait 0s", exit_code: 3).contains("$21.50 for 3 kg; it has left, and")
    ask("stop P1", exit_code: 1)

    set_peer("carrier", :ok)
    expect_to_close("$21.50 for 3 kg; left with label T/", "left before its label could be voided")
  })
}

// ## Parcels that come back

test "a parcel that comes back after it left needs a person, and isn't shipped or billed again" {
  with_labeled_box(grams: [2000], () => {
    Peers.send_off()
    ask("ship")
    Peers.list_again("P1")
    Peers.receive(sample("P2", 1000))

    complaint = "P1 for ann is back on the shelf, though it left in box {first_box()}\n"
    preview = run_command("plan")
    expect preview.exit_code == 1 and preview.stdout.contains(complaint)
    for _ in 0..2 {
      run = run_command("ship")
      expect run.exit_code == 1 and run.stderr == "consolidate: {complaint}"
    }

    expect shipped() == ["air P1", "air P2"] and Peers.labels.size == 2
  })
}

test "a box that has left keeps its label, if its parcel comes back marked before that's known" {
  with_labeled_box(() => {
    Peers.send_off()
    Peers.receive(sample("P1", 2000, sea_only: true))
    Peers.list_again("P1")
    fail_endpoint(:repacks)
    ask("ship --wait 0s", exit_code: 3)

    set_peer("warehouse", :ok)
    run = run_command("ship")
    expect run.exit_code == 1 and run.stderr.contains("P1 for ann is back on the shelf")
    expect run.stdout.contains("left with label") and Peers.voided.is_empty()
  })
}

test "plan names a parcel that's on the shelf, if it hasn't heard what became of its box" {
  has_left = each(true, false)
  with_labeled_box(grams: [2000], () => {
    if has_left {
      Peers.send_off()
      Peers.list_again("P1")
    } else {
      Peers.discover("P1", :box_canceled)
    }

    expect printed("plan") == """
      P1 for ann is on the shelf, but is on record in box B1 until ship checks it
      0 boxes to order, 0 parcels not due yet.
      """
    ask("ship", exit_code: if has_left { 1 } else { 0 })
  })
}

// A run during which one parcel is listed again, and one of the warehouse's endpoints may be
// failing.
data Return { is_first: Bool, is_marked: Bool, is_bobs: Bool, failing: Endpoint? }
type Returns = List<Return> where 1 <= it.size <= 3

test "whatever comes back and whichever calls fail, a box that has left keeps its label" (
  returns: Returns,
) {
  with_labeled_box(() => {
    Peers.send_off()
    for one in returns {
      id = if one.is_first { "P1" } else { "P2" }
      Peers.receive(sample(id, 2000, if one.is_bobs { "bob" } else { "ann" }, 8, one.is_marked))
      Peers.list_again(id)
      if one.failing is some(endpoint) { fail_endpoint(endpoint, optional: true) }
      _ = run_command("ship --wait 0s")
      set_peer("warehouse", :ok, optional: true)
    }

    run = run_command("ship")
    expect run.exit_code == 1 and run.stderr.count("is back on the shelf") == Peers.relisted.size
    expect printed("status").contains("left with label")
    expect Peers.voided.is_empty() and Peers.jobs.size == 1 and billed_to("ann") == 2600
  })
}
