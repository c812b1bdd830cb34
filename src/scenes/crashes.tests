// Crashes, lost replies and races. The fakes check the rules at every call, so these tests only
// have to say how it all ends.
import tasks
import server/scenarios { CommandResult, Peers, run_command, set_peer, start_command, wait }
import ../samples { sample }
import ./servers { FakeServers }
import ./shop { ask, expect_to_finish, printed, with_labeled_box, with_shop }

with scenarios, Peers = FakeServers {}

test "whatever fails, a box is ordered once and gets one label" {
  set_time_limit(120s)
  with_shop([sample("P1", 2000), sample("P2", 1000, sea_only: true)], () => {
    _ = simulate(() => run_command("ship --wait 2m --poll 1m"))
    expect_to_finish(["air P1", "sea P2"])
    expect Peers.jobs.size == 2 and Peers.labels.size == 2
  })
}

test "whatever fails, a box that's weighed again ends up with one valid label" {
  set_time_limit(120s)
  with_labeled_box(() => {
    Peers.discover("P1", :weighs(6000))
    _ = simulate(() => run_command("ship --wait 0s"))

    // The label that was being bought is out of date too, whether or not it was paid for.
    Peers.discover("P1", :weighs(7000))
    expect_to_finish(["air P1+P2"])
  })
}

test "whatever fails, a parcel that's marked after labeling sails" {
  set_time_limit(120s)
  with_labeled_box(() => {
    Peers.discover("P1", :marked)
    _ = simulate(() => run_command("ship --wait 0s"))
    expect_to_finish(["air P2", "sea P1"])
    expect printed("status").starts_with("Order 1 for ann, to Grenada: $35.60, revised from $26.00")
  })
}

test "whatever fails, a mark that led to a void isn't forgotten" {
  set_time_limit(120s)
  with_labeled_box(() => {
    Peers.discover("P1", :marked)
    _ = simulate(() => run_command("ship --wait 0s"))

    // A run that's killed as it hears of the mark can't save it, but one that voids has done so.
    if not Peers.voided.is_empty() {
      Peers.discover("P1", :box_canceled)
      Peers.discover("P1", :unmarked)
    }

    expect_to_finish(["air P2", "sea P1"])
  })
}

test "whatever fails, ship reports how each order ended" {
  set_time_limit(120s)
  with_shop([sample("P1", 2000), sample("P2", 1000, "bob")], () => {
    ask("ship")
    Peers.discover("P1", :lost)
    Peers.send_off()
    reports = simulate(() => run_command("ship --wait 0s")).stdout + run_command("ship").stdout

    statements = run_command("status").stdout.split_text("\n\n").map(text => copy text)
    expect statements.size == 2 and statements.all(statement => reports.contains(statement))
    expect run_command("ship") == CommandResult {}
  })
}

test "three runs at once, against flaky servers, ship each parcel once" {
  set_time_limit(120s)
  with_shop([sample("P1", 2000), sample("P2", 1000), sample("P3", 1000, "bob")], () => {
    Peers.discover("P2", :marked)
    for name in ["warehouse", "carrier"] { set_peer(name, :flaky(30), optional: true) }
    _ = simulate(only: [], () => tasks.map_index(3, _ => run_command("ship --wait 4m --poll 1m")))

    for name in ["warehouse", "carrier"] { set_peer(name, :ok, optional: true) }
    expect_to_finish(["air P1", "air P3", "sea P2"])
  })
}

test "a second ship is turned away, but status can be read meanwhile" {
  with_shop([sample("P1", 2000)], () => {
    first = start_command("ship")
    wait(5s)
    expect run_command("ship")
      == CommandResult { exit_code: 3, stderr: "consolidate: another run is shipping\n" }
    expect printed("status").contains("being packed")
    expect first.wait_for_exit(5m) == 0
  })
}
