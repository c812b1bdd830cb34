// Recording customers' requests, and reading them back.
import tasks
import server/scenarios {
  CommandResult, Peers, check_all_or_nothing, check_concurrent, read_file, run_command,
  start_command, wait, write_file,
}
import ../samples { sample }
import ./servers { FakeServers }
import ./shop { ask, expect_report, ordered, with_desk, with_shop }

with scenarios, Peers = FakeServers {}

// The clock starts at 09:00 on 2027-03-01.
test "requests lists the holds that haven't ended, by owner" {
  with_desk(() => {
    expect_report("requests", "")
    expect_report("hold bob 2027-03-02", "bob is on hold until 2027-03-02.\n")
    expect_report("hold ann 2099-01-01", "ann is on hold until 2099-01-01.\n")
    expect_report("hold Ann 9999-12-31", "Ann is on hold until 9999-12-31.\n")
    expect_report("hold ann 2030-01-01", "ann is on hold until 2030-01-01.\n")
    anns = "Ann is on hold until 9999-12-31.\nann is on hold until 2030-01-01.\n"
    expect_report("requests", anns + "bob is on hold until 2027-03-02.\n")

    wait(15h)
    expect_report("requests", anns)
  })
}

test "a hold for a day that has begun just ends the earlier one" {
  with_desk(() => {
    ask("hold ann 2099-01-01")
    for _ in 0..2 {
      expect_report("hold ann {each("2020-01-01", "2027-03-01")}", "ann isn't on hold.\n")
    }

    expect_report("requests", "")
  })
}

test "a stop can be repeated, is listed after the holds, and can be resumed once" {
  with_desk(() => {
    for id in ["P2", "P10", "P2"] { expect_report("stop {id}", "{id} is stopped.\n") }
    ask("hold zoe 2099-01-01")
    expect_report("requests", "zoe is on hold until 2099-01-01.\nP10 is stopped.\nP2 is stopped.\n")

    expect_report("resume P2", "P2 is resumed.\n")
    for id in ["P2", "p10"] {
      expect run_command("resume {id}")
        == CommandResult { exit_code: 1, stderr: "consolidate: {id} isn't stopped\n" }
    }

    expect_report("requests", "zoe is on hold until 2099-01-01.\nP10 is stopped.\n")
  })
}

test "choices are added to requests from before there were any, and are listed last, by owner" {
  with_desk(() => {
    write_file("data/requests.json", `{"wishes":{"ann":{"hold":"2099-01-01"}},"stops":["P2"]}`)
    expect_report("via ann sea", "ann ships by sea.\n")
    expect_report("via al air", "al ships by air.\n")
    run = run_command("via ann boat")
    expect run.exit_code == 2 and run.stdout == ""
    expect_report(
      "requests",
      "ann is on hold until 2099-01-01.\nP2 is stopped.\nal ships by air.\nann ships by sea.\n",
    )
  })
}

test "a choice lasts until its owner's next, whatever else is asked" {
  with_desk(() => {
    expect_report("via ann any", "ann ships either way.\n")
    for request in ["via ann air", "via Ann air", "via ann sea"] { ask(request) }
    for request in [
      "hold ann 2099-01-01",
      "rush ann",
      "hold ann 2020-01-01",
      "stop P",
      "resume P",
    ] {
      ask(request)
    }

    expect_report("requests", "Ann ships by air.\nann ships by sea.\n")

    ask("hold ann 2099-01-01")
    expect_report("via ann any", "ann ships either way.\n")
    expect_report("requests", "ann is on hold until 2099-01-01.\nAnn ships by air.\n")
  })
}

test "a blank name, a bad date or an unknown way records nothing" {
  arguments = each(
    "hold '' 2099-01-01",
    "hold ' ' 2099-01-01",
    "rush ' '",
    "stop ''",
    "resume ' '",
    "hold ann",
    "hold ann 2099-02-30",
    "hold ann 2099-1-1",
    "hold ann tomorrow",
    "via ' ' sea",
    "via ann",
    "via ann boat",
    "via ann Sea",
    "via ann se",
    "via ann ''",
  )
  with_desk(() => {
    run = run_command(arguments)
    expect run.exit_code == 2 and run.stdout == "" and read_file("data/requests.json") is none
  })
}

test "damaged requests are left alone" {
  damaged = each("", "\{}", `{"wishes":`, `{"wishes":{},"stops":[],"choices":{"ann":"boat"}}`)
  with_desk(() => {
    write_file("data/requests.json", damaged)
    run = run_command(each("hold ann 2099-01-01", "via ann sea", "requests"))
    expect run.exit_code == 2 and run.stderr.contains("requests.json is damaged")
    expect run.stdout == "" and read_file("data/requests.json") == damaged
  })
}

test "a request that's confirmed survives a kill, a power cut or a failing disk" {
  with_desk(() => {
    if each(true, false) { ask("hold bob 2099-01-01") }
    check_all_or_nothing(each("hold ann 2099-01-01", "stop P1", "via ann sea"), reads: ["requests"])
  })
}

test "two requests at once are both kept" {
  (first, second) = each(
    ("hold ann 2099-01-01", "hold bob 2099-01-01"),
    ("stop P2", "rush cy"),
    ("resume P1", "stop P2"),
    ("resume P1", "resume P1"),
    ("via ann sea", "via bob air"),
    ("via cy sea", "rush cy"),
  )
  with_desk(() => {
    for earlier in ["stop P1", "hold cy 2099-01-01"] { ask(earlier) }
    check_concurrent(first, second, reads: ["requests"])
  })
}

test "whatever fails as requests are made during a run, those that are confirmed are kept" {
  set_time_limit(120s)
  commands: [Str] = ["stop Q1", "stop Q2", "hold bob 2099-01-01", "via bob sea", "ship --wait 0s"]
  with_shop([sample("P1", 2000)], () => {
    runs = simulate(() => tasks.map(commands, command => run_command(command)))
    kept = run_command("requests")
    expect kept.exit_code == 0 and runs[..4].all(run => kept.stdout.contains(run.stdout))
  })
}

test "plan and ship don't go on without the requests" {
  with_shop([sample("P1", 2000)], () => {
    write_file(each("data/requests.json", "data/requests.json/in a folder"), "")
    run = run_command(each("plan", "ship", "hold ann 2099-01-01"))
    expect run.exit_code == 2 and run.stdout == "" and run.stderr.contains("requests.json")
    expect ordered().is_empty()
  })
}

test "a run ends if the requests are damaged while it waits" {
  with_shop([sample("P1", 2000)], () => {
    process = start_command("ship")
    wait(5s)
    write_file("data/requests.json", "")
    expect process.wait_for_exit(10m) == 2 and Peers.labels.is_empty()
  })
}
