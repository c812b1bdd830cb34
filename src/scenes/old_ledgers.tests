// Ledgers that earlier releases saved read the same, and their boxes carry on.
import server/scenarios { CommandResult, Peers, checkpoint, run_command, set_peer, write_file }
import ../samples { sample }
import ./servers { FakeServers }
import ./shop {
  ask, double_air_price, expect_report, expect_to_close, headings, notices, printed, shipped,
  states, with_desk, with_shop,
}

with scenarios, Peers = FakeServers {}

const departed_ledger: [u8] = embed "../old_ledgers/departed.json"
const given_up_ledger: [u8] = embed "../old_ledgers/given_up.json"
const guessed_ledger: [u8] = embed "../old_ledgers/guessed.json"
const packing_ledger: [u8] = embed "../old_ledgers/packing.json"
const relabeled_ledger: [u8] = embed "../old_ledgers/relabeled.json"
const repriced_ledger: [u8] = embed "../old_ledgers/repriced.json"
const revoking_ledger: [u8] = embed "../old_ledgers/revoking.json"
const voided_ledger: [u8] = embed "../old_ledgers/voided.json"
const voiding_ledger: [u8] = embed "../old_ledgers/voiding.json"
const weighed_ledger: [u8] = embed "../old_ledgers/weighed.json"

// ## Prices

test "a box that was regrouped at a higher price keeps its charge" {
  anns = """
    Order 1 for ann, to Grenada: $35.00, revised from $21.50
      B-a by air: P1
        no charge; unpacked, because the warehouse canceled it
      B-b by air: P1
        $35.00 for 3 kg; ready to leave with label T1 (cost $9.80)
    """
  bobs = """
    Order 2 for bob, to Grenada: $18.60, as quoted
      B-c by sea: P2
        $18.60 for 3 kg; ready to leave with label T2 (cost $9.80)
    """
  with_shop([], () => {
    write_file("data/ledger.json", repriced_ledger)
    expect_report("status", "{anns}\n\n{bobs}\n")
    expect_report("status bob", "{bobs}\n")
  })
}

test "a box that's being packed keeps its prices, and so does its replacement" {
  with_shop([sample("P2", 10_000, "bob"), sample("P3", 10_000, "bob")], () => {
    write_file("data/ledger.json", packing_ledger)
    double_air_price()
    expect_report(
      "status",
      """
        Order 1 for bob, to Grenada: $102.50, as quoted
          B-a by air: P2, P3
            about $102.50 for 21 kg; being packed

        """,
    )

    Peers.add_job("B-a", ["P2", "P3"])
    Peers.discover("P2", :box_canceled)
    expect headings(printed("ship")) == ["Order 1 for bob, to Grenada: $102.50, as quoted"]
    expect shipped() == ["air P2+P3"] and Peers.jobs.size == 2
  })
}

// ## Weights

test "a ledger from before weighings were kept reads the same, and escalates no parcel on its guess" {
  with_shop([sample("P1", 20_000), sample("P2", 20_000)], () => {
    write_file("data/ledger.json", guessed_ledger)
    expect_report(
      "status",
      """
        Order 1 for ann, to Grenada: $82.20, revised from $64.20
          B-a by sea: P1, P2
            no charge; unpacked, because it was overweight at 75.4 kg
          B-b by sea: P1
            no charge; unpacked, because the warehouse canceled it
            voided the label with reference B-b-1
          B-c by sea: P2
            $82.20 for 56 kg; ready to leave with label T2 (cost $115.80)
          In no box, and not charged for: P1

        """,
    )

    // P2's label shows what it weighs, so it needs no box to find that out.
    Peers.add_job("B-c", ["P2"])
    Peers.discover("P2", :box_canceled)
    ask("via ann air")
    expect notices(exit_code: 1) == ["P2 for ann is too heavy to go by air, at 54.4 kg"]
    expect shipped() == ["air P1"] and Peers.jobs.size == 2
  })
}

test "a ledger with guessed and measured weights reads the same" {
  with_desk(() => {
    write_file("data/ledger.json", weighed_ledger)
    expect_report(
      "status",
      """
        Order 1 for ann, to Grenada: $138.50, revised from $21.50
          B-a by air: P1, P2
            no charge; unpacked, because it was overweight at 30.4 kg
          B-b by air: P1
            no charge; unpacked, because P1 was stopped
            voided the label with reference B-b-1
          B-c by air: P2
            $138.50 for 29 kg; ready to leave with label T2 (cost $61.80)

        Order 2 for ann, to Grenada: $21.50, as quoted
          B-d by air: P1
            about $21.50 for 3 kg; being packed

        """,
    )
  })
}

// ## Labels

test "a box that has had five labels still reads" {
  with_shop([], () => {
    write_file("data/ledger.json", relabeled_ledger)
    expect_report(
      "status",
      """
        Order 1 for ann, to Grenada: $26.00, revised from $21.50
          B-a by air: P1
            $26.00 for 4 kg; ready to leave with label T5 (cost $11.40)
            voided the label with reference B-a-1
            voided the label with reference B-a-2
            voided the label with reference B-a-3
            voided the label with reference B-a-4

        """,
    )
  })
}

test "a stopped box whose void failed in an earlier release reads the same, and is canceled" {
  with_shop([sample("P1", 2000), sample("P2", 2000)], () => {
    write_file("data/ledger.json", revoking_ledger)
    expect_report(
      "status",
      """
        Order 1 for ann, to Grenada: $30.50, as quoted
          B-a by air: P1, P2
            $30.50 for 5 kg; label T1 (cost $13.80) is to be voided, unless it has left

        """,
    )

    Peers.add_job("B-a", ["P1", "P2"])
    set_peer("carrier", :down)
    ask("ship --wait 0s", exit_code: 3)
    expect states() == ["canceled"]
  })
}

test "boxes that gave up their labels read the same, and so do the requests beside them" {
  with_desk(() => {
    write_file("data/ledger.json", given_up_ledger)
    write_file(
      "data/requests.json",
      `{"wishes":{"ann":{"hold":"2099-01-01"},"bob":{"hold":"2099-01-01"}},`
        + `"stops":["P4"],"choices":{"ann":"sea","bob":"air"}}`,
    )
    expect_report(
      "status",
      """
        Order 1 for ann, to Grenada: $26.00, revised from $21.50
          B-a by air: P1
            $26.00 for 4 kg; left with label T1 (cost $11.80)

        Order 2 for bob, to Grenada: $21.50, as quoted
          B-b by air: P2
            about $21.50 for 3 kg; left without a label
            voided the label with reference B-b-1

        Order 3 for cy, to Grenada: $26.00, revised from $21.50
          B-c by air: P3
            $26.00 for 4 kg; it has left, and the carrier has yet to say whether its label is void

        Order 4 for di, to Grenada: $39.50, revised from $30.50
          B-d by air: P4, P5
            $39.50 for 7 kg; canceled, because P4 was stopped, and its label has yet to be voided

        """,
    )

    expect run_command("stop P3")
      == CommandResult { exit_code: 1, stderr: "consolidate: P3 left in box B-c\n" }
    expect_report("resume P4", "P4 is resumed.\n")
    expect run_command("resume P4")
      == CommandResult { exit_code: 1, stderr: "consolidate: P4 isn't stopped\n" }
    expect_report("rush ann", "ann is rushed.\n")
    expect_report("via bob any", "bob ships either way.\n")
    expect_report("requests", "bob is on hold until 2099-01-01.\nann ships by sea.\n")
  })
}

// ## Boxes that have left

test "a parcel can't be stopped once the ledger shows that it has left" {
  with_desk(() => {
    write_file("data/ledger.json", departed_ledger)
    expect run_command("stop P1")
      == CommandResult { exit_code: 1, stderr: "consolidate: P1 left in box B-a\n" }
    expect_report("stop P2", "P2 is stopped.\n")
    expect_report("hold ann 2099-01-01", "ann is on hold until 2099-01-01.\n")
    expect_report("requests", "ann is on hold until 2099-01-01.\nP2 is stopped.\n")

    write_file("data/ledger.json", `{"boxes":`)
    ask("stop P1", exit_code: 2)
    expect not printed("requests").contains("P1")
  })
}

fn with_departed_box(ledger: [u8], parcels: [Text], story: fn()) {
  with_shop(parcels.map(id => sample(id, 2000)), () => {
    write_file("data/ledger.json", ledger)
    Peers.add_job("B-a", copy parcels)
    Peers.add_label("B-a")
    Peers.slip_out()
    story()
  })
}

test "a box that an earlier release was still voiding reads the same, and is closed with its label" {
  with_departed_box(voiding_ledger, ["P1"], () => {
    expect_report(
      "status",
      """
        Order 1 for ann, to Grenada: $21.50, as quoted
          B-a by air: P1
            $21.50 for 3 kg; it has changed, and its label has yet to be voided

        """,
    )

    Peers.mark_quietly("P1")
    line = "$21.50 for 3 kg; left with label T/B-a-1 (cost $12.40)\n"
    expect_to_close(line, "left before its label could be voided")
    expect Peers.labels.size == 1
  })
}

test "a label goes by its reference if the carrier won't say more, and is never bought to find out" {
  status = each(409, 403)
  with_departed_box(voiding_ledger, ["P1"], () => {
    set_peer("carrier", :status(status))
    since = checkpoint()
    expect_to_close(
      "$21.50 for 3 kg; left with label of reference B-a-1\n",
      "left before its label could be voided",
    )

    expect since.outgoing_calls("PUT").is_empty() == (status != 409)
  })
}

test "a box that an earlier release had as being packed reads the same, and is closed unlabeled" {
  with_departed_box(voided_ledger, ["P1", "P2"], () => {
    expect_report(
      "status",
      """
        Order 1 for ann, to Grenada: $30.50, as quoted
          B-a by air: P1, P2
            about $30.50 for 5 kg; being packed
            voided the label with reference B-a-1

        """,
    )

    expect_to_close("about $30.50 for 5 kg; left without a label\n", "left without a label")
  })
}
