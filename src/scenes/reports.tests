// What `ship` and `status` print about the orders.
import server/scenarios { Peers, set_peer, start_command }
import ../samples { sample }
import ./servers { FakeServers }
import ./shop { ask, printed, with_shop }

with scenarios, Peers = FakeServers {}

test "ship reports the quote, and then the charge for the box as it was measured" {
  with_shop([sample("P1", 1550), sample("P2", 2000, "bob")], () => {
    expect printed("ship --wait 0s", exit_code: 3) == """
      Order 1 for ann, to Grenada: $21.50, as quoted
        B1 by air: P1
          about $21.50 for 3 kg; being packed

      Order 2 for bob, to Grenada: $21.50, as quoted
        B2 by air: P2
          about $21.50 for 3 kg; being packed
      """
    expect printed("ship") == """
      Order 1 for ann, to Grenada: $17.00, revised from $21.50
        B1 by air: P1
          $17.00 for 2 kg; ready to leave with label T/B1-1 (cost $11.95)

      Order 2 for bob, to Grenada: $21.50, as quoted
        B2 by air: P2
          $21.50 for 3 kg; ready to leave with label T/B2-1 (cost $12.40)
      """
  })
}

test "once an order has left, only status shows it, and that needs no server" {
  with_shop([sample("P1", 2000), sample("P2", 2000, "bob")], () => {
    expect printed("status") == ""
    ask("ship")
    Peers.send_off()
    expect printed("ship").count("left with label") == 2
    expect printed("ship") == ""

    set_peer("warehouse", :down, optional: true)
    expect printed("status").count("Order") == 2
    expect printed("status bob") == """
      Order 2 for bob, to Grenada: $21.50, as quoted
        B1 by air: P2
          $21.50 for 3 kg; left with label T/B1-1 (cost $12.40)
      """
  })
}

test "if a report is lost, the next run tells of the missing parcel and the revised charge" {
  with_shop([sample("P1", 2000)], () => {
    Peers.discover("P1", :lost)
    process = start_command("ship")
    process.close_output()
    expect process.wait_for_exit(10m) == 3

    expect printed("ship") == """
      Order 1 for ann, to Grenada: $0.00, revised from $21.50
        B1 by air: P1
          no charge; unpacked, because P1 was missing
        In no box, and not charged for: P1
      """
    expect printed("ship") == ""
  })
}
