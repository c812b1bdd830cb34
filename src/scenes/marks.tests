// Marks for sea freight that come late, or that the warehouse forgets.
import json
import server/scenarios { Behavior, Peers, set_peer, set_peer_behavior, wait }
import ../repack { Repack }
import ../samples { packed, sample }
import ./servers { FakeServers }
import ./shop { ask, fail_endpoint, printed, shipped, with_labeled_box, with_shop }

with scenarios, Peers = FakeServers {}

test "a parcel that's marked during repacking sails, and the others still fly" {
  with_shop([sample("P1", 2000), sample("P2", 1000)], () => {
    Peers.discover("P2", :marked)
    expect printed("ship").contains("unpacked, because P2 was marked for sea freight")
    expect shipped() == ["air P1", "sea P2"]
  })
}

test "a mark stays if its box is canceled, or loses the mark, while the label is being voided" {
  is_canceled = each(true, false)
  with_labeled_box(() => {
    Peers.discover("P1", :marked)
    Peers.put_off_calls([:unpack, :void], 500)
    ask("ship --wait 0s", exit_code: 3)

    if is_canceled { Peers.discover("P1", :box_canceled) }
    Peers.discover("P1", :unmarked)
    Peers.put_off_nothing()
    ask("ship")
    expect shipped() == ["air P2", "sea P1"]
  })
}

test "a mark that was seen in a sea box stays, when its parcel turns out light enough to fly" {
  with_shop([sample("P1", 31_000)], () => {
    Peers.discover("P1", :marked)
    ask("ship")

    Peers.discover("P1", :box_canceled)
    Peers.receive(sample("P1", 3100))
    ask("ship")
    expect shipped() == ["sea P1"]
  })
}

test "a mark that was seen on a parcel in someone else's box stays" {
  with_shop([sample("P1", 2000), sample("P2", 1000, "bob", days: 6)], () => {
    ask("ship --wait 0s", exit_code: 3)
    body = json.encode(Repack.packed(packed("P1 P2!")))
    set_peer_behavior("warehouse", Behavior { path: "/repacks", body })
    ask("ship --wait 0s", exit_code: 3)

    set_peer("warehouse", :ok)
    Peers.discover("P1", :box_canceled)
    wait(24h)
    ask("ship")
    expect shipped() == ["air P1", "sea P2"]
  })
}

test "a mark that the shelf shows before the warehouse has the box's order stays" {
  with_shop([sample("P1", 2000)], () => {
    fail_endpoint(:repacks)
    ask("ship --wait 0s", exit_code: 3)

    Peers.receive(sample("P1", 2000, sea_only: true))
    Peers.discover("P1", :unmarked)
    set_peer("warehouse", :ok)
    ask("ship")
    expect shipped() == ["sea P1"]
  })
}

test "a mark that the shelf shows on a labeled box's parcel voids the label" {
  with_labeled_box(() => {
    Peers.discover("P1", :box_canceled)
    Peers.receive(sample("P1", 2000, sea_only: true))
    fail_endpoint(:repacks)
    expect printed("ship --wait 0s", exit_code: 3).contains("is to be voided, unless it has left")

    Peers.receive(sample("P1", 2000))
    set_peer("warehouse", :ok)
    ask("ship")
    expect shipped() == ["air P2", "sea P1"]
  })
}
