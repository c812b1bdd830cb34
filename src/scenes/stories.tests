// Generated stories of surprises, failing calls and requests. The fakes check the rules at every
// call, so these tests only have to say how it all ends.
import server/scenarios { Behavior, Peers, run_command, set_peer, set_peer_behavior, wait }
import ../main { Way }
import ../parcel { Parcel }
import ../samples { sample }
import ./billing { owed_by }
import ./servers { FakeServers, unheard_token }
import ./shop {
  Kilograms, Which, ask, billed_to, fail_endpoint, gone, headings, notices, printed, resume,
  shipped, stop, with_shop,
}

with scenarios, Peers = FakeServers {}

type Event =
  | lose(Which)
  | mark(Which)
  | unmark(Which)
  | reweigh(Which, Kilograms)
  | list_at(Which, Kilograms)
  | readdress(Which, is_bobs: Bool, is_for_nevis: Bool)
  | cancel(Which)
  | run_once
  | run_with_boxes_failing
  | run_with_replies_lost(by_carrier: Bool)
  | run_with_deletes_failing
  | send_off

type Story = List<Event> where it.size <= 12

fn story_shelf() -> List<Parcel> {
  List.filled_by(5, i => sample("P{i}", 8000, if i < 4 { "ann" } else { "bob" }))
}

// A person is only needed if a parcel that's stopped has left, or one is too heavy for Ann's
// choice.
fn run_in_story(arguments: Str) {
  run = run_command(arguments)
  if run.stderr.contains("was stopped too late") {
    expect run.exit_code == 1 and gone().any(id => Peers.stopped.has(id))
  } else if run.stderr.contains("for ann is too heavy to go by air") {
    expect run.exit_code == 1 and printed("requests").contains("ann ships by air.")
  } else {
    expect run.exit_code is 0 | 3
  }
}

fn play(event: Event) {
  match event {
    :lose(i) => Peers.discover("P{i}", :lost)
    :mark(i) => Peers.discover("P{i}", :marked)
    :unmark(i) => Peers.discover("P{i}", :unmarked)
    :list_at(i, kg) => Peers.list_at("P{i}", kg * 1000)
    :reweigh(i, kg) => Peers.discover("P{i}", :weighs(kg * 1000))
    :readdress(i, is_bobs, is_for_nevis) => {
      // No program could hear of a new address if a late order then took the parcel off the shelf.
      wait(6s)
      island = if is_for_nevis { "Nevis" } else { "Grenada" }
      Peers.readdress("P{i}", if is_bobs { "bob" } else { "ann" }, island)
    }
    :cancel(i) => Peers.discover("P{i}", :box_canceled)
    :run_once => run_in_story("ship --wait 1m --poll 1m")
    :run_with_boxes_failing => {
      fail_endpoint(:repacks, optional: true)
      run_in_story("ship --wait 0s")
      set_peer("warehouse", :ok, optional: true)
    }
    :run_with_replies_lost(by_carrier) => {
      name = if by_carrier { "carrier" } else { "warehouse" }
      path = if by_carrier { "/labels" } else { "/repacks" }
      set_peer_behavior(name, Behavior { path, response: :late(5s) }, optional: true)
      token = if by_carrier { "warehouse-token" } else { copy unheard_token }
      run_in_story("WAREHOUSE_TOKEN={token} ship --wait 1m --poll 1m")
      set_peer(name, :ok, optional: true)
    }
    :run_with_deletes_failing => {
      Peers.put_off_calls([:unpack, :void], 500)
      run_in_story("ship --wait 1m --poll 1m")
      Peers.put_off_nothing()
    }
    :send_off => Peers.send_off()
  }
}

test "a mark that was only in a lost reply, and was then dropped, doesn't ground its parcel" {
  with_shop([sample("P0", 2000)], () => {
    story: List<Event> = [:run_once, :mark(0), :run_with_replies_lost(false), :unmark(0)]
    for event in story { play(event) }
    ask("ship")
    expect shipped() == ["air P0"]
  })
}

test "after any story, every parcel that isn't lost has left, and each box is billed once" (
  story: Story,
) {
  set_time_limit(120s)
  with_shop(story_shelf(), () => {
    for event in story { play(event) }
    ask("ship --poll 1m")

    Peers.send_off()
    expect gone() == Peers.real.keys().filter(id => not Peers.lost.has(id))
    expect Peers.valid_labels().size == Peers.departures().size
    for owner in ["ann", "bob"] { expect billed_to(owner) == owed_by(owner) }
  })
}

type Action = event(Event) | run | stop(Which) | resume(Which) | hold | release | rush | via(Way)
type Actions = List<Action> where it.size <= 12

fn act(action: Action) {
  match action {
    :event(event) => play(event)
    :run => play(:run_once)
    :stop(i) => {
      wait(6s)  // A call from an earlier run may still be on its way.
      id = "P{i}"
      if run_command("stop {id}").exit_code == 0 { stop(id) } else { expect gone().has(id) }
    }
    :resume(i) => if Peers.stopped.has("P{i}") { resume("P{i}") }
    :hold => ask("hold ann 2099-01-01")
    :release => ask("hold ann 2020-01-01")
    :rush => ask("rush ann")
    :via(way) => ask("via ann {way.name}")
  }
}

test "after any requests and surprises, just the parcels that are wanted leave, and are billed once" (
  actions: Actions,
) {
  set_time_limit(120s)
  with_shop(story_shelf(), () => {
    for action in actions {
      (asked, before) = (printed("requests"), printed("status ann"))
      act(action)
      if asked.contains("ann is on hold") {
        expect headings(printed("status ann")).size == headings(before).size
      }

      if asked.contains("ann ships by sea") {
        expect printed("status ann").count("by air") == before.count("by air")
      }
    }

    ask("hold ann 2020-01-01")
    if printed("requests").contains("ann ships by air") { ask("via ann any") }
    gone_before = gone()
    is_too_late = gone_before.any(id => Peers.stopped.has(id))
    ask("ship --poll 1m", exit_code: if is_too_late { 1 } else { 0 })
    Peers.send_off()
    present = Peers.real.keys().filter(id => not Peers.lost.has(id))
    expect gone() == present.filter(id => gone_before.has(id) or not Peers.stopped.has(id))

    for id in Peers.stopped.keys() { resume(id) }
    expect notices().is_empty()
    Peers.send_off()
    expect gone() == present

    expect Peers.valid_labels().size == Peers.departures().size
    for owner in ["ann", "bob"] { expect billed_to(owner) == owed_by(owner) }
  })
}
