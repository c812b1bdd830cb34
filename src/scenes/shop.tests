// The helpers that the scenes share. A scene is a test that runs the real main against the fakes in
// servers.tests, on a simulated machine.
import json
import server/scenarios {
  Behavior, CommandResult, Peers, peer_address, read_file, run_command, set_peer_behavior,
  write_file,
}
import ../main
import ../parcel { Grams, Parcel }
import ../samples { usual_tariff, sample }
import ../tariff { Rate, Tariff }
import ./servers { FakeServers }

with scenarios, Peers = FakeServers {}

// ## Setting the scene

// The warehouse has these parcels, and the shop has the usual tariff.
pub fn with_shop(parcels: [Parcel], story: fn()) {
  for parcel in parcels { Peers.receive(parcel) }
  variables: [Str] = [
    "WAREHOUSE_URL={peer_address("warehouse")}",
    "WAREHOUSE_TOKEN=warehouse-token",
    "CARRIER_URL={peer_address("carrier")}",
    "CARRIER_TOKEN=carrier-token",
  ]
  tariff_json = json.encode(usual_tariff)
  files: [(Str, [u8])] = [("tariff.json", tariff_json)]
  scenarios.run(main.main, autostart: false, settings: variables, files: files, story)
}

// Ann's parcels P1, P2 and so on have these weights, and are in a box that's ready to leave.
pub fn with_labeled_box(grams: [Grams] = [2000, 1000], story: fn()) {
  with_shop(List.filled_by(grams.size, i => sample("P{i + 1}", grams[i])), () => {
    ask("ship")
    story()
  })
}

// There's no tariff, and no server to call.
pub fn with_desk(story: fn()) { scenarios.run(main.main, autostart: false, story) }

pub fn set_tariff(changed: Tariff) { write_file("tariff.json", json.encode(changed)) }

pub fn double_air_price() {
  set_tariff(Tariff { ..usual_tariff, air: Rate { ..usual_tariff.air, per_kg: 9.00 } })
}

pub table Endpoint | path: Str {
  parcels          | "/parcels"
  repacks          | "/repacks"
}

// The warehouse answers 500 there. Unless that's optional, the test fails if no call gets it.
pub fn fail_endpoint(endpoint: Endpoint, optional: Bool = false) {
  set_peer_behavior("warehouse", Behavior { path: endpoint.path, response: :status(500) }, optional)
}

// ## Running commands

// Runs a command, and only checks its exit code.
pub fn ask(arguments: Str, exit_code: Int = 0) {
  expect run_command(arguments).exit_code == exit_code
}

// Runs a command, and returns its output with the boxes' random ids replaced by B1, B2 and so on.
pub fn printed(arguments: Str, exit_code: Int = 0) -> Text {
  run = run_command(arguments)
  expect run.exit_code == exit_code
  words = run.stdout.words().filter(word => word.starts_with("B-") and word.count("-") == 1)
  ids = Set.of(words.map(word => copy word))
  var text = copy run.stdout
  for i, id in ids.keys() { text = text.replace(id, "B{i + 1}") }
  text.trim_end()
}

pub fn expect_report(arguments: Str, stdout: Str) {
  expect run_command(arguments) == CommandResult { stdout }
}

// Runs `ship`, and returns what it says on standard error.
pub fn notices(exit_code: Int = 0) -> List<Text> {
  run = run_command("ship --poll 1m")
  expect run.exit_code == exit_code
  run.stderr.lines().map(line => copy line.trim_prefix("consolidate: "))
}

// These tell the fakes too, which then check every order and label against the stop.
pub fn stop(id: Str) {
  ask("stop {id}")
  Peers.note_stop(id, read_file("data/ledger.json") else "")
}

pub fn resume(id: Str) {
  Peers.note_resumed(id)
  ask("resume {id}")
}

// Runs `ship` once more with nothing failing, and compares the ledger with the servers.
pub fn expect_to_finish(departures: [Str]) {
  ask("ship --poll 1m")
  expect shipped().join(", ") == departures.join(", ")
  expect Peers.valid_labels().size == departures.size
  expect printed("status").count("ready to leave") == departures.size
}

// One run closes the first box, and says why a person is needed. The next has nothing to say.
pub fn expect_to_close(line: Str, notice: Str) {
  run = run_command("ship")
  expect run.exit_code == 1 and run.stderr == "consolidate: box {first_box()} {notice}\n"
  expect run.stdout.contains("    {line}") and run_command("ship") == CommandResult {}
  expect run_command("stop P1")
    == CommandResult { exit_code: 1, stderr: "consolidate: P1 left in box {first_box()}\n" }
}

// ## What the servers have seen

// Describes every box that has been ordered, as in "P1+P2".
pub fn ordered() -> List<Text> {
  Peers.jobs.values().map(job => job.ordered.join("+")).sorted()
}

pub fn first_box() -> Text { copy Peers.jobs.keys()[0] }

pub fn states() -> List<Text> { Peers.jobs.values().map(job => copy job.state.name) }

// Sends off every labeled box, and describes all that have left, as in "air P1+P2".
pub fn shipped() -> List<Text> {
  Peers.send_off()
  Peers.departures()
}

// The parcels that have left.
pub fn gone() -> List<Text> {
  departed = Peers.jobs.values().filter(job => job.state is :departed)
  departed.flat_map(job => copy job.ordered).sorted()
}

pub fn labels_sold_to(owner: Str) -> Int {
  Peers.labels.count((_, label) => label.recipient == owner)
}

// ## Reading reports

pub fn headings(report: Str) -> List<Text> {
  report.lines().filter(line => line.starts_with("Order")).map(line => copy line)
}

// The total of a customer's orders, in cents.
pub fn billed_to(owner: Str) -> Int {
  headings(printed("status {owner}")).sum(line => {
    amount = line.words().get(6) else panic("a heading has a total")
    digits = amount.trim_prefix("$").replace(",", "").replace(".", "")
    digits.to_int() else panic("a total is a number")
  })
}

pub fn too_late() -> Text { "P1 was stopped too late, and left in box {first_box()}" }

// ## Generated values

pub type Few = Int where 0 <= it <= 12
pub type Kilograms = Int where 1 <= it <= 69
pub type Which = Int where 0 <= it <= 4  // The number in a parcel's id.
