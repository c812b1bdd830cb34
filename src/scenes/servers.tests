// A fake warehouse and a fake carrier that follow API.md. The rules in NOTES.md are checked here,
// at every call and as each box leaves.
import json { Json }
import server/scenarios { FakeResponse, PeerRequest, Peers }
import ../parcel { Dimensions, Grams, Parcel }

// A repacking order, as the warehouse sees it.
pub data Job {
  ordered: List<Text>,
  packed_at: Moment,
  revision: Int = 1,
  tracking: Text? = none,
  state: JobState = :open,
}

pub type JobState = open | departed | canceled

pub data Sold is Json {
  box: Text,
  service: Text,
  recipient: Text,
  island: Text,
  grams: Int,
  cm: Dimensions,
}

pub shared type FakeServers {
  // The shelf's list is never corrected. What's real only shows once a parcel is in a box.
  pub parcels: Map<Text, Parcel> = Map(),
  pub real: Map<Text, Parcel> = Map(),
  pub lost: Set<Text> = Set(),
  pub relisted: Set<Text> = Set(),  // These are on the shelf, even if they've been in a box.
  pub readdressed: Set<Text> = Set(),
  pub flaws: Map<Text, Flaw> = Map(),  // How each of these parcels is listed wrongly.
  pub jobs: Map<Text, Job> = Map(),
  pub labels: Map<Text, Sold> = Map(),  // The key is the reference.
  pub voided: Set<Text> = Set(),
  pub ignored: (Call, Text)? = none,    // This call gets no answer for this customer's boxes.
  pub put_off: Map<Call, Int> = Map(),  // Each call is answered with its status, and isn't done.
  pub unrest: Unrest? = none,
  pub hides_sales: Bool = false,  // The carrier sells each label, but answers with an error.
  pub answer_for_every_box: Text? = none,
  pub reported_marks: Set<Text> = Set(),  // The parcels that a box has been said to hold marked.
  pub stopped: Map<Text, Text> = Map(),   // Each stopped parcel, and the ledger as it was then.
  pub leaves_before: Call? = none,        // The labeled boxes leave just before this call.
  pub leaves_after_void: Bool = false,
  pub quotas: Map<Text, Quota> = Map(),  // The key is the server's name.
  pub checked: Set<Text> = Set(),  // The boxes that it has told of, since a quota was last set.
}

// A run that will get no reply about its boxes uses this token, since the fake can't otherwise
// tell.
pub const unheard_token = "unheard-token"

pub type Call = order | check | attach | unpack | buy | void

// This parcel's box gets a new revision just before each of these calls, so many more times.
pub data Unrest { parcel: Text, call: Call, times: Size }

// A server takes so many calls in each minute, and turns the rest away until the minute's end.
pub data Quota {
  calls: Size,
  status: Int = 429,
  says_how_long: Bool = true,
  ends: Moment = Moment.epoch(),
  used: Size = 0,
  closed_at: Moment? = none,
}

fn FakeServers.turn_away(edit self, request: PeerRequest) -> FakeResponse? {
  edit quota = try @quotas.get(request.peer)
  if request.at >= quota.ends {
    quota.ends = request.at + 1m
    quota.used = 0
    quota.closed_at = none
  }

  quota.used += 1
  if quota.used <= quota.calls { return none }
  if not quota.says_how_long { return FakeResponse { status: quota.status } }

  // No call is started during the wait, though the rest of a batch may have been on its way.
  quota.closed_at = quota.closed_at else request.at
  expect quota.used <= quota.calls + 8 and request.at - (quota.closed_at else request.at) < 40ms

  seconds = (quota.ends - request.at).micros().ceil_div(1_000_000)
  FakeResponse { status: quota.status, headers: [("retry-after", "{seconds}")] }
}

// Says which call this is, and the parcel that comes first in its box.
fn FakeServers.subject(self, request: PeerRequest) -> (Call, Text)? {
  (call, box): (Call, Str) = match request.route {
    ["PUT", "repacks", _] => return (:order, copy ordered_parcels(request)[0])
    ["GET", "repacks", box] => (:check, box)
    ["PUT", "repacks", box, "label"] => (:attach, box)
    ["DELETE", "repacks", box] => (:unpack, box)
    ["PUT", "labels", reference] => (:buy, reference.cut_last('-').0)
    ["DELETE", "labels", reference] => (:void, reference.cut_last('-').0)
    else => return none
  }

  job = try @jobs.get(box)
  (call, copy job.ordered[0])
}

fn FakeServers.is_ignored(self, request: PeerRequest) -> Bool {
  @ignored is some((ignored_call, owner))
    and @subject(request) is some((call, parcel))
    and call == ignored_call
    and @parcels[parcel].owner == owner
}

fn FakeServers.stir(edit self, request: PeerRequest) {
  Unrest { parcel, call, times } = copy @unrest else return
  if times == 0 or @subject(request) != (call, parcel) { return }
  @unrest = Unrest { parcel, call, times: times - 1 }
  @discover(parcel, :weighs(@real[parcel].grams))
}

fn is_unheard(request: PeerRequest) -> Bool {
  request.peer == "warehouse" and request.header("authorization") == "Bearer {unheard_token}"
}

pub FakeServers is Peers {
  fn respond(edit self, request: PeerRequest) -> FakeResponse {
    expect request.header("authorization") == "Bearer {request.peer}-token" or is_unheard(request)
    if @turn_away(request) is some(refusal) { return refusal }
    if @is_ignored(request) { return FakeResponse { status: 0 } }
    if @subject(request) is some((call, _)) and @put_off.get(call) is some(status) {
      return FakeResponse { status }
    }

    @stir(request)
    if @leaves_before is some(call) and @subject(request)?.0 == call { @slip_out() }
    match request.route {
      ["GET", "parcels"] => @list_shelf()
      ["PUT", "repacks", box] => @take_order(box, request)
      ["GET", "repacks", box] if not @jobs.has(box) => FakeResponse { status: 404 }
      ["GET", "repacks", box] => {
        @checked.add(box)
        FakeResponse { body: @describe(copy @jobs[box], request) }
      }
      ["PUT", "repacks", box, "label"] => @attach(box, request)
      ["DELETE", "repacks", box] => @cancel(box)
      ["PUT", "labels", reference] => @sell(reference, request)
      ["DELETE", "labels", reference] => @void(reference)
      else => FakeResponse { status: 404 }
    }
  }
}

// ## The warehouse

fn FakeServers.is_boxed(self, parcel: Str) -> Bool {
  @jobs.any((_, job) => job.state is not :canceled and job.ordered.has(parcel))
}

fn FakeServers.holds_stopped(self, box: Str) -> Bool {
  @jobs[box].ordered.any(id => @stopped.has(id))
}

fn FakeServers.list_shelf(self) -> FakeResponse {
  shelf = @parcels.values().filter(parcel => not @is_boxed(parcel.id) or @relisted.has(parcel.id))
  entries = shelf.map(parcel => listing(parcel, @flaws.get(parcel.id)))
  FakeResponse { body: `{"parcels":[` + entries.join(",") + "]}" }
}

pub type Field = id | owner | island | received_at | grams | cm | sea_only

// No field may hold any of these.
pub table Junk | text: Str {
  null         | "null"
  negative     | "-1"
  blank        | `" "`
  escape       | `"\u001b[2J"`
  list         | "[]"
  object       | `{}`
}

pub type Flaw =
  | left_out(Field)
  | spoiled(Field, Junk)
  | replaced(Junk)
  | repeated
  | repeated_without_weight

fn listing(parcel: Parcel, flaw: Flaw?) -> Text {
  entry = json.encode(parcel)
  kind = flaw else return entry
  match kind {
    :left_out(field) => entry.replace(key(field), `"other":`)
    :spoiled(field, junk) => entry.replace(key(field), key(field) + junk.text + `,"other":`)
    :replaced(junk) => copy junk.text
    :repeated => "{entry},{entry}"
    :repeated_without_weight => "{entry},{entry.replace(key(:grams), `"other":`)}"
  }
}

fn key(field: Field) -> Text { json.quote(field.name) + ":" }

data OrderBody is Json { parcels: List<Text> }

fn ordered_parcels(request: PeerRequest) -> List<Text> {
  OrderBody { parcels } = json.try_decode<OrderBody>(request.body) else panic("a bad order")
  parcels
}

fn FakeServers.take_order(edit self, box: Str, request: PeerRequest) -> FakeResponse {
  parcels = ordered_parcels(request)
  if @jobs.get(box) is some(job) {
    expect job.ordered == parcels
    return FakeResponse {}
  }

  // Every parcel belongs to at most one box, and never to another customer's. An order has to be
  // repeated as it was, so a parcel that's been readdressed is only checked as its box leaves.
  expect parcels.all(id => not @is_boxed(id))
  owners = parcels.filter(id => not @readdressed.has(id)).map(id => @parcels[id].owner)
  expect Set.of(owners).size <= 1

  // A stopped parcel goes in no box that wasn't on record before the stop.
  expect @stopped.all((id, ledger) => not parcels.has(id) or ledger.contains(box))
  @jobs[box] = Job { ordered: parcels, packed_at: request.at + 1m }
  FakeResponse { status: 201 }
}

fn FakeServers.cancel(edit self, box: Str) -> FakeResponse {
  if @jobs[box].state is :departed { return FakeResponse { status: 409 } }
  @jobs[box].state = :canceled
  @jobs[box].tracking = none
  FakeResponse { status: 204 }
}

// The carton weighs 400 g, and the parcels are stacked in it.
fn FakeServers.weigh(self, job: Job) -> Int { 400 + job.ordered.sum(id => @real[id].grams) }

fn measure(job: Job) -> Dimensions {
  Dimensions { length: 20, width: 10, height: 10 * job.ordered.size }
}

fn FakeServers.describe(edit self, job: Job, request: PeerRequest) -> Text {
  if @answer_for_every_box is some(answer) { return copy answer }
  if job.state is not :open { return json.object().put("state", job.state.name).finish() }
  if request.at < job.packed_at { return `{"state":"working"}` }

  missing = job.ordered.filter(id => @lost.has(id))
  if not missing.is_empty() {
    return json.object().put("state", "short").put("missing", missing).finish()
  }

  if not is_unheard(request) {
    @reported_marks.extend(job.ordered.filter(id => @real[id].sea_only))
  }

  json.object()
    .put("state", "packed")
    .put("revision", job.revision)
    .put("parcels", job.ordered.map(id => @real[id]))
    .put("grams", @weigh(job))
    .put("cm", measure(job))
    .finish()
}

fn FakeServers.attach(edit self, box: Str, request: PeerRequest) -> FakeResponse {
  expect not @holds_stopped(box)
  edit job = @jobs[box]
  if job.state is not :open or job.revision != request.int_at("revision") {
    return FakeResponse { status: 409 }
  }

  tracking = request.text_at("tracking")
  expect not @voided.has(tracking.trim_prefix("T/"))
  job.tracking = tracking
  FakeResponse {}
}

// ## The carrier

fn FakeServers.sell(edit self, reference: Str, request: PeerRequest) -> FakeResponse {
  label = json.try_decode<Sold>(request.body) else panic("a bad label order")
  is_used = @jobs[label.box].state is :departed and @labels.has(reference)
  expect is_used or not @holds_stopped(label.box)
  if @voided.has(reference) { return FakeResponse { status: 409 } }
  if label.island == "Atlantis" { return FakeResponse { status: 422 } }
  if @labels.get(reference) is some(earlier) {
    expect earlier == label
  } else {
    // No parcel is covered by two valid labels, whether on one box or on a box and its replacement.
    parcels = @jobs[label.box].ordered
    expect @valid_labels().all(other => not @jobs[other.box].ordered.any(id => parcels.has(id)))
    expect label.grams <= if label.service == "air" { 30_000 } else { 70_000 }
    @labels[reference] = label
  }

  if @hides_sales { return FakeResponse { status: 500 } }
  FakeResponse {
    body: json.object()
      .put("tracking", "T/{reference}")
      .put("cents", 1000 + label.grams / 10)
      .finish(),
  }
}

fn FakeServers.void(edit self, reference: Str) -> FakeResponse {
  if @voided.has(reference) { return FakeResponse { status: 204 } }

  // No box is left to depart with a void label, unless it would fly a parcel that's marked.
  for _, job in @jobs {
    if job.tracking != "T/{reference}" { continue }
    expect @labels[reference].service == "air" and job.ordered.any(id => @real[id].sea_only)
    if job.state is :departed { return FakeResponse { status: 409 } }
  }

  @voided.add(reference)
  if @leaves_after_void { @slip_out() }
  FakeResponse { status: 204 }
}

pub fn FakeServers.valid_labels(self) -> List<Sold> {
  @labels.keys()
    .filter(reference => not @voided.has(reference))
    .map(reference => @labels[reference])
}

pub fn FakeServers.label_on(self, job: Job) -> Sold? {
  @labels[(try job.tracking).trim_prefix("T/")]
}

// ## What tests make happen

pub fn FakeServers.receive(edit self, parcel: Parcel) {
  @parcels[parcel.id] = parcel
  @real[parcel.id] = parcel
}

// The warehouse took this order before the test began.
pub fn FakeServers.add_job(edit self, box: Str, take ordered: List<Text>) {
  @jobs[box] = Job { ordered, packed_at: Moment.epoch() }
}

// This box got its first label before the test began.
pub fn FakeServers.add_label(edit self, box: Str) {
  edit job = @jobs[box]
  job.tracking = "T/{box}-1"
  (grams, cm) = (@weigh(@jobs[box]), measure(@jobs[box]))
  @labels["{box}-1"] = Sold { box, service: "air", recipient: "ann", island: "Grenada", grams, cm }
}

// What the warehouse may discover about a parcel.
pub type Surprise = lost | found | marked | unmarked | weighs(Grams) | box_canceled

pub fn FakeServers.discover(edit self, id: Str, surprise: Surprise) {
  if @jobs.any((_, job) => job.state is :departed and job.ordered.has(id)) { return }
  match surprise {
    :lost => @lost.add(id)
    :found => _ = @lost.swap_remove(id)
    :marked => @real[id].sea_only = true
    :unmarked => @real[id].sea_only = false
    :weighs(grams) => @real[id].grams = grams
    :box_canceled => {}
  }

  for _, edit job in @jobs {
    if job.state is not :open or not job.ordered.has(id) { continue }
    job.revision += 1
    job.tracking = none
    if surprise is :box_canceled { job.state = :canceled }
  }
}

// The parcel's box keeps its revision, and so its label.
pub fn FakeServers.mark_quietly(edit self, id: Str) { @real[id].sea_only = true }

// Changes what the shelf says, and not what's real.
pub fn FakeServers.list_at(edit self, id: Str, grams: Grams) { @parcels[id].grams = grams }

// A box's report has no addresses, so only a parcel that's on the shelf gets a new one.
pub fn FakeServers.readdress(edit self, id: Str, owner: Str, island: Str) {
  if @is_boxed(id) { return }
  @parcels[id] = Parcel { ..@parcels[id], owner, island }
  @readdressed.add(id)
}

pub fn FakeServers.note_stop(edit self, id: Str, ledger: Str) {
  if not @stopped.has(id) { @stopped[id] = ledger }
}

pub fn FakeServers.note_resumed(edit self, id: Str) { _ = @stopped.swap_remove(id) }

pub fn FakeServers.list_again(edit self, id: Str) { @relisted.add(id) }

pub fn FakeServers.list_wrongly(edit self, id: Str, flaw: Flaw) { @flaws[id] = flaw }

pub fn FakeServers.mend_listing(edit self, id: Str) { _ = @flaws.swap_remove(id) }

pub fn FakeServers.take_away(edit self, id: Str) { _ = @parcels.swap_remove(id) }

pub fn FakeServers.answer_for_boxes(edit self, answer: Text?) { @answer_for_every_box = answer }

pub fn FakeServers.ignore(edit self, call: Call, owner: Str) { @ignored = (call, owner) }

pub fn FakeServers.unsettle(edit self, unrest: Unrest?) { @unrest = unrest }

pub fn FakeServers.hide_sales(edit self, hides: Bool) { @hides_sales = hides }

pub fn FakeServers.put_off_calls(edit self, calls: [Call], status: Int) {
  @put_off = Map.of(calls, call => (call, status))
}

pub fn FakeServers.put_off_nothing(edit self) { @put_off = Map() }

pub fn FakeServers.send_off_before(edit self, call: Call) { @leaves_before = call }

pub fn FakeServers.send_off_after_void(edit self) { @leaves_after_void = true }

pub fn FakeServers.limit(edit self, server: Str, quota: Quota) {
  @quotas[server] = quota
  @checked = Set()
}

// Every box that has a label on leaves, whether or not it should.
pub fn FakeServers.slip_out(edit self) {
  for _, edit job in @jobs {
    if job.state is :open and job.tracking is not none { job.state = :departed }
  }
}

// This one leaves even if it has no label on, which breaks API.md.
pub fn FakeServers.force_out(edit self, box: Str) { @jobs[box].state = :departed }

// Every box that has a label leaves.
pub fn FakeServers.send_off(edit self) {
  for box in @jobs.keys() {
    job = copy @jobs[box]
    if job.state is not :open { continue }
    label = @label_on(job) else continue
    expect label.box == box and label.grams == @weigh(job) and label.cm == measure(job)
    for id in job.ordered {
      expect label.recipient == @parcels[id].owner and label.island == @parcels[id].island

      // A marked parcel never flies, and nor does one whose mark was reported and then dropped.
      expect label.service == "sea" or not (@real[id].sea_only or @reported_marks.has(id))
      expect not @lost.has(id)
    }

    @jobs[box].state = :departed
  }
}

// Describes the boxes that have left, as in "air P1+P2".
pub fn FakeServers.departures(self) -> List<Text> {
  gone = @jobs.values().filter(job => job.state is :departed)
  gone
    .map(job => "{@label_on(job)?.service else "unlabeled"} {job.ordered.sorted().join("+")}")
    .sorted()
}
