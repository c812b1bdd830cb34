// What customers have asked for. It's kept apart from the ledger, so that it can change while a run
// is shipping.
import json { Json }
import time { Date }
import ./parcel { Name, Parcel, ParcelId }
import ./tariff { Mode }

// When a customer wants her next orders. She has one wish at most.
pub type Wish = hold(until: Date) | rush(asked_at: Moment)

// The first two fields have no default, so a file that has lost one isn't taken to have no
// requests.
pub type Requests {
  pub readonly wishes: Map<Name, Wish>,
  pub readonly stops: Set<ParcelId>,
  pub readonly choices: Map<Name, Mode> = Map(),  // Early releases didn't keep these.
}

pub Requests is Json { is_saved = true }

pub fn Requests.new() -> Requests { Requests { wishes: Map(), stops: Set() } }

// One customer's wish never costs another hers, or ends a stop or a choice.
spec fn keeps_others(later: Requests, earlier: Requests, owner: Name) -> Bool {
  later.stops == earlier.stops and later.choices == earlier.choices and every other: Name {
    other == owner or later.wishes.get(other) == earlier.wishes.get(other)
  }
}

// Replaces the owner's wish. A day that has already begun leaves her with none.
pub fn Requests.hold(edit self, owner: Name, until: Date, now: Moment) {
  claim @wishes.get(owner) == if now < until.start_of_day() { some(Wish.hold(until)) } else { none }
  claim keeps_others(self, old self, owner)

  if now < until.start_of_day() {
    @wishes[owner] = :hold(until)
  } else {
    @wishes.swap_remove(owner)
  }
}

pub fn Requests.rush(edit self, owner: Name, now: Moment) {
  claim @wishes.get(owner) == :rush(now) and keeps_others(self, old self, owner)

  @wishes[owner] = :rush(now)
}

pub fn Requests.stop(edit self, parcel: ParcelId) {
  claim @wishes == old @wishes and @choices == old @choices
  claim every id: ParcelId { @stops.has(id) == (id == parcel or (old @stops).has(id)) }

  @stops.add(parcel)
}

pub data NotStopped { parcel: ParcelId }

pub fn Requests.resume(edit self, parcel: ParcelId) {
  claim succeeds == (old @stops).has(parcel) and @wishes == old @wishes and @choices == old @choices
  claim every id: ParcelId { @stops.has(id) == (id != parcel and (old @stops).has(id)) }

  if not @stops.has(parcel) { fail NotStopped { parcel } }
  @stops.swap_remove(parcel)
}

// Replaces the owner's choice. With none, her parcels may go either way.
pub fn Requests.choose(edit self, owner: Name, choice: Mode?) {
  claim @choices.get(owner) == choice and @wishes == old @wishes and @stops == old @stops
  claim every other: Name {
    other == owner or @choices.get(other) == (old @choices).get(other)
  }

  if choice is some(mode) { @choices[owner] = mode } else { @choices.swap_remove(owner) }
}

pub spec fn is_on_hold(owner: Name, wanted: Requests, now: Moment) -> Bool {
  wanted.wishes.get(owner) is some(:hold(until)) and now < until.start_of_day()
}

// The day on which the owner's hold ends, if she's on hold now.
pub fn Requests.hold_on(self, owner: Str, now: Moment) -> Date? {
  some(:hold(until)) = @wishes.get(owner) else return none
  if now < until.start_of_day() { until } else { none }
}

pub fn Requests.is_rushed(self, parcel: Parcel) -> Bool {
  @wishes.get(parcel.owner) is some(:rush(asked_at)) and parcel.received_at <= asked_at
}
