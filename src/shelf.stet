// Sorts the warehouse's list into the parcels that can be trusted and the entries that can't.
import json { RawJson }
import ./parcel { Name, Parcel, ParcelId, Sighting }

pub type Entry = sound(Parcel) | broken(Sighting?, fault: Text)

pub type BadEntry =
  | repeated(ParcelId)
  | malformed(ParcelId, fault: Text)
  | nameless(number: Size, fault: Text)  // It has no usable id. The first entry is number 1.

pub data Shelf {
  parcels: List<Parcel> = [],
  bad_entries: List<BadEntry> = [],
  sightings: List<Sighting> = [],  // Every entry with a usable id has one, even if it's bad.
}

pub fn read_entry(raw: RawJson) -> Entry {
  parcel = raw.decode<Parcel>() catch e {
    field = if e.path.is_empty() { "it" } else { e.path[..] }
    return :broken(salvage(raw), "{field} {e.reason}")
  }

  :sound(parcel)
}

// Reads what it can of a bad entry. Returns none if it has no usable id.
fn salvage(raw: RawJson) -> Sighting? {
  leniently = json.Options { allow_duplicates: true, keep_deeper_raw: true }
  entry = json.parse_with(raw.text(), leniently) catch _ { return none }
  members = try entry.root().as_object()
  Sighting {
    id: try name_in(entry.at("id")),
    owner: name_in(entry.at("owner")),
    island: name_in(entry.at("island")),
    sea_only: members.any(member => member.name == "sea_only" and member.value.as_bool() == true),
  }
}

fn name_in(value: json.Node) -> Name? { Name.of(try value.as_text()) }

fn Entry.id(self) -> ParcelId? { @sighting()?.id }

fn Entry.sighting(self) -> Sighting? {
  match self {
    :sound(parcel) => parcel.sighting()
    :broken(seen, _) => seen
  }
}

spec fn is_only_entry(id: ParcelId, entries: [Entry]) -> Bool {
  entries.count(entry => entry.id() == id) == 1
}

spec fn is_reported(entry: Entry, at: Int, bad_entries: [BadEntry]) -> Bool {
  any bad in bad_entries {
    match bad {
      :repeated(id) | :malformed(id, _) => entry.id() == id
      :nameless(number, _) => entry.id() is none and number == at + 1
    }
  }
}

// A sound entry with an id of its own is kept, whatever the others hold. Any other is reported.
spec fn is_sorted(entries: [Entry], at: Int, shelf: Shelf) -> Bool {
  if entries.get(at) is some(:sound(parcel)) and is_only_entry(parcel.id, entries) {
    shelf.parcels.has(parcel)
  } else {
    entries.get(at) is some(entry) and is_reported(entry, at, shelf.bad_entries)
  }
}

pub fn Shelf.of(entries: [Entry]) -> Shelf {
  claim every at in 0..entries.size { is_sorted(entries, at, result) }

  // Nothing else is kept, so nothing else can be boxed or make a parcel due.
  claim every parcel in result.parcels {
    entries.has(:sound(parcel)) and is_only_entry(parcel.id, entries)
  }

  // Each entry's mark and address are passed on, if it says whose they are.
  claim every entry in entries {
    if entry is :broken(some(seen), _) { result.sightings.has(seen) }
  }

  claim every entry in entries {
    if entry is :sound(parcel) {
      any seen in result.sightings {
        seen.id == parcel.id
          and seen.owner == parcel.owner
          and seen.island == parcel.island
          and seen.sea_only == parcel.sea_only
      }
    }
  }

  var shelf = Shelf { sightings: entries.filter_map(entry => entry.sighting()) }
  var times_listed = Map<ParcelId, Int>(), repeated = Set<ParcelId>()
  for at, entry in entries {
    invariant every id: ParcelId {
      (times_listed.get(id) else 0) == entries[..at].count(done => done.id() == id)
    }

    if entry.id() is some(id) { times_listed.increment(id) }
  }

  for at, entry in entries {
    invariant every done in 0..at { is_sorted(entries, done, shelf) }
    invariant every id in repeated { shelf.bad_entries.has(:repeated(id)) }
    invariant every parcel in shelf.parcels {
      entries.has(:sound(parcel)) and is_only_entry(parcel.id, entries)
    }

    // Two entries for a parcel may disagree on its owner or its mark, so neither can be trusted.
    if entry.id() is some(id) and times_listed[id] > 1 {
      if not repeated.has(id) { shelf.bad_entries.push(:repeated(id)) }
      repeated.add(id)
      continue
    }

    match entry {
      :sound(parcel) => shelf.parcels.push(parcel)
      :broken(some(seen), fault) => shelf.bad_entries.push(:malformed(seen.id, fault))
      :broken(none, fault) => shelf.bad_entries.push(:nameless(at + 1, fault))
    }
  }

  shelf
}
