// Sorts the warehouse's list into the parcels that can be trusted and the entries that can't.
import json { RawJson }
import ./parcel { Name, Parcel, ParcelId, Sighting }

pub type Entry = sound(Parcel) | broken(Sighting?, fault: Text)

pub type BadEntry =
  | repeated(ParcelId)
  | malformed(ParcelId, fault: Text)
  | nameless(number: Size, fault: Text)  // It has no usable id. The first entry is number 1.

pub data Shelf {
  parcels: List<Parcel> = [],
  bad_entries: List<BadEntry> = [],
  sightings: List<Sighting> = [],  // Every entry with a usable id has one, even if it's bad.
}

pub fn read_entry(raw: RawJson) -> Entry {
  parcel = raw.decode<Parcel>() catch e {
    field = if e.path.is_empty() { "it" } else { e.path[..] }
    return :broken(salvage(raw), "{field} {e.reason}")
  }

  :sound(parcel)
}

// Reads what it can of a bad entry. Returns none if it has no usable id.
fn salvage(raw: RawJson) -> Sighting? {
  leniently = json.Options { allow_duplicates: true, keep_deeper_raw: true }
  entry = json.parse_with(raw.text(), leniently) catch _ { return none }
  members = try entry.root().as_object()
  Sighting {
    id: try name_in(entry.at("id")),
    owner: name_in(entry.at("owner")),
    island: name_in(entry.at("island")),
    sea_only: members.any(member => member.name == "sea_only" and member.value.as_bool() == true),
  }
}

fn name_in(value: json.Node) -> Name? { Name.of(try value.as_text()) }

fn Entry.id(self) -> ParcelId? { @sighting()?.id }

fn Entry.sighting(self) -> Sighting? {
  match self {
    :sound(parcel) => parcel.sighting()
    :broken(seen, _) => seen
  }
}

pub fn Shelf.of(entries: [Entry]) -> Shelf {
  var shelf = Shelf { sightings: entries.filter_map(entry => entry.sighting()) }
  var times_listed = Map<ParcelId, Int>(), repeated = Set<ParcelId>()
  for seen in shelf.sightings { times_listed.increment(seen.id) }

  for at, entry in entries {
    // Two entries for a parcel may disagree on its owner or its mark, so neither can be trusted.
    if entry.id() is some(id) and times_listed[id] > 1 {
      if not repeated.has(id) { shelf.bad_entries.push(:repeated(id)) }
      repeated.add(id)
      continue
    }

    match entry {
      :sound(parcel) => shelf.parcels.push(parcel)
      :broken(some(seen), fault) => shelf.bad_entries.push(:malformed(seen.id, fault))
      :broken(none, fault) => shelf.bad_entries.push(:nameless(at + 1, fault))
    }
  }

  shelf
}
