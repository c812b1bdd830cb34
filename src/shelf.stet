// Sorts the warehouse's list into the parcels that can be trusted and the entries that can't.
import json { RawJson }
import ./parcel { Name, Parcel, ParcelId }

pub type Entry = sound(Parcel) | broken(ParcelId?, fault: Text)

pub type BadEntry =
  | repeated(ParcelId)
  | malformed(ParcelId, fault: Text)
  | nameless(number: Size, fault: Text)  // It has no usable id. The first entry is number 1.

pub data Shelf { parcels: List<Parcel> = [], bad_entries: List<BadEntry> = [] }

pub fn read_entry(raw: RawJson) -> Entry {
  parcel = raw.decode<Parcel>() catch e {
    field = if e.path.is_empty() { "it" } else { e.path[..] }
    return :broken(usable_id(raw), "{field} {e.reason}")
  }

  :sound(parcel)
}

fn usable_id(raw: RawJson) -> ParcelId? {
  leniently = json.Options { allow_duplicates: true, keep_deeper_raw: true }
  entry = json.parse_with(raw.text(), leniently) catch _ { return none }
  Name.of(try entry.at("id").as_text())
}

fn Entry.id(self) -> ParcelId? {
  match self {
    :sound(parcel) => parcel.id
    :broken(id, _) => id
  }
}

pub fn Shelf.of(entries: [Entry]) -> Shelf {
  var times_listed = Map<ParcelId, Int>()
  for entry in entries {
    if entry.id() is some(id) { times_listed.increment(id) }
  }

  var shelf = Shelf {}, repeated = Set<ParcelId>()
  for at, entry in entries {
    // Two entries for a parcel may disagree on its owner or its mark, so neither can be trusted.
    if entry.id() is some(id) and times_listed[id] > 1 {
      if not repeated.has(id) { shelf.bad_entries.push(:repeated(id)) }
      repeated.add(id)
      continue
    }

    match entry {
      :sound(parcel) => shelf.parcels.push(parcel)
      :broken(some(id), fault) => shelf.bad_entries.push(:malformed(id, fault))
      :broken(none, fault) => shelf.bad_entries.push(:nameless(at + 1, fault))
    }
  }

  shelf
}
