import ./samples { sample }

fn shelf_of(entries: [Text]) -> Shelf {
  listed = json.decode<List<RawJson>>("[{entries.join(",")}]")
  Shelf.of(listed.map(raw => read_entry(raw)))
}

test "a mark is seen wherever it is among the entries for an id, or among an entry's fields" {
  plain = json.encode(sample("P1", 1000))
  marked = each(
    plain.replace("false", "true"),
    plain.replace("false", `true,"sea_only":false`),
    plain.replace("false", `false,"sea_only":true`),
    `{"id":"P1","sea_only":true}`,
  )
  found = shelf_of(if each(true, false) { [plain, marked] } else { [marked, plain] })
  expect found.parcels.is_empty() and found.bad_entries == [:repeated("P1")]
  expect found.sightings.count(seen => seen.id == "P1" and seen.sea_only) == 1
}
