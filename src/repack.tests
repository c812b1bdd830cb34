import ./samples { packed, plan_of, sample, today }

fn by_air() -> Plan { plan_of([sample("a", 1000), sample("b", 1000)]) }

test "a box follows its plan in any order, up to the weight limit" {
  expect packed("b a", grams: 30_000).follows(by_air())
  expect packed("a!").follows(plan_of([sample("a", 1000, sea_only: true)]))
}

test "each difference from the plan is found" {
  at = today()
  (box, expected) = each(
    (packed("a"), Findings { at, missing: ["b"] }),
    (packed(""), Findings { at, missing: ["a", "b"] }),
    (packed("a b c"), Findings { at, strays: ["c"] }),
    (packed("a b!"), Findings { at, grounded: ["b"] }),
    (packed("a b", grams: 30_001), Findings { at, overweight: 30_001 }),
    (packed("a! c!"), Findings { at, missing: ["b"], strays: ["c"], grounded: ["a"] }),
  )
  expect not box.follows(by_air())
  expect box.findings(by_air(), at) == expected
}

test "the warehouse's answers are read by their state" {
  expect json.decode<Repack>(`{"state":"working","queue":4}`) == :working
  expect json.decode<Repack>(`{"state":"short","missing":["a"]}`)
    == :short(Short { missing: ["a"] })
  expect json.decode<Repack>(`{"state":"short","missing":[]}`) fails json.Error { .. }
  expect json.decode<Repack>(`{"state":"packed"}`) fails json.Error { .. }
}
