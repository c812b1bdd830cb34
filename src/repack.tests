import ./samples { packed, plan_of, sample }

fn by_air() -> Plan { plan_of([sample("a", 1000), sample("b", 1000)]) }

test "a box follows its plan in any order, up to the weight limit" {
  expect packed("b a", grams: 30_000).follows(by_air())
  expect packed("a!").follows(plan_of([sample("a", 1000, sea_only: true)]))
}

test "the warehouse's answers are read by their state" {
  expect json.decode<Repack>(`{"state":"working","queue":4}`) == :working
  expect json.decode<Repack>(`{"state":"short","missing":["a"]}`)
    == :short(Short { missing: ["a"] })
  expect json.decode<Repack>(`{"state":"short","missing":[]}`) fails json.Error { .. }
  expect json.decode<Repack>(`{"state":"packed"}`) fails json.Error { .. }
}
