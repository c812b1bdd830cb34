import ./samples { air, usual_tariff }

test "a dense box is billed by weight, and a bulky one by size" {
  expect air.charge(10_000, 5_000) == Charge { kg: 10, amount: 53.00 }
  expect air.charge(1_000, 60_000) == Charge { kg: 12, amount: 62.00 }
}

test "a started kilogram is billed whole" {
  expect air.billed_kg(2_000, 10_000) == 2
  expect air.billed_kg(2_001, 10_000) == 3
  expect air.billed_kg(2_000, 10_001) == 3
  expect air.billed_kg(1, 1) == 1
}

test "the largest box has a price at the highest rate" {
  dearest = Rate { ..air, per_box: 10_000, per_kg: 10_000, cm3_per_kg: 100 }
  expect dearest.charge(1_000_000_000, 8_000_000_000).amount == 800_000_010_000
}

test "a tariff that makes no sense is refused" {
  good = json.encode(usual_tariff)
  expect json.decode_strict<Tariff>(good) == usual_tariff
  (from, to) = each(("4.50", "-4.50"), ("4.50", "4.505"), (":5000", ":0"), (":500,", ":30000,"))
  expect json.decode_strict<Tariff>(good.replace(from, to)) fails json.Error { .. }
}
