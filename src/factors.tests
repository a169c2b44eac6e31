import ./samples

test "a quantity is converted to the nearest kilogram" {
  factors = samples.factors()
  expect factors.to_tonnes("20 lots") == 2721.555  // 2,721.55499…
  expect factors.to_tonnes("1 Lot") == 136.078     // 136.07774…
  expect factors.to_tonnes("36,743.7 bu") == 1000
  expect factors.to_tonnes("0.0005 MT") == 0.001
}

test "the supplied factor is the one that's used" {
  expect read("Unit, Bushels\nMT,40\n").to_tonnes("100 bu") == 2.5
}

test "tonnes are never changed by conversion" (tonnes: Tonnes, per_tonne: Bushels) {
  if tonnes == 0 { return }
  expect read("unit,bushels\nMT,{per_tonne}").to_tonnes("{tonnes} MT") == tonnes
}

test "a quantity that can't be converted is refused" {
  quantity = each("20", "20 bags", "0 lots", "-1 lots", "0.0004 MT", "90,000,000,000 lots")
  expect samples.factors().to_tonnes(quantity) fails Problem { .. }
}

test "factors that are missing, repeated or impossible are refused" {
  lines = each("lot,5000", "MT,36\nmt,37", "MT,0", "MT,-1", "MT,x", "MT,36\nbu,2", "MT,36\n,2")
  expect read("unit,bushels\n{lines}") fails Problem { .. }
}

test "half a kilogram goes up, and a billion tonnes is the most" {
  factors = samples.factors()
  expect factors.to_tonnes("1.00049999 MT") == 1 and factors.to_tonnes("1.0005 MT") == 1.001
  expect factors.to_tonnes("1,000,000,000.0004 MT") == 1_000_000_000
  expect factors.to_tonnes("1,000,000,000.0005 MT") fails Problem { .. }
  expect factors.to_tonnes("1,5 lots") fails Problem { .. }

  // This many kilograms don't fit in 64 bits.
  extreme = read("unit,bushels\nMT,0.00000001\nship,1000000")
  expect extreme.to_tonnes("90,000,000,000 ship") fails Problem { .. }
}

test "half a lot is never rounded up, and comes only from the factor for lots" {
  expect samples.factors().half_lot() == 68.038  // 68.03887…
  expect read("unit,bushels\nMT,40\nLots,5000").half_lot() == 62.5
  expect read("unit,bushels\nMT,40\nlot,5000").half_lot() == 0
  expect read("unit,bushels\nMT,0.00000001\nlots,1000000").half_lot() == 50_000_000_000_000
}
