import ./hat { Repair }

test "an invented hat feeds the ear, and its repair feeds the mouth" {
  var rng = random.new(each(100..130))
  invented = invent_hat(edit rng)
  mended = invented.linkage.with_pivot(invented.repair.pivot, invented.repair.hole)
  expect path(invented.linkage).any(spot => spot.distance(ear) <= 0.5)
  expect path(invented.linkage).all(spot => spot.distance(mouth) > 0.5)
  expect path(mended).any(spot => spot.distance(mouth) <= 0.5)

  // Leaving a pivot where it is doesn't count as a repair.
  idle = Repair { pivot: :crank, hole: invented.linkage.crank_pivot }
  expect Hat.of(invented.linkage, idle) is none
}
