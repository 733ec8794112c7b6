const hill = Street {
  slope: 0.2,
  length: 10.0,
  crossings: [Stretch { from: 4.0, to: 6.0 }],
  drains: [Stretch { from: 8.0, to: 8.25 }],
}

test "the ground falls with the slope, dips at a crossing and drops at the slipway" {
  expect hill.height_at(-1.0).is_near(0.2, 1e-9)
  expect hill.height_at(3.0).is_near(-0.6, 1e-9)
  expect hill.height_at(5.0).is_near(-1.07, 1e-9)
  expect hill.height_at(10.5).is_near(-2.1, 1e-9)
  expect hill.height_at(11.6).is_near(-3.02, 1e-9)
  expect hill.sea_level().is_near(-2.75, 1e-9)
  expect hill.shore().is_near(11.3, 1e-9)
}

test "a foot catches on either curbstone and in the drain, and nowhere else" {
  for x in [3.96, 4.04, 5.96, 6.04] { expect hill.hazard_at(x) == some(:curb) }
  for x in [8.0, 8.24] { expect hill.hazard_at(x) == some(:drain) }
  for x in [0.0, 3.94, 4.06, 5.0, 6.06, 7.99, 8.25] { expect hill.hazard_at(x) is none }
}
