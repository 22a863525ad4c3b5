import ./testing/fixtures { exactly, portion }

test "a heavier portion counts for more" {
  expect blend([portion(3000, 8), portion(1000, 12)], 1) == exactly(9)
}

test "an average that doesn't fit is rounded both ways" {
  thirds: Profile = [Level { low: 8.333333, high: 8.333334 }]
  expect blend([portion(2, 8), portion(1, 9)], 1) == thirds
}

test "nothing has no average" {
  expect blend([], 1) is none
  expect blend([portion(0, 8)], 1) is none
}

test "one gram of unknown material spoils an average" {
  expect blend([portion(1000, 8), Portion { kg: 0.001, profile: none }], 1) is none
  expect blend([portion(1000, 8), Portion { kg: 0, profile: none }], 1) == exactly(8)
}

test "the largest weights don't overflow" {
  heaviest = Kg.units(Int.max_value())
  expect blend([portion(heaviest, 100), portion(heaviest, 50)], 1) == exactly(75)
}

test "a material that's blended with itself stays the same" (weights: List<Kg>, percent: Percent) {
  portions = weights.map(kg => portion(kg, percent)) + [portion(1, percent)]
  expect blend(portions, 1) == exactly(percent)
}
