test "spare grams go to the largest remainders, and on a tie to the earlier part" {
  expect share(66.667, [2000, 1000, 4000]) == [19.048, 9.524, 38.095]
  expect share(800, [1000, 1000, 1000]) == [266.667, 266.667, 266.666]
  expect share(0.002, [1, 1, 4]) == [0.001, 0, 0.001]
}

test "a part that weighs nothing never gets a spare gram" {
  expect share(0.001, [0, 5, 5]) == [0, 0.001, 0]
}

test "the largest weights are shared exactly" {
  most = Kg.units(Int.max_value())
  expect share(most, [most, most, most])
    == [3074457345618258.603, 3074457345618258.602, 3074457345618258.602]
}
