import ./testing/fixtures { analysis, concentrate, corn, hour, plant_file, stocked_book }

test "a mix is due with the first planned batch that needs it" {
  var book = stocked_book(), batches = Batches()
  batches.schedule(book, "b1", "grower", hour(8))
  batches.schedule(book, "b2", "grower", hour(9))
  batches.schedule(book, "b3", "finisher", hour(6))
  expect due_times(batches, book) == [hour(6), hour(8), hour(8), hour(6)]
  _ = batches.start(edit book, "b3")
  expect due_times(batches, book) == [hour(8), hour(8), hour(8), none]
}

test "a mix that weighs nothing is only due with a held feed that may use it" {
  (max_kg, is_held) = (each(0, 550), each(false, true))
  edited = plant_file.replace(
    `"canola": {"kg": 0, "max_kg": 550`,
    `"concentrate": {"kg": 0, "max_kg": ` + "{max_kg}",
  )
  var book = stocked_book(edited), batches = Batches()
  batches.schedule(book, "b1", "finisher", hour(8))
  if is_held { book.accept(corn, "a", analysis(2, 6, 13)) }
  expect (due_times(batches, book)[concentrate] == hour(8)) == (is_held and max_kg > 0)
}
