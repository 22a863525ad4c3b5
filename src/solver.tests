import ./testing/fixtures { analysis, corn, example_plant, finisher, grower, soy, stocked_book }

fn answer(output: Str) -> Answer { read_answer(example_plant().recipes[grower], output) }

test "a request has the limits, and the figures that the check will use" {
  expect request(stocked_book().formulas[grower])
    == [
      `{"recipe":"grower","batch_kg":1000.000,"limits":[`,
      `{"nutrient":"protein","min":17.000000,"max":20.000000},`,
      `{"nutrient":"moisture","min":0.000000,"max":14.000000}],"ingredients":[`,
      `{"name":"corn","kg":700.000,"min_kg":550.000,"max_kg":800.000,"percent":{`,
      `"protein":{"low":9.000000,"high":9.000000},`,
      `"moisture":{"low":13.000000,"high":13.000000}}},`,
      `{"name":"concentrate","kg":300.000,"min_kg":200.000,"max_kg":450.000,"percent":{`,
      `"protein":{"low":39.600000,"high":39.600000},`,
      `"moisture":{"low":9.700000,"high":9.700000}}}]}`,
    ].join("")
}

test "a request has an average that needs rounding both ways" {
  var book = stocked_book()
  book.set_stock(corn, "b", 20_000)
  book.accept(corn, "b", analysis(1, 8, 13))
  expect request(book.formulas[grower]).contains(`"protein":{"low":8.333333,"high":8.333334}`)
}

test "a request has the current weights, and not the written ones" {
  var book = stocked_book()
  expect book.offer(grower, [650, 350]) == []
  asked = json.decode<Request>(request(book.formulas[grower]))
  expect asked.ingredients.map(choice => choice.kg) == [650, 350]
}

test "an empty bin isn't offered" {
  var book = stocked_book()
  book.set_stock(soy, "a", 0)
  asked = json.decode<Request>(request(book.formulas[finisher]))
  expect asked.ingredients.map(choice => choice.name) == ["corn", "canola", "minerals"]
}

test "weights are matched by name, and an ingredient that's left out weighs nothing" {
  expect answer(`{"type":"solved","kg":{"concentrate":349.5,"corn":650.5},"cost":3}`)
    == :weights([650.5, 349.5])
  expect answer(`{"type":"solved","kg":{"concentrate":1000}}`) == :weights([0, 1000])
  expect answer(`{"type":"no_solution"}`) == :no_solution
}

test "an answer is never rounded or repaired" {
  kg = each(
    `"corn":-1`,
    `"corn":650.0001`,
    `"corn":1e30`,
    `"corn":NaN`,
    `"corn":1,"corn":2`,
    `"sand":0`,
  )
  expect answer(`{"type":"solved","kg":{` + kg + `}}`) is :failed(_)
  expect answer(each("", "oops", `{"type":"solved","kg":{"corn":650`)) is :failed(_)
}
