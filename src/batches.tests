import ./testing/fixtures {
  analysis, concentrate, corn, finisher, grower, hour, plant_file, stocked_book,
}
import ./tickets { MixWeight }

fn one_batch(book: Book) -> Batches {
  var batches = Batches()
  batches.schedule(book, "b1", "grower", hour(8))
  batches
}

test "a ticket has the recipe, and every mix within it" {
  var book = stocked_book(), batches = one_batch(book)
  ticket = batches.start(edit book, "b1")
  expect ticket.feed.weights.map(weight => "{weight.ingredient} {weight.kg}")
    == ["corn 700.000", "concentrate 300.000"]
  expect ticket.mixes.map(mix => mix.recipe) == ["minerals", "concentrate"]
}

test "a ticket has a shared mix once, and leaves out one that weighs nothing" {
  edited = plant_file.replace(
    `"canola": {"kg": 0, "max_kg": 550}`,
    `"concentrate": {"kg": 0, "max_kg": 550}`,
  )
  var book = stocked_book(edited), batches = Batches()
  for batch in ["b1", "b2"] { batches.schedule(book, batch, "finisher", hour(8)) }

  expect batches.start(edit book, "b1").mixes.map(mix => mix.recipe) == ["minerals"]
  expect book.offer(finisher, [1500, 0, 450, 50]) == []
  expect batches.start(edit book, "b2").mixes.map(mix => mix.recipe) == ["minerals", "concentrate"]
}

test "a batch can't start while its recipe is held, and stays planned" {
  var book = stocked_book(), batches = one_batch(book)
  book.accept(corn, "a", analysis(2, 7, 13))
  expect batches.start(edit book, "b1") fails :held(2)
  expect book.offer(grower, [650, 350]) == []
  expect batches.start(edit book, "b1").feed.weights[0].kg == 650
}

test "a mix whose share rounds down to nothing stays on the ticket, and draws nothing" {
  edited = plant_file
    .replace(`"kg": 700, "min_kg": 550, "max_kg": 800`, `"kg": 999.999`)
    .replace(`"kg": 300, "min_kg": 200, "max_kg": 450`, `"kg": 0.001`)
    .replace(`"min": 17, `, "")
  var book = stocked_book(edited), batches = one_batch(book)
  ticket = batches.start(edit book, "b1")
  expect ticket.make
    == [MixWeight { recipe: "minerals", kg: 0 }, MixWeight { recipe: "concentrate", kg: 0.001 }]
  expect ticket.draws is some(draws) and draws.map(draw => draw.bin) == ["corn", "soy"]
}

test "a batch's own weight is shared by the weights that are approved when it starts" {
  var book = stocked_book(), batches = one_batch(book)
  batches.schedule(book, "b2", "grower", hour(8), kg: 100)
  expect book.offer(grower, [650, 350]) == []
  expect batches.start(edit book, "b2").feed.weights.map(weight => weight.kg) == [65, 35]
  expect batches.start(edit book, "b1").feed.weights.map(weight => weight.kg) == [650, 350]
}

test "a batch of a held recipe can't start, even if its own weight would round into the limits" {
  var book = stocked_book(), batches = Batches()
  batches.schedule(book, "b1", "grower", hour(8), kg: 0.003)
  book.accept(corn, "a", analysis(2, 7, 13))
  expect scaled(book.formulas[grower], 0.003).is_approved()
  expect batches.start(edit book, "b1") fails :held(2)
}

test "a mix that gets none of a small batch stays on its ticket" {
  var book = stocked_book(), batches = Batches()
  batches.schedule(book, "b1", "finisher", hour(8), kg: 0.006)
  ticket = batches.start(edit book, "b1")
  expect ticket.feed.weights.map(weight => weight.kg) == [0.005, 0.001, 0, 0]
  expect ticket.mixes.map(mix => mix.recipe) == ["minerals"]
  expect ticket.make == [MixWeight { recipe: "minerals", kg: 0 }]
}

test "nothing changes a batch that's mixing" {
  var book = stocked_book(), batches = one_batch(book)
  ticket = batches.start(edit book, "b1")
  book.accept(corn, "a", analysis(2, 7, 13))
  expect book.offer(concentrate, [310, 140, 50]) == [] and book.offer(grower, [650, 350]) == []
  expect batches.schedule(book, "b1", "finisher", hour(9)) fails :already_mixing

  expect batches.cancel("b1") fails :already_mixing
  expect batches.start(edit book, "b1") == ticket
}

test "a batch that's canceled or finished can't be started" {
  var book = stocked_book(), batches = one_batch(book)
  expect batches.finish("b1") fails :not_mixing
  if each(true, false) {
    batches.cancel("b1")
  } else {
    _ = batches.start(edit book, "b1")
    batches.finish("b1")
  }

  expect batches.start(edit book, "b1") fails :not_planned
  expect batches.cancel("b1") fails :not_planned
}
