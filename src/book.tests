import ./blend { Level }
import ./testing/fixtures {
  analysis, concentrate, corn, example_plant, finisher, grower, limestone, minerals, soy,
  stocked_book,
}

fn Book.held(self) -> List<Text> {
  @formulas.filter(formula => not formula.is_approved()).map(formula => formula.recipe.name)
}

test "every recipe is held until its bins have figures" {
  expect Book(example_plant()).held() == ["minerals", "concentrate", "grower", "finisher"]
  expect stocked_book().held() == []
}

test "an analysis reaches a recipe through a mix within a mix" {
  var book = stocked_book()
  book.accept(limestone, "a", analysis(2, 0, 11))
  expect book.formulas[minerals].profile is some([_, Level { low: 9, high: 9 }])
  expect book.formulas[concentrate].profile is some([_, Level { low: 10.5, high: 10.5 }])
  expect book.formulas[grower].profile is some([_, Level { low: 12.25, high: 12.25 }])
}

test "a recipe is held while it's outside a limit, and no longer" {
  var book = stocked_book()
  book.accept(corn, "a", analysis(2, 7, 13))
  expect book.held() == ["grower"]
  expect book.formulas[grower].faults == [:below("protein", 16.78, 17)]
  book.accept(corn, "a", analysis(3, 8, 13))
  expect book.held() == []
}

test "a held mix holds the recipes that use it, and mending it frees them" {
  var book = stocked_book()
  book.accept(soy, "a", analysis(2, 45, 11))
  expect book.held() == ["concentrate", "grower"]
  expect book.offer(concentrate, [400, 50, 50]) == []
  expect book.held() == []
}

test "new weights for a mix can put a recipe that uses it outside its limits" {
  var book = stocked_book()
  book.accept(corn, "a", analysis(2, 10.5, 13))
  expect book.held() == [] and book.offer(concentrate, [450, 0, 50]) == []
  expect book.formulas[grower].faults == [:above("protein", 20.31, 20)]
}

test "an empty bin can be worked around" {
  var book = stocked_book()
  book.set_stock(soy, "a", 0)
  expect book.offer(finisher, [1450, 1, 499, 50]) == [:unavailable(1)]
  expect book.offer(finisher, [1450, 0, 500, 50]) == []
  expect book.held() == ["concentrate", "grower"]
}

test "a bin is short if it lacks even a gram, and shortages are in order of name" {
  expect stocked_book().shortages([10_000.001, 10_000, 20_000, 0, 1]) == [
    Shortage { bin: "canola", kg: 10_000, needed: 20_000 },
    Shortage { bin: "corn", kg: 10_000, needed: 10_000.001 },
  ]
}

test "draws are in order of name, and one that empties a bin holds the recipes that use it" {
  var book = stocked_book()
  expect book.draw([1, 0, 10_000, 0, 0]).map(draw => draw.bin) == ["canola", "corn"]
  expect book.held() == ["concentrate", "grower"]
}
