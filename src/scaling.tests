import ./formula { Weight }
import ./testing/fixtures { analysis, corn, finisher, grower, stocked_book }

test "a scaled formula keeps its proportions, whatever its ingredients' ranges" {
  formula = stocked_book().formulas[finisher]
  expect scaled(formula, 500).weights() == [400, 87.5, 0, 12.5]
  expect scaled(formula, 5000).weights() == [4000, 875, 0, 125]
  expect scaled(formula, each(500, 5000)).is_approved()
  expect scaled(formula, 2000).release() == formula.release()
}

test "a scaled formula's spare gram goes to the earlier name, and not the earlier ingredient" {
  expect scaled(stocked_book().formulas[grower], 100.005).release().weights
    == [Weight { ingredient: "corn", kg: 70.003 }, Weight { ingredient: "concentrate", kg: 30.002 }]
}

test "rounding to the gram can take a scaled formula outside a nutrient limit" {
  var book = stocked_book()
  expect scaled(book.formulas[grower], 0.001).faults == [:below("protein", 9, 17)]
  expect scaled(book.formulas[grower], 0.002).faults == [:above("protein", 24.3, 20)]

  // Now the grower has exactly its most moisture, so a spare gram has to move from the corn.
  book.accept(corn, "a", analysis(2, 9, 15.842857))
  expect scaled(book.formulas[grower], 500).is_approved()
  expect ingredient_shares(book.formulas[grower], 500.001) == [350.001, 150]
  moved = scaled(book.formulas[grower], 500.001)
  expect moved.weights() == [350, 150.001] and moved.is_approved()
}
