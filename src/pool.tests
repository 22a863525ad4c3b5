import ./book { Book }
import ./testing/fixtures {
  analysis, concentrate, corn, finisher, grower, minerals, soy, stocked_book,
}

const unplanned: List<Moment?> = [none, none, none, none]

// The grower and the finisher are both short of protein.
fn poor_corn() -> Book {
  var book = stocked_book()
  book.accept(corn, "a", analysis(2, 6, 13))
  book
}

test "the recipe that's due first goes first, and one with no batch goes last" {
  book = poor_corn()
  grower_due: Moment? = each(none, Moment.epoch() + 2h)
  due: List<Moment?> = [none, none, grower_due, Moment.epoch() + 1h]
  var pool = Pool(3, 4)
  expect pool.start_next(book.formulas, due) == finisher
  expect pool.start_next(book.formulas, due) == grower
  expect pool.start_next(book.formulas, due) is none
}

test "recipes that are equally urgent take turns at a lone solver" {
  book = poor_corn()
  var pool = Pool(1, 4)
  for recipe in [grower, finisher, grower] {
    expect pool.start_next(book.formulas, unplanned) == recipe
    expect pool.start_next(book.formulas, unplanned) is none
    pool.finish(recipe)
  }
}

test "a recipe with no solution waits for new figures, which may have come already" {
  var book = poor_corn(), pool = Pool(2, 4)
  for _ in 0..2 { _ = pool.start_next(book.formulas, unplanned) }
  pool.finish(grower, :no_solution)
  expect pool.progress(grower, book.formulas[grower]) == :set_back(:no_solution)
  expect pool.next_retry() is none

  book.accept(corn, "a", analysis(3, 6.5, 13))
  pool.finish(finisher, :no_solution)
  for recipe in [grower, finisher] {
    expect pool.progress(recipe, book.formulas[recipe]) == :queued
  }
}

test "a failure is retried when its time comes" {
  book = poor_corn()
  later = Clock.monotonic() + 1m
  var pool = Pool(1, 4)
  _ = pool.start_next(book.formulas, unplanned)
  pool.finish(grower, :failed("it crashed", later))
  pool.retry_failures(later - 1ms)
  expect pool.next_retry() == later
  pool.retry_failures(later)
  expect pool.progress(grower, book.formulas[grower]) == :queued
}

test "no solver is asked to do without an ingredient that a recipe must have" {
  var book = stocked_book()
  book.set_stock(soy, "a", 0)  // Only the finisher may leave it out.
  pool = Pool(1, 4)
  expect [minerals, concentrate, grower, finisher].map(at => pool.progress(at, book.formulas[at]))
    == [:not_needed, :cannot_help, :cannot_help, :queued]
}
