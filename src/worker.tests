import ./batches { Batches }
import ./blend { Percent }
import ./fixtures { analysis, grower, stocked_book }

const too_low = "protein is 16.78%, below the minimum of 17%"

fn Worker.retest_corn(edit self, revision: Int, protein: Percent) {
  @mill.book.accept(0, "a", analysis(revision, protein, 13))
}

fn Worker.answer(edit self, answer: Answer) { _ = @take_answer(grower, answer, Clock.monotonic()) }

// What the mill is told about the grower.
fn Worker.news(edit self) -> List<Text> {
  @new_verdicts().filter_map(verdict => match verdict {
    :approved(release) if release.recipe == "grower" =>
      some("approved with {release.weights[0].kg}")
    :held(hold) if hold.recipe == "grower" => some("{hold.solver.name}: {hold.reasons.join(" / ")}")
    else => none
  })
}

// A solver is working on the grower, for corn with 7% protein.
fn solving_grower() -> Worker {
  var worker = Worker(Mill { book: stocked_book(), batches: Batches() }, 1)
  expect worker.news() == ["approved with 700.000"] and worker.assign_solvers() == []
  worker.retest_corn(2, 7)
  expect worker.assign_solvers() == [grower] and worker.news() == ["solving: {too_low}"]
  worker
}

test "an old answer that's still valid is approved, and announced once" {
  var worker = solving_grower()
  worker.retest_corn(3, each(7, 6, 9))
  worker.answer(:weights([650, 350]))
  expect worker.news() == ["approved with 650.000"]
  expect worker.news() == []
}

test "an answer that newer figures rule out sends the recipe back to the queue" {
  var worker = solving_grower()
  worker.retest_corn(3, 6)
  worker.answer(:weights([690, 310]))
  expect worker.news() == ["queued: protein is 16.08%, below the minimum of 17%"]
  worker.retest_corn(4, 7)
  expect worker.news() == ["queued: {too_low}"]
}

test "a bad answer doesn't disturb a recipe that has recovered" {
  var worker = solving_grower()
  worker.retest_corn(3, 9)
  worker.answer(each(:weights([550, 450]), :no_solution, :failed("it crashed")))
  expect worker.news() == ["approved with 700.000"]
}

test "a wrong answer is one more reason for the hold" {
  var worker = solving_grower()
  worker.answer(:weights([650, 350.001]))
  expect worker.assign_solvers() == []
  expect worker.news()
    == ["failed: {too_low} / the solver's answer was rejected: the weights don't add up to 1000 kg"]
}

test "a hold says which of a solver's weights were outside their ranges" {
  var worker = solving_grower()
  worker.answer(:weights([540, 460]))
  expect worker.news() is [news]
    and news.contains("corn is 540 kg, below the minimum of 550 kg")
    and news.contains("concentrate is 460 kg, above the maximum of 450 kg")
}

test "no solution stands until the figures change" {
  var worker = solving_grower()
  worker.answer(:no_solution)
  expect worker.assign_solvers() == [] and worker.news() == ["no_solution: {too_low}"]
  worker.retest_corn(3, 7.1)
  expect worker.assign_solvers() == [grower]
}
