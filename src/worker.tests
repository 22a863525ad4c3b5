import ./blend { Percent }
import ./testing/events
import ./testing/fixtures { analysis, corn, grower, stocked_mill, too_low }

fn Worker.retest_corn(edit self, revision: Int, protein: Percent) {
  @mill.book.accept(corn, "a", analysis(revision, protein, 13))
}

fn Worker.answer(edit self, answer: Answer) { _ = @take_answer(grower, answer, Clock.monotonic()) }

fn Worker.reset(edit self) {
  expect @mill.handle_line(1, events.reset("grower")) is :accepted(_)
}

// What the mill is told about the grower.
fn Worker.news(edit self) -> List<Text> {
  @new_verdicts().filter_map(verdict => match verdict {
    :approved(release) if release.recipe == "grower" =>
      some("approved with {release.weights[0].kg}")
    :held(hold) if hold.recipe == "grower" => some("{hold.solver.name}: {hold.reasons.join(" / ")}")
    else => none
  })
}

// A solver is working on the grower, for corn with 7% protein.
fn solving_grower(solver_count: PoolSize = 1) -> Worker {
  var worker = Worker(stocked_mill(), solver_count)
  expect worker.news() == ["approved with 700.000"] and worker.assign_solvers() == []
  worker.retest_corn(2, 7)
  expect worker.assign_solvers() == [grower] and worker.news() == ["solving: {too_low}"]
  worker
}

test "an old answer that's still valid is approved, and announced once" {
  var worker = solving_grower()
  worker.retest_corn(3, each(7, 6, 9))
  worker.answer(:weights([650, 350]))
  expect worker.news() == ["approved with 650.000"]
  expect worker.news() == []
}

test "an answer that newer figures rule out sends the recipe back to the queue" {
  var worker = solving_grower()
  worker.retest_corn(3, 6)
  worker.answer(:weights([690, 310]))
  expect worker.news() == ["queued: protein is 16.08%, below the minimum of 17%"]
  worker.retest_corn(4, 7)
  expect worker.news() == ["queued: {too_low}"]
}

test "a bad answer doesn't disturb a recipe that has recovered" {
  var worker = solving_grower()
  worker.retest_corn(3, 9)
  worker.answer(each(:weights([550, 450]), :no_solution, :failed("it crashed")))
  expect worker.news() == ["approved with 700.000"]
}

test "a wrong answer is one more reason for the hold" {
  var worker = solving_grower()
  worker.answer(:weights([650, 350.001]))
  expect worker.assign_solvers() == []
  expect worker.news()
    == ["failed: {too_low} / the solver's answer was rejected: the weights don't add up to 1000 kg"]
}

test "a hold says which of a solver's weights were outside their ranges" {
  var worker = solving_grower()
  worker.answer(:weights([540, 460]))
  expect worker.news() is [news]
    and news.contains("corn is 540 kg, below the minimum of 550 kg")
    and news.contains("concentrate is 460 kg, above the maximum of 450 kg")
}

test "no solution stands until the figures change" {
  var worker = solving_grower()
  worker.answer(:no_solution)
  expect worker.assign_solvers() == [] and worker.news() == ["no_solution: {too_low}"]
  worker.retest_corn(3, 7.1)
  expect worker.assign_solvers() == [grower]
}

// A solver is working on the grower, whose last answer is too rich for corn with 10.5% protein.
fn solving_enriched_grower() -> Worker {
  var worker = solving_grower()
  worker.answer(:weights([650, 350]))
  worker.retest_corn(3, 10.5)
  expect worker.assign_solvers() == [grower]
  worker
}

test "a solver carries on through a reset, and its valid answer is used" {
  var worker = solving_enriched_grower()
  worker.reset()
  expect worker.news() == ["approved with 700.000"] and not worker.pool.has_room()
  worker.answer(:weights([720, 280]))
  expect worker.news() == ["approved with 720.000"]
}

test "a wrong answer after a reset is still the solver's fault, and leaves the written weights" {
  var worker = solving_enriched_grower()
  worker.reset()
  expect worker.take_answer(grower, :weights([720, 281]), Clock.monotonic())
    == "the solver's answer was rejected: the weights don't add up to 1000 kg"
  expect worker.news() == ["approved with 700.000"]
}

test "no solution stands for the same figures, though there's been a reset" {
  var worker = solving_grower(solver_count: 2)
  worker.answer(:weights([650, 350]))
  worker.retest_corn(3, 16)
  expect worker.assign_solvers().has(grower)
  worker.answer(:no_solution)
  worker.retest_corn(4, 9)
  worker.reset()
  worker.retest_corn(5, 16)
  expect worker.news() == ["no_solution: protein is 23.08%, above the maximum of 20%"]
}
