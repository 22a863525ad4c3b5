// Hands failing recipes to solvers, judges their answers, and says what the mill has to be told.
import ./book { Book, keep_other_weights }
import ./check { meets_limits }
import ./formula { Formula }
import ./messages { Hold, SolverStatus, Verdict }
import ./mill { Mill }
import ./pool { Pool, PoolSize, Progress }
import ./reasons
import ./solver { Answer }
import ./tickets { is_approved_in }
import ./urgency { due_times }

pub type Worker {
  pub mill: Mill,
  pub pool: Pool,
  announced: List<Verdict> = [],  // The mill's latest verdict on each recipe.
}
  // Nothing is taken to be announced unless new_verdicts has returned it.
  claim every method except [new_verdicts] { @announced == old @announced }

pub fn Worker.new(take mill: Mill, solver_count: PoolSize) -> Worker {
  claim identical(result.mill, old mill) and result.announced.is_empty()
  claim result.pool.size == solver_count and result.pool.busy_count() == 0

  pool = Pool(solver_count, mill.book.formulas.size)
  Worker { mill, pool }
}

// Fills the pool, and returns the recipes whose solvers the caller has to start.
pub fn Worker.assign_solvers(edit self) -> List<Size> {
  claim identical(@mill, old @mill)
  claim @pool.handed_out(
    old @pool,
    result,
    @mill.book.formulas,
    due_times(@mill.batches, @mill.book),
  )

  // No solver stands idle while a recipe waits.
  claim @pool.busy_count() == @pool.size
    or every recipe, formula in @mill.book.formulas { not @pool.is_waiting(recipe, formula) }

  due = due_times(@mill.batches, @mill.book)
  var recipes = List<Size>()
  while @pool.start_next(@mill.book.formulas, due) is some(recipe) {
    invariant @pool.handed_out(old @pool, recipes, @mill.book.formulas, due)

    recipes.push(recipe)
  }

  recipes
}

// Returns why the answer was no use, if it wasn't.
pub fn Worker.take_answer(
  edit self,
  recipe: Size,
  answer: Answer,
  retry_at: MonotonicTime,
) -> Text? {
  require recipe < @mill.book.formulas.size
  require if answer is :weights(weights) {
    weights.size == @mill.book.formulas[recipe].portions.size
  }

  // Only the latest figures decide whether an answer is used, whatever the solver was given.
  spec before = old @mill.book.formulas[recipe]
  claim if answer is :weights(weights) and meets_limits(before.recipe, before.reweighed(weights)) {
    @mill.book.formulas.get(recipe) is some(now)
      and now.is_approved()
      and now.portions == before.reweighed(weights)
  } else {
    identical(@mill.book, old @mill.book)
  }

  claim keep_other_weights(@mill.book.formulas, old @mill.book.formulas, recipe)
  claim identical(@mill.book.bins, old @mill.book.bins) and @mill.book.plant == old @mill.book.plant
  claim identical(@mill.batches, old @mill.batches)

  // Any answer frees its own solver, and no other.
  claim not @pool.is_solving(recipe) and @pool.differs_only_in(old @pool, recipe)

  // An answer that was made for older figures never keeps its recipe out of the queue.
  claim if not (old @pool).has_latest_figures(recipe, before) {
    not @pool.is_set_back(recipe, @mill.book.formulas[recipe])
  }

  problem = match answer {
    :no_solution => {
      @pool.finish(recipe, :no_solution)
      return "the solver found no solution"
    }
    :failed(reason) => "the solver failed: {reason}"
    :weights(weights) => {
      faults = @mill.book.offer(recipe, weights)
      if faults.is_empty() {
        @pool.finish(recipe)
        return none
      }

      why = reasons.of_faults(@mill.book, @mill.book.formulas[recipe].recipe, faults).join("; ")
      if not @pool.has_latest_figures(recipe, @mill.book.formulas[recipe]) {
        // That's no fault of the solver's, so the recipe goes straight back in the queue.
        @pool.finish(recipe)
        return "newer figures rule out the solver's answer: {why}"
      }

      "the solver's answer was rejected: {why}"
    }
  }

  @pool.finish(recipe, :failed(problem, retry_at))
  problem
}

// The verdicts that have changed since the last call, which at first is all of them.
pub fn Worker.new_verdicts(edit self) -> List<Verdict> {
  claim every verdict in result { is_sound(verdict, @mill.book) }
  claim are_verdicts_on(@announced, @mill.book)
  claim every news in result {
    any recipe, verdict in @announced {
      news == verdict and (old @announced).get(recipe) != verdict
    }
  }

  claim every recipe, verdict in @announced {
    result.has(verdict) or (old @announced).get(recipe) == verdict
  }

  // The mill is never left with an approval that has been overturned.
  claim every recipe, formula in @mill.book.formulas {
    if (old @announced).get(recipe) is some(:approved(release)) {
      (formula.is_approved() and formula.is_released_as(release))
        or any verdict in result { is_verdict_on(verdict, formula) }
    }
  }

  claim identical(@mill, old @mill) and identical(@pool, old @pool)

  verdicts = List.filled_by(@mill.book.formulas.size, recipe => {
    verdict_on(@mill.book, recipe, @pool.progress(recipe, @mill.book.formulas[recipe]))
  })

  var changed = List<Verdict>()
  for recipe, verdict in verdicts {
    if @announced.get(recipe) != verdict { changed.push(verdict) }
  }

  @announced = verdicts
  changed
}

spec fn is_sound(verdict: Verdict, book: Book) -> Bool {
  match verdict {
    :approved(release) => is_approved_in(book, release)
    :held(hold) => hold.reasons.size > 0
  }
}

spec fn are_verdicts_on(verdicts: [Verdict], book: Book) -> Bool {
  verdicts.size == book.formulas.size
    and every recipe, verdict in verdicts { is_verdict_on(verdict, book.formulas[recipe]) }
}

spec fn is_verdict_on(verdict: Verdict, formula: Formula) -> Bool {
  match verdict {
    :approved(release) => formula.is_approved() and formula.is_released_as(release)
    :held(hold) => not formula.is_approved()
      and hold.recipe == formula.recipe.name
      and hold.reasons.size >= formula.faults.size
  }
}

fn verdict_on(book: Book, recipe: Size, progress: Progress) -> Verdict {
  require recipe < book.formulas.size
  claim is_sound(result, book)
  claim is_verdict_on(result, book.formulas[recipe])

  formula = book.formulas[recipe]
  if formula.is_approved() { return :approved(formula.release()) }

  var why = reasons.of_hold(book, recipe)
  status: SolverStatus = match progress {
    :not_needed => panic("a held recipe needs mending")
    :cannot_help => :cannot_help
    :queued => :queued
    :solving => :solving
    :set_back(:no_solution) => :no_solution
    :set_back(:failed(problem, _)) => {
      why.push(problem)
      :failed
    }
  }

  :held(Hold { recipe: formula.recipe.name, reasons: why, solver: status })
}
