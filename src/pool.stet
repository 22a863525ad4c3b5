// Decides which failing recipe goes to a solver next.
import ./blend { Portion }
import ./check { meets_limits }
import ./formula { Formula }

// Why a solver's turn didn't mend its recipe. Only a failure is worth retrying on the same figures.
pub type Setback = no_solution | failed(reason: Text, retry_at: MonotonicTime)

// The portions have the figures that the solver was given. A reset may have moved the weights
// since.
type Job = idle | solving(List<Portion>) | set_back(List<Portion>, Setback)

pub type Progress = not_needed | cannot_help | queued | solving | set_back(Setback)

pub type PoolSize = Int where it >= 1

pub type Pool {
  pub readonly size: PoolSize,
  jobs: List<Job>,  // There's one for each recipe.
  // When each recipe last had a turn, so that recipes that are equally urgent take turns.
  last_turns: List<Int>,
  turn: Int = 0,
}
  claim @last_turns.size == @jobs.size
  claim @jobs.count(job => job is :solving(_)) <= @size
  claim every method { @size == old @size and @jobs.size == old @jobs.size }
  claim every method except [start_next, finish] {
    every recipe in 0..@jobs.size { @is_solving(recipe) == (old self).is_solving(recipe) }
  }

pub fn Pool.new(size: PoolSize, recipe_count: Size) -> Pool {
  claim result.size == size
    and result.busy_count() == 0
    and every job in result.jobs { job is :idle }

  Pool { size, jobs: List.filled(recipe_count, Job.idle), last_turns: List.filled(recipe_count, 0) }
}

pub spec fn Pool.busy_count(self) -> Int { @jobs.count(job => job is :solving(_)) }

pub fn Pool.has_room(self) -> Bool {
  claim result == (@busy_count() < @size)

  @jobs.count(job => job is :solving(_)) < @size
}

pub spec fn Pool.is_solving(self, recipe: Int) -> Bool { @jobs.get(recipe) is some(:solving(_)) }

// A solver has already tried these very figures.
pub spec fn Pool.is_set_back(self, recipe: Int, formula: Formula) -> Bool {
  @jobs.get(recipe) is some(:set_back(portions, _)) and formula.has_figures_of(portions)
}

// Whether a solver has anything to work with: some weight isn't where it's fixed, and the
// ingredients that have figures include all that are required, and can fill a batch.
spec fn is_worth_solving(formula: Formula) -> Bool {
  ingredients = formula.recipe.ingredients
  (any at, portion in formula.portions {
    portion.kg != ingredients[at].min_kg or portion.kg != ingredients[at].max_kg
  }) and has_usable_ingredients(formula)
}

spec fn has_usable_ingredients(formula: Formula) -> Bool {
  available_grams(formula, formula.portions.size) >= formula.recipe.batch_kg.units
    and every at, portion in formula.portions {
      portion.profile is not none or formula.recipe.ingredients[at].min_kg == 0
    }
}

spec fn available_grams(formula: Formula, count: Int) -> Int {
  if not 0 < count <= formula.portions.size { return 0 }
  last = count - 1
  most = if formula.portions[last].profile is none {
    0
  } else {
    formula.recipe.ingredients[last].max_kg.units
  }

  available_grams(formula, last) + most
}

pub spec fn Pool.is_waiting(self, recipe: Int, formula: Formula) -> Bool {
  not formula.is_approved()
    and not @is_solving(recipe)
    and not @is_set_back(recipe, formula)
    and is_worth_solving(formula)
}

pub spec fn Pool.has_same_job(self, before: Pool, recipe: Int) -> Bool {
  @jobs.get(recipe) == before.jobs.get(recipe)
}

pub spec fn Pool.differs_only_in(self, before: Pool, recipe: Int) -> Bool {
  @size == before.size
    and @jobs.size == before.jobs.size
    and every other in 0..@jobs.size { other == recipe or @has_same_job(before, other) }
}

// The portions have the formula's figures, and weights that meet its limits.
spec fn is_solution(portions: [Portion], formula: Formula) -> Bool {
  portions.size == formula.portions.size
    and meets_limits(formula.recipe, portions)
    and every at, portion in portions { portion.profile == formula.portions[at].profile }
}

// The queue isn't stored, so it can't hold a recipe twice, or one that has since recovered.
pub fn Pool.progress(self, recipe: Size, formula: Formula) -> Progress {
  claim (result is :solving) == @is_solving(recipe)
  claim (result is :not_needed) == (formula.is_approved() and not @is_solving(recipe))
  claim if result is :set_back(setback) {
    @is_set_back(recipe, formula) and @jobs[recipe] is :set_back(_, cause) and cause == setback
  }

  claim (result is :queued) == @is_waiting(recipe, formula)

  // A recipe is only given up on if no weights at all could mend it.
  claim if result is :cannot_help {
    every portions: List<Portion> { not is_solution(portions, formula) }
  }

  job = @jobs[recipe]
  if job is :solving(_) { return :solving }
  if formula.is_approved() { return :not_needed }
  if job is :set_back(portions, setback) and formula.has_figures_of(portions) {
    return :set_back(setback)
  }

  if could_be_solved(formula) { :queued } else { :cannot_help }
}

fn could_be_solved(formula: Formula) -> Bool {
  claim result == is_worth_solving(formula)
  claim if not result and not formula.is_approved() {
    every portions: List<Portion> { not is_solution(portions, formula) }
  }

  can_move(formula) and can_fill_batch(formula)
}

// Even a fixed weight has to move, if a solver set it before the nutritionist fixed it.
fn can_move(formula: Formula) -> Bool {
  any at, ingredient in formula.recipe.ingredients {
    formula.portions[at].kg != ingredient.min_kg or formula.portions[at].kg != ingredient.max_kg
  }
}

fn can_fill_batch(formula: Formula) -> Bool {
  claim result == has_usable_ingredients(formula)
  claim result or every portions: List<Portion> { not is_solution(portions, formula) }

  var total: i128 = 0
  for at, ingredient in formula.recipe.ingredients {
    if formula.portions[at].profile is not none {
      total += ingredient.max_kg.units
    } else if ingredient.min_kg > 0 {
      return false
    }
  }

  total >= formula.recipe.batch_kg.units
}

// A recipe that has no batch planned comes after every one that has.
pub spec fn is_no_later(due: Moment?, other: Moment?) -> Bool {
  other_time = other else return true
  due is some(time) and time <= other_time
}

// These waiting recipes have each been given a solver, and none that still waits is due sooner.
pub spec fn Pool.handed_out(
  self,
  before: Pool,
  chosen: [Size],
  formulas: [Formula],
  due: [Moment?],
) -> Bool {
  @size == before.size
    and due.size == formulas.size
    and @busy_count() == before.busy_count() + chosen.size
    and chosen.all_distinct(recipe => recipe)
    and (every recipe in 0..formulas.size { chosen.has(recipe) or @has_same_job(before, recipe) })
    and every recipe in chosen {
      recipe < formulas.size
        and before.is_waiting(recipe, formulas[recipe])
        and @is_solving(recipe)
        and every other, formula in formulas {
          if @is_waiting(other, formula) { is_no_later(due[recipe], due[other]) }
        }
    }
}

// Gives a free solver to the queued recipe that's due first, and returns that recipe.
pub fn Pool.start_next(edit self, formulas: [Formula], due: [Moment?]) -> Size? {
  require formulas.size == @jobs.size and due.size == @jobs.size
  claim every recipe, formula in formulas {
    if (old self).has_room() and (old self).is_waiting(recipe, formula) {
      result is some(chosen) and chosen < due.size and is_no_later(due[chosen], due[recipe])
    }
  }

  claim if result is some(chosen) {
    chosen < formulas.size
      and (old self).is_waiting(chosen, formulas[chosen])
      and @jobs[chosen] == :solving(formulas[chosen].portions)
      and @busy_count() == (old self).busy_count() + 1
      and @differs_only_in(old self, chosen)
  } else {
    identical(self, old self)
  }

  if not @has_room() { return none }
  var first: Size? = none
  for recipe, formula in formulas {
    if @progress(recipe, formula) is not :queued { continue }
    if first is some(rival) and not @is_ahead(recipe, rival, due) { continue }
    first = recipe
  }

  chosen = try first
  @turn += 1
  @last_turns[chosen] = @turn
  @jobs[chosen] = :solving(formulas[chosen].portions)
  chosen
}

fn Pool.is_ahead(self, recipe: Size, rival: Size, due: [Moment?]) -> Bool {
  if due[recipe] == due[rival] { return @last_turns[recipe] < @last_turns[rival] }
  time = due[recipe] else return false
  rival_time = due[rival] else return true
  time < rival_time
}

// Whether the recipe's solver is working from the figures that the formula has now.
pub fn Pool.has_latest_figures(self, recipe: Size, formula: Formula) -> Bool {
  @jobs[recipe] is :solving(portions) and formula.has_figures_of(portions)
}

// Frees the recipe's solver. A setback only holds the recipe back on the figures that it was for.
pub fn Pool.finish(edit self, recipe: Size, setback: Setback? = none) {
  claim not @is_solving(recipe) and @differs_only_in(old self, recipe)
  claim if @jobs[recipe] is :set_back(portions, cause) {
    cause == setback and (old @jobs)[recipe] == :solving(portions)
  }

  :solving(portions) =
    replace(edit @jobs[recipe], :idle) else panic("only a solver that was started can finish")
  if setback is some(cause) { @jobs[recipe] = :set_back(portions, cause) }
}

fn Job.retry_at(self) -> MonotonicTime? {
  if self is :set_back(_, :failed(_, time)) { time } else { none }
}

pub fn Pool.next_retry(self) -> MonotonicTime? { @jobs.filter_map(job => job.retry_at()).min() }

pub fn Pool.retry_failures(edit self, now: MonotonicTime) {
  claim every recipe, before in old @jobs {
    if before is :set_back(_, :failed(_, time)) and time <= now {
      @jobs[recipe] is :idle
    } else {
      @jobs[recipe] == before
    }
  }

  for edit job in @jobs {
    if job.retry_at() is some(time) and time <= now { job = :idle }
  }
}
