// Decides which failing recipe goes to a solver next.
import ./blend { Portion }
import ./check { meets_limits }
import ./formula { Formula }

// Why a solver's turn didn't mend its recipe. Only a failure is worth retrying on the same figures.
pub type Setback = no_solution | failed(reason: Text, retry_at: MonotonicTime)

// The portions are the figures that the solver was given.
type Job = idle | solving(List<Portion>) | set_back(List<Portion>, Setback)

pub type Progress = not_needed | cannot_help | queued | solving | set_back(Setback)

pub type PoolSize = Int where it >= 1

pub type Pool {
  size: PoolSize,
  jobs: List<Job>,  // There's one for each recipe.
  // When each recipe last had a turn, so that recipes that are equally urgent take turns.
  last_turns: List<Int>,
  turn: Int = 0,
}
  claim @last_turns.size == @jobs.size
  claim @jobs.count(job => job is :solving(_)) <= @size

pub fn Pool.new(size: PoolSize, recipe_count: Size) -> Pool {
  Pool { size, jobs: List.filled(recipe_count, Job.idle), last_turns: List.filled(recipe_count, 0) }
}

pub fn Pool.has_room(self) -> Bool { @jobs.count(job => job is :solving(_)) < @size }

pub spec fn Pool.is_solving(self, recipe: Int) -> Bool { @jobs.get(recipe) is some(:solving(_)) }

// A solver has already tried these very figures.
pub spec fn Pool.is_set_back(self, recipe: Int, formula: Formula) -> Bool {
  @jobs.get(recipe) is some(:set_back(portions, _)) and portions == formula.portions
}

// The portions have the formula's figures, and weights that meet its limits.
spec fn is_solution(portions: [Portion], formula: Formula) -> Bool {
  portions.size == formula.portions.size
    and meets_limits(formula.recipe, portions)
    and every at, portion in portions { portion.profile == formula.portions[at].profile }
}

// The queue isn't stored, so it can't hold a recipe twice, or one that has since recovered.
pub fn Pool.progress(self, recipe: Size, formula: Formula) -> Progress {
  claim (result is :solving) == @is_solving(recipe)
  claim (result is :not_needed) == (formula.is_approved() and not @is_solving(recipe))
  claim if result is :set_back(setback) { @jobs[recipe] == :set_back(formula.portions, setback) }
  claim if result is :queued { not @is_set_back(recipe, formula) }

  // A recipe is only given up on if no weights at all could mend it.
  claim if result is :cannot_help {
    every portions: List<Portion> { not is_solution(portions, formula) }
  }

  job = @jobs[recipe]
  if job is :solving(_) { return :solving }
  if formula.is_approved() { return :not_needed }
  if job is :set_back(portions, setback) and portions == formula.portions {
    return :set_back(setback)
  }

  if could_be_solved(formula) { :queued } else { :cannot_help }
}

// Some weight has to be free to move, and the ingredients that have figures have to fill a batch.
fn could_be_solved(formula: Formula) -> Bool {
  claim if not result and not formula.is_approved() {
    every portions: List<Portion> { not is_solution(portions, formula) }
  }

  can_move(formula) and can_fill_batch(formula)
}

// Even a fixed weight has to move, if a solver set it before the nutritionist fixed it.
fn can_move(formula: Formula) -> Bool {
  any at, ingredient in formula.recipe.ingredients {
    formula.portions[at].kg != ingredient.min_kg or formula.portions[at].kg != ingredient.max_kg
  }
}

fn can_fill_batch(formula: Formula) -> Bool {
  claim result or every portions: List<Portion> { not is_solution(portions, formula) }

  var available_grams: i128 = 0
  for at, ingredient in formula.recipe.ingredients {
    invariant every portions: List<Portion> {
      if is_solution(portions, formula) { blend.grams(portions[..at]) <= available_grams }
    }

    if formula.portions[at].profile is not none {
      available_grams += ingredient.max_kg.units
    } else if ingredient.min_kg > 0 {
      return false
    }
  }

  available_grams >= formula.recipe.batch_kg.units
}

// A recipe that has no batch planned comes after every one that has.
spec fn is_no_later(due: Moment?, other: Moment?) -> Bool {
  other_time = other else return true
  due is some(time) and time <= other_time
}

// Gives a free solver to the queued recipe that's due first, and returns that recipe.
pub fn Pool.start_next(edit self, formulas: [Formula], due: [Moment?]) -> Size? {
  require formulas.size == @jobs.size and due.size == @jobs.size
  claim every recipe, formula in formulas {
    if (old self).has_room() and (old self).progress(recipe, formula) is :queued {
      result is some(chosen) and chosen < due.size and is_no_later(due[chosen], due[recipe])
    }
  }

  claim if result is some(chosen) {
    chosen < formulas.size
      and (old self).progress(chosen, formulas[chosen]) is :queued
      and not formulas[chosen].is_approved()
      and (old @jobs)[chosen] is not :solving(_)
  }

  if not @has_room() { return none }
  var first: Size? = none
  for recipe, formula in formulas {
    if @progress(recipe, formula) is not :queued { continue }
    if first is some(rival) and not @is_ahead(recipe, rival, due) { continue }
    first = recipe
  }

  chosen = try first
  @turn += 1
  @last_turns[chosen] = @turn
  @jobs[chosen] = :solving(formulas[chosen].portions)
  chosen
}

fn Pool.is_ahead(self, recipe: Size, rival: Size, due: [Moment?]) -> Bool {
  if due[recipe] == due[rival] { return @last_turns[recipe] < @last_turns[rival] }
  time = due[recipe] else return false
  rival_time = due[rival] else return true
  time < rival_time
}

// Whether the recipe's solver is working from the figures that the formula has now.
pub fn Pool.has_latest_figures(self, recipe: Size, formula: Formula) -> Bool {
  @jobs[recipe] is :solving(portions) and portions == formula.portions
}

// Frees the recipe's solver. A setback only holds the recipe back on the figures that it was for.
pub fn Pool.finish(edit self, recipe: Size, setback: Setback? = none) {
  :solving(portions) =
    replace(edit @jobs[recipe], :idle) else panic("only a solver that was started can finish")
  if setback is some(cause) { @jobs[recipe] = :set_back(portions, cause) }
}

fn Job.retry_at(self) -> MonotonicTime? {
  if self is :set_back(_, :failed(_, time)) { time } else { none }
}

pub fn Pool.next_retry(self) -> MonotonicTime? { @jobs.filter_map(job => job.retry_at()).min() }

pub fn Pool.retry_failures(edit self, now: MonotonicTime) {
  for edit job in @jobs {
    if job.retry_at() is some(time) and time <= now { job = :idle }
  }
}
