// Works out when each recipe is due, which decides the order in which held recipes get a solver.
import ./batches { Batches }
import ./book { Book }
import ./formula { Formula }

// An approved recipe needs just what's in it. A held one needs all that a solver may put in it.
fn needs_ingredient(formula: Formula, at: Size) -> Bool {
  if formula.is_approved() {
    formula.portions[at].kg > 0
  } else {
    formula.recipe.ingredients[at].max_kg > 0
  }
}

spec fn needs_mix(formula: Formula, mix: Int) -> Bool {
  any at, ingredient in formula.recipe.ingredients {
    ingredient.source is :mix(source) and source == mix and needs_ingredient(formula, at)
  }
}

// A batch that's planned for this time is of the recipe, or needs it as a mix at any depth.
spec fn is_needed_at(batches: Batches, book: Book, recipe: Int, time: Moment) -> Bool {
  decreases book.formulas.size - recipe

  formula = book.formulas.get(recipe) else return false
  is_planned_at(batches, formula.recipe.name, time) or any user in recipe + 1..book.formulas.size {
    needs_mix(book.formulas[user], recipe) and is_needed_at(batches, book, user, time)
  }
}

spec fn is_planned_at(batches: Batches, recipe: Str, time: Moment) -> Bool {
  any _, plan in batches.planned { plan.recipe == recipe and plan.at == time }
}

spec fn is_held_up_at(batches: Batches, book: Book, time: Moment) -> Bool {
  any feed in book.formulas {
    not feed.is_approved() and is_planned_at(batches, feed.recipe.name, time)
  }
}

// Each recipe is due at the first time that it's needed, and isn't due if there's none.
pub spec fn are_due_times(batches: Batches, book: Book, times: [Moment?]) -> Bool {
  times.size == book.formulas.size and every recipe, due in times {
    (if due is some(first) { is_needed_at(batches, book, recipe, first) }) and every time: Moment {
      if is_needed_at(batches, book, recipe, time) { due is some(first) and first <= time }
    }
  }
}

// When each recipe is first needed, for a batch of its own or as a mix within another's.
pub fn due_times(batches: Batches, book: Book) -> List<Moment?> {
  claim are_due_times(batches, book, result)

  // A held recipe is never hurried for the sake of a batch that can start without it.
  claim every recipe, due in result {
    if due is some(time) and not book.formulas[recipe].is_approved() {
      is_held_up_at(batches, book, time)
    }
  }

  var times = first_batches(batches, book)
  for user, formula in reverse book.formulas {
    invariant every recipe, due in times {
      if due is some(first) { is_needed_through(batches, book, recipe, first, user) }
    }

    invariant every recipe, due in times {
      every time: Moment {
        if is_needed_through(batches, book, recipe, time, user) {
          due is some(first) and first <= time
        }
      }
    }

    prove every time: Moment {
      is_needed_through(batches, book, user, time, user + 1)
        == is_needed_at(batches, book, user, time)
    }

    if times[user] is some(time) { bring_mixes_forward(edit times, formula, time) }
  }

  times
}

// Like is_needed_at, but it only looks for users of the mix among the recipes from `from` on.
spec fn is_needed_through(
  batches: Batches,
  book: Book,
  recipe: Int,
  time: Moment,
  from: Int,
) -> Bool {
  formula = book.formulas.get(recipe) else return false
  is_planned_at(batches, formula.recipe.name, time)
    or any user in max(from, recipe + 1)..book.formulas.size {
      needs_mix(book.formulas[user], recipe) and is_needed_at(batches, book, user, time)
    }
}

// When each recipe's first batch of its own is planned.
fn first_batches(batches: Batches, book: Book) -> List<Moment?> {
  claim result.size == book.formulas.size
  claim every recipe, due in result {
    if due is some(first) {
      is_planned_at(batches, book.formulas[recipe].recipe.name, first)
    }
  }

  claim every recipe, due in result {
    every _, plan in batches.planned {
      if plan.recipe == book.formulas[recipe].recipe.name {
        due is some(first) and first <= plan.at
      }
    }
  }

  var soonest = Map<Text, Moment>()
  for _, plan in batches.planned {
    invariant every name, first in soonest { is_planned_at(batches, name, first) }
    invariant every batch, seen in batches.planned {
      _rest.has(batch) or (soonest.get(seen.recipe) is some(first) and first <= seen.at)
    }

    edit due = soonest.get_or_insert(plan.recipe, plan.at)
    due = min(due, plan.at)
  }

  book.formulas.map(formula => copy soonest.get(formula.recipe.name))
}

fn bring_mixes_forward(edit times: List<Moment?>, formula: Formula, time: Moment) {
  claim times.size == old times.size
  claim every mix, before in old times {
    if needs_mix(formula, mix) {
      times[mix] == min(before else time, time)
    } else {
      times[mix] == before
    }
  }

  for at, ingredient in formula.recipe.ingredients {
    if ingredient.source is :mix(mix) and needs_ingredient(formula, at) {
      times[mix] = min(times[mix] else time, time)
    }
  }
}
