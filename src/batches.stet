// The production schedule, and the batches that are mixing.
import ./blend { Kg }
import ./book { Book }
import ./check { draw_faults, nearly_meets_nutrient_limits }
import ./formula { Formula, Release }
import ./needs { Needs }
import ./recipe { BatchKg }
import ./refusal { Refusal }
import ./scaling { feed_weights, is_scaled_as, scaled }
import ./tickets { Ticket, are_releases_of, is_approved_in, needed_mixes, write_ticket }

// A batch with no `kg` has its recipe's batch weight, as that is when it starts.
pub data Plan { recipe: Text, at: Moment, kg: BatchKg? = none }

spec fn Plan.batch_kg(self, formula: Formula) -> BatchKg { @kg else formula.recipe.batch_kg }

pub type Batches { pub readonly planned: Map<Text, Plan>, pub readonly mixing: Map<Text, Ticket> }
  // A batch that's mixing never changes.
  claim every method except [finish] {
    every batch, ticket in old @mixing { @mixing.get(batch) == ticket }
  }

pub fn Batches.new(
  take planned: Map<Text, Plan> = Map(),
  take mixing: Map<Text, Ticket> = Map(),
) -> Batches {
  claim identical(result.planned, old planned) and identical(result.mixing, old mixing)

  Batches { planned, mixing }
}

pub spec fn Batches.differs_only_in(self, before: Batches, batch: Str) -> Bool {
  every other: Text {
    other == batch
      or (@planned.get(other) == before.planned.get(other)
        and @mixing.get(other) == before.mixing.get(other))
  }
}

// The batch now has this plan, or none, and isn't mixing.
pub spec fn Batches.took_plan(self, before: Batches, batch: Str, plan: Plan?) -> Bool {
  @planned.get(batch) == plan and not @mixing.has(batch) and @differs_only_in(before, batch)
}

// Adds a batch to the schedule, or changes its plan.
pub fn Batches.schedule(
  edit self,
  book: Book,
  batch: Str,
  recipe: Str,
  at: Moment,
  kg: Kg? = none,
) {
  claim succeeds
    == (not (old @mixing).has(batch) and book.find_recipe(recipe) is not none and kg != 0)
  claim if fails {
    identical(self, old self)
  } else {
    @took_plan(old self, batch, Plan { recipe, at, kg })
  }

  if @mixing.has(batch) { fail Refusal.already_mixing }
  if book.find_recipe(recipe) is none { fail Refusal.unknown_recipe(recipe) }
  if kg == 0 { fail Refusal.weighs_nothing }
  @planned[batch] = Plan { recipe, at, kg }
}

pub fn Batches.cancel(edit self, batch: Str) {
  claim succeeds == ((old @planned).has(batch) and not (old @mixing).has(batch))
  claim if fails { identical(self, old self) } else { @took_plan(old self, batch, none) }

  if @mixing.has(batch) { fail Refusal.already_mixing }
  if @planned.swap_remove(batch) is none { fail Refusal.not_planned }
}

pub spec fn Batches.should_start(self, book: Book, batch: Str) -> Bool {
  if @mixing.has(batch) { return true }
  plan = @planned.get(batch) else return false
  recipe = book.find_recipe(plan.recipe) else return false
  formula = book.formulas[recipe]
  if not formula.is_approved() { return false }
  if plan.kg is some(kg) and not scaled(formula, kg).is_approved() { return false }
  needs = Needs(book, recipe, feed_weights(formula, plan.batch_kg(formula))).bins
  nearly_meets_nutrient_limits(formula.recipe, book.portions(needs)) and book.has_stock_for(needs)
}

// The feed has the recipe's approved weights, or else shares of its own `kg` that meet the limits.
spec fn is_batch_of(formula: Formula, own_kg: BatchKg?, feed: Release) -> Bool {
  formula.is_approved() and match own_kg {
    none => formula.is_released_as(feed)
    some(kg) => any batch: Formula {
      is_scaled_as(formula, batch, kg) and batch.is_approved() and batch.is_released_as(feed)
    }
  }
}

// The batch is mixing with this ticket, which it either had already or has just been issued.
pub spec fn Batches.started(self, before: Batches, book: Book, batch: Str, ticket: Ticket) -> Bool {
  @mixing.get(batch) == ticket
    and if before.mixing.has(batch) {
      identical(self, before)
    } else {
      before.planned.get(batch) is some(plan)
        and plan.recipe == ticket.feed.recipe
        and not @planned.has(batch)
        and @differs_only_in(before, batch)
        and (every mix in ticket.mixes { is_approved_in(book, mix) })
        and book.find_recipe(plan.recipe) is some(recipe)
        and is_batch_of(book.formulas[recipe], plan.kg, ticket.feed)
        and are_releases_of(ticket.mixes, book.formulas, needed_mixes(book.formulas, recipe, 0))
        and ticket.can_be_made(book)
    }
}

// Starting the batch has taken its ticket's draws from the bins, unless it was already mixing.
// What left the bins follows the ticket's feed weights, and is fit to be that feed.
pub spec fn Batches.drew(self, before: Book, book: Book, batch: Str, ticket: Ticket) -> Bool {
  if @mixing.has(batch) { return identical(book, before) }
  recipe = before.find_recipe(ticket.feed.recipe) else return false
  weights = feed_weights(before.formulas[recipe], ticket.feed.batch_kg)
  needs = Needs(before, recipe, weights).bins
  ticket.feed.weights.map(weight => weight.kg) == weights
    and ticket.draws is some(draws)
    and draws.sum(draw => draw.kg.units) == ticket.feed.batch_kg.units
    and book.gave(before, needs, draws)
    and nearly_meets_nutrient_limits(before.formulas[recipe].recipe, before.portions(needs))
}

// Starting a batch again returns the same ticket, in case the mill missed it.
pub fn Batches.start(edit self, edit book: Book, batch: Str) -> Ticket {
  claim succeeds == (old self).should_start(old book, batch)
  claim if fails {
    identical(self, old self) and identical(book, old book)
  } else {
    @started(old self, old book, batch, result) and (old self).drew(old book, book, batch, result)
  }

  if @mixing.get(batch) is some(ticket) { return ticket }
  plan = @planned.get(batch) else fail Refusal.not_planned
  recipe = book.find_recipe(plan.recipe) else fail Refusal.unknown_recipe(plan.recipe)
  feed = approved_feed(book, recipe, plan)
  needs = Needs(book, recipe, feed.weights())
  check_draws(book, recipe, needs.bins)

  // The ticket is written before the draw, which may put its recipes on hold.
  var ticket = write_ticket(book, recipe, feed, needs.mixes)
  ticket.draws = book.draw(needs.bins)
  @planned.swap_remove(batch)
  @mixing[batch] = ticket
  ticket
}

// The recipe at the batch's weight. Fails if the recipe is held, or if rounding breaks a limit.
fn approved_feed(book: Book, recipe: Size, plan: Plan) -> Formula {
  formula = book.formulas[recipe]
  if not formula.is_approved() { fail Refusal.held(recipe) }
  feed = scaled(formula, plan.kg else formula.recipe.batch_kg)
  if not feed.is_approved() { fail Refusal.rounded_off_limits(recipe, feed.faults) }
  feed
}

// Fails unless these weights from each bin are fit to be the feed, and the bins hold them.
fn check_draws(book: Book, recipe: Size, needs: [Kg]) {
  faults = draw_faults(book.formulas[recipe].recipe, book.portions(needs))
  if not faults.is_empty() { fail Refusal.rounded_off_limits(recipe, faults) }
  shortages = book.shortages(needs)
  if not shortages.is_empty() { fail Refusal.short(shortages) }
}

pub fn Batches.finish(edit self, batch: Str) {
  claim succeeds == (old @mixing).has(batch)
  claim if fails {
    identical(self, old self)
  } else {
    not @mixing.has(batch) and @differs_only_in(old self, batch)
  }

  if @mixing.swap_remove(batch) is none { fail Refusal.not_mixing }
}

// What the planned batches would need of the bin, if each of them were the next to start.
pub fn Batches.planned_grams(self, book: Book, bin: Size) -> i128 {
  var counts = Map<Text, Map<BatchKg?, Int>>(), total: i128 = 0
  for _, plan in @planned { counts.get_or_insert(plan.recipe, Map()).increment(plan.kg) }
  for feed, formula in book.formulas {
    if formula.is_approved() and counts.get(formula.recipe.name) is some(sizes) {
      for kg, count in sizes {
        weights = feed_weights(formula, kg else formula.recipe.batch_kg)
        total += i128(count) * Needs(book, feed, weights).bins[bin].units
      }
    }
  }

  total
}
