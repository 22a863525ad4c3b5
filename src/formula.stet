// A recipe with one set of weights, and the verdict on them under one set of figures.
import json { Json }
import ./blend { Kg, Portion, Profile, blend, grams, total_grams }
import ./check { Fault, find_faults, meets_limits, meets_nutrient_limits }
import ./margins { Margins }
import ./recipe { BatchKg, Recipe }
import ./sharing { is_fair_share, share }

pub type Formula {
  pub readonly recipe: Frozen<Recipe>,
  pub readonly portions: List<Portion>,
  pub readonly faults: List<Fault>,
  // What this contributes as a mix. One that's held has none, which holds the recipes that use it.
  pub readonly profile: Profile?,
}
  claim @portions.size == @recipe.ingredients.size
  claim @faults.is_empty() == meets_limits(@recipe, @portions)
  claim @faults.is_empty() == (@profile is not none)
  claim if @profile is some(levels) {
    levels.size == @recipe.limits.size
      and every nutrient, level in levels { blend.is_average(level, @portions, nutrient) }
  }

pub fn Formula.new(take recipe: Frozen<Recipe>, take portions: List<Portion>) -> Formula {
  require portions.size == recipe.ingredients.size
  claim result.recipe == old recipe and result.portions == old portions

  faults = find_faults(recipe, portions)
  profile = if faults.is_empty() { blend(portions, recipe.limits.size) } else { none }
  Formula { recipe, portions, faults, profile }
}

pub fn Formula.is_approved(self) -> Bool { @faults.is_empty() }

pub spec fn Formula.draws_on(self, mix: Int) -> Bool {
  any at, ingredient in @recipe.ingredients {
    ingredient.source is :mix(source) and source == mix and @portions[at].kg > 0
  }
}

// An approved recipe needs just what's in it. A held one needs all that a solver may put in it.
pub fn Formula.needs_ingredient(self, at: Size) -> Bool {
  if @is_approved() { @portions[at].kg > 0 } else { @recipe.ingredients[at].max_kg > 0 }
}

pub spec fn Formula.needs(self, mix: Int) -> Bool {
  any at, ingredient in @recipe.ingredients {
    ingredient.source is :mix(source) and source == mix and @needs_ingredient(at)
  }
}

// The same recipe and weights, though perhaps under other figures.
pub spec fn Formula.is_weighed_like(self, other: Formula) -> Bool {
  @recipe == other.recipe and every at, portion in @portions { portion.kg == other.portions[at].kg }
}

// The same figures, though perhaps with other weights.
pub fn Formula.has_figures_of(self, portions: [Portion]) -> Bool {
  claim result == (portions.map(other => other.profile) == @portions.map(own => own.profile))

  portions.size == @portions.size
    and every at, portion in portions { portion.profile == @portions[at].profile }
}

// The same figures, with other weights.
pub fn Formula.reweighed(self, weights: [Kg]) -> List<Portion> {
  require weights.size == @portions.size
  claim result.size == weights.size
  claim every at, portion in result {
    portion.kg == weights[at] and portion.profile == @portions[at].profile
  }

  List.filled_by(weights.size, at => Portion { kg: weights[at], profile: @portions[at].profile })
}

// The same figures, with the weights that the nutritionist wrote.
pub spec fn Formula.as_written(self) -> [Portion] {
  List.filled_by(@portions.size, at => Portion {
    kg: @recipe.ingredients[at].kg,
    profile: @portions[at].profile,
  })
}

// Shares the total in proportion to these weights, and keeps the ingredients' order.
pub fn Formula.shares(self, total: Kg) -> List<Kg> {
  claim result.size == @portions.size and result.sum(kg => kg.units) == total.units
  claim every at, kg in result {
    is_fair_share(kg.units, total, @portions[at].kg, grams(@portions))
  }

  ingredients = @recipe.ingredients
  order = List.filled_by(ingredients.size, at => at).sorted_by(at => ingredients[at].name[..])
  var weights = List.filled(order.size, Kg(0))
  shares = share(total, order.map(at => @portions[at].kg))
  proof permutation_sum(
    order,
    List.filled_by(ingredients.size, at => at),
    at => @portions[at].kg.units,
  )
  prove order.map(at => @portions[at].kg).sum(kg => kg.units) == grams(@portions)
  prove order.all_distinct(at => at)
  prove every at in 0..order.size { order.has(at) }
  for place, kg in shares {
    invariant weights.size == order.size
    invariant weights.sum(part => part.units) == shares[..place].sum(part => part.units)
    invariant every other, at in order {
      weights[at] == if other < place { shares[other] } else { 0 }
    }

    weights[order[place]] = kg
  }

  weights
}

// A batch's weights are its shares, unless those miss a nutrient limit and moving a gram mends
// that.
pub fn Formula.feed_weights(self, total: Kg) -> List<Kg> {
  claim result.size == @portions.size and result.sum(kg => kg.units) == total.units
  claim every at, kg in result {
    is_fair_share(kg.units, total, @portions[at].kg, grams(@portions))
  }

  var weights = @shares(total)
  if @find_move(total, weights) is some((giver, taker)) {
    weights[giver] -= 0.001
    weights[taker] += 0.001
  }

  weights
}

// How far a share was rounded up, in grams times the formula's own grams.
spec fn Formula.excess(self, total: Kg, shares: [Kg], at: Int) -> Int {
  kg = shares.get(at) else return 0
  portion = @portions.get(at) else return 0
  kg.units * grams(@portions) - total.units * portion.kg.units
}

// The first giver and taker, in order of name, between which a gram brings the shares within every
// nutrient limit. Returns none if there's no need, or no such pair.
fn Formula.find_move(self, total: Kg, shares: [Kg]) -> (Size, Size)? {
  proved require shares.size == @portions.size
  claim if result is some((giver, taker)) {
    @excess(total, shares, giver) > 0 and @excess(total, shares, taker) < 0
  }

  margins = Margins(@recipe.limits, @portions, shares)
  if margins.meet_limits() { return none }

  whole = total_grams(@portions)
  var rounded_up = List<Size>(), rounded_down = List<Size>()
  for at, kg in shares {
    invariant every up in rounded_up { @excess(total, shares, up) > 0 }
    invariant every down in rounded_down { @excess(total, shares, down) < 0 }

    excess = kg.units * whole - i128(total.units) * @portions[at].kg.units
    if excess > 0 { rounded_up.push(at) }
    if excess < 0 { rounded_down.push(at) }
  }

  rounded_up.sort_by(at => @recipe.ingredients[at].name[..])
  rounded_down.sort_by(at => @recipe.ingredients[at].name[..])
  for giver in rounded_up {
    for taker in rounded_down {
      if margins.allow_move(@figures_of(giver), @figures_of(taker)) { return (giver, taker) }
    }
  }

  none
}

fn Formula.figures_of(self, at: Size) -> read Profile {
  @portions[at].profile else panic("all that goes into an approved recipe has figures")
}

// The same proportions at another batch weight. They're rounded to the gram, so they're judged
// anew.
pub fn Formula.scaled(self, kg: BatchKg) -> Formula {
  proved require @is_approved()
  claim @is_scaled_as(result, kg)

  // Only a nutrient's limit can rule out a weight, and nothing rules out the recipe's own.
  claim result.is_approved() == meets_nutrient_limits(@recipe, result.portions)
  claim if kg == @recipe.batch_kg { result.portions == @portions and result.is_approved() }

  Formula(Frozen.of(@recipe.resized(kg)), @reweighed(@feed_weights(kg)))
}

// The other has the same ingredients, figures and nutrient limits, and a fair share of `kg` of
// each.
pub spec fn Formula.is_scaled_as(self, other: Formula, kg: Kg) -> Bool {
  other.recipe.name == @recipe.name
    and other.recipe.limits == @recipe.limits
    and other.recipe.batch_kg == kg
    and other.portions.size == @portions.size
    and every at, portion in other.portions {
      other.recipe.ingredients[at].name == @recipe.ingredients[at].name
        and other.recipe.ingredients[at].source == @recipe.ingredients[at].source
        and portion.profile == @portions[at].profile
        and is_fair_share(portion.kg.units, kg, @portions[at].kg, @recipe.batch_kg.units)
    }
}

pub fn Formula.weights_by_name(self) -> Map<Text, Kg> {
  var weights = Map<Text, Kg>()
  for at, ingredient in @recipe.ingredients { weights[ingredient.name] = @portions[at].kg }
  weights
}

pub data Weight { ingredient: Text, kg: Kg }

// An approved recipe, as the mill receives it.
pub type Release {
  pub readonly recipe: Text,
  pub readonly batch_kg: Kg,
  pub readonly weights: List<Weight>,
}
  claim @weights.sum(weight => weight.kg.units) == @batch_kg.units

pub Release is Json

pub fn Formula.release(self) -> Release {
  proved require meets_limits(@recipe, @portions)
  claim @is_released_as(result)

  weights = List.filled_by(@portions.size, at => Weight {
    ingredient: @recipe.ingredients[at].name,
    kg: @portions[at].kg,
  })

  Release { recipe: @recipe.name, batch_kg: @recipe.batch_kg, weights }
}

pub spec fn Formula.is_released_as(self, release: Release) -> Bool {
  release.recipe == @recipe.name
    and release.batch_kg == @recipe.batch_kg
    and release.weights.size == @portions.size
    and every at, weight in release.weights {
      weight.ingredient == @recipe.ingredients[at].name and weight.kg == @portions[at].kg
    }
}
