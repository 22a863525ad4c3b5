// A recipe with one set of weights, and the verdict on them under one set of figures. An
// approved one can be released to the mill.
import json { Json }
import ./blend { Kg, Portion, Profile, blend }
import ./check { Fault, find_faults, meets_limits }
import ./recipe { Recipe }

pub type Formula {
  pub readonly recipe: Frozen<Recipe>,
  pub readonly portions: List<Portion>,
  pub readonly faults: List<Fault>,
  // What this contributes as a mix. One that's held has none, which holds the recipes that use it.
  pub readonly profile: Profile?,
}
  claim @portions.size == @recipe.ingredients.size
  claim @faults.is_empty() == meets_limits(@recipe, @portions)
  claim @faults.is_empty() == (@profile is not none)
  claim if @profile is some(levels) {
    levels.size == @recipe.limits.size
      and every nutrient, level in levels { blend.is_average(level, @portions, nutrient) }
  }

pub fn Formula.new(take recipe: Frozen<Recipe>, take portions: List<Portion>) -> Formula {
  require portions.size == recipe.ingredients.size
  claim result.recipe == old recipe and result.portions == old portions

  faults = find_faults(recipe, portions)
  profile = if faults.is_empty() { blend(portions, recipe.limits.size) } else { none }
  Formula { recipe, portions, faults, profile }
}

pub fn Formula.is_approved(self) -> Bool { @faults.is_empty() }

pub spec fn Formula.draws_on(self, mix: Int) -> Bool {
  any at, ingredient in @recipe.ingredients {
    ingredient.source is :mix(source) and source == mix and @portions[at].kg > 0
  }
}

// The same recipe and weights, though perhaps under other figures.
pub spec fn Formula.is_weighed_like(self, other: Formula) -> Bool {
  @recipe == other.recipe and every at, portion in @portions { portion.kg == other.portions[at].kg }
}

// The same figures, though perhaps with other weights.
pub fn Formula.has_figures_of(self, portions: [Portion]) -> Bool {
  claim result == (portions.map(other => other.profile) == @portions.map(own => own.profile))

  portions.size == @portions.size
    and every at, portion in portions { portion.profile == @portions[at].profile }
}

// The same figures, with other weights.
pub fn Formula.reweighed(self, weights: [Kg]) -> List<Portion> {
  require weights.size == @portions.size
  claim result.size == weights.size
  claim every at, portion in result {
    portion.kg == weights[at] and portion.profile == @portions[at].profile
  }

  List.filled_by(weights.size, at => Portion { kg: weights[at], profile: @portions[at].profile })
}

// The same figures, with the weights that the nutritionist wrote.
pub spec fn Formula.as_written(self) -> [Portion] {
  List.filled_by(@portions.size, at => Portion {
    kg: @recipe.ingredients[at].kg,
    profile: @portions[at].profile,
  })
}

pub fn Formula.weights(self) -> List<Kg> { @portions.map(portion => portion.kg) }

pub fn Formula.weights_by_name(self) -> Map<Text, Kg> {
  var weights = Map<Text, Kg>()
  for at, ingredient in @recipe.ingredients { weights[ingredient.name] = @portions[at].kg }
  weights
}

pub data Weight { ingredient: Text, kg: Kg }

// An approved recipe, as the mill receives it.
pub type Release {
  pub readonly recipe: Text,
  pub readonly batch_kg: Kg,
  pub readonly weights: List<Weight>,
}
  claim @weights.sum(weight => weight.kg.units) == @batch_kg.units

pub Release is Json

pub fn Formula.release(self) -> Release {
  proved require meets_limits(@recipe, @portions)
  claim @is_released_as(result)

  weights = List.filled_by(@portions.size, at => Weight {
    ingredient: @recipe.ingredients[at].name,
    kg: @portions[at].kg,
  })

  Release { recipe: @recipe.name, batch_kg: @recipe.batch_kg, weights }
}

pub spec fn Formula.is_released_as(self, release: Release) -> Bool {
  release.recipe == @recipe.name
    and release.batch_kg == @recipe.batch_kg
    and release.weights.size == @portions.size
    and every at, weight in release.weights {
      weight.ingredient == @recipe.ingredients[at].name and weight.kg == @portions[at].kg
    }
}
