// Judges a recipe's weights, and what a batch would draw from the bins, by the recipe's limits.
import ./blend { Kg, Percent, Portion, Profile, blend, grams, least, most, total_grams }
import ./recipe { Limit, Recipe }

// A batch's mixes are shared to the gram, so its draws may miss a limit by this many hundredths of
// that limit. A recipe's own weights get no tolerance.
const draw_tolerance = 1

pub type Fault =
  | wrong_total(batch_kg: Kg)
  | too_little(ingredient: Text, kg: Kg, min: Kg)
  | too_much(ingredient: Text, kg: Kg, max: Kg)
  | unavailable(position: Size)
  | below(nutrient: Text, level: Percent, min: Percent)
  | above(nutrient: Text, level: Percent, max: Percent)

// In each of these, `portions` has one portion for each of the recipe's ingredients.
pub spec fn meets_limits(recipe: Recipe, portions: [Portion]) -> Bool {
  grams(portions) == recipe.batch_kg.units
    and meets_ingredient_limits(recipe, portions)
    and meets_nutrient_limits(recipe, portions)
}

spec fn meets_ingredient_limits(recipe: Recipe, portions: [Portion]) -> Bool {
  portions.size == recipe.ingredients.size and every at, portion in portions {
    recipe.ingredients[at].min_kg <= portion.kg <= recipe.ingredients[at].max_kg
      and (portion.kg == 0 or portion.profile is not none)
  }
}

pub spec fn meets_nutrient_limits(recipe: Recipe, portions: [Portion]) -> Bool {
  every nutrient, limit in recipe.limits {
    least(portions, nutrient) >= limit.min.units * grams(portions)
      and most(portions, nutrient) <= limit.max.units * grams(portions)
  }
}

// Every portion has figures, and no level misses a limit by more than a hundredth of that limit.
pub spec fn nearly_meets_nutrient_limits(recipe: Recipe, portions: [Portion]) -> Bool {
  not portions.any(portion => portion.is_unknown()) and every nutrient, limit in recipe.limits {
    least(portions, nutrient) >= (limit.min.units - limit.min.units / 100) * grams(portions)
      and most(portions, nutrient) <= (limit.max.units + limit.max.units / 100) * grams(portions)
  }
}

pub fn find_faults(recipe: Recipe, portions: [Portion]) -> List<Fault> {
  require portions.size == recipe.ingredients.size
  claim result.is_empty() == meets_limits(recipe, portions)

  var faults = List<Fault>()
  if total_grams(portions) != recipe.batch_kg.units { faults.push(:wrong_total(recipe.batch_kg)) }
  faults + ingredient_faults(recipe, portions) + nutrient_faults(recipe, portions)
}

fn ingredient_faults(recipe: Recipe, portions: [Portion]) -> List<Fault> {
  require portions.size == recipe.ingredients.size
  claim result.is_empty() == meets_ingredient_limits(recipe, portions)

  var faults = List<Fault>()
  for at, portion in portions {
    allowed = recipe.ingredients[at]
    kg = portion.kg
    if kg < allowed.min_kg { faults.push(:too_little(allowed.name, kg, allowed.min_kg)) }
    if kg > allowed.max_kg { faults.push(:too_much(allowed.name, kg, allowed.max_kg)) }
    if portion.is_unknown() { faults.push(:unavailable(at)) }
  }

  faults
}

fn nutrient_faults(recipe: Recipe, portions: [Portion]) -> List<Fault> {
  claim if grams(portions) > 0 and not portions.any(portion => portion.is_unknown()) {
    result.is_empty() == meets_nutrient_limits(recipe, portions)
  }

  // If there's no blend, then the total or an ingredient has a fault.
  profile = blend(portions, recipe.limits.size) else return []
  level_faults(recipe.limits, profile, tolerance: 0)
}

// `drawn` has what a batch takes from each bin.
pub fn draw_faults(recipe: Recipe, drawn: [Portion]) -> List<Fault> {
  claim result.is_empty() == nearly_meets_nutrient_limits(recipe, drawn)

  profile = blend(drawn, recipe.limits.size) else panic("a batch only needs bins that have figures")
  level_faults(recipe.limits, profile, draw_tolerance)
}

// The levels that miss a limit by more than `tolerance` hundredths of that limit. Every recheck
// comes through here, so it's inlined, and a tolerance of 0 then costs nothing.
inline fn level_faults(limits: [Limit], profile: Profile, tolerance: u8) -> List<Fault> {
  var faults = List<Fault>()
  for nutrient, limit in limits {
    level = profile[nutrient]
    if level.low.units < limit.min.units - limit.min.units * tolerance / 100 {
      faults.push(:below(limit.nutrient, level.low, limit.min))
    }

    if level.high.units > limit.max.units + limit.max.units * tolerance / 100 {
      faults.push(:above(limit.nutrient, level.high, limit.max))
    }
  }

  faults
}
