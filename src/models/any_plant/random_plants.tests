// Draws plants at random, as their files have them. All figures are within a few millionths of 10%,
// so that rounding often decides a verdict.
import json { Json }
import random { Rng }
import ../../blend { Kg, Percent }
import ../../testing/fixtures { pick }

pub data PlantSheet {
  nutrients: List<Text>,
  bins: Map<Text, BinSheet>,
  recipes: Map<Text, RecipeSheet>,
}

pub data BinSheet { plausible: Map<Text, Bounds> }
pub data RecipeSheet { batch_kg: Kg, limits: Map<Text, Bounds>, ingredients: Map<Text, Dose> }
pub data Bounds { min: Percent, max: Percent }
pub data Dose { kg: Kg, min_kg: Kg, max_kg: Kg }

pub PlantSheet is Json

pub const nutrient_names: List<Text> = ["protein", "moisture", "fat"]
pub const bin_names: List<Text> = ["corn", "soy", "oats", "salt"]
pub const recipe_names: List<Text> = ["r1", "r2", "r3", "r4", "r5", "r6"]

pub fn draw_percent(edit rng: Rng, low: Int, high: Int) -> Percent {
  Percent.units(10_000_000 + rng.between(low, high))
}

pub fn draw_plant(edit rng: Rng) -> PlantSheet {
  nutrients = rng.sample(nutrient_names, rng.between(1, 3))
  var bins = Map<Text, BinSheet>()
  for name in rng.sample(bin_names, rng.between(2, 4)) {
    bounds = Bounds { min: draw_percent(edit rng, 0, 1), max: draw_percent(edit rng, 11, 12) }
    bins[name] = BinSheet { plausible: Map.of_pairs([(pick(edit rng, nutrients), bounds)]) }
  }

  var sources = bins.keys(), recipes = List<(Text, RecipeSheet)>()
  for name in rng.sample(recipe_names, rng.between(3, 6)) {
    var ingredients = Map<Text, Dose>()
    for source in rng.sample(sources, rng.between(1, min(sources.size, 4))) {
      ingredients[source] =
        draw_dose(edit rng, rng.between(if ingredients.is_empty() { 1 } else { 0 }, 7))
    }

    batch_kg = Kg.units(ingredients.values().sum(dose => dose.kg.units))
    recipes.push(
      (name, RecipeSheet { batch_kg, limits: draw_limits(edit rng, nutrients), ingredients })
    )
    sources.push(name)
  }

  rng.shuffle(edit recipes)
  PlantSheet { nutrients, bins, recipes: Map.of_pairs(recipes) }
}

// Edits the plant in ways that keep a solver's weights: other limits, ranges and orders.
pub fn PlantSheet.revise(edit self, edit rng: Rng) {
  rng.shuffle(edit @nutrients)
  for _, edit recipe in @recipes {
    recipe.limits = draw_limits(edit rng, @nutrients)
    var doses = recipe.ingredients.entry_list()
    rng.shuffle(edit doses)
    recipe.ingredients = Map.of(doses, dose => (dose.key, draw_dose(edit rng, dose.value.kg.units)))
  }
}

fn draw_dose(edit rng: Rng, grams: Int) -> Dose {
  leeway = pick(edit rng, [0, 2, 9, 9])
  Dose {
    kg: Kg.units(grams),
    min_kg: Kg.units(max(grams - leeway, 0)),
    max_kg: Kg.units(grams + leeway),
  }
}

fn draw_limits(edit rng: Rng, nutrients: [Text]) -> Map<Text, Bounds> {
  limited = rng.sample(nutrients, rng.between(0, nutrients.size))
  Map.of(limited, nutrient => {
    (nutrient, Bounds { min: draw_percent(edit rng, 0, 4), max: draw_percent(edit rng, 8, 12) })
  })
}
