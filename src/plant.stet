// Reads the plant's file, which lists its nutrients, bins and recipes.
import graph
import json { Json }
import ./blend { Kg, Percent }
import ./recipe { Ingredient, Limit, Recipe, Source }

pub type Plant {
  pub readonly nutrients: List<Text>,
  pub readonly bins: List<BinSetup>,
  pub readonly recipes: List<Recipe>,
} where are_sources_in_order(recipes, bins.size)
  claim @bins.all_distinct(bin => bin.name) and @recipes.all_distinct(recipe => recipe.name)
  claim every recipe in @recipes {
    recipe.ingredients.all_distinct(ingredient => ingredient.name)
  }
  // Nutrients and ingredients are looked up by position, so a position has to match its name.
  claim every bin in @bins { are_limits_for(bin.plausible, @nutrients) }
  claim every recipe in @recipes { are_limits_for(recipe.limits, @nutrients) }
  claim every recipe in @recipes {
    every ingredient in recipe.ingredients {
      is_named(ingredient.source, ingredient.name, @bins, @recipes)
    }
  }

spec fn are_limits_for(limits: [Limit], nutrients: [Text]) -> Bool {
  limits.size == nutrients.size and every at, limit in limits { limit.nutrient == nutrients[at] }
}

spec fn is_named(source: Source, name: Str, bins: [BinSetup], recipes: [Recipe]) -> Bool {
  match source {
    :bin(bin) => bin < bins.size and bins[bin].name == name
    :mix(mix) => mix < recipes.size and recipes[mix].name == name
  }
}

// A result outside the plausible limits is taken for a mistake. There's a limit for each nutrient.
pub data BinSetup { name: Text, plausible: List<Limit> }

pub data InvalidPlant { reason: Text }

// Every ingredient exists, and a mix comes before the recipes that use it.
pub fn are_sources_in_order(recipes: [Recipe], bin_count: Int) -> Bool {
  every at, recipe in recipes {
    recipe.ingredients.all(ingredient => {
      match ingredient.source {
        :bin(bin) => bin < bin_count
        :mix(mix) => mix < at
      }
    })
  }
}

data PlantFile is Json {
  nutrients: List<Text>,
  bins: Map<Text, BinEntry>,
  recipes: Map<Text, RecipeEntry>,
}

data BinEntry { plausible: Map<Text, LimitEntry> = Map() }
data LimitEntry { min: Percent = 0, max: Percent = 100 } where min <= max, "min is above max"

data RecipeEntry {
  batch_kg: Kg,
  limits: Map<Text, LimitEntry> = Map(),
  ingredients: Map<Text, IngredientEntry>,
} where batch_kg > 0, "batch_kg can't be 0"

data IngredientEntry { kg: Kg, min_kg: Kg?, max_kg: Kg? }

spec fn is_as_written(recipe: Recipe, entry: RecipeEntry) -> Bool {
  recipe.batch_kg == entry.batch_kg
    and are_as_written(recipe.limits, entry.limits)
    and recipe.ingredients.map(ingredient => ingredient.name) == entry.ingredients.keys()
    and every ingredient in recipe.ingredients {
      entry.ingredients.get(ingredient.name) is some(written)
        and ingredient.kg == written.kg
        and ingredient.min_kg == (written.min_kg else written.kg)
        and ingredient.max_kg == (written.max_kg else written.kg)
    }
}

// No limit is dropped, changed or made up.
spec fn are_as_written(limits: [Limit], entries: Map<Text, LimitEntry>) -> Bool {
  (every nutrient, _ in entries {
    any limit in limits { limit.nutrient == nutrient }
  })
    and every limit in limits {
      match entries.get(limit.nutrient) {
        some(written) => limit.min == written.min and limit.max == written.max
        none => limit.min == 0 and limit.max == 100
      }
    }
}

pub fn parse(source: [u8]) -> Plant {
  claim if succeeds {
    json.decode_strict<PlantFile>(source) returns written
      and result.nutrients == written.nutrients
      and (every bin in result.bins {
        written.bins.get(bin.name) is some(entry) and are_as_written(bin.plausible, entry.plausible)
      })
      and every recipe in result.recipes {
        written.recipes.get(recipe.name) is some(entry) and is_as_written(recipe, entry)
      }
  }

  file = json.decode_strict<PlantFile>(source) catch e { fail InvalidPlant { reason: "{e}" } }
  if Set.of(file.nutrients).size < file.nutrients.size {
    fail InvalidPlant { reason: "a nutrient is listed twice" }
  }

  var sources = Map<Text, Source>(), bins = List<BinSetup>(), recipes = List<Recipe>()
  for name, entry in file.bins {
    invariant every known, place in sources { is_named(place, known, bins, recipes) }
    invariant bins.all_distinct(bin => bin.name) and every bin in bins { not _rest.has(bin.name) }

    if file.recipes.has(name) {
      fail InvalidPlant { reason: "{name} is both a bin and a recipe" }
    }

    sources[name] = :bin(bins.size)
    bins.push(BinSetup { name, plausible: read_limits(name, entry.plausible, file.nutrients) })
  }

  for name in mixes_first(file.recipes) {
    invariant every known, place in sources { is_named(place, known, bins, recipes) }
    invariant recipes.all_distinct(recipe => recipe.name)
      and every recipe in recipes { sources.has(recipe.name) }

    if sources.has(name) { panic("the order has each recipe once") }
    sources[name] = :mix(recipes.size)
    recipes.push(read_recipe(name, file.recipes[name], sources, file.nutrients))
  }

  Plant { nutrients: file.nutrients, bins, recipes }
}

fn mixes_first(recipes: Map<Text, RecipeEntry>) -> List<Text> {
  var edges = List<(Text, Text)>()
  for name, entry in recipes {
    for ingredient, _ in entry.ingredients {
      if recipes.has(ingredient) { edges.push((name, ingredient)) }
    }
  }

  match graph.dependency_order(recipes.keys(), edges) {
    :sorted(names) => names
    :cycle(names) => fail InvalidPlant { reason: "a mix contains itself: {names.join(", ")}" }
  }
}

fn read_recipe(
  name: Str,
  entry: RecipeEntry,
  sources: Map<Text, Source>,
  nutrients: [Text],
) -> Recipe {
  claim if succeeds {
    result.name == name
      and is_as_written(result, entry)
      and are_limits_for(result.limits, nutrients)
      and every ingredient in result.ingredients {
        sources.get(ingredient.name) == ingredient.source
      }
  }

  var ingredients = List<Ingredient>()
  for ingredient, weights in entry.ingredients {
    source = sources.get(ingredient)
      else fail InvalidPlant { reason: "{name}: no bin or recipe is named {ingredient}" }
    kg = weights.kg
    (min_kg, max_kg) = (weights.min_kg else kg, weights.max_kg else kg)
    if not min_kg <= kg <= max_kg {
      fail InvalidPlant { reason: "{name}: {ingredient} isn't between its min_kg and max_kg" }
    }

    ingredients.push(Ingredient { name: ingredient, source, kg, min_kg, max_kg })
  }

  if ingredients.sum(ingredient => i128(ingredient.kg.units)) != entry.batch_kg.units {
    fail InvalidPlant { reason: "{name}: the weights don't add up to batch_kg" }
  }

  Recipe {
    name,
    batch_kg: entry.batch_kg,
    ingredients,
    limits: read_limits(name, entry.limits, nutrients),
  }
}

fn read_limits(owner: Str, entries: Map<Text, LimitEntry>, nutrients: [Text]) -> List<Limit> {
  claim if succeeds {
    are_limits_for(result, nutrients) and are_as_written(result, entries)
  }

  for nutrient, _ in entries {
    if not nutrients.has(nutrient) {
      fail InvalidPlant { reason: "{owner}: no nutrient is named {nutrient}" }
    }
  }

  nutrients.map(nutrient => match entries.get(nutrient) {
    some(entry) => Limit { nutrient, min: entry.min, max: entry.max }
    none => Limit { nutrient }
  })
}
