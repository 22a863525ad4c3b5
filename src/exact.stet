// The release rule from end to end, with no stored figures and no rounding: the feed that's really
// made from an approved recipe is within the plant's limits. Nothing here runs.
import ./bin { Bin, content_of, grams_in }
import ./blend { Kg, Level, Portion, Profile, grams, least, most }
import ./book { Book }
import ./check { nearly_meets_nutrient_limits }
import ./formula { Formula }
import ./recipe { Limit, Source }
import ./scaling { is_scaled_as }

// The true level of one nutrient in each bin and each recipe, in Percent's units. They're
// fractions, so these are their numerators over one common denominator.
pub spec data Levels { denominator: Int, bins: List<Int>, recipes: List<Int> }

spec fn Levels.at(self, source: Source) -> Int {
  match source {
    :bin(bin) => @bins.get(bin) else 0
    :mix(mix) => @recipes.get(mix) else 0
  }
}

// How much of the nutrient is in the formula's first `count` ingredients.
spec fn Levels.content(self, formula: Formula, count: Int) -> Int {
  if not 0 < count <= formula.portions.size { return 0 }
  last = count - 1
  @content(formula, last)
    + formula.portions[last].kg.units * @at(formula.recipe.ingredients[last].source)
}

// A bin holds what was found in its lots, and a recipe holds what's in its ingredients.
spec fn Levels.are_true(self, book: Book, nutrient: Str) -> Bool {
  @denominator > 0
    and @bins.size == book.bins.size
    and @recipes.size == book.formulas.size
    and (every at, bin in book.bins {
      @bins[at] * grams_in(bin.lots.values())
        == content_of(bin.lots.values(), nutrient) * @denominator
    })
    and every at, formula in book.formulas {
      @recipes[at] * grams(formula.portions) == @content(formula, formula.portions.size)
    }
}

pub proof fn approved_feed_is_within_limits(
  book: Book,
  recipe: Size,
  nutrient: Size,
  levels: Levels,
) {
  require recipe < book.formulas.size and book.formulas[recipe].is_approved()
  require nutrient < book.plant.nutrients.size
    and levels.are_true(book, book.plant.nutrients[nutrient])

  spec limit = book.plant.recipes[recipe].limits[nutrient]
  claim limit.nutrient == book.plant.nutrients[nutrient]
  claim limit.min.units * levels.denominator
    <= levels.recipes[recipe]
    <= limit.max.units * levels.denominator

  recipes_are_bounded(book, recipe + 1, nutrient, levels)
}

// The same goes for a batch with its own weight, as its feed's weights are rounded to the gram.
pub proof fn scaled_feed_is_within_limits(
  book: Book,
  recipe: Size,
  feed: Formula,
  nutrient: Size,
  levels: Levels,
  level: Int,
) {
  require recipe < book.formulas.size and book.formulas[recipe].is_approved()
  require nutrient < book.plant.nutrients.size
    and levels.are_true(book, book.plant.nutrients[nutrient])

  spec kg = feed.recipe.batch_kg
  spec limit = book.plant.recipes[recipe].limits[nutrient]

  require is_scaled_as(book.formulas[recipe], feed, kg) and feed.is_approved()
  require level * kg.units == levels.content(feed, feed.portions.size)

  claim limit.min.units * levels.denominator <= level <= limit.max.units * levels.denominator

  recipes_are_bounded(book, recipe, nutrient, levels)
  prove every at, bin in book.bins {
    bounds(bin.profile, nutrient, levels.bins[at], levels.denominator)
  } by {
    bin_is_bounded(bin, nutrient, levels.bins[at], levels.denominator)
  }

  formula_is_bounded(feed, nutrient, levels, level)
}

// How much of the nutrient a batch takes from the first `count` bins, if each bin is evenly mixed.
spec fn Levels.drawn(self, needs: [Kg], count: Int) -> Int {
  if not 0 < count <= needs.size { return 0 }
  last = count - 1
  @drawn(needs, last) + needs[last].units * (@bins.get(last) else 0)
}

// The true level in bin totals that may be drawn misses no limit by more than a hundredth of it.
pub proof fn drawn_feed_is_near_limits(
  book: Book,
  recipe: Size,
  needs: List<Kg>,
  nutrient: Size,
  levels: Levels,
  level: Int,
) {
  require recipe < book.formulas.size and needs.size == book.bins.size
  require nutrient < book.plant.nutrients.size
    and levels.are_true(book, book.plant.nutrients[nutrient])

  spec drawn = book.portions(needs)
  spec limit = book.plant.recipes[recipe].limits[nutrient]

  require nearly_meets_nutrient_limits(book.formulas[recipe].recipe, drawn) and grams(drawn) > 0
  require level * grams(drawn) == levels.drawn(needs, needs.size)

  claim 99 * limit.min.units * levels.denominator
    <= 100 * level
    <= 101 * limit.max.units * levels.denominator

  drawn_is_bounded(book, needs, drawn, needs.size, nutrient, levels)
  level_is_near(limit, drawn, nutrient, level, levels.denominator)
}

// If there are figures, then the true level is between the low one and the high one.
spec fn bounds(profile: Profile?, nutrient: Int, numerator: Int, denominator: Int) -> Bool {
  figures = profile else return true
  figures.get(nutrient) is some(level)
    and level.low.units * denominator <= numerator <= level.high.units * denominator
}

proof fn recipes_are_bounded(book: Book, count: Int, nutrient: Size, levels: Levels) {
  require 0 <= count <= book.formulas.size
  require nutrient < book.plant.nutrients.size
    and levels.are_true(book, book.plant.nutrients[nutrient])
  claim every at in 0..count {
    bounds(book.formulas[at].profile, nutrient, levels.recipes[at], levels.denominator)
  }

  if count > 0 {
    recipes_are_bounded(book, count - 1, nutrient, levels)
    prove every at, bin in book.bins {
      bounds(bin.profile, nutrient, levels.bins[at], levels.denominator)
    } by {
      bin_is_bounded(bin, nutrient, levels.bins[at], levels.denominator)
    }

    formula_is_bounded(book.formulas[count - 1], nutrient, levels, levels.recipes[count - 1])
  }
}

proof fn bin_is_bounded(bin: Bin, nutrient: Size, numerator: Int, denominator: Int) {
  require nutrient < bin.setup.plausible.size and denominator > 0
  require numerator * grams_in(bin.lots.values())
    == content_of(bin.lots.values(), bin.setup.plausible[nutrient].nutrient) * denominator
  claim bounds(bin.profile, nutrient, numerator, denominator)
}

spec fn are_ingredients_bounded(formula: Formula, nutrient: Int, levels: Levels) -> Bool {
  levels.denominator > 0 and every at, portion in formula.portions {
    bounds(
      portion.profile,
      nutrient,
      levels.at(formula.recipe.ingredients[at].source),
      levels.denominator,
    )
  }
}

proof fn formula_is_bounded(formula: Formula, nutrient: Size, levels: Levels, numerator: Int) {
  require are_ingredients_bounded(formula, nutrient, levels)
    and nutrient < formula.recipe.limits.size
  require numerator * grams(formula.portions) == levels.content(formula, formula.portions.size)
  claim bounds(formula.profile, nutrient, numerator, levels.denominator)

  if formula.is_approved() {
    content_is_bounded(formula, formula.portions.size, nutrient, levels)
  }
}

proof fn content_is_bounded(formula: Formula, count: Int, nutrient: Size, levels: Levels) {
  require are_ingredients_bounded(formula, nutrient, levels) and formula.is_approved()
  require 0 <= count <= formula.portions.size
  claim least(formula.portions[..count], nutrient) * levels.denominator
    <= levels.content(formula, count)
  claim levels.content(formula, count)
    <= most(formula.portions[..count], nutrient) * levels.denominator

  if count > 0 { content_is_bounded(formula, count - 1, nutrient, levels) }
}

proof fn drawn_is_bounded(
  book: Book,
  needs: [Kg],
  drawn: [Portion],
  count: Int,
  nutrient: Size,
  levels: Levels,
) {
  require 0 <= count <= needs.size and needs.size == book.bins.size
  require nutrient < book.plant.nutrients.size
    and levels.are_true(book, book.plant.nutrients[nutrient])
  require drawn == book.portions(needs) and not drawn.any(portion => portion.is_unknown())
  claim least(drawn[..count], nutrient) * levels.denominator <= levels.drawn(needs, count)
  claim levels.drawn(needs, count) <= most(drawn[..count], nutrient) * levels.denominator

  if count > 0 {
    drawn_is_bounded(book, needs, drawn, count - 1, nutrient, levels)
    bin_is_bounded(book.bins[count - 1], nutrient, levels.bins[count - 1], levels.denominator)
  }
}

proof fn level_is_near(
  limit: Limit,
  drawn: [Portion],
  nutrient: Size,
  level: Int,
  denominator: Int,
) {
  spec whole = grams(drawn)
  spec low = least(drawn, nutrient)
  spec high = most(drawn, nutrient)

  require whole > 0 and denominator > 0 and low * denominator <= level * whole <= high * denominator
  require 100 * low >= 99 * limit.min.units * whole and 100 * high <= 101 * limit.max.units * whole

  claim 99 * limit.min.units * denominator <= 100 * level <= 101 * limit.max.units * denominator
}
