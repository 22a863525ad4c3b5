// How much of each mix and each bin goes into one batch of a feed.
import ./blend { Kg }
import ./book { Book }
import ./formula { Formula }
import ./scaling { feed_weights, ingredient_shares }

// A weight for each of the book's bins, and for each of its recipes.
pub data Needs { bins: List<Kg>, recipes: List<Kg> }

spec fn grams(weights: [Kg]) -> Int { weights.sum(kg => kg.units) }

pub fn Needs.new(book: Book, feed: Size, batch_kg: Kg) -> Needs {
  require feed < book.formulas.size
  claim result.bins.size == book.bins.size and result.recipes.size == book.formulas.size
  claim grams(result.bins) == batch_kg.units

  var needs = Needs {
    bins: List.filled(book.bins.size, Kg(0)),
    recipes: List.filled(book.formulas.size, Kg(0)),
  }

  // A mix comes before all of its users, so its total is complete by the time that it's shared.
  needs.recipes[feed] = batch_kg
  for at, formula in reverse book.formulas {
    invariant grams(needs.bins) + grams(needs.recipes[..at]) == batch_kg.units

    total = needs.recipes[at]
    if total == 0 { continue }
    shares = if at == feed {
      feed_weights(formula, total)
    } else {
      ingredient_shares(formula, total)
    }

    needs.add_ingredients(formula, at, shares)
  }

  needs
}

// Adds each ingredient's share of the recipe's total.
fn Needs.add_ingredients(edit self, formula: Formula, recipe: Size, shares: [Kg]) {
  proved require recipe < @recipes.size
  proved require every ingredient in formula.recipe.ingredients {
    if ingredient.source is :mix(mix) { mix < recipe }
  }

  spec before = old self
  claim @bins.size == before.bins.size and @recipes.size == before.recipes.size
  claim grams(@bins) + grams(@recipes[..recipe])
    == grams(before.bins) + grams(before.recipes[..recipe]) + grams(shares)

  for at, kg in shares {
    invariant grams(@bins) + grams(@recipes[..recipe])
      == grams(before.bins) + grams(before.recipes[..recipe]) + grams(shares[..at])

    match formula.recipe.ingredients[at].source {
      :bin(bin) => @bins[bin] += kg
      :mix(mix) => @recipes[mix] += kg
    }
  }
}
