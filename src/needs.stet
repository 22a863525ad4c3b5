// How much of each mix and each bin goes into one batch of a feed.
import ./blend { Kg }
import ./book { Book }
import ./formula { Formula }
import ./scaling { ingredient_shares }

// A weight for each of the book's bins, and for each of its recipes as a mix, which is often 0.
pub data Needs { bins: List<Kg>, mixes: List<Kg> }

spec fn grams(weights: [Kg]) -> Int { weights.sum(kg => kg.units) }

// `feed_weights` has the batch's weight of each of the feed's ingredients.
pub fn Needs.new(book: Book, feed: Size, feed_weights: [Kg]) -> Needs {
  require feed < book.formulas.size
  claim result.bins.size == book.bins.size and result.mixes.size == book.formulas.size
  claim grams(result.bins) == grams(feed_weights)

  var needs = Needs {
    bins: List.filled(book.bins.size, Kg(0)),
    mixes: List.filled(book.formulas.size, Kg(0)),
  }

  needs.add_ingredients(book.formulas[feed], feed, feed_weights)

  // A mix comes before all of its users, so its total is complete by the time that it's shared.
  for mix, formula in reverse book.formulas[..feed] {
    invariant grams(needs.bins) + grams(needs.mixes[..mix]) == grams(feed_weights)

    total = needs.mixes[mix]
    if total > 0 {
      needs.add_ingredients(formula, mix, ingredient_shares(formula, total))
    }
  }

  needs
}

// Adds each ingredient's share of the recipe's total.
fn Needs.add_ingredients(edit self, formula: Formula, recipe: Size, shares: [Kg]) {
  proved require recipe < @mixes.size
  proved require every ingredient in formula.recipe.ingredients {
    if ingredient.source is :mix(mix) { mix < recipe }
  }

  spec before = old self
  claim @bins.size == before.bins.size and @mixes.size == before.mixes.size
  claim grams(@bins) + grams(@mixes[..recipe])
    == grams(before.bins) + grams(before.mixes[..recipe]) + grams(shares)

  for at, kg in shares {
    invariant grams(@bins) + grams(@mixes[..recipe])
      == grams(before.bins) + grams(before.mixes[..recipe]) + grams(shares[..at])

    match formula.recipe.ingredients[at].source {
      :bin(bin) => @bins[bin] += kg
      :mix(mix) => @mixes[mix] += kg
    }
  }
}
