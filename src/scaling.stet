// Scales a recipe's weights to another total, to the gram: a feed's to the weight of a batch, or a
// mix's to what that batch needs of it.
import ./blend { Kg, grams }
import ./check { meets_nutrient_limits }
import ./formula { Formula }
import ./gram_move { with_gram_moved }
import ./recipe { BatchKg }
import ./sharing { are_fair_shares, is_fair_share, share }

// Shares the total in proportion to the formula's weights, and keeps the ingredients' order.
pub fn ingredient_shares(formula: Formula, total: Kg) -> List<Kg> {
  claim are_fair_shares(result, total, formula.portions)

  ingredients = formula.recipe.ingredients
  order = List.filled_by(ingredients.size, at => at).sorted_by(at => ingredients[at].name[..])
  var weights = List.filled(order.size, Kg(0))
  shares = share(total, order.map(at => formula.portions[at].kg))
  proof permutation_sum(
    order,
    List.filled_by(ingredients.size, at => at),
    at => formula.portions[at].kg.units,
  )
  prove order.map(at => formula.portions[at].kg).sum(kg => kg.units) == grams(formula.portions)
  prove order.all_distinct(at => at)
  prove every at in 0..order.size { order.has(at) }
  for place, kg in shares {
    invariant weights.size == order.size
    invariant weights.sum(part => part.units) == shares[..place].sum(part => part.units)
    invariant every other, at in order {
      weights[at] == if other < place { shares[other] } else { 0 }
    }

    weights[order[place]] = kg
  }

  weights
}

// A batch's weights are its shares, unless those miss a nutrient limit and moving a gram mends
// that.
pub fn feed_weights(formula: Formula, total: Kg) -> List<Kg> {
  claim are_fair_shares(result, total, formula.portions)

  with_gram_moved(formula, total, ingredient_shares(formula, total))
}

// The same proportions at another batch weight. They're rounded to the gram, so they're judged
// anew.
pub fn scaled(formula: Formula, kg: BatchKg) -> Formula {
  proved require formula.is_approved()
  claim is_scaled_as(formula, result, kg) and result.weights() == feed_weights(formula, kg)

  // Only a nutrient's limit can rule out a weight, and nothing rules out the recipe's own.
  claim result.is_approved() == meets_nutrient_limits(formula.recipe, result.portions)
  claim if kg == formula.recipe.batch_kg {
    result.portions == formula.portions and result.is_approved()
  }

  Formula(Frozen.of(formula.recipe.resized(kg)), formula.reweighed(feed_weights(formula, kg)))
}

// The other has the same ingredients, figures and nutrient limits, and a fair share of `kg` of
// each.
pub spec fn is_scaled_as(formula: Formula, other: Formula, kg: Kg) -> Bool {
  other.recipe.name == formula.recipe.name
    and other.recipe.limits == formula.recipe.limits
    and other.recipe.batch_kg == kg
    and other.portions.size == formula.portions.size
    and every at, portion in other.portions {
      other.recipe.ingredients[at].name == formula.recipe.ingredients[at].name
        and other.recipe.ingredients[at].source == formula.recipe.ingredients[at].source
        and portion.profile == formula.portions[at].profile
        and is_fair_share(
          portion.kg.units,
          kg,
          formula.portions[at].kg,
          formula.recipe.batch_kg.units,
        )
    }
}
