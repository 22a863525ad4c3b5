// Shares a weight in proportion, to the gram.
import ./blend { Kg, Portion }

// The grams are less than one from their exact share of the total, which is `weight / whole` of it.
pub spec fn is_fair_share(grams: Int, total: Kg, weight: Kg, whole: Int) -> Bool {
  (grams - 1) * whole < total.units * weight.units < (grams + 1) * whole
}

// There's a fair share for each portion, and they add up to the total.
pub spec fn are_fair_shares(shares: [Kg], total: Kg, portions: [Portion]) -> Bool {
  shares.size == portions.size
    and shares.sum(kg => kg.units) == total.units
    and every at, kg in shares {
      is_fair_share(kg.units, total, portions[at].kg, blend.grams(portions))
    }
}

// Each share is rounded down, and the spare grams go to those with the largest remainders. A tie
// goes to the earlier one, so callers list the weights in order of name.
pub fn share(total: Kg, weights: [Kg]) -> List<Kg> {
  spec whole = weights.sum(kg => kg.units)
  claim result.size == weights.size and result.sum(kg => kg.units) == total.units
  claim every at, kg in result { is_fair_share(kg.units, total, weights[at], whole) }
  claim every at, kg in result { total.units > whole or kg <= weights[at] }

  shares = total.split_by_weights(weights.map(kg => Int(kg.units)))
    else panic("some part weighs something")
  shares.map(kg => Kg.units(kg.units))
}
