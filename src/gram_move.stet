// Mends feed weights that rounding has taken just outside a nutrient limit, by moving one gram.
import ./blend { Kg, Portion, Profile, grams, total_grams }
import ./formula { Formula }
import ./recipe { Limit }
import ./sharing { are_fair_shares }

// Returns the shares as they are if they meet the limits, or if no move would make them.
pub fn with_gram_moved(formula: Formula, total: Kg, take shares: List<Kg>) -> List<Kg> {
  proved require are_fair_shares(shares, total, formula.portions)
  claim are_fair_shares(result, total, formula.portions)

  if find_move(formula, total, shares) is some((giver, taker)) {
    shares[giver] -= 0.001
    shares[taker] += 0.001
  }

  shares
}

// How far a share was rounded up, in grams times the formula's own grams.
spec fn excess(formula: Formula, total: Kg, shares: [Kg], at: Int) -> Int {
  kg = shares.get(at) else return 0
  portion = formula.portions.get(at) else return 0
  kg.units * grams(formula.portions) - total.units * portion.kg.units
}

// The first giver and taker, in order of name, between which a gram brings the shares within every
// nutrient limit. Returns none if there's no need, or no such pair.
fn find_move(formula: Formula, total: Kg, shares: [Kg]) -> (Size, Size)? {
  proved require shares.size == formula.portions.size
  claim if result is some((giver, taker)) {
    excess(formula, total, shares, giver) > 0 and excess(formula, total, shares, taker) < 0
  }

  margins = Margins(formula.recipe.limits, formula.portions, shares)
  if margins.meet_limits() { return none }

  whole = total_grams(formula.portions)
  var rounded_up = List<Size>(), rounded_down = List<Size>()
  for at, kg in shares {
    invariant every up in rounded_up { excess(formula, total, shares, up) > 0 }
    invariant every down in rounded_down { excess(formula, total, shares, down) < 0 }

    excess = kg.units * whole - i128(total.units) * formula.portions[at].kg.units
    if excess > 0 { rounded_up.push(at) }
    if excess < 0 { rounded_down.push(at) }
  }

  rounded_up.sort_by(at => formula.recipe.ingredients[at].name[..])
  rounded_down.sort_by(at => formula.recipe.ingredients[at].name[..])
  for giver in rounded_up {
    for taker in rounded_down {
      if margins.allow_move(figures_of(formula, giver), figures_of(formula, taker)) {
        return (giver, taker)
      }
    }
  }

  none
}

fn figures_of(formula: Formula, at: Size) -> read Profile {
  formula.portions[at].profile else panic("all that goes into an approved recipe has figures")
}

// These are in grams times Percent's units, and are negative for a limit that's missed.
data Margin { over_min: i128 = 0, under_max: i128 = 0 }

// How far a set of weights is within its nutrient limits. That tells whether moving a gram would
// meet them, without blending all of the ingredients again for each pair.
type Margins { by_nutrient: List<Margin> }

// Each of the portions counts with its own figures, but with its weight from `weights`.
fn Margins.new(limits: [Limit], portions: [Portion], weights: [Kg]) -> Margins {
  var by_nutrient = List.filled(limits.size, Margin {})
  for at, kg in weights {
    profile = portions[at].profile else continue  // It weighs nothing.
    for nutrient, limit in limits {
      edit margin = by_nutrient[nutrient]
      margin.over_min += i128(kg.units) * (profile[nutrient].low.units - limit.min.units)
      margin.under_max += i128(kg.units) * (limit.max.units - profile[nutrient].high.units)
    }
  }

  Margins { by_nutrient }
}

fn Margins.meet_limits(self) -> Bool {
  @by_nutrient.all(margin => margin.over_min >= 0 and margin.under_max >= 0)
}

// Whether every limit would be met with a gram less of the giver, and a gram more of the taker.
fn Margins.allow_move(self, giver: Profile, taker: Profile) -> Bool {
  every nutrient, margin in @by_nutrient {
    giver[nutrient].low.units - taker[nutrient].low.units <= margin.over_min
      and taker[nutrient].high.units - giver[nutrient].high.units <= margin.under_max
  }
}
