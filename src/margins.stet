// How far a set of weights is within its nutrient limits. That tells whether moving a gram would
// meet them, without blending all of the ingredients again for each pair.
import ./blend { Kg, Portion, Profile }
import ./recipe { Limit }

// These are in grams times Percent's units, and are negative for a limit that's missed.
data Margin { over_min: i128 = 0, under_max: i128 = 0 }

pub type Margins { by_nutrient: List<Margin> }

// Each of the portions counts with its own figures, but with its weight from `weights`.
pub fn Margins.new(limits: [Limit], portions: [Portion], weights: [Kg]) -> Margins {
  var by_nutrient = List.filled(limits.size, Margin {})
  for at, kg in weights {
    profile = portions[at].profile else continue  // It weighs nothing.
    for nutrient, limit in limits {
      edit margin = by_nutrient[nutrient]
      margin.over_min += i128(kg.units) * (profile[nutrient].low.units - limit.min.units)
      margin.under_max += i128(kg.units) * (limit.max.units - profile[nutrient].high.units)
    }
  }

  Margins { by_nutrient }
}

pub fn Margins.meet_limits(self) -> Bool {
  @by_nutrient.all(margin => margin.over_min >= 0 and margin.under_max >= 0)
}

// Whether every limit would be met with a gram less of the giver, and a gram more of the taker.
pub fn Margins.allow_move(self, giver: Profile, taker: Profile) -> Bool {
  every nutrient, margin in @by_nutrient {
    giver[nutrient].low.units - taker[nutrient].low.units <= margin.over_min
      and taker[nutrient].high.units - giver[nutrient].high.units <= margin.under_max
  }
}
