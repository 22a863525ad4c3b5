// Weighted averages. A bin is a blend of its lots, and a recipe is a blend of its ingredients.

pub type Kg = Decimal(3) where it >= 0
pub type Percent = Decimal(6) where 0 <= it <= 100

// How much of one nutrient something has. An average seldom fits in six places, so it's rounded
// both ways, and the true figure is between the two. That way rounding never gets a recipe past a
// limit, however deeply its mixes are nested.
pub data Level { low: Percent, high: Percent }

// A level for each of the plant's nutrients, in the plant's order.
pub type Profile = List<Level>

// Some material. It has no profile if nobody can vouch for what's in it.
pub data Portion { kg: Kg, profile: Profile? }

pub fn Portion.is_unknown(self) -> Bool { @kg > 0 and @profile is none }

pub spec fn grams(portions: [Portion]) -> Int { portions.sum(portion => portion.kg.units) }

// The least and the most of a nutrient that the portions can hold, in grams times Percent's units.
pub spec fn least(portions: [Portion], nutrient: Int) -> Int {
  portions.sum(portion => least_in(portion, nutrient))
}

pub spec fn most(portions: [Portion], nutrient: Int) -> Int {
  portions.sum(portion => most_in(portion, nutrient))
}

spec fn least_in(portion: Portion, nutrient: Int) -> Int {
  profile = portion.profile else return 0
  level = profile.get(nutrient) else return 0
  portion.kg.units * level.low.units
}

spec fn most_in(portion: Portion, nutrient: Int) -> Int {
  profile = portion.profile else return 0
  level = profile.get(nutrient) else return 0
  portion.kg.units * level.high.units
}

// The level is the portions' weighted average, rounded outward by less than one unit.
pub spec fn is_average(level: Level, portions: [Portion], nutrient: Int) -> Bool {
  whole = grams(portions)
  level.low.units * whole <= least(portions, nutrient) < (level.low.units + 1) * whole
    and (level.high.units - 1) * whole < most(portions, nutrient) <= level.high.units * whole
}

pub fn total_grams(portions: [Portion]) -> i128 {
  claim result == grams(portions) and result >= 0

  var total: i128 = 0
  for portion in portions { total += portion.kg.units }
  total
}

// Returns none if there's no material, or if some of it is unknown.
pub fn blend(portions: [Portion], nutrient_count: Size) -> Profile? {
  claim (result is none) == (grams(portions) == 0 or portions.any(portion => portion.is_unknown()))
  claim if result is some(profile) {
    profile.size == nutrient_count
      and every nutrient in 0..nutrient_count { is_average(profile[nutrient], portions, nutrient) }
  }

  whole = total_grams(portions)
  if whole == 0 or portions.any(portion => portion.is_unknown()) { return none }
  List.filled_by(nutrient_count, nutrient => average(portions, nutrient, whole))
}

fn average(portions: [Portion], nutrient: Size, whole: i128) -> Level {
  proved require whole == grams(portions) and whole > 0
  claim is_average(result, portions, nutrient)

  var low: i128 = 0, high: i128 = 0
  for portion in portions {
    profile = portion.profile else continue  // It weighs nothing.
    low += i128(portion.kg.units) * profile[nutrient].low.units
    high += i128(portion.kg.units) * profile[nutrient].high.units
  }

  Level {
    low: Percent.units(Int(low / whole)),
    high: Percent.units(Int((high + whole - 1) / whole)),
  }
}
