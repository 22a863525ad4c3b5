// A bin's lots, their analyses and their weighted average.
import ./blend { Kg, Level, Percent, Portion, Profile, blend }
import ./plant { BinSetup }
import ./recipe { Limit }
import ./refusal { Flaw, Refusal }
import ./sharing { is_fair_share, share }

// A retest of a lot has a higher revision.
pub data Analysis { revision: Int, percent: Map<Text, Percent> }

// One delivery. Its weight and its analysis may arrive in either order. A lot that's used up is
// remembered, so that an outdated result is still refused if its weight is later corrected.
pub data Lot { kg: Kg = 0, analysis: Analysis? = none }

pub data LotWeight { lot: Text, kg: Kg }

// What one batch takes from a bin.
pub data Draw { bin: Text, kg: Kg, lots: List<LotWeight> }

pub type Bin {
  pub readonly setup: BinSetup,
  pub readonly lots: Map<Text, Lot>,
  pub readonly profile: Profile?,
}
  claim is_average_of(@profile, @lots.values(), @setup.plausible)
  // No figure rests on a result that the plant takes for a mistake, however that result got here.
  claim @profile is none or every lot in @lots.values() {
    lot.kg == 0 or (lot.analysis is some(analysis) and analysis.is_plausible(@setup.plausible))
  }
  // An accepted analysis only ever gives way to a later revision.
  claim every method {
    every name, before in old @lots { @lots.get(name) is some(now) and is_as_recent(now, before) }
  }

spec fn Analysis.is_plausible(self, limits: [Limit]) -> Bool {
  every limit in limits {
    @percent.get(limit.nutrient) is some(percent) and limit.min <= percent <= limit.max
  }
}

spec fn is_as_recent(now: Lot, before: Lot) -> Bool {
  earlier = before.analysis else return true
  now.analysis is some(later) and (identical(later, earlier) or later.revision > earlier.revision)
}

pub spec fn grams_in(lots: [Lot]) -> Int { lots.sum(lot => lot.kg.units) }

// How much of a nutrient the laboratory found in the lots, in grams times Percent's units.
pub spec fn content_of(lots: [Lot], nutrient: Str) -> Int { lots.sum(lot => lot.content(nutrient)) }

spec fn Lot.content(self, nutrient: Str) -> Int {
  analysis = @analysis else return 0
  percent = analysis.percent.get(nutrient) else return 0
  @kg.units * percent.units
}

spec fn Lot.is_tested(self, nutrients: [Limit]) -> Bool {
  @analysis is some(analysis) and analysis.is_plausible(nutrients)
}

// Every lot counts once, by its weight. There are figures unless the bin is empty or holds an
// untested lot, and they're rounded outward by less than one unit.
pub spec fn is_average_of(profile: Profile?, lots: [Lot], nutrients: [Limit]) -> Bool {
  whole = grams_in(lots)
  is_known = whole > 0 and every lot in lots { lot.kg == 0 or lot.is_tested(nutrients) }
  levels = profile else return not is_known
  is_known and levels.size == nutrients.size and every at, level in levels {
    content = content_of(lots, nutrients[at].nutrient)
    level.low.units * whole <= content < (level.low.units + 1) * whole
      and (level.high.units - 1) * whole < content <= level.high.units * whole
  }
}

pub fn Bin.new(take setup: BinSetup, take lots: Map<Text, Lot> = Map()) -> Bin {
  claim result.setup == old setup and identical(result.lots, old lots)

  profile = average(lots, setup.plausible)
  Bin { setup, lots, profile }
}

pub spec fn Bin.took_stock(self, before: Bin, lot: Str, kg: Kg) -> Bool {
  @lots.get(lot) is some(now)
    and now.kg == kg
    and now.analysis == before.lots.get(lot)?.analysis
    and @differs_only_in(before, lot)
}

pub spec fn Bin.took_analysis(self, before: Bin, lot: Str, analysis: Analysis) -> Bool {
  @lots.get(lot) is some(now)
    and now.analysis == analysis
    and now.kg == (before.lots.get(lot)?.kg else 0)
    and @differs_only_in(before, lot)
}

spec fn Bin.differs_only_in(self, before: Bin, lot: Str) -> Bool {
  @setup == before.setup
    and every other: Text { other == lot or @lots.get(other) == before.lots.get(other) }
}

pub spec fn Bin.should_accept(self, lot: Str, analysis: Analysis) -> Bool {
  if not analysis.is_plausible(@setup.plausible) { return false }
  latest = @lots.get(lot)?.analysis else return true
  analysis == latest or analysis.revision > latest.revision
}

pub fn Bin.set_stock(edit self, lot: Str, kg: Kg) {
  claim @took_stock(old self, lot, kg)

  @lots.get_or_insert(lot, Lot {}).kg = kg
  @profile = average(@lots, @setup.plausible)
}

// Each lot has fallen by just what the draw lists for it, which is its share to within a gram.
pub spec fn Bin.gave(self, before: Bin, draw: Draw) -> Bool {
  whole = grams_in(before.lots.values())
  @setup == before.setup
    and draw.bin == @setup.name
    and grams_in(@lots.values()) == whole - draw.kg.units
    and draw.lots.sum(given => given.kg.units) == draw.kg.units
    and are_sorted_by_name(draw.lots)
    and (every given in draw.lots { given.kg > 0 and before.lots.has(given.lot) })
    and @lots.size == before.lots.size
    and every name, lot in before.lots {
      @lots.get(name) is some(now)
        and identical(now.analysis, lot.analysis)
        and is_fall_listed(draw.lots, name, lot.kg.units - now.kg.units)
        and is_fair_share(lot.kg.units - now.kg.units, draw.kg, lot.kg, whole)
    }
}

spec fn is_fall_listed(lots: [LotWeight], name: Str, grams: Int) -> Bool {
  (every given in lots { given.lot != name or given.kg.units == grams })
    and (grams == 0 or any given in lots { given.lot == name })
}

// Takes the weight from the lots, in proportion to what they hold.
pub fn Bin.draw(edit self, kg: Kg) -> Draw {
  proved require 0 < kg.units <= grams_in(@lots.values())
  claim result.kg == kg and @gave(old self, result)

  stock = @stock()
  var lots = List<LotWeight>()
  shares = share(kg, stock.map(held => held.kg))
  spec before = old @lots
  for at, given in shares {
    invariant @lots.size == before.size and @setup == old @setup
    invariant lots.sum(part => part.kg.units) == shares[..at].sum(part => part.units)
    invariant grams_in(@lots.values())
      == grams_in(before.values()) - lots.sum(part => part.kg.units)
    invariant are_sorted_by_name(lots)
    invariant every part in lots {
      part.kg > 0
        and before.has(part.lot)
        and every later in at..stock.size { part.lot < stock[later].lot }
    }

    invariant every place, held in stock {
      @lots.get(held.lot) is some(now)
        and now.kg.units == held.kg.units - (if place < at { shares[place].units } else { 0 })
    }

    invariant every name, lot in before {
      @lots.get(name) is some(now)
        and identical(now.analysis, lot.analysis)
        and now.kg <= lot.kg
        and is_fall_listed(lots, name, lot.kg.units - now.kg.units)
    }

    if given == 0 { continue }
    @lots[stock[at].lot].kg -= given
    lots.push(LotWeight { lot: stock[at].lot, kg: given })
  }

  @profile = average(@lots, @setup.plausible)
  Draw { bin: @setup.name, kg, lots }
}

// A repeat of the lot's latest analysis changes nothing.
pub fn Bin.accept(edit self, lot: Str, analysis: Analysis) {
  claim succeeds == (old self).should_accept(lot, analysis)
  claim if fails { identical(self, old self) } else { @took_analysis(old self, lot, analysis) }

  is_repeat = @lots.get(lot)?.analysis == analysis
  if not is_repeat and @lots.get(lot)?.analysis is some(latest) {
    if analysis.revision == latest.revision { fail Refusal.conflicting(latest.revision) }
    if analysis.revision < latest.revision { fail Refusal.outdated(latest.revision) }
  }

  // Even a repeat is checked, since the plant may have been edited after it was accepted. Its lot
  // then needs a retest, and accepting it again would tell the laboratory that all is well.
  if analysis.flaw(@setup.plausible) is some(flaw) { fail Refusal.flawed(flaw) }
  if is_repeat { return }
  @lots.get_or_insert(lot, Lot {}).analysis = analysis
  @profile = average(@lots, @setup.plausible)
}

pub fn Analysis.flaw(self, plausible: [Limit]) -> Flaw? {
  claim (result is none) == @is_plausible(plausible)

  for limit in plausible {
    percent = @percent.get(limit.nutrient) else return :missing_nutrient(limit.nutrient)
    if not limit.min <= percent <= limit.max { return :implausible(limit) }
  }

  none
}

spec fn are_sorted_by_name(lots: [LotWeight]) -> Bool {
  lots.strictly_sorted((first, second) => first.lot < second.lot)
}

// These are the lots that have any stock, tested or not, in order of name.
pub spec fn Bin.is_listed_as(self, stock: [LotWeight]) -> Bool {
  are_sorted_by_name(stock)
    and (every held in stock { held.kg > 0 and @lots.get(held.lot)?.kg == held.kg })
    and every name, lot in @lots {
      lot.kg == 0 or any held in stock { held.lot == name }
    }
}

pub fn Bin.stock(self) -> List<LotWeight> {
  claim @is_listed_as(result)
  claim result.sum(held => held.kg.units) == grams_in(@lots.values())

  var stock = List<LotWeight>()
  for name, lot in @lots {
    invariant stock.all_distinct(held => held.lot)
      and every held in stock { not _rest.has(held.lot) }

    if lot.kg > 0 { stock.push(LotWeight { lot: name, kg: lot.kg }) }
  }

  stock.sort_by(held => held.lot[..])
  stock
}

pub fn Bin.grams(self) -> i128 {
  claim result == grams_in(@lots.values())

  var total: i128 = 0
  for _, lot in @lots { total += lot.kg.units }
  total
}

// The lots that keep this bin from having a profile.
pub fn Bin.untested_lots(self) -> List<Text> {
  @lots.filter((_, lot) => lot.kg > 0 and lot.profile(@setup.plausible) is none).keys()
}

fn average(lots: Map<Text, Lot>, nutrients: [Limit]) -> Profile? {
  claim is_average_of(result, lots.values(), nutrients)

  var portions = List<Portion>()
  for _, lot in lots {
    invariant are_portions_of(portions, lots.values()[..lots.size - _rest.size()], nutrients)

    if lot.kg > 0 {
      portions.push(Portion { kg: lot.kg, profile: lot.profile(nutrients) })
    }
  }

  blend(portions, nutrients.size)
}

spec fn are_portions_of(portions: [Portion], lots: [Lot], nutrients: [Limit]) -> Bool {
  blend.grams(portions) == grams_in(lots)
    and portions.any(portion => portion.is_unknown())
      == lots.any(lot => lot.kg > 0 and not lot.is_tested(nutrients))
    and (portions.any(portion => portion.is_unknown()) or every at, limit in nutrients {
      blend.least(portions, at) == content_of(lots, limit.nutrient)
        and blend.most(portions, at) == content_of(lots, limit.nutrient)
    })
}

// An analysis is checked again here, since the plant may have been edited after it was accepted.
fn Lot.profile(self, nutrients: [Limit]) -> Profile? {
  claim (result is not none) == @is_tested(nutrients)
  claim if result is some(levels) {
    levels.size == nutrients.size and every at, level in levels {
      @analysis is some(found)
        and found.percent.get(nutrients[at].nutrient) == level.low
        and level.high == level.low
    }
  }

  analysis = try @analysis
  if analysis.flaw(nutrients) is not none { return none }
  var profile = List<Level>()
  for limit in nutrients {
    percent = analysis.percent[limit.nutrient]
    profile.push(Level { low: percent, high: percent })
  }

  profile
}
