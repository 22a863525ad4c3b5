// Every bin and every recipe's current formula, kept in step with each other.
import ./bin { Analysis, Bin, Draw, Lot, grams_in }
import ./blend { Kg, Portion, Profile }
import ./check { Fault, meets_limits }
import ./formula { Formula }
import ./plant { Plant }
import ./recipe { Source }
import ./refusal { Shortage }

pub type Book {
  pub readonly nutrients: List<Text>,
  pub readonly bins: List<Bin>,
  pub readonly formulas: List<Formula>,  // These are in the order of the plant's recipes.
  pub readonly plant: ProofOnly<Plant>,
}
  claim @nutrients == @plant.nutrients
  // Bins and recipes always have the plant's limits.
  claim @bins.size == @plant.bins.size and every at, bin in @bins { bin.setup == @plant.bins[at] }
  claim @formulas.size == @plant.recipes.size
    and every at, formula in @formulas { formula.recipe == @plant.recipes[at] }
  claim every method { @plant == old @plant }
  claim every method except [offer] { keep_weights(@formulas, old @formulas) }
  claim follow_their_sources(@formulas, @bins.size)
  // No verdict is ever out of date.
  claim every formula in @formulas { is_current(formula, @bins, @formulas) }

// Every ingredient exists, and each formula comes after the mixes that it uses.
spec fn follow_their_sources(formulas: [Formula], bin_count: Int) -> Bool {
  every at, formula in formulas {
    every ingredient in formula.recipe.ingredients {
      match ingredient.source {
        :bin(bin) => bin < bin_count
        :mix(mix) => mix < at
      }
    }
  }
}

// The formula was judged on the figures that its bins and mixes have now.
spec fn is_current(formula: Formula, bins: [Bin], formulas: [Formula]) -> Bool {
  every at, ingredient in formula.recipe.ingredients {
    match ingredient.source {
      :bin(bin) => bin < bins.size and formula.portions[at].profile == bins[bin].profile
      :mix(mix) => mix < formulas.size and formula.portions[at].profile == formulas[mix].profile
    }
  }
}

pub spec fn keep_weights(formulas: [Formula], before: [Formula]) -> Bool {
  formulas.size == before.size
    and every at, formula in formulas { formula.is_weighed_like(before[at]) }
}

pub spec fn keep_other_weights(formulas: [Formula], before: [Formula], moved: Int) -> Bool {
  formulas.size == before.size
    and every at, formula in formulas { at == moved or formula.is_weighed_like(before[at]) }
}

// A bin that isn't in `lots` is empty. A recipe that isn't in `weights` has those that the
// nutritionist wrote.
pub fn Book.new(
  plant: Plant,
  lots: Map<Text, Map<Text, Lot>> = Map(),
  weights: Map<Text, Map<Text, Kg>> = Map(),
) -> Book {
  claim result.plant == plant
  claim every bin in result.bins {
    if lots.get(bin.setup.name) is some(kept) {
      identical(bin.lots, kept)
    } else {
      bin.lots.is_empty()
    }
  }

  claim every formula in result.formulas {
    every at, ingredient in formula.recipe.ingredients {
      match weights.get(formula.recipe.name) {
        some(kept) => formula.portions[at].kg == kept.get(ingredient.name)
        none => formula.portions[at].kg == ingredient.kg
      }
    }
  }

  bins = plant.bins.map(setup => Bin(setup, copy lots.get(setup.name) else Map()))
  var formulas = plant.recipes.map(recipe => {
    portions = recipe.ingredients.map(ingredient => Portion {
      kg: if weights.get(recipe.name) is some(kept) {
        kept[ingredient.name]
      } else {
        ingredient.kg
      },
      profile: none,
    })

    Formula(Frozen.of(recipe), portions)
  })

  recheck(edit formulas, bins, from: 0)
  Book { nutrients: plant.nutrients, bins, formulas, plant: proof_only(plant) }
}

pub fn Book.find_bin(self, name: Str) -> Size? {
  claim if result is some(at) {
    at < @bins.size and @bins[at].setup.name == name
  } else {
    every bin in @bins { bin.setup.name != name }
  }

  @bins.find_where(bin => bin.setup.name == name)
}

pub fn Book.find_recipe(self, name: Str) -> Size? {
  claim if result is some(at) {
    at < @formulas.size and @formulas[at].recipe.name == name
  } else {
    every formula in @formulas { formula.recipe.name != name }
  }

  @formulas.find_where(formula => formula.recipe.name == name)
}

pub spec fn Book.keeps_other_bins(self, before: Book, bin: Int) -> Bool {
  0 <= bin < @bins.size
    and @bins.size == before.bins.size
    and every at, other in before.bins { at == bin or identical(@bins[at], other) }
}

pub fn Book.set_stock(edit self, bin: Size, lot: Str, kg: Kg) {
  claim @keeps_other_bins(old self, bin) and @bins[bin].took_stock((old @bins)[bin], lot, kg)

  @bins[bin].set_stock(lot, kg)
  recheck(edit @formulas, @bins, from: 0)
}

pub fn Book.accept(edit self, bin: Size, lot: Str, analysis: Analysis) {
  require bin < @bins.size
  claim succeeds == (old @bins)[bin].should_accept(lot, analysis)
  claim if fails {
    identical(self, old self)
  } else {
    @keeps_other_bins(old self, bin) and @bins[bin].took_analysis((old @bins)[bin], lot, analysis)
  }

  @bins[bin].accept(lot, analysis)
  recheck(edit @formulas, @bins, from: 0)
}

// Here and below, `needs` has a weight for each bin.
pub spec fn Book.has_stock_for(self, needs: [Kg]) -> Bool {
  needs.size == @bins.size
    and every at, bin in @bins { needs[at].units <= grams_in(bin.lots.values()) }
}

// Each bin's weight, with its figures if any of it is needed. Figures count for nothing without
// weight, and a batch needs few of the bins, so copying them all would only slow down each start.
pub fn Book.portions(self, needs: [Kg]) -> List<Portion> {
  require needs.size == @bins.size
  claim result.size == needs.size
  claim every at, portion in result {
    portion.kg == needs[at] and (portion.kg == 0 or portion.profile == @bins[at].profile)
  }

  List.filled_by(needs.size, at => Portion {
    kg: needs[at],
    profile: if needs[at] > 0 { @bins[at].profile } else { none },
  })
}

pub fn Book.shortages(self, needs: [Kg]) -> List<Shortage> {
  require needs.size == @bins.size
  claim result.is_empty() == @has_stock_for(needs)

  var shortages = List<Shortage>()
  for at, bin in @bins {
    if needs[at] == 0 { continue }
    grams = bin.grams()
    if grams < needs[at].units {
      shortages.push(Shortage { bin: bin.setup.name, kg: Kg.units(Int(grams)), needed: needs[at] })
    }
  }

  shortages.sort_by(shortage => shortage.bin[..])
  shortages
}

// Each bin that's needed has given its weight, as its one draw says, and no other bin has changed.
pub spec fn Book.gave(self, before: Book, needs: [Kg], draws: [Draw]) -> Bool {
  @bins.size == before.bins.size
    and needs.size == @bins.size
    and draws.strictly_sorted((first, second) => first.bin < second.bin)
    and (every draw in draws {
      any at, bin in before.bins { needs[at] > 0 and bin.setup.name == draw.bin }
    })
    and every at, bin in before.bins {
      if needs[at] == 0 {
        identical(@bins[at], bin)
      } else {
        any draw in draws { draw.kg == needs[at] and @bins[at].gave(bin, draw) }
      }
    }
}

pub fn Book.draw(edit self, needs: [Kg]) -> List<Draw> {
  proved require @has_stock_for(needs)
  claim @gave(old self, needs, result)
  claim result.sum(draw => draw.kg.units) == needs.sum(kg => kg.units)

  var draws = List<Draw>()
  spec before = old @bins
  for at, kg in needs {
    invariant @bins.size == before.size
      and every later in at..before.size { identical(@bins[later], before[later]) }
    invariant draws.all_distinct(draw => draw.bin)
    invariant every draw in draws {
      any done in 0..at { needs[done] > 0 and before[done].setup.name == draw.bin }
    }

    invariant every done in 0..at {
      if needs[done] == 0 {
        identical(@bins[done], before[done])
      } else {
        any draw in draws {
          draw.kg == needs[done] and @bins[done].gave(before[done], draw)
        }
      }
    }

    if kg > 0 { draws.push(@bins[at].draw(kg)) }
  }

  recheck(edit @formulas, @bins, from: 0)
  draws.sort_by(draw => draw.bin[..])
  draws
}

// Gives a recipe these weights if they meet its limits, and otherwise returns their faults.
pub fn Book.offer(edit self, recipe: Size, weights: [Kg]) -> List<Fault> {
  require recipe < @formulas.size and weights.size == @formulas[recipe].portions.size
  spec before = old @formulas[recipe]
  claim result.is_empty() == meets_limits(before.recipe, before.reweighed(weights))
  claim keep_other_weights(@formulas, old @formulas, recipe) and identical(@bins, old @bins)
  claim if result.is_empty() {
    @formulas[recipe].is_approved() and @formulas[recipe].portions == before.reweighed(weights)
  } else {
    identical(self, old self)
  }

  offered = Formula(@formulas[recipe].recipe, @formulas[recipe].reweighed(weights))
  if not offered.is_approved() { return offered.faults }
  @formulas[recipe] = offered
  recheck(edit @formulas, @bins, from: recipe + 1)
  []
}

// Judges each formula again if its figures have changed. A mix comes before the recipes that use
// it, so one pass carries a change through any depth of mixes.
fn recheck(edit formulas: List<Formula>, bins: [Bin], from: Size) {
  proved require from <= formulas.size and follow_their_sources(formulas, bins.size)
  proved require every at in 0..from { is_current(formulas[at], bins, formulas) }
  claim formulas.size == old formulas.size and follow_their_sources(formulas, bins.size)
  claim every formula in formulas { is_current(formula, bins, formulas) }
  claim every at in 0..from { identical(formulas[at], (old formulas)[at]) }
  claim keep_weights(formulas, old formulas)

  for next in from..formulas.size {
    invariant formulas.size == old formulas.size and follow_their_sources(formulas, bins.size)

    // Refreshing a formula can't make an earlier one stale, since none of those uses it.
    invariant every at in 0..next { is_current(formulas[at], bins, formulas) }

    if is_stale(formulas[next], bins, formulas) {
      formulas[next] = refreshed(formulas[next], bins, formulas)
    }
  }
}

fn is_stale(formula: Formula, bins: [Bin], formulas: [Formula]) -> Bool {
  claim result or is_current(formula, bins, formulas)

  for at, ingredient in formula.recipe.ingredients {
    if formula.portions[at].profile != profile_of(ingredient.source, bins, formulas) { return true }
  }

  false
}

fn refreshed(formula: Formula, bins: [Bin], formulas: [Formula]) -> Formula {
  claim result.is_weighed_like(formula) and is_current(result, bins, formulas)

  portions = List.filled_by(formula.portions.size, at => Portion {
    kg: formula.portions[at].kg,
    profile: profile_of(formula.recipe.ingredients[at].source, bins, formulas),
  })

  Formula(formula.recipe, portions)
}

fn profile_of(source: Source, bins: [Bin], formulas: [Formula]) -> read Profile? {
  match source {
    :bin(bin) => bins[bin].profile
    :mix(mix) => formulas[mix].profile
  }
}
