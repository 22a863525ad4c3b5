// Why a line of input is refused. reasons.stet puts each of these into words.
import json
import ./blend { Kg }
import ./check { Fault }
import ./recipe { Limit }

pub type Refusal =
  | unreadable(json.Error)
  | unknown_bin(Text)
  | unknown_recipe(Text)
  // These are for an analysis.
  | bad_figure(nutrient: Text, json.Error)
  | outdated(latest: Int)
  | conflicting(revision: Int)
  | flawed(Flaw)
  // These are for a batch.
  | weighs_nothing
  | not_planned
  | already_mixing
  | not_mixing
  | held(recipe: Size)
  | rounded_off_limits(recipe: Size, faults: List<Fault>)
  | short(List<Shortage>)
  // This is for a reset.
  | written_off_limits(recipe: Size, faults: List<Fault>)

// Why the plant can't use an analysis, whether it has just arrived or was saved before an edit.
pub type Flaw = missing_nutrient(Text) | implausible(Limit)

pub data Shortage { bin: Text, kg: Kg, needed: Kg }
