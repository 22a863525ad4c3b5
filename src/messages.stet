// The lines of JSON that come in from the laboratory and the mill, and those that go out.
import json { Json }
import ./bin { Analysis, Draw, LotWeight }
import ./blend { Kg, Percent }
import ./formula { Release }
import ./tickets { MixWeight }

pub type Event =
  | stock(Stock)
  | analysis(LabResult)
  | schedule(Booking)
  | cancel(BatchName)
  | start(BatchName)
  | finish(BatchName)
  | reset(RecipeName)
  | inventory(BinName)

pub data Stock { bin: Text, lot: Text, kg: Kg }
pub data LabResult { bin: Text, lot: Text, revision: Int = 1, percent: Map<Text, json.RawJson> }
pub data Booking { batch: Text, recipe: Text, at: Moment, kg: Kg? = none }
pub data BatchName { batch: Text }
pub data RecipeName { recipe: Text }
pub data BinName { bin: Text }

pub Event is Json { tag = :member("type") }
pub Booking is Json { null_is_none = false }

// A laboratory may report more than the plant needs, in any form. The analysis has just the valid
// percentages, and `bad_figures` says what's wrong with any other value for a nutrient that's
// needed.
pub data Reading { analysis: Analysis, bad_figures: Map<Text, json.Error> }

pub fn LabResult.reading(self, needed: [Text]) -> Reading {
  claim result.analysis.revision == @revision
  claim every nutrient, _ in result.analysis.percent { @percent.has(nutrient) }
  claim every nutrient, _ in result.bad_figures { not result.analysis.percent.has(nutrient) }
  claim every nutrient, sent in @percent {
    if json.decode_strict<Percent>(sent.text()) returns figure {
      result.analysis.percent.get(nutrient) == figure
    } else {
      not result.analysis.percent.has(nutrient)
    }
  }

  var percent = Map<Text, Percent>(), bad_figures = Map<Text, json.Error>()
  for nutrient, sent in @percent {
    invariant every bad, _ in bad_figures { not percent.has(bad) and not _rest.has(bad) }
    invariant every good, _ in percent { not _rest.has(good) }

    percent[nutrient] = json.decode_strict<Percent>(sent.text()) catch e {
      if needed.has(nutrient) { bad_figures[nutrient] = e }
      continue
    }
  }

  Reading { analysis: Analysis { revision: @revision, percent }, bad_figures }
}

// Each event gets one reply, which has the number of its line.
pub type Reply = accepted(Accepted) | refused(Refused) | mixing(Mixing) | inventory(Inventory)

pub data Accepted { line: Int }
pub data Refused { line: Int, reasons: List<Text> }

pub data Mixing {
  line: Int,
  batch: Text,
  feed: Release,
  mixes: List<Release>,
  make: List<MixWeight>?,
  draws: List<Draw>?,
}

pub data Inventory {
  line: Int,
  bin: Text,
  kg: json.Number,
  planned_kg: json.Number,
  lots: List<LotWeight>,
}

pub Reply is Json { tag = :member("type") }

// A total of many lots or batches may not fit in a Kg, but it's written like one.
pub fn total_kg(grams: i128) -> json.Number {
  json.Number.of("{grams / 1000}.{Int(grams % 1000).zero_pad(3)}") else panic("that's a number")
}

pub type Verdict = approved(Release) | held(Hold)

pub data Hold { recipe: Text, reasons: List<Text>, solver: SolverStatus }
pub type SolverStatus = queued | solving | no_solution | failed | cannot_help

pub Verdict is Json { tag = :member("type") }
