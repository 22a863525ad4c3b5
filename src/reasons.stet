// Holds and refusals, in words for the people at the mill.
import ./bin { Bin }
import ./blend { Kg, Percent }
import ./book { Book }
import ./check { Fault }
import ./recipe { Ingredient, Recipe }
import ./refusal { Flaw, Refusal }

pub fn of_refusal(book: Book, refusal: Refusal) -> List<Text> {
  match refusal {
    :unreadable(e) => ["the line can't be read: {e}"]
    :unknown_bin(name) => ["no bin is named {name}"]
    :unknown_recipe(name) => ["no recipe is named {name}"]
    :bad_figure(nutrient, e) => ["the line can't be read: \"percent.{nutrient}\": {e.reason}"]
    :outdated(latest) => ["revision {latest} has already been accepted"]
    :conflicting(revision) => ["revision {revision} was accepted with other figures"]
    :flawed(flaw) => [of_flaw(flaw)]
    :weighs_nothing => ["a batch can't weigh 0 kg"]
    :not_planned => ["the batch isn't on the schedule"]
    :already_mixing => ["the batch is already mixing"]
    :not_mixing => ["the batch isn't mixing"]
    :held(recipe) => of_hold(book, recipe)
    :rounded_off_limits(recipe, faults) => of_faults(book, book.formulas[recipe].recipe, faults)
      + ["this comes from rounding to the gram"]
    :short(shortages) => shortages.map(short => {
      "the bin {short.bin} has {in_kg(short.kg)}, and the batch needs {in_kg(short.needed)}"
    })
    :written_off_limits(recipe, faults) => of_faults(book, book.formulas[recipe].recipe, faults)
  }
}

pub fn of_faults(book: Book, recipe: Recipe, faults: [Fault]) -> List<Text> {
  claim result.size == faults.size

  faults.map(fault => match fault {
    :wrong_total(batch_kg) => "the weights don't add up to {in_kg(batch_kg)}"
    :too_little(name, kg, min) => "{name} is {in_kg(kg)}, below the minimum of {in_kg(min)}"
    :too_much(name, kg, max) => "{name} is {in_kg(kg)}, above the maximum of {in_kg(max)}"
    :unavailable(position) => why_unavailable(book, recipe.ingredients[position])
    :below(name, level, min) => "{name} is {percent(level)}, below the minimum of {percent(min)}"
    :above(name, level, max) => "{name} is {percent(level)}, above the maximum of {percent(max)}"
  })
}

pub fn of_hold(book: Book, recipe: Size) -> List<Text> {
  of_faults(book, book.formulas[recipe].recipe, book.formulas[recipe].faults)
}

fn why_unavailable(book: Book, ingredient: Ingredient) -> Text {
  :bin(bin) = ingredient.source else return "the mix {ingredient.name} is held"
  "the bin {ingredient.name} {why_no_figures(book.bins[bin])}"
}

fn why_no_figures(bin: Bin) -> Text {
  lots = bin.untested_lots()
  if lots.is_empty() { return "is empty" }

  var awaited = List<Text>(), problems = List<Text>()
  for lot in lots {
    if bin.lots[lot].analysis?.flaw(bin.setup.plausible) is some(flaw) {
      problems.push("needs a retest of lot {lot} ({of_flaw(flaw)})")
    } else {
      awaited.push(lot)
    }
  }

  if not awaited.is_empty() {
    problems.push("has no analysis for lot {awaited.join(", ")}")
  }

  problems.join(" and ")
}

fn of_flaw(flaw: Flaw) -> Text {
  match flaw {
    :missing_nutrient(nutrient) => "there's no figure for {nutrient}"
    :implausible(limit) =>
      "{limit.nutrient} is outside the plausible {percent(limit.min)} to {percent(limit.max)}"
  }
}

fn in_kg(kg: Kg) -> Text { "{kg.text().without_trailing_zeros()} kg" }
fn percent(level: Percent) -> Text { "{level.text().without_trailing_zeros()}%" }
