// How much of each mix and each bin goes into one batch of a feed.
import ./blend { Kg }
import ./book { Book }
import ./formula { Formula }
import ./sharing { share }

// A weight for each of the book's bins, and for each of its recipes.
pub data Needs { bins: List<Kg>, recipes: List<Kg> }

pub fn Needs.new(book: Book, feed: Size) -> Needs {
  require feed < book.formulas.size
  spec batch_kg = book.formulas[feed].recipe.batch_kg
  claim result.bins.size == book.bins.size and result.recipes.size == book.formulas.size
  claim result.bins.sum(kg => kg.units) == batch_kg.units

  var needs = Needs {
    bins: List.filled(book.bins.size, Kg(0)),
    recipes: List.filled(book.formulas.size, Kg(0)),
  }

  // A mix comes before all of its users, so its total is complete by the time that it's shared.
  needs.recipes[feed] = book.formulas[feed].recipe.batch_kg
  for at, formula in reverse book.formulas {
    if needs.recipes[at] > 0 { needs.add_ingredients(formula, needs.recipes[at]) }
  }

  needs
}

fn Needs.add_ingredients(edit self, formula: Formula, total: Kg) {
  ingredients = formula.recipe.ingredients
  order = List.filled_by(ingredients.size, at => at).sorted_by(at => ingredients[at].name[..])
  for place, kg in share(total, order.map(at => formula.portions[at].kg)) {
    match ingredients[order[place]].source {
      :bin(bin) => @bins[bin] += kg
      :mix(mix) => @recipes[mix] += kg
    }
  }
}
