// What a solver is asked, and what it may answer. Nothing here judges an answer's weights.
import json { Json }
import ./blend { Kg, Level }
import ./formula { Formula }
import ./recipe { Limit, Recipe }

data Request is Json { recipe: Text, batch_kg: Kg, limits: List<Limit>, ingredients: List<Choice> }
data Choice { name: Text, kg: Kg, min_kg: Kg, max_kg: Kg, percent: Map<Text, Level> }

type Response = solved(Solution) | no_solution
data Solution { kg: Map<Text, Kg> }
Response is Json { tag = :member("type") }

// `weights` has one for each of the recipe's ingredients.
pub type Answer = weights(List<Kg>) | no_solution | failed(reason: Text)

// Only offers the ingredients that have figures.
pub fn request(formula: Formula) -> Text {
  recipe = formula.recipe
  var ingredients = List<Choice>()
  for at, ingredient in recipe.ingredients {
    portion = formula.portions[at]
    profile = portion.profile else continue
    var percent = Map<Text, Level>()
    for nutrient, limit in recipe.limits { percent[limit.nutrient] = profile[nutrient] }
    ingredients.push(Choice {
      name: ingredient.name,
      kg: portion.kg,
      min_kg: ingredient.min_kg,
      max_kg: ingredient.max_kg,
      percent,
    })
  }

  json.encode(Request {
    recipe: recipe.name,
    batch_kg: recipe.batch_kg,
    limits: recipe.limits,
    ingredients,
  })
}

pub fn read_answer(recipe: Recipe, output: [u8]) -> Answer {
  // The weights that are judged are the solver's own, matched by name.
  claim if json.decode_strict<Response>(output, ignores_unknown_names: true) returns :solved(found)
      and recipe.ingredients.all_distinct(ingredient => ingredient.name)
      and every name, _ in found.kg {
        any ingredient in recipe.ingredients { ingredient.name == name }
      } {
    result is :weights(judged)
      and judged == recipe.ingredients.map(ingredient => found.kg.get(ingredient.name) else 0)
  }

  response = json.decode_strict<Response>(output, ignores_unknown_names: true) catch e {
    return :failed("its answer can't be read: {e}")
  }

  :solved(solution) = response else return :no_solution
  var weights = List<Kg>.filled(recipe.ingredients.size, 0)
  for name, kg in solution.kg {
    invariant if recipe.ingredients.all_distinct(ingredient => ingredient.name) {
      every position, ingredient in recipe.ingredients {
        weights[position]
          == if _rest.has(ingredient.name) { 0 } else { solution.kg.get(ingredient.name) else 0 }
      }
    }

    at = recipe.ingredients.find_where(ingredient => ingredient.name == name)
      else return :failed("its answer has {name}, which isn't in the recipe")
    weights[at] = kg
  }

  :weights(weights)
}
