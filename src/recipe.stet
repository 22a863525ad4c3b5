// What the nutritionist has laid down. None of this changes while the worker runs.
import ./blend { Kg, Percent }

// Both ends are allowed.
pub data Limit { nutrient: Text, min: Percent = 0, max: Percent = 100 }

// Where an ingredient comes from, by its position among the plant's bins or recipes.
pub type Source = bin(Size) | mix(Size)

// `kg` is the weight that the nutritionist wrote. A solver may move it within the other two.
pub data Ingredient { name: Text, source: Source, kg: Kg, min_kg: Kg, max_kg: Kg }

pub type BatchKg = Kg where it > 0

pub data Recipe {
  name: Text,
  batch_kg: Kg,
  ingredients: List<Ingredient>,
  limits: List<Limit>,  // There's one for each of the plant's nutrients, in the plant's order.
} where batch_kg > 0

// The recipe for a batch of another weight. Its nutrient limits still apply, but an ingredient's
// range is only for the recipe's own batch weight.
pub fn Recipe.resized(self, kg: BatchKg) -> Recipe {
  ingredients = @ingredients.map(ingredient => Ingredient { ..ingredient, min_kg: 0, max_kg: kg })
  Recipe { ..self, batch_kg: kg, ingredients }
}
