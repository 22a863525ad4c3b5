import ./plant
import ./scaling { feed_weights }
import ./testing/fixtures { concentrate, grower, stocked_book }

fn needs_of(book: Book, feed: Size, kg: Kg) -> Needs {
  Needs(book, feed, feed_weights(book.formulas[feed], kg))
}

// What two grams of "feed" need of the bins a, b and c, in a plant with these recipes.
fn bins_needed(recipes: [Str]) -> List<Kg> {
  file = `{"nutrients":[],"bins":{"a":{},"b":{},"c":{}},"recipes":{` + recipes.join(",") + "}}"
  book = Book(plant.parse(file))
  needs_of(book, book.find_recipe("feed") else panic("there's a feed"), 0.002).bins
}

test "a batch needs its share of each mix's current weights, at every depth" {
  var book = stocked_book()
  expect needs_of(book, grower, 1000)
    == Needs { bins: [700, 180, 90, 24, 6], mixes: [30, 300, 0, 0] }
  expect book.offer(concentrate, [450, 0, 50]) == []
  expect needs_of(book, grower, 1000).bins == [700, 270, 0, 24, 6]
}

test "a batch may be smaller or larger than its recipe's" {
  book = stocked_book()
  expect needs_of(book, grower, 250)
    == Needs { bins: [175, 45, 22.5, 6, 1.5], mixes: [7.5, 75, 0, 0] }
  expect needs_of(book, grower, 2500).bins == [1750, 450, 225, 60, 15]

  // The concentrate comes before the corn by name, so it gets the spare gram.
  expect needs_of(book, grower, 0.005)
    == Needs { bins: [0.003, 0.001, 0.001, 0, 0], mixes: [0, 0.002, 0, 0] }
}

test "a mix with two users is shared once, and not once for each" {
  expect bins_needed([
    `"feed":{"batch_kg":0.002,"ingredients":{"base":{"kg":0.001},"premix":{"kg":0.001}}}`,
    `"base":{"batch_kg":1,"ingredients":{"premix":{"kg":1}}}`,
    `"premix":{"batch_kg":2,"ingredients":{"a":{"kg":1},"b":{"kg":1}}}`,
  ]) == [0.001, 0.001, 0]
}

test "a tie goes to the earlier name, whether it's a bin's or a mix's" {
  expect bins_needed([
    `"feed":{"batch_kg":0.002,"ingredients":{"base":{"kg":0.002}}}`,
    `"base":{"batch_kg":3,"ingredients":{"c":{"kg":1},"b":{"kg":1},"Premix":{"kg":1}}}`,
    `"Premix":{"batch_kg":1,"ingredients":{"a":{"kg":1}}}`,
  ]) == [0.001, 0.001, 0]
}
