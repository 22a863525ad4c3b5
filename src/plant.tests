const example: [u8] = embed "../example/plant.json"

// Why the example is refused once a piece of it has been replaced.
fn refusal(piece: Str, replacement: Str) -> Text {
  _ = parse(example.replace(piece, replacement)) catch e { return e.reason }
  "it's accepted"
}

test "mixes come before the recipes that use them" {
  expect parse(example).recipes.map(recipe => recipe.name)
    == ["minerals", "concentrate", "grower", "finisher"]
}

test "a weight is fixed unless it has a range, and a nutrient is free unless it has a limit" {
  concentrate = parse(example).recipes[1]
  expect concentrate.ingredients[1..] == [
    Ingredient { name: "canola", source: :bin(2), kg: 150, min_kg: 0, max_kg: 200 },
    Ingredient { name: "minerals", source: :mix(0), kg: 50, min_kg: 50, max_kg: 50 },
  ]
  expect concentrate.limits == [
    Limit { nutrient: "protein", min: 38, max: 100 },
    Limit { nutrient: "moisture", min: 0, max: 100 },
  ]
}

test "a mix can't contain itself, however indirectly" {
  expect refusal(`"salt": {"kg"`, `"minerals": {"kg"`) == "a mix contains itself: minerals"
  expect refusal(`"salt": {"kg"`, `"grower": {"kg"`)
    == "a mix contains itself: grower, concentrate, minerals"
}

test "a misspelled name never drops a limit or an ingredient" {
  expect refusal(`"protein": {"min": 38`, `"protien": {"min": 38`)
    == "concentrate: no nutrient is named protien"
  expect refusal(`"salt": {"kg"`, `"sand": {"kg"`) == "minerals: no bin or recipe is named sand"
  expect refusal(`"limits"`, `"limit"`).contains("line 13: limit isn't allowed here")
}

test "names have to be distinct" {
  expect refusal(`"salt": {}`, `"grower": {}`) == "grower is both a bin and a recipe"
  expect refusal(`"moisture"]`, `"moisture", "protein"]`) == "a nutrient is listed twice"
  expect refusal(`"finisher"`, `"grower"`) != "it's accepted"
}

test "figures that contradict each other are refused" {
  expect refusal(`"kg": 80`, `"kg": 80.001`) == "minerals: the weights don't add up to batch_kg"
  expect refusal(`"min_kg": 550`, `"min_kg": 750`)
    == "grower: corn isn't between its min_kg and max_kg"
  expect refusal(`"min": 17`, `"min": 21`).contains("min is above max")
  expect refusal(`"batch_kg": 500`, `"batch_kg": 0`).contains("batch_kg can't be 0")
}
