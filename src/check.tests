import ./recipe { Ingredient }
import ./testing/fixtures { portion }

const grower = Recipe {
  name: "grower",
  batch_kg: 1000,
  ingredients: [
    Ingredient { name: "corn", source: :bin(0), kg: 750, min_kg: 600, max_kg: 1000 },
    Ingredient { name: "soy", source: :bin(1), kg: 250, min_kg: 0, max_kg: 350 },
  ],
  limits: [Limit { nutrient: "protein", min: 18, max: 20 }],
}

fn faults_of(corn: Kg, soy: Kg) -> List<Fault> {
  find_faults(grower, [portion(corn, 8), portion(soy, 48)])
}

test "a recipe may sit exactly on a limit" {
  expect faults_of(750, 250) == []
  expect faults_of(700, 300) == []
}

test "one gram past a limit is a fault" {
  expect faults_of(750.001, 249.999) == [:below("protein", 17.99996, 18)]
  expect faults_of(699.999, 300.001) == [:above("protein", 20.00004, 20)]
}

test "the weights have to add up to the gram" {
  expect faults_of(725, each(274.999, 275.001)) == [:wrong_total(1000)]
}

test "every fault is reported" {
  expect faults_of(500, 500)
    == [:too_little("corn", 500, 600), :too_much("soy", 500, 350), :above("protein", 28, 20)]
  expect faults_of(0, 0) == [:wrong_total(1000), :too_little("corn", 0, 600)]
}

test "an ingredient with no figures can only be left out" {
  expect find_faults(grower, [portion(999, 19), Portion { kg: 1, profile: none }])
    == [:unavailable(1)]
  expect find_faults(grower, [portion(1000, 19), Portion { kg: 0, profile: none }]) == []
}

test "draws may miss either limit by exactly a hundredth of it, as they're rounded" {
  expect draw_faults(grower, [portion(1, each(17.82, 20.2))]) == []
  expect draw_faults(grower, [portion(1, 17.82), portion(0.001, 17.819999)])
    == [:below("protein", 17.819999, 18)]
  expect draw_faults(grower, [portion(1, 20.2), portion(0.001, 20.200001)])
    == [:above("protein", 20.200001, 20)]
}

test "a shortfall that's too small to print isn't rounded away" {
  expect find_faults(grower, [portion(999.999, 18), portion(0.001, 17.999999)])
    == [:below("protein", 17.999999, 18)]
}
