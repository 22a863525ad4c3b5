const plausible = Limit { nutrient: "protein", min: 4, max: 16 }

fn protein(percent: Percent, revision: Int = 1) -> Analysis {
  Analysis { revision, percent: Map.of_pairs([("protein", percent)]) }
}

fn exactly(percent: Percent) -> Profile { [Level { low: percent, high: percent }] }

// Three tonnes at 8% and one at 12%.
fn corn() -> Bin {
  var bin = Bin(BinSetup { name: "corn", plausible: [plausible] })
  bin.set_stock("a", 3000)
  bin.accept("a", protein(8))
  bin.accept("b", protein(12))
  bin.set_stock("b", 1000)
  bin
}

test "the average follows what's left of each lot" {
  var bin = corn()
  expect bin.profile == exactly(9)
  bin.set_stock("a", 1000)
  expect bin.profile == exactly(10)
  bin.set_stock("a", 0)
  expect bin.profile == exactly(12)
  bin.set_stock("b", 0)
  expect bin.profile is none and bin.untested_lots() == []
}

test "a bin has no figures while it holds an untested lot" {
  var bin = corn()
  bin.set_stock("c", 4000)
  expect bin.profile is none and bin.untested_lots() == ["c"]
  bin.accept("c", protein(7))
  expect bin.profile == exactly(8)
}

test "a retest replaces a result, and neither a repeat nor a latecomer counts" {
  var bin = corn()
  bin.accept("b", protein(16, revision: 3))
  bin.accept("b", protein(16, revision: 3))
  expect bin.accept("b", protein(4, revision: 2)) fails :outdated(3)
  expect bin.accept("b", protein(4, revision: 3)) fails :conflicting(3)
  expect bin.profile == exactly(10)
}

test "an implausible or incomplete result is refused" {
  var bin = corn()
  expect bin.accept("b", protein(each(3.999999, 16.000001), revision: 2)) fails :implausible(_)
  expect bin.accept("b", Analysis { revision: 2, percent: Map() }) fails :missing_nutrient(
    "protein"
  )
  expect bin.profile == exactly(9)
}

test "lots need a retest once the plant has a new nutrient" {
  setup = BinSetup { name: "corn", plausible: [plausible, Limit { nutrient: "fat" }] }
  bin = Bin(setup, corn().lots)
  expect bin.profile is none and bin.untested_lots() == ["a", "b"]
}
