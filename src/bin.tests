import ./testing/fixtures { exactly }

const plausible = Limit { nutrient: "protein", min: 4, max: 16 }

fn protein(percent: Percent, revision: Int = 1) -> Analysis {
  Analysis { revision, percent: Map.of_pairs([("protein", percent)]) }
}

// Three tonnes at 8% and one at 12%.
fn corn() -> Bin {
  var bin = Bin(BinSetup { name: "corn", plausible: [plausible] })
  bin.set_stock("a", 3000)
  bin.accept("a", protein(8))
  bin.accept("b", protein(12))
  bin.set_stock("b", 1000)
  bin
}

test "the average follows what's left of each lot" {
  var bin = corn()
  expect bin.profile == exactly(9)
  bin.set_stock("a", 1000)
  expect bin.profile == exactly(10)
  bin.set_stock("a", 0)
  expect bin.profile == exactly(12)
  bin.set_stock("b", 0)
  expect bin.profile is none and bin.untested_lots() == []
}

test "a bin has no figures while it holds an untested lot" {
  var bin = corn()
  bin.set_stock("c", 4000)
  expect bin.profile is none and bin.untested_lots() == ["c"]
  bin.accept("c", protein(7))
  expect bin.profile == exactly(8)
}

test "a retest replaces a result, and neither a repeat nor a latecomer counts" {
  var bin = corn()
  bin.accept("b", protein(16, revision: 3))
  bin.accept("b", protein(16, revision: 3))
  expect bin.accept("b", protein(4, revision: 2)) fails :outdated(3)
  expect bin.accept("b", protein(4, revision: 3)) fails :conflicting(3)
  expect bin.profile == exactly(10)
}

test "an implausible or incomplete result is refused" {
  var bin = corn()
  outlier = protein(each(3.999999, 16.000001), revision: 2)
  expect bin.accept("b", outlier) fails :flawed(:implausible(_))
  blank = Analysis { revision: 2, percent: Map() }
  expect bin.accept("b", blank) fails :flawed(:missing_nutrient("protein"))
  expect bin.profile == exactly(9)
}

test "lots need a retest once the plant has a new nutrient" {
  setup = BinSetup { name: "corn", plausible: [plausible, Limit { nutrient: "fat" }] }
  bin = Bin(setup, corn().lots)
  expect bin.profile is none and bin.untested_lots() == ["a", "b"]
}

fn listed(lots: [LotWeight]) -> List<Text> { lots.map(weight => "{weight.lot} {weight.kg}") }

test "a draw takes from each lot in proportion, and a used-up lot keeps its analysis" {
  var bin = corn()
  expect listed(bin.draw(700).lots) == ["a 525.000", "b 175.000"]
  expect listed(bin.stock()) == ["a 2475.000", "b 825.000"] and bin.profile == exactly(9)
  expect listed(bin.draw(3300).lots) == ["a 2475.000", "b 825.000"] and bin.profile is none
  bin.set_stock("b", 1)
  expect bin.profile == exactly(12)
}

test "a draw's tie goes to the earlier name, and a lot that gives nothing is left out" {
  var bin = corn()
  for lot in ["b", "a", "B"] { bin.set_stock(lot, 1) }
  expect listed(bin.draw(0.002).lots) == ["B 0.001", "a 0.001"]
}
