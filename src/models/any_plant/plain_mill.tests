// A slow model of any plant, written from README.md and NOTES.md. It looks everything up by name,
// and works everything out from the lots each time. trials.tests compares the worker with it.
import json
import ../../blend { Kg, Percent }
import ../../messages { Booking, Event, LabResult, SolverStatus }
import ./random_plants { PlantSheet }

pub type Weights = Map<Text, Kg>

// A low and a high figure for each nutrient, in millionths of a percent.
pub type Figures = Map<Text, (Int, Int)>

// Each ingredient's figures, as a solver is given them.
pub type Problem = Map<Text, Figures?>

pub data PlainLot { kg: Kg = 0, result: LabResult? = none }

pub data PlainTicket {
  feed: Text,
  weights: Map<Text, Weights>,
  make: Weights,
  draws: Map<Text, Weights>,
}

pub data PlainMill {
  plant: PlantSheet,
  lots: Map<(Text, Text), PlainLot> = Map(),
  answers: Map<Text, Weights> = Map(),
  planned: Map<Text, Booking> = Map(),
  mixing: Map<Text, PlainTicket> = Map(),
  solving: Map<Text, Problem> = Map(),
  setbacks: Map<Text, (Problem, SolverStatus)> = Map(),
  turns: List<Text> = [],
}

fn written_weights(plant: PlantSheet, recipe: Str) -> Weights? {
  sheet = try plant.recipes.get(recipe)
  Map.of(sheet.ingredients.entry_list(), dose => (dose.key, dose.value.kg))
}

pub fn PlainMill.weights(self, recipe: Str) -> Weights {
  if @answers.get(recipe) is some(answer) { return answer }
  written_weights(@plant, recipe) else panic("there's no such recipe")
}

fn PlainMill.average(self, parts: [(Kg, Figures?)]) -> Figures? {
  whole = parts.sum(part => part.0.units)
  if whole == 0 { return none }
  var figures = Map<Text, (Int, Int)>()
  for nutrient in @plant.nutrients {
    var low = 0, high = 0
    for (kg, part) in parts {
      if kg == 0 { continue }
      level = try part?.get(nutrient)
      low += kg.units * level.0
      high += kg.units * level.1
    }

    figures[nutrient] = (low.floor_div(whole), high.ceil_div(whole))
  }

  figures
}

fn percentages(lab: LabResult) -> Map<Text, Percent> {
  Map.of_pairs(lab.percent.filter_map((nutrient, sent) => {
    json.try_decode<Percent>(sent.text()).map(percent => (nutrient, percent))
  }))
}

fn as_figures(percent: Map<Text, Percent>) -> Figures {
  Map.of(
    percent.entry_list(),
    found => (found.key, (Int(found.value.units), Int(found.value.units))),
  )
}

pub fn PlainMill.lot_figures(self, lot: PlainLot) -> Figures? {
  lab = try lot.result
  if @is_believable(lab) { as_figures(percentages(lab)) } else { none }
}

pub fn PlainMill.figures(self, name: Str) -> Figures? {
  if @plant.recipes.has(name) { return @judge(name, @weights(name)) }
  lots = @lots.filter((place, _) => place.0 == name).values()
  @average(lots.map(lot => (lot.kg, @lot_figures(lot))))
}

fn PlainMill.problem(self, recipe: Str) -> Problem {
  Map.of(@plant.recipes[recipe].ingredients.keys(), name => (name, @figures(name)))
}

// The recipe's figures with these weights, or none if it may not be released.
fn PlainMill.judge(self, recipe: Str, weights: Weights) -> Figures? {
  sheet = @plant.recipes[recipe]
  if weights.values().sum(kg => kg.units) != sheet.batch_kg.units { return none }
  if not sheet.ingredients.all((name, dose) => dose.min_kg <= weights[name] <= dose.max_kg) {
    return none
  }

  @judge_nutrients(recipe, weights)
}

fn PlainMill.judge_nutrients(self, recipe: Str, weights: Weights) -> Figures? {
  figures = try @average(weights.map((name, kg) => (kg, @figures(name))))
  for nutrient, bounds in @plant.recipes[recipe].limits {
    (low, high) = figures[nutrient]
    if low < bounds.min.units or high > bounds.max.units { return none }
  }

  figures
}

pub fn PlainMill.is_approved(self, recipe: Str) -> Bool { @figures(recipe) is not none }

pub fn PlainMill.would_approve(self, recipe: Str, weights: Weights) -> Bool {
  @judge(recipe, weights) is not none
}

// Returns whether the event is accepted.
pub fn PlainMill.apply(edit self, event: Event) -> Bool {
  match event {
    :stock(stock) => {
      if not @plant.bins.has(stock.bin) { return false }
      @lots.get_or_insert((stock.bin, stock.lot), PlainLot {}).kg = stock.kg
    }
    :analysis(lab) => return @take_result(lab)
    :schedule(booking) => {
      if @mixing.has(booking.batch) or not @plant.recipes.has(booking.recipe) { return false }
      if booking.kg == 0 { return false }
      @planned[booking.batch] = booking
    }
    :cancel(named) => return @planned.swap_remove(named.batch) is not none
    :finish(named) => return @mixing.swap_remove(named.batch) is not none
    :reset(named) => {
      written = written_weights(@plant, named.recipe) else return false
      if not @would_approve(named.recipe, written) { return false }
      @answers.swap_remove(named.recipe)
    }
    :inventory(named) => return @plant.bins.has(named.bin)
    :start(named) => {
      if @mixing.has(named.batch) { return true }
      plan = copy @planned.get(named.batch) else return false
      feed = plan.recipe
      if not @is_approved(feed) or @rounding_misses(plan) != [] or @shortages(plan) != [] {
        return false
      }

      var weights = Map<Text, Weights>()
      @gather_weights(feed, edit weights)
      weights[feed] = @feed_weights(plan)
      make = Map.of(weights.keys().filter(mix => mix != feed), mix => (mix, @need(plan, mix)))
      draws = @draw(plan)
      @mixing[named.batch] = PlainTicket { feed, weights, make, draws }
      @planned.swap_remove(named.batch)
    }
  }

  true
}

fn PlainMill.is_believable(self, lab: LabResult) -> Bool {
  bin = @plant.bins.get(lab.bin) else return false
  percent = percentages(lab)
  @plant.nutrients.all(nutrient => percent.has(nutrient))
    and bin.plausible.all((nutrient, bounds) => bounds.min <= percent[nutrient] <= bounds.max)
}

fn PlainMill.take_result(edit self, lab: LabResult) -> Bool {
  if not @is_believable(lab) { return false }
  if @lots.get((lab.bin, lab.lot))?.result is some(latest) and latest.revision >= lab.revision {
    return latest.revision == lab.revision and percentages(latest) == percentages(lab)
  }

  @lots.get_or_insert((lab.bin, lab.lot), PlainLot {}).result = lab
  true
}

fn PlainMill.gather_weights(self, recipe: Str, edit found: Map<Text, Weights>) {
  found[recipe] = @weights(recipe)
  for name, kg in @weights(recipe) {
    if kg > 0 and @plant.recipes.has(name) { @gather_weights(name, edit found) }
  }
}

// Gives out the spare grams one at a time, each to the part that has lost the most by rounding.
pub fn share_out(total: Kg, parts: Weights) -> Weights {
  whole = parts.values().sum(kg => kg.units)
  var shares = Weights()
  for name, kg in parts { shares[name] = Kg.units(total.units * kg.units / whole) }
  while shares.values().sum(kg => kg.units) < total.units {
    neediest = parts.keys().min_by(name => {
      (shares[name].units * whole - total.units * parts[name].units, name[..])
    }) else panic("there's a part")

    shares[neediest] += 0.001
  }

  shares
}

pub fn PlainMill.feed_weights(self, plan: Booking) -> Weights {
  kg = plan.kg else return @weights(plan.recipe)
  approved = @weights(plan.recipe)
  usual = share_out(kg, approved)
  if @misses(plan.recipe, usual) == [] { return usual }

  whole = approved.values().sum(part => part.units)
  names = approved.keys().sorted()
  for giver in names.filter(name => usual[name].units * whole > kg.units * approved[name].units) {
    for taker in names.filter(name => usual[name].units * whole < kg.units * approved[name].units) {
      var moved = copy usual
      moved[giver] -= 0.001
      moved[taker] += 0.001
      if @misses(plan.recipe, moved) == [] { return moved }
    }
  }

  usual
}

// A reason for each of the recipe's limits that these weights miss by more than so many hundredths.
pub fn PlainMill.misses(self, recipe: Str, weights: Weights, hundredths: Int = 0) -> List<Text> {
  figures = @average(weights.map((name, kg) => (kg, @figures(name)))) else panic("it's approved")
  var reasons = List<Text>()
  for nutrient in @plant.nutrients {
    bounds = @plant.recipes[recipe].limits.get(nutrient) else continue
    (low, high) = figures[nutrient]
    (least, most) = (bounds.min.units, bounds.max.units)
    if (least - low) * 100 > least * hundredths {
      reasons.push("{nutrient} is {in_percent(low)}, below the minimum of {in_percent(least)}")
    }

    if (high - most) * 100 > most * hundredths {
      reasons.push("{nutrient} is {in_percent(high)}, above the maximum of {in_percent(most)}")
    }
  }

  reasons
}

fn in_percent(millionths: Int) -> Text {
  "{Percent.units(millionths).text().without_trailing_zeros()}%"
}

pub fn PlainMill.bin_totals(self, plan: Booking) -> Weights {
  Map.of(@plant.bins.keys(), bin => (bin, @need(plan, bin)))
}

pub fn PlainMill.rounding_misses(self, plan: Booking) -> List<Text> {
  of_feed = @misses(plan.recipe, @feed_weights(plan))
  if of_feed != [] { of_feed } else { @misses(plan.recipe, @bin_totals(plan), hundredths: 1) }
}

// How much of a bin or a mix goes into the batch, from all of its users.
pub fn PlainMill.need(self, plan: Booking, name: Str) -> Kg {
  var total = @feed_weights(plan).get(name) else Kg(0)
  for mix, sheet in @plant.recipes {
    if mix != plan.recipe and sheet.ingredients.has(name) {
      total += share_out(@need(plan, mix), @weights(mix))[name]
    }
  }

  total
}

pub fn PlainMill.planned_kg(self, bin: Str) -> Kg {
  @planned.values()
    .filter(plan => @plant.recipes.has(plan.recipe) and @is_approved(plan.recipe))
    .sum(plan => @need(plan, bin))
}

pub fn PlainMill.stock(self, bin: Str) -> Weights {
  held = @lots.filter((place, lot) => place.0 == bin and lot.kg > 0)
  Map.of_pairs(held.map((place, lot) => (place.1, lot.kg)))
}

pub fn PlainMill.shortages(self, plan: Booking) -> List<Text> {
  @plant.bins.keys().sorted().filter_map(bin => {
    (kg, needed) = (@stock(bin).values().sum(), @need(plan, bin))
    if kg >= needed { return none }
    some("the bin {bin} has {in_words(kg)}, and the batch needs {in_words(needed)}")
  })
}

fn in_words(kg: Kg) -> Text { "{kg.text().without_trailing_zeros()} kg" }

fn PlainMill.draw(edit self, plan: Booking) -> Map<Text, Weights> {
  var draws = Map<Text, Weights>()
  for bin, total in @bin_totals(plan) {
    for lot, kg in share_out(total, @stock(bin)) {
      @lots[(bin, lot)].kg -= kg
      if kg > 0 { draws.get_or_insert(bin, Map())[lot] = kg }
    }
  }

  draws
}

// Where a held recipe stands with the solvers.
pub fn PlainMill.status(self, recipe: Str) -> SolverStatus {
  if @solving.has(recipe) { return :solving }
  (problem, weights) = (@problem(recipe), @weights(recipe))
  if @setbacks.get(recipe) is some((tried, status)) and tried == problem { return status }

  sheet = @plant.recipes[recipe]
  is_fixed =
    sheet.ingredients.all((name, dose) => dose.min_kg == dose.max_kg and weights[name] == dose.kg)
  lacks_one = sheet.ingredients.any((name, dose) => dose.min_kg > 0 and problem[name] is none)
  usable = sheet.ingredients.filter((name, _) => problem[name] is not none).values()
  is_short = usable.sum(dose => dose.max_kg.units) < sheet.batch_kg.units
  if is_fixed or lacks_one or is_short { :cannot_help } else { :queued }
}

pub fn PlainMill.queue(self) -> List<Text> {
  @plant.recipes.keys().filter(recipe => not @is_approved(recipe) and @status(recipe) is :queued)
}

fn PlainMill.needs(self, feed: Str, recipe: Str) -> Bool {
  sheet = @plant.recipes.get(feed) else return false
  if feed == recipe { return true }
  if @is_approved(feed) {
    return @weights(feed).any((name, kg) => kg > 0 and @needs(name, recipe))
  }

  sheet.ingredients.any((name, dose) => dose.max_kg > 0 and @needs(name, recipe))
}

// The lowest goes first: by when it's needed, and then by how long ago it had a turn.
pub fn PlainMill.rank(self, recipe: Str) -> (Int, Int) {
  batches = @planned.values().filter(booking => @needs(booking.recipe, recipe))
  due = batches.map(booking => booking.at.ms()).min() else Int.max_value()
  (due, @turns.find_last_where(turn => turn == recipe) else -1)
}

pub fn PlainMill.start_solver(edit self, recipe: Str) {
  @solving[recipe] = @problem(recipe)
  @setbacks.swap_remove(recipe)
  @turns.push(recipe)
}

pub fn PlainMill.is_answer_old(self, recipe: Str) -> Bool { @solving[recipe] != @problem(recipe) }

// With no weights, the solver found no solution. Returns whether the answer is used.
pub fn PlainMill.take_answer(edit self, recipe: Str, answer: Weights?) -> Bool {
  is_old = @is_answer_old(recipe)
  asked = @solving.swap_remove(recipe) else panic("it has no solver")
  match answer {
    some(weights) if @would_approve(recipe, weights) => {
      @answers[recipe] = weights
      return true
    }
    some(_) => if not is_old { @setbacks[recipe] = (asked, :failed) }
    none => @setbacks[recipe] = (asked, :no_solution)
  }

  false
}

pub fn PlainMill.retry_failures(edit self) {
  @setbacks.retain((_, setback) => setback.1 is not :failed)
}

// The bin and the name of each lot that keeps the worker from starting with this plant.
pub fn PlainMill.stranded_lots(self, plant: PlantSheet) -> List<(Text, Text)> {
  @lots.filter((place, lot) => lot.kg > 0 and not plant.bins.has(place.0)).keys()
}

pub fn PlainMill.restarted(self, plant: PlantSheet) -> PlainMill {
  PlainMill {
    plant,
    lots: @lots.filter((place, _) => plant.bins.has(place.0)),
    answers: @answers.filter(
      (recipe, _) => written_weights(plant, recipe) == written_weights(@plant, recipe)
    ),
    planned: @planned,
    mixing: @mixing,
  }
}
