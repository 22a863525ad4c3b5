// Runs the worker beside PlainMill on random plants, through events, answers and restarts, and
// compares every reply, ticket, verdict and choice from the queue.
import json
import random { Rng }
import system { FakeDisk }
import ../../bin { Draw, LotWeight }
import ../../blend { Kg, Percent }
import ../../formula { Release }
import ../../messages {
  BatchName, BinName, Booking, Event, Hold, Inventory, LabResult, Mixing, RecipeName, Stock,
  Verdict,
}
import ../../plant
import ../../pool { PoolSize }
import ../../solver
import ../../store { Store, StrandedStock }
import ../../testing/fixtures { as_sent, pick }
import ../../tickets { MixWeight }
import ../../worker { Worker }
import ./plain_mill { PlainMill, Weights, share_out }
import ./random_plants {
  Bounds, PlantSheet, bin_names, draw_percent, draw_plant, nutrient_names, recipe_names,
}

with Fs, Disk, FileInfo, FileControl = FakeDisk.new()

// The situations that the runs have to reach, or their passing would say little.
type Milestone =
  | nested_ticket
  | sooner_chosen
  | turns_taken
  | old_answer_used
  | restart_while_mixing
  | answer_restored
  | restart_refused
  | answer_reset
  | answer_kept_by_refusal
  | reset_while_solving
  | planned_through_mix
  | shortage
  | lots_shared
  | bin_emptied
  | own_weight
  | spoiled_by_rounding
  | gram_moved
  | no_move_works
  | draws_refused
  | draws_tolerated

type Trial {
  rng: Rng,
  store: Store,
  solver_count: PoolSize,
  worker: Worker,
  model: PlainMill,
  told: Map<Text, Verdict> = Map(),
  reached: Set<Milestone> = Set(),
}

fn start_worker(edit store: Store, sheet: PlantSheet, solver_count: PoolSize) -> Worker {
  Worker(store.load(plant.parse(json.encode(sheet))), solver_count)
}

fn weights_of(release: Release) -> Weights {
  Map.of(release.weights, weight => (weight.ingredient, weight.kg))
}

fn draw_result(edit rng: Rng, bin: Str, lot: Str, revision: Int) -> Event {
  nutrients = rng.sample(nutrient_names, if rng.chance(0.1) { 2 } else { 3 })
  percent = Map.of(nutrients, nutrient => (nutrient, draw_percent(edit rng, 0, 12)))
  :analysis(LabResult { bin, lot, revision, percent: as_sent(percent) })
}

// A recipe's own batch weighs up to 28 grams.
fn draw_batch_kg(edit rng: Rng) -> Kg? {
  if rng.chance(0.5) { return none }
  Kg.units(pick(edit rng, [rng.below(4), rng.below(30), rng.below(300)]))
}

fn draw_event(edit rng: Rng, step: Int) -> Event {
  (bin, lot, batch) = (pick(edit rng, bin_names), "lot{rng.below(3)}", "batch{rng.below(4)}")
  match rng.below(12) {
    0..=1 => :stock(Stock { bin, lot, kg: Kg.units(pick(edit rng, [0, 1, 4, 4, 700, 1300, 2900])) })
    2..=4 => draw_result(edit rng, bin, lot, revision: step / 8 + rng.below(4))
    5..=7 => :schedule(Booking {
      batch,
      recipe: pick(edit rng, recipe_names),
      at: Moment.epoch() + 1h * rng.between(-1, 2),
      kg: draw_batch_kg(edit rng),
    })
    8..=9 => :start(BatchName { batch })
    10 => :finish(BatchName { batch })
    else => :cancel(BatchName { batch })
  }
}

fn Trial.send(edit self, event: Event) {
  reply = @worker.mill.handle_line(1, json.encode(event))
  is_accepted = @model.apply(event)
  match reply {
    :refused(refused) => {
      expect not is_accepted
      if event is :start(named) { @check_refused_start(named.batch, refused.reasons) }
    }
    :accepted(_) => expect is_accepted and event is not :start(_) | :inventory(_)
    :inventory(inventory) => {
      expect is_accepted and event == :inventory(BinName { bin: inventory.bin })
      @check_inventory(inventory)
    }
    :mixing(ticket) => {
      expect is_accepted and event == :start(BatchName { batch: ticket.batch })
      @check_ticket(ticket)
      @check_draws(ticket)
    }
  }

  for bin in @worker.mill.book.bins { expect bin.stock() == by_name(@model.stock(bin.setup.name)) }
}

fn by_name(lots: Weights) -> List<LotWeight> {
  lots.keys().sorted().map(lot => LotWeight { lot, kg: lots[lot] })
}

fn Trial.check_inventory(edit self, inventory: Inventory) {
  (stock, planned_kg) = (@model.stock(inventory.bin), @model.planned_kg(inventory.bin))
  expect inventory.lots == by_name(stock) and inventory.kg.source == "{stock.values().sum()}"
  expect inventory.planned_kg.source == "{planned_kg}"

  feeds =
    @model.plant.recipes.filter((name, _) => @model.planned.any((_, plan) => plan.recipe == name))
  if planned_kg > 0 and not feeds.any((_, feed) => feed.ingredients.has(inventory.bin)) {
    @reached.add(:planned_through_mix)
  }
}

fn Trial.check_ticket(edit self, ticket: Mixing) {
  expected = @model.mixing[ticket.batch]
  expect ticket.feed.recipe == expected.feed
  var unmade = Set.of(expected.weights.keys())
  for release in ticket.mixes + [ticket.feed] {
    expect unmade.has(release.recipe) and expected.weights[release.recipe] == weights_of(release)
    expect release.weights.all(weight => weight.kg == 0 or not unmade.has(weight.ingredient))
    unmade.swap_remove(release.recipe)
  }

  expect unmade.is_empty()
  if @model.plant.recipes.get(expected.feed)?.batch_kg is some(kg) and kg != ticket.feed.batch_kg {
    @reached.add(:own_weight)
  }

  if ticket.mixes.any(mix => not weights_of(ticket.feed).has(mix.recipe)) {
    @reached.add(:nested_ticket)
  }
}

fn Trial.check_draws(edit self, ticket: Mixing) {
  expected = @model.mixing[ticket.batch]
  expect ticket.make
    == ticket.mixes.map(mix => MixWeight { recipe: mix.recipe, kg: expected.make[mix.recipe] })
  expect ticket.draws == expected.draws.keys().sorted().map(bin => {
    Draw { bin, kg: expected.draws[bin].values().sum(), lots: by_name(expected.draws[bin]) }
  })

  if expected.draws.any((_, lots) => lots.size > 1) { @reached.add(:lots_shared) }
  if expected.draws.any((bin, _) => @model.stock(bin).is_empty()) { @reached.add(:bin_emptied) }
}

// A batch that's within its limits is refused for its shortages, and no other is.
fn Trial.check_refused_start(edit self, batch: Str, reasons: [Text]) {
  if @model.planned.get(batch) is some(plan) and @model.is_approved(plan.recipe) {
    misses = @model.rounding_misses(plan)
    if misses != [] {
      expect reasons == misses + ["this comes from rounding to the gram"]
      @reached.add(:spoiled_by_rounding)
    } else {
      expect reasons == @model.shortages(plan)
      @reached.add(:shortage)
    }
  } else {
    expect not reasons.any(reason => reason.contains("the batch needs"))
  }
}

// Moves a few grams from one ingredient to another, and now and then adds one too many.
fn Trial.draw_answer(edit self, recipe: Str) -> Weights? {
  if @rng.chance(0.1) { return none }
  var weights = @model.weights(recipe)
  (giver, taker) = (pick(edit @rng, weights.keys()), pick(edit @rng, weights.keys()))
  moved = Kg.units(@rng.between(0, weights[giver].units))
  weights[giver] -= moved
  weights[taker] += moved
  if @rng.chance(0.1) { weights[taker] += 0.001 }
  weights
}

// Like a real solver, this looks for new weights that pass.
fn Trial.search_for_answer(edit self, recipe: Str) -> Weights? {
  for _ in 0..20 {
    weights = @draw_answer(recipe) else continue
    if weights != @model.weights(recipe) and @model.would_approve(recipe, weights) {
      return weights
    }
  }

  none
}

fn Trial.answer(edit self) {
  name = @rng.choice(@model.solving.keys()) else return
  weights = if @rng.chance(0.4) { @search_for_answer(name) } else { @draw_answer(name) }
  output: Text = match weights {
    some(found) => `{"type":"solved","kg":` + json.encode(found.filter((_, kg) => kg > 0)) + "}"
    none => `{"type":"no_solution"}`
  }

  recipe = @worker.mill.book.find_recipe(name) else panic("the worker has every recipe")
  answer = solver.read_answer(@worker.mill.book.formulas[recipe].recipe, output)
  is_old = @model.is_answer_old(name)
  is_used = @model.take_answer(name, weights)
  expect (@worker.take_answer(recipe, answer, Clock.monotonic()) is none) == is_used
  if is_old and is_used { @reached.add(:old_answer_used) }
}

// Favors the recipes that have a solver's weights, or a solver at work.
fn Trial.reset(edit self) {
  favorites = pick(edit @rng, [@model.answers.keys(), @model.solving.keys(), recipe_names])
  recipe = @rng.choice(favorites) else pick(edit @rng, recipe_names + bin_names)
  before = copy @model.answers.get(recipe)
  @send(:reset(RecipeName { recipe }))
  if @model.answers.has(recipe) { @reached.add(:answer_kept_by_refusal) }
  if before is some(answer) and answer != @model.weights(recipe) { @reached.add(:answer_reset) }
  if @model.solving.has(recipe) and @model.is_approved(recipe) and not @model.answers.has(recipe) {
    @reached.add(:reset_while_solving)
  }
}

// Every lot is retested, with figures that suit any limits. Chance alone seldom lets a recipe
// return to weights that it needed a solver to leave.
fn Trial.recover_grain(edit self) {
  for (bin, lot) in @model.lots.keys() {
    percent = Map.of(nutrient_names, nutrient => (nutrient, draw_percent(edit @rng, 4, 8)))
    @send(:analysis(LabResult { bin, lot, revision: Int.max_value(), percent: as_sent(percent) }))
  }
}

// Chance alone seldom starts a feed whose mixes are nested.
fn Trial.mix_every_recipe(edit self) {
  for recipe in @model.plant.recipes.keys() {
    @send(:schedule(Booking { batch: recipe, recipe, at: Moment.epoch() }))
    @send(:inventory(BinName { bin: pick(edit @rng, bin_names) }))
    @send(:start(BatchName { batch: recipe }))
    @check_queue()
    @check_verdicts()
  }
}

// Chance alone seldom starts a batch that's small enough for rounding to take it outside a limit.
fn Trial.mix_samples(edit self) {
  for recipe in @model.plant.recipes.keys() {
    kg = Kg.units(@rng.between(1, 2))
    @send(:schedule(Booking { batch: "sample", recipe, at: Moment.epoch(), kg }))
    @send(:start(BatchName { batch: "sample" }))
    @send(:finish(BatchName { batch: "sample" }))
  }
}

// The worker won't start with this plant until the bins that it lacks have been emptied.
fn Trial.empty_missing_bins(edit self, sheet: PlantSheet) {
  while @rng.choice(@model.stranded_lots(sheet)) is some((bin, lot)) {
    var named = List<Text>()
    _ = start_worker(edit @store, sheet, @solver_count) catch StrandedStock(refusal) {
      named = refusal.bins
    }

    expect Set.of(named) == Set.of(@model.stranded_lots(sheet).map(place => place.0))
    @reached.add(:restart_refused)
    @send(:stock(Stock { bin, lot, kg: 0 }))
    @store.save(@worker.mill)
  }
}

fn Trial.restart(edit self) {
  var sheet = copy @model.plant
  match @rng.below(4) {
    0 => sheet = draw_plant(edit @rng)
    1 => sheet.revise(edit @rng)
    else => {}
  }

  @restart_with(sheet)
}

fn Trial.restart_with(edit self, sheet: PlantSheet) {
  @store.save(@worker.mill)
  @empty_missing_bins(sheet)
  @worker = start_worker(edit @store, sheet, @solver_count)
  @model = @model.restarted(sheet)
  @told.clear()
  if not @model.mixing.is_empty() { @reached.add(:restart_while_mixing) }
  if not @model.answers.is_empty() { @reached.add(:answer_restored) }
}

fn Trial.check_queue(edit self) {
  for recipe in @worker.assign_solvers() {
    name = @worker.mill.book.formulas[recipe].recipe.name
    (queue, rank) = (@model.queue(), @model.rank(name))
    expect queue.has(name)
    for rival in queue.map(waiting => @model.rank(waiting)) {
      expect rank <= rival
      if rank < rival {
        @reached.add(if rank.0 < rival.0 { :sooner_chosen } else { :turns_taken })
      }
    }

    @model.start_solver(name)
  }

  expect @model.solving.size <= @solver_count
  expect @model.solving.size == @solver_count or @model.queue() == []
}

fn Trial.check_verdicts(edit self) {
  for verdict in @worker.new_verdicts() {
    name = match verdict {
      :approved(release) => release.recipe
      :held(hold) => hold.recipe
    }

    expect @told.get(name) != verdict
    @told[name] = verdict
  }

  expect Set.of(@told.keys()) == Set.of(@model.plant.recipes.keys())
  for name, verdict in @told {
    match verdict {
      :approved(release) =>
        expect @model.is_approved(name) and weights_of(release) == @model.weights(name)
      :held(hold) => {
        expect not @model.is_approved(name) and hold.solver == @model.status(name)
        @check_lots_named(hold)
      }
    }
  }
}

// A hold names just the lots that the laboratory has to see to, and says which need a retest.
fn Trial.check_lots_named(self, hold: Hold) {
  weights = @model.weights(hold.recipe)
  for (bin, name), lot in @model.lots {
    said = hold.reasons.filter(reason => reason.starts_with("the bin {bin} ")).join(" ")
    is_used = weights.get(bin) is some(kg) and kg > 0 and lot.kg > 0
    is_to_blame = is_used and @model.lot_figures(lot) is none
    expect said.contains(name) == is_to_blame
    expect said.contains("retest of lot {name}") == (is_to_blame and lot.result is not none)
  }
}

fn Trial.take_step(edit self, step: Int) {
  match @rng.below(33) {
    0 => @restart()
    1..=3 => {
      @worker.pool.retry_failures(Clock.monotonic())
      @model.retry_failures()
    }
    4..=10 => @answer()
    11..=13 => @reset()
    else => {
      event = draw_event(edit @rng, step)
      @send(event)
      if @rng.chance(0.1) { @send(event) }
      if @rng.chance(0.3) {
        @send(:inventory(BinName { bin: pick(edit @rng, bin_names) }))
      }
    }
  }
}

fn Trial.new(seed: u64) -> Trial {
  var rng = random.new(seed)
  (sheet, solver_count) = (draw_plant(edit rng), rng.between(1, 3))
  var store = Store.open("state/{seed}")
  worker = start_worker(edit store, sheet, solver_count)
  Trial { rng, store: take store, solver_count, worker, model: PlainMill { plant: sheet } }
}

fn run_trial(seed: u64) -> Set<Milestone> {
  var trial = Trial(seed)
  for bin in bin_names {
    for lot in trial.rng.sample([0, 1, 2], 3) {
      trial.send(draw_result(edit trial.rng, bin, "lot{lot}", revision: 1))
    }

    trial.send(:stock(Stock { bin, lot: "lot0", kg: 1 }))
  }

  trial.mix_samples()
  for step in 0..110 {
    trial.take_step(step)
    if trial.rng.chance(0.3) { continue }  // The next step arrives along with this one.
    trial.check_queue()
    trial.check_verdicts()
  }

  trial.mix_samples()
  trial.recover_grain()
  for _ in 0..12 {
    if trial.rng.chance(0.3) { trial.answer() } else { trial.reset() }
    trial.check_queue()
    trial.check_verdicts()
  }

  trial.mix_every_recipe()
  trial.reached
}

// Fills the bins with figures that are far apart, for trace nutrients or for bulk ones.
fn Trial.fill_unevenly(edit self) {
  var sheet = copy @model.plant
  for _, edit bin in sheet.bins { bin.plausible.clear() }
  for _, edit recipe in sheet.recipes { recipe.limits.clear() }
  @restart_with(sheet)

  most = pick(edit @rng, [300, 50_000_000])
  for bin in sheet.bins.keys() {
    percent = Map.of(nutrient_names, nutrient => (nutrient, Percent.units(@rng.between(0, most))))
    @send(:analysis(LabResult { bin, lot: "lot0", percent: as_sent(percent) }))
    @send(:stock(Stock { bin, lot: "lot0", kg: 20 }))
  }
}

// Leaves each recipe on or near its limits, as a solver might.
fn Trial.tighten_limits(edit self) {
  var sheet = copy @model.plant
  for name, edit recipe in sheet.recipes {
    figures = @model.figures(name) else panic("it has no limits yet")
    for nutrient, (low, high) in figures {
      recipe.limits[nutrient] = Bounds {
        min: Percent.units(low * pick(edit @rng, [0, 0, 99, 100]) / 100),
        max: Percent.units(high * pick(edit @rng, [100, 101, 200, 200]) / 100),
      }
    }
  }

  @restart_with(sheet)
}

// Orders batches of many sizes, where a gram often decides whether one can start.
fn run_rounding_trial(seed: u64) -> Set<Milestone> {
  var trial = Trial(seed)
  trial.fill_unevenly()
  trial.tighten_limits()
  for _ in 0..60 {
    recipe = pick(edit trial.rng, trial.model.plant.recipes.keys())
    plan = Booking { batch: "order", recipe, at: Moment.epoch(), kg: draw_batch_kg(edit trial.rng) }
    trial.note_rounding(plan)
    trial.send(:schedule(plan))
    trial.send(:inventory(BinName { bin: pick(edit trial.rng, bin_names) }))
    trial.send(:start(BatchName { batch: "order" }))
    trial.send(:finish(BatchName { batch: "order" }))
  }

  trial.check_verdicts()
  trial.reached
}

fn Trial.note_rounding(edit self, plan: Booking) {
  if plan.kg == 0 { return }
  feed = @model.feed_weights(plan)
  if @model.misses(plan.recipe, feed) != [] {
    @reached.add(:no_move_works)
    return
  }

  if feed != share_out(feed.values().sum(), @model.weights(plan.recipe)) {
    @reached.add(:gram_moved)
  }

  if @model.misses(plan.recipe, @model.bin_totals(plan)) != [] {
    @reached.add(if @model.rounding_misses(plan) == [] { :draws_tolerated } else { :draws_refused })
  }
}

test "the worker agrees with the model on any plant" (seed: u64) {
  set_time_limit(120s)
  _ = run_trial(seed)
}

test "the worker agrees with the model on any order for a recipe that's near its limits" (
  seed: u64,
) {
  set_time_limit(120s)
  _ = run_rounding_trial(seed)
}

test "the trials reach the situations that matter" {
  set_time_limit(120s)
  reached = List.filled_by(120, seed => run_trial(u64(seed)))
    + List.filled_by(120, seed => run_rounding_trial(u64(120 + seed)))
  expect Milestone.all.filter(milestone => reached.count(run => run.has(milestone)) < 9) == []
}
