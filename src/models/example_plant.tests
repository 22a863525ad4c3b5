// Compares the worker with a plain model of the example plant, which works everything out from the
// lots each time. The steps only use figures whose averages are whole millionths of a percent.
import json
import ../blend { Kg, Percent }
import ../formula { Release }
import ../messages { BatchName, Booking, Event, LabResult, Reply, Stock }
import ../testing/fixtures { analysis, as_sent, stocked_mill }
import ../worker { Worker }

type Choice = Int where 0 <= it <= 2

type Step =
  | stock(bin: Choice, is_first_lot: Bool, amount: Choice)
  | analysis(bin: Choice, is_first_lot: Bool, revision: u8, protein: Choice, moisture: Choice)
  | answer(solver: Choice, weights: Choice, is_short: Bool)
  | start(batch: Choice)
  | finish(batch: Choice)

const bin_names: List<Text> = ["corn", "soy", "canola"]
const recipe_names: List<Text> = ["minerals", "concentrate", "grower", "finisher"]
const proteins = [[6, 7, 11], [44, 48, 52], [30, 36, 40]]

const answers: List<List<List<Int>>> = [
  [],
  [[400, 50, 50], [450, 0, 50], [200, 250, 50]],
  [[650, 350], [750, 250], [600, 400]],
  [[1500, 450, 0, 50], [1450, 0, 500, 50], [1700, 250, 0, 50]],
]

data ModelLot { tonnes: Int = 0, revision: Int? = none, protein: Int = 0, moisture: Int = 0 }
data Figures { protein: Int, moisture: Int }
const million = 1_000_000

data Model {
  bins: List<List<ModelLot>>,
  weights: List<List<Int>> = [[80, 20], [300, 150, 50], [700, 300], [1600, 350, 0, 50]],
  mixing: Map<Int, List<Int>> = Map(),
}

fn mixed(weights: [Int], parts: [Figures?]) -> Figures? {
  var protein = 0, moisture = 0
  for at, weight in weights {
    if weight == 0 { continue }
    figures = try parts[at]
    protein += weight * figures.protein
    moisture += weight * figures.moisture
  }

  total = weights.sum()
  if total == 0 { return none }
  expect protein % total == 0 and moisture % total == 0
  Figures { protein: protein / total, moisture: moisture / total }
}

fn Model.bin(self, bin: Int) -> Figures? {
  mixed(
    @bins[bin].map(lot => lot.tonnes),
    @bins[bin].map(lot => {
      lot.revision.map(_ => Figures {
        protein: lot.protein * million,
        moisture: lot.moisture * million,
      })
    }),
  )
}

// The recipe's figures with these weights, or none if it may not be released.
fn Model.judge(self, recipe: Int, kg: [Int]) -> Figures? {
  minerals = Figures { protein: 0, moisture: million }
  match recipe {
    0 => minerals
    1 if kg.sum() == 500 and kg[0] >= 250 =>
      within(try mixed(kg, [@bin(1), @bin(2), minerals]), 38, 100, 100)
    2 if kg.sum() == 1000 => within(try mixed(kg, [@bin(0), @judge(1, @weights[1])]), 17, 20, 14)
    3 if kg.sum() == 2000 =>
      within(try mixed(kg, [@bin(0), @bin(1), @bin(2), minerals]), 14, 17, 14)
    else => none
  }
}

fn within(figures: Figures, min_protein: Int, max_protein: Int, max_moisture: Int) -> Figures? {
  if figures.moisture > max_moisture * million { return none }
  if min_protein * million <= figures.protein <= max_protein * million { figures } else { none }
}

fn Model.approved(self, recipe: Int) -> List<Int>? {
  if @judge(recipe, @weights[recipe]) is none { none } else { @weights[recipe] }
}

fn Worker.send(edit self, event: Event) -> Reply { @mill.handle_line(1, json.encode(event)) }

fn whole_kg(release: Release) -> List<Int> {
  release.weights.map(weight => weight.kg.to_int(:down))
}

// The grams of corn, soy and canola in a batch.
fn Model.needs(self, recipe: Int) -> List<Int> {
  kg = @weights[recipe]
  (corn, concentrate) = match recipe {
    1 => (0, 500)
    2 => (kg[0], kg[1])
    else => return kg[..3].map(part => part * 1000)
  }

  [corn * 1000, concentrate * @weights[1][0] * 2, concentrate * @weights[1][1] * 2]
}

// Checks what a batch took, and then puts it back, so that the averages stay whole.
fn check_and_refill(edit worker: Worker, model: Model, recipe: Int) {
  for bin, grams in model.needs(recipe) {
    for at, lot in model.bins[bin] {
      if lot.tonnes == 0 { continue }
      (name, kg) = (["a", "b"][at], Kg(lot.tonnes * 1000))
      drawn = Kg.units(grams * lot.tonnes / model.bins[bin].sum(part => part.tonnes))
      expect worker.mill.book.bins[bin].lots[name].kg == kg - drawn
      _ = worker.send(:stock(Stock { bin: bin_names[bin], lot: name, kg }))
    }
  }

  for bin in ["limestone", "salt"] { _ = worker.send(:stock(Stock { bin, lot: "a", kg: 10_000 })) }
}

fn take_step(edit worker: Worker, edit model: Model, edit solving: List<Size>, step: Step) {
  match step {
    :stock(bin, is_first_lot, amount) => {
      lot = if is_first_lot { 0 } else { 1 }
      tonnes = [0, 10, 30][amount]
      _ = worker.send(:stock(Stock {
        bin: bin_names[bin],
        lot: ["a", "b"][lot],
        kg: Kg(tonnes * 1000),
      }))

      model.bins[bin][lot].tonnes = tonnes
    }
    :analysis(bin, is_first_lot, revision, protein_choice, moisture_choice) => {
      lot = if is_first_lot { 0 } else { 1 }
      (protein, moisture) = (proteins[bin][protein_choice], [11, 13, 16][moisture_choice])
      percent = as_sent(analysis(revision, Percent(protein), Percent(moisture)).percent)
      _ = worker.send(:analysis(LabResult {
        bin: bin_names[bin],
        lot: ["a", "b"][lot],
        revision,
        percent,
      }))

      edit known = model.bins[bin][lot]
      if known.revision is some(latest) and latest >= revision { return }
      known = ModelLot { tonnes: known.tonnes, revision: Int(revision), protein, moisture }
    }
    :answer(solver, choice, is_short) => {
      if solving.is_empty() { return }
      recipe = solving.remove(solver % solving.size)
      var weights = copy answers[recipe][choice]
      if is_short { weights[0] -= 1 }
      _ = worker.take_answer(recipe, :weights(weights.map(kg => Kg(kg))), Clock.monotonic())
      if model.judge(recipe, weights) is not none { model.weights[recipe] = weights }
    }
    :start(batch) => {
      recipe = batch + 1
      booking = Booking { batch: "{batch}", recipe: recipe_names[recipe], at: Moment.epoch() }
      _ = worker.send(:schedule(booking))
      reply = worker.send(:start(BatchName { batch: booking.batch }))
      if not model.mixing.has(batch) and model.approved(recipe) is some(weights) {
        model.mixing[batch] = weights
        check_and_refill(edit worker, model, recipe)
      }

      ticket = if reply is :mixing(mixing) { some(whole_kg(mixing.feed)) } else { none }
      expect ticket == model.mixing.get(batch)
    }
    :finish(batch) => {
      _ = worker.send(:finish(BatchName { batch: "{batch}" }))
      model.mixing.swap_remove(batch)
    }
  }
}

test "the mill is told what the model says, however answers and events interleave" (
  steps: List<Step>,
) {
  var worker = Worker(stocked_mill(), 2)
  var model = Model {
    bins: [(9, 13), (48, 11), (36, 10)].map(((protein, moisture)) => {
      copy [ModelLot { tonnes: 10, revision: 1, protein, moisture }, ModelLot {}][..]
    }),
  }

  var solving = List<Size>(), told = Map<Text, List<Int>>()
  for step in steps {
    take_step(edit worker, edit model, edit solving, step)
    worker.pool.retry_failures(Clock.monotonic())
    solving.extend(worker.assign_solvers())
    expect solving.size <= 2 and Set.of(solving).size == solving.size
    for verdict in worker.new_verdicts() {
      match verdict {
        :approved(release) => told[release.recipe] = whole_kg(release)
        :held(hold) => told.swap_remove(hold.recipe)
      }
    }

    for recipe, name in recipe_names { expect told.get(name) == model.approved(recipe) }
  }
}
