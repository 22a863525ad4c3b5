import random { Rng }
import ./bin { Analysis }
import ./blend { Percent }
import ./testing/events
import ./testing/fixtures { concentrate, corn, grower, pick, stocked_mill }

const booking = events.schedule("b1", "grower")
const start = events.start("b1")
const reset = events.reset("grower")

// The reasons for which any of these lines is refused, once b1 has been booked.
fn refusals(lines: [Str]) -> List<Text> {
  var mill = stocked_mill(), found = List<Text>()
  expect mill.handle_line(1, booking) == :accepted(Accepted { line: 1 })
  for line in lines {
    if mill.handle_line(2, line) is :refused(refused) { found.extend(refused.reasons) }
  }

  found
}

test "a batch's weight is read like a lot's" {
  kg: Text = each("500", "5e2", `"500"`, "0.001", "-1", "1.0001", "1e30", "null", "true", `""`)
  expect refusals([events.raw_order("b1", "grower", kg)])
    == refusals([events.raw_stock("corn", "a", kg)])
}

test "a schedule is only refused for weighing nothing if it's otherwise valid" {
  empty = events.order("b1", "grower", 0)
  expect refusals([empty, events.order("b1", "layer", 0), start, empty])
    == ["a batch can't weigh 0 kg", "no recipe is named layer", "the batch is already mixing"]
}

test "a start is refused with every reason for the hold" {
  expect refusals([start]) == []
  expect refusals([events.retest("corn", 2, 7, moisture: 16.5), start]) == [
    "protein is 16.78%, below the minimum of 17%",
    "moisture is 14.46%, above the maximum of 14%",
  ]
  expect refusals([events.stock("corn", "b", 500), events.stock("salt", "a", 0), start])
    == ["the bin corn has no analysis for lot b", "the mix concentrate is held"]
  expect refusals([events.stock("corn", "a", 0), start]) == ["the bin corn is empty"]
}

test "a refused analysis says why, and doesn't stop a batch" {
  expect refusals([
    events.retest("corn", 0, 7),
    events.retest("corn", 1, 7),
    events.analysis("corn", "a", `{"protein":7}`, revision: 2),
    events.retest("corn", 2, 70),
    start,
  ])
    == [
      "revision 1 has already been accepted",
      "revision 1 was accepted with other figures",
      "there's no figure for moisture",
      "protein is outside the plausible 4% to 16%",
    ]
}

test "a bad figure's reason names its nutrient, whatever else is wrong with the analysis" {
  expect refusals([
    events.analysis("corn", "a", `{"ash":null,"moisture":3200}`, revision: each(0, 1, 2)),
  ]) == [`the line can't be read: "percent.moisture": must be 0 to 100`]
}

const other_values: List<Text> = [
  "null",
  "true",
  `""`,
  `"<0.01"`,
  `"NaN"`,
  "1e999",
  "1e-999",
  "[]",
  "[9]",
  `{"value":9}`,
]

// What a laboratory might send for a nutrient, and the percentage that it is, if it's one.
fn draw_figure(edit rng: Rng) -> (Text, Percent?) {
  percent = Percent.units(rng.between(4_000_000, 16_000_000))  // That's plausible for corn.
  match rng.below(10) {
    0 => ("-{percent}", none)
    1 => ("{rng.between(1, Int.max_value())}00{percent}", none)
    2 => ("{percent}{rng.between(1, Int.max_value())}", none)
    3 => (pick(edit rng, other_values), none)
    else =>
      (pick(edit rng, ["{percent}", "{percent}00", "{percent.units}e-6", "\"{percent}\""]), percent)
  }
}

test "an analysis needs just the plant's nutrients, and keeps just its valid figures" (seed: u64) {
  var rng = random.new(seed), mill = stocked_mill()
  needed: List<Text> = ["protein", "moisture"]
  var nutrients = needed + List.filled_by(rng.below(5), at => "extra{at}")
  rng.shuffle(edit nutrients)

  var members = List<Text>(), valid = Map<Text, Percent>()
  for nutrient in nutrients {
    (sent, figure) = draw_figure(edit rng)
    members.push("{json.quote(nutrient)}:{sent}")
    if figure is some(percent) { valid[nutrient] = percent }
  }

  reply = mill.handle_line(1, events.analysis("corn", "a", "\{{members.join(",")}\}", revision: 2))
  spoiled = needed.filter(nutrient => not valid.has(nutrient))
  if spoiled.is_empty() {
    expect reply is :accepted(_)
    expect mill.book.bins[corn].lots["a"].analysis == Analysis { revision: 2, percent: valid }
  } else {
    expect reply is :refused(refused)
      and spoiled.any(nutrient => refused.reasons[0].contains(nutrient))
  }
}

test "a batch's steps have to come in order" {
  (cancel, finish) = (events.cancel("b1"), events.finish("b1"))
  expect refusals([finish, start, cancel, finish, start])
    == ["the batch isn't mixing", "the batch is already mixing", "the batch isn't on the schedule"]
}

test "a reset is refused with every reason for which the written weights would be held" {
  var mill = stocked_mill()
  _ = mill.handle_line(1, events.retest("corn", 2, 7, moisture: 16))
  expect mill.book.offer(grower, [650, 350]) == []
  expect mill.handle_line(2, reset) is :refused(refused)
    and refused.reasons == [
      "protein is 16.78%, below the minimum of 17%",
      "moisture is 14.11%, above the maximum of 14%",
    ]
  expect mill.book.formulas[grower].portions.map(portion => portion.kg) == [650, 350]
  expect refusals([events.stock("corn", "b", 500), events.stock("salt", "a", 0), reset])
    == ["the bin corn has no analysis for lot b", "the mix concentrate is held"]
}

test "a reset takes a recipe's mixes as they are, and a mix's reset can hold a feed" {
  var mill = stocked_mill()
  _ = mill.handle_line(1, events.retest("corn", 2, 7))
  expect mill.book.offer(concentrate, [450, 0, 50]) == []
  expect mill.handle_line(2, reset) is :accepted(_) and mill.book.formulas[grower].is_approved()
  expect mill.handle_line(3, events.reset("concentrate")) is :accepted(_)
  expect mill.book.formulas[grower].faults == [:below("protein", 16.78, 17)]
}

test "unknown names are refused" {
  expect refusals([
    events.schedule("b1", "layer"),
    events.stock("oats", "a", 1),
    events.inventory("grower"),
  ]) == ["no recipe is named layer", "no bin is named oats", "no bin is named grower"]
}

// The inventory of corn, once all of these lines have been accepted.
fn corn_after(lines: [Text]) -> Text {
  var mill = stocked_mill()
  for line in lines { expect mill.handle_line(1, line) is :accepted(_) }
  json.encode(mill.handle_line(7, events.inventory("corn")))
}

test "an inventory lists the lots with stock, tested or not, in the order of their names' bytes" {
  expect corn_after(
    ["🌽", "ｚ", "a9", "a10", "B"].map(lot => events.stock("corn", lot, 0.01))
      + [events.stock("corn", "a", 0)]
  )
    == `{"type":"inventory","line":7,"bin":"corn","kg":0.050,"planned_kg":0.000,"lots":[`
      + `{"lot":"B","kg":0.010},{"lot":"a10","kg":0.010},{"lot":"a9","kg":0.010},`
      + `{"lot":"ｚ","kg":0.010},{"lot":"🌽","kg":0.010}]}`
}

test "an inventory adds up the planned batches, short or not, unless their recipe is held" {
  bookings: List<Text> = [
    booking,
    events.schedule("b2", "grower"),
    events.schedule("b3", "finisher"),
  ]
  expect corn_after(bookings + [events.stock("corn", "a", 1)])
    .contains(`"kg":1.000,"planned_kg":3000.000,`)
  expect corn_after(bookings + [events.retest("corn", 2, 7)]).contains(`"planned_kg":1600.000,`)
}

test "an inventory's total may be more than any lot can weigh" {
  expect corn_after(["a", "b", "c"].map(lot => events.stock("corn", lot, 9223372036854775.807)))
    .contains(`"bin":"corn","kg":27670116110564327.421,`)
}

test "a line that can't be read is refused" {
  line: Text = each(
    "protein 9",
    `{"type":"stir"}`,
    `{"type":"reset"}`,
    `{"type":"reset","recipe":"grower","batch":"b1"}`,
    `{"type":"stock","bin":"corn","lot":"a","kg":-1}`,
    events.analysis("corn", "a", `{"protein":9,"moisture":100.000001}`, revision: 2),
    `{"type":"analysis","bin":"corn","lot":"a","revison":2,"percent":{"protein":9,"moisture":13}}`,
  )
  expect refusals([line]) is [reason] and reason.starts_with("the line can't be read: ")
}

test "a damaged line gets a reply" (position: u8, byte: u8) {
  var mill = stocked_mill()
  var line = events.retest("corn", 2, 7).into_bytes()
  line[Int(position) % line.size] = byte
  expect mill.handle_line(7, line) is :accepted(Accepted { line: 7 })
    | :refused(Refused { line: 7, .. })
}
