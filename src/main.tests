// Runs the real main on a simulated machine, with scripted solvers, for the tests in scenes/.
import exec { Script }
import json
import server/scenarios {
  CommandResult, HostProcess, power_loss, read_file, run_command, set_disk_fault, start_command,
  wait, write_file,
}
import sim
import tasks
import ./blend { Kg, Percent }
import ./fixtures { plant_file }
import ./messages { Reply, Verdict }
import ./testing/events
import ./testing/plants { simple_grower, simple_plant, simple_ticket, state_with }
import ./testing/printed { Release }

// Stocks every bin, books the grower as b1 and b2, and starts b1.
pub const morning: [u8] = embed "../example/morning.jsonl"

pub const arguments = "plant.json --state state --solver solve"

pub const more_concentrate = `{"type":"solved","kg":{"corn":650,"concentrate":350}}`
pub const too_low = "protein is 16.78%, below the minimum of 17%"

with scenarios

pub fn answering(answer: Str, delay: Duration = 10s) -> Script {
  Script { steps: [:read_to_end, :sleep(delay), :stdout(answer)] }
}

// The scene begins with the example plant, and a solver that answers `more_concentrate`.
pub fn at_the_mill(scene: fn()) { with_program(main, scene) }

type SlowReader { delay: Duration }

SlowReader is Stdout {
  fn write(self, data: [u8]) { Stdout.write(data) }
  fn flush(self) -> Stdout.flush { Stdout.flush() }

  fn write_unbuffered(self, data: [u8], more_ms: Int) -> Stdout.write_unbuffered {
    _ = tasks.sleep(@delay)
    Stdout.write_unbuffered(data, more_ms)
  }
}

fn main_with_slow_reader(delay: Duration) -> u8 {
  with Stdout = SlowReader { delay } { main() }
}

// Each of the worker's writes to standard output takes this long.
pub fn at_a_slow_mill(delay: Duration, scene: fn()) {
  with_program(() => main_with_slow_reader(delay), scene)
}

fn with_program(program: concurrent fn() -> u8, scene: fn()) {
  scenarios.run(program, autostart: false, files: [("plant.json", plant_file)], () => {
    Exec.register("solve", answering(more_concentrate))
    scene()
  })
}

// Starts a worker, and sends it the morning's events.
pub fn start_worker(options: Str = "") -> HostProcess {
  process = start_command("{arguments} {options}")
  process.type_bytes(morning)
  wait(1s)
  process
}

pub fn send(process: HostProcess, line: Str) {
  process.type_text("{line}\n")
  wait(1s)
}

// The last verdict on a recipe. An approval is known by its weight of corn.
pub fn verdict(output: Str, recipe: Str = "grower") -> Text {
  var latest = "none"
  for line in output.lines() {
    match json.try_decode<Verdict>(line) {
      some(:approved(release)) if release.recipe == recipe =>
        latest = "approved {release.weights[0].kg}"
      some(:held(hold)) if hold.recipe == recipe =>
        latest = "{hold.solver.name}: {hold.reasons.join(" / ")}"
      else => {}
    }
  }

  latest
}

// Each ticket's batch, and the weight of its feed's first ingredient.
pub fn tickets(output: Str) -> List<Text> {
  output.lines().filter_map(line => {
    some(:mixing(ticket)) = json.try_decode<Reply>(line) else return none
    some("{ticket.batch} {ticket.feed.weights[0].kg}")
  })
}

// The lines that one whole run prints.
pub fn output_for(lines: [Text]) -> List<Text> {
  ran = run_command(arguments, input: lines.map(line => "{line}\n").join(""))
  expect ran.exit_code == 0
  ran.stdout.lines().map(line => copy line)
}

test "every approval that an event overturns is withdrawn at once" {
  at_the_mill(() => {
    process = start_worker()
    before = process.stdout()
    send(process, events.stock("salt", "b", 0.001))
    expect process.stdout().trim_prefix(before).lines() == [
      printed.accepted(14),
      printed.held("minerals", ["the bin salt has no analysis for lot b"]),
      printed.held("concentrate", ["the mix minerals is held"]),
      printed.held("grower", ["the mix concentrate is held"]),
      printed.held("finisher", ["the mix minerals is held"]),
    ]
  })
}

test "a line may arrive in pieces, and a blank one gets no reply" {
  at_the_mill(() => {
    process = start_worker()
    before = process.stdout()
    process.type_text("\r\n" + `{"type":"cancel",`)
    wait(1s)
    send(process, `"batch":"b2"}`)
    expect process.stdout() == before + printed.accepted(15) + "\n"
  })
}

test "a bad plant or option stops it from starting" {
  at_the_mill(() => {
    expect run_command("{arguments} --solvers 0").exit_code == 2
    write_file("plant.json", plant_file.replace(`"kg": 80`, `"kg": 81`))
    expect run_command(arguments) == CommandResult {
      exit_code: 1,
      stderr: "recheck: plant.json: minerals: the weights don't add up to batch_kg\n",
    }
  })
}

const layer_plant = [
  `{"nutrients":["protein"],"bins":{"corn":{},"soy":{},"canola":{}},"recipes":{`,
  `"base":{"batch_kg":500,"limits":{"protein":{"min":40}},"ingredients":{`,
  `  "soy":{"kg":250,"min_kg":200,"max_kg":450},"canola":{"kg":250,"min_kg":50,"max_kg":300}}},`,
  `"layer":{"batch_kg":1000,"limits":{"protein":{"min":18,"max":19.5}},`,
  `  "ingredients":{"corn":{"kg":700},"base":{"kg":300}}}}}`,
].join("\n")

// A solver has enriched the base, for soy with 41% protein.
const enriched_state = state_with(
  [
    ("corn", 10_000, `{"protein":9}`),
    ("soy", 5000, `{"protein":41}`),
    ("canola", 5000, `{"protein":36}`),
  ],
  recipes: `{"base":{"written":{"soy":250,"canola":250},"current":{"soy":400,"canola":100}},`
    + `"layer":{"written":{"corn":700,"base":300},"current":{"corn":700,"base":300}}}`,
)

const layer = printed.release("layer", [("corn", 700), ("base", 300)])
const written_base = printed.release("base", [("soy", 250), ("canola", 250)])
const enriched_base = printed.release("base", [("soy", 400), ("canola", 100)])

fn layer_ticket_line(line: Int, batch: Str, base: Release, canola: Kg, soy: Kg) -> Text {
  draws = [printed.draw("canola", canola), printed.draw("corn", 700), printed.draw("soy", soy)]
  printed.ticket(line, batch, layer, [(base, 300)], draws)
}

test "resetting a mix frees its feed for the next start, spares a mixing batch, and is saved" {
  too_rich = "protein is 19.98%, above the maximum of 19.5%"
  at_the_mill(() => {
    write_file("plant.json", layer_plant)
    write_file("state/mill.json", enriched_state)
    expect output_for([
      events.reset("base"),
      events.reset("layer"),
      events.reset("corn"),
      events.schedule("b1", "layer"),
      events.start("b1"),
      events.protein("soy", "a", 48, revision: 2),
      events.reset("layer"),
    ])
      == [
        printed.approved(enriched_base),
        printed.approved(layer),
        printed.refused(1, ["protein is 38.5%, below the minimum of 40%"]),
        printed.accepted(2),
        printed.refused(3, ["no recipe is named corn"]),
        printed.accepted(4),
        layer_ticket_line(5, "b1", enriched_base, canola: 60, soy: 240),
        printed.accepted(6),
        printed.refused(7, [too_rich]),
        printed.held("layer", [too_rich]),
      ]

    expect output_for([
      events.schedule("b2", "layer"),
      events.reset("base"),
      events.start("b2"),
      events.start("b1"),
    ])
      == [
        printed.approved(enriched_base),
        printed.held("layer", [too_rich]),
        printed.accepted(1),
        printed.accepted(2),
        layer_ticket_line(3, "b2", written_base, canola: 150, soy: 150),
        layer_ticket_line(4, "b1", enriched_base, canola: 60, soy: 240),
        printed.approved(written_base),
        printed.approved(layer),
      ]

    expect output_for([events.reset("base")])
      == [printed.approved(written_base), printed.approved(layer), printed.accepted(1)]
  })
}

test "a batch starts on a reset while the solver works, and keeps its ticket after the answer" {
  at_the_mill(() => {
    process = start_worker()
    send(process, events.retest("corn", 2, 7))
    wait(11s)
    Exec.register("solve", answering(`{"type":"solved","kg":{"corn":720,"concentrate":280}}`))
    send(process, events.retest("corn", 3, 10))
    expect verdict(process.stdout()) == "solving: protein is 20.36%, above the maximum of 20%"
    send(process, events.reset("grower"))
    expect verdict(process.stdout()) == "approved 700.000"
    send(process, events.start("b2"))

    wait(10s)
    expect verdict(process.stdout()) == "approved 720.000" and Exec.calls.size == 2
    send(process, events.start("b2"))
    expect tickets(process.stdout()) == ["b1 700.000", "b2 700.000", "b2 700.000"]
  })
}

test "a retest counts, whatever it says of a nutrient that the plant doesn't list" {
  extra = each("0.0000005", "3200", "null", `"<0.01"`)
  retest = events.analysis("corn", "a", `{"protein":6,"moisture":13,"aflatoxin":` + extra + "}", 2)
  at_the_mill(() => {
    expect run_command(arguments, input: morning).exit_code == 0
    expect output_for([retest, events.start("b2")])[4..6]
      == [printed.accepted(1), printed.refused(2, ["protein is 16.08%, below the minimum of 17%"])]
  })
}

test "an unusable extra figure is left out, and a valid one is kept" {
  plant_text = simple_plant(750, 250)
  state = state_with([
    ("corn", 10_000, `{"protein":9}`),
    ("soy", 5000, `{"protein":48,"fat":2,"aflatoxin":0}`),
  ])
  plain = events.analysis("corn", "a", `{"protein":6,"fat":4}`, revision: 2)
  figures = `{"protein":6,"fat":4,"aflatoxin":0.0000005,"energy":3200,"lead":"<0.01","ash":null}`
  full = events.analysis("corn", "a", figures, revision: 2)
  poor = "protein is 16.5%, below the minimum of 17%"
  at_the_mill(() => {
    write_file("plant.json", plant_text)
    write_file("state/mill.json", state)
    expect output_for([
      events.schedule("b1", "grower"),
      full,
      full,
      plain,
      events.analysis("corn", "a", `{"protein":6,"fat":5}`, revision: 2),
      events.start("b1"),
    ])
      == [printed.approved(simple_grower(750, 250))] + printed.all_accepted(1, 4) + [
        printed.refused(5, ["revision 2 was accepted with other figures"]),
        printed.refused(6, [poor]),
        printed.held("grower", [poor]),
      ]

    write_file("plant.json", plant_text.replace(`["protein"]`, `["protein","fat","aflatoxin"]`))
    expect output_for([]) == [
      printed.held("grower", [
        "the bin corn needs a retest of lot a (there's no figure for aflatoxin)",
      ]),
    ]
  })
}
