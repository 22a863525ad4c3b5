// Runs the real main on a simulated machine, with scripted solvers, for the tests in scenes/.
import exec { Script }
import json
import tasks
import server/scenarios { HostProcess, run_command, start_command, wait }
import ./messages { Reply, Verdict }
import ./testing/fixtures { plant_file }

// Stocks every bin, books the grower as b1 and b2, and starts b1.
pub const morning: [u8] = embed "../example/morning.jsonl"

pub const arguments = "plant.json --state state --solver solve"

pub const more_concentrate = `{"type":"solved","kg":{"corn":650,"concentrate":350}}`

with scenarios

pub fn answering(answer: Str, delay: Duration = 10s) -> Script {
  Script { steps: [:read_to_end, :sleep(delay), :stdout(answer)] }
}

// The scene begins with the example plant, and a solver that answers `more_concentrate`.
pub fn at_the_mill(scene: fn()) { with_program(main, scene) }

type SlowReader { delay: Duration }

SlowReader is Stdout {
  fn write(self, data: [u8]) { Stdout.write(data) }
  fn flush(self) -> Stdout.flush { Stdout.flush() }

  fn write_unbuffered(self, data: [u8], more_ms: Int) -> Stdout.write_unbuffered {
    _ = tasks.sleep(@delay)
    Stdout.write_unbuffered(data, more_ms)
  }
}

fn main_with_slow_reader(delay: Duration) -> u8 {
  with Stdout = SlowReader { delay } { main() }
}

// Each of the worker's writes to standard output takes this long.
pub fn at_a_slow_mill(delay: Duration, scene: fn()) {
  with_program(() => main_with_slow_reader(delay), scene)
}

fn with_program(program: concurrent fn() -> u8, scene: fn()) {
  scenarios.run(program, autostart: false, files: [("plant.json", plant_file)], () => {
    Exec.register("solve", answering(more_concentrate))
    scene()
  })
}

// Starts a worker, and sends it the morning's events.
pub fn start_worker(options: Str = "") -> HostProcess {
  process = start_command("{arguments} {options}")
  process.type_bytes(morning)
  wait(1s)
  process
}

pub fn send(process: HostProcess, line: Str) {
  process.type_text("{line}\n")
  wait(1s)
}

// The last verdict on a recipe. An approval is known by its weight of corn.
pub fn verdict(output: Str, recipe: Str = "grower") -> Text {
  var latest = "none"
  for line in output.lines() {
    match json.try_decode<Verdict>(line) {
      some(:approved(release)) if release.recipe == recipe =>
        latest = "approved {release.weights[0].kg}"
      some(:held(hold)) if hold.recipe == recipe =>
        latest = "{hold.solver.name}: {hold.reasons.join(" / ")}"
      else => {}
    }
  }

  latest
}

// Each ticket's batch, and the weight of its feed's first ingredient.
pub fn tickets(output: Str) -> List<Text> {
  output.lines().filter_map(line => {
    some(:mixing(ticket)) = json.try_decode<Reply>(line) else return none
    some("{ticket.batch} {ticket.feed.weights[0].kg}")
  })
}

// The lines that one whole run prints.
pub fn output_for(lines: [Text]) -> List<Text> {
  ran = run_command(arguments, input: lines.map(line => "{line}\n").join(""))
  expect ran.exit_code == 0
  ran.stdout.lines().map(line => copy line)
}
