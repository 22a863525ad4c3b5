// Which recipes get a solver and when, and what becomes of a solver's answer or its failure.
import exec { Script }
import server/scenarios { run_command, start_command, wait, write_file }
import ../main {
  answering, arguments, at_a_slow_mill, at_the_mill, more_concentrate, morning, send, start_worker,
  tickets, verdict,
}
import ../testing/events
import ../testing/fixtures { plant_file, too_low }
import ../testing/plants { state_with }
import ../testing/printed

with scenarios

const more_soy = `{"type":"solved","kg":{"corn":1500,"soy":450,"minerals":50}}`

test "analyses and starts are handled while a solver works, and its old answer is used" {
  at_the_mill(() => {
    process = start_worker()
    send(process, events.retest("corn", 2, 7))
    expect verdict(process.stdout()) == "solving: {too_low}"
    send(process, events.retest("corn", 3, 8))
    expect verdict(process.stdout()) == "approved 700.000"
    send(process, events.retest("corn", 4, 7, moisture: 14))
    send(process, events.start("b2"))
    expect process.stdout().contains(`{"type":"refused","line":17,"reasons":["` + too_low)

    wait(10s)
    for batch in ["b1", "b2"] { send(process, events.start(batch)) }
    expect tickets(process.stdout()) == ["b1 700.000", "b1 700.000", "b2 650.000"]
    expect Exec.calls.size == 1 and Exec.stdin_of(0).contains(`"protein":{"low":7.000000`)
  })
}

test "two solvers work at once" {
  at_the_mill(() => {
    process = start_worker()
    send(process, events.retest("corn", 2, 6))
    expect Exec.calls.size == 2
    expect verdict(process.stdout(), each("grower", "finisher")).starts_with("solving")
  })
}

test "as many solvers run as --solvers says" {
  solver_count = each(1, 2, 3)
  at_the_mill(() => {
    // Poor soy holds three recipes, and now the grower may do without its concentrate.
    flexible = plant_file.replace(`"max_kg": 800`, `"max_kg": 1000`)
    write_file("plant.json", flexible.replace(`"min_kg": 200`, `"min_kg": 0`))
    send(start_worker("--solvers {solver_count}"), events.retest("soy", 2, 30))
    expect Exec.calls.size == solver_count
  })
}

test "each solver is asked about its own recipe, and answers that overlap in pieces are kept apart" {
  at_the_mill(() => {
    for at, answer in [more_concentrate, more_soy] {
      (head, tail) = (answer[..30], answer[30..])
      Exec.register_once("solve", Script {
        steps: [:read_to_end, :stdout(head), :sleep(10s - 5s * at), :stdout(tail)],
      })
    }

    ran = run_command(arguments, input: concat([morning, events.retest("corn", 2, 6)]))
    expect Exec.stdin_of(0).starts_with(`{"recipe":"grower"`)
    expect Exec.stdin_of(1).starts_with(`{"recipe":"finisher"`)
    expect verdict(ran.stdout) == "approved 650.000"
    expect verdict(ran.stdout, "finisher") == "approved 1500.000"
  })
}

test "a lone solver takes the soonest production first, and the queue is finished before exit" {
  at_the_mill(() => {
    Exec.register_once("solve", answering(more_soy))
    process = start_worker("--solvers 1")
    send(process, events.schedule("b3", "finisher", "2027-01-08T11:00:00+02:00"))
    send(process, events.retest("corn", 2, 6))
    expect Exec.calls.size == 1 and verdict(process.stdout()).starts_with("queued")
    process.close_input()
    expect process.wait_for_exit(1m) == 0
    expect verdict(process.stdout(), "finisher") == "approved 1500.000"
    expect verdict(process.stdout()) == "approved 650.000"
  })
}

test "saved plans set the order of the queue, and a recipe with no batch comes last" {
  recipe = `{"batch_kg":1000,"limits":{"protein":{"min":17}},`
    + `"ingredients":{"corn":{"kg":800,"min_kg":600},"soy":{"kg":200,"max_kg":400}}}`
  recipes = ["grower", "layer", "starter"].map(name => "\"{name}\":{recipe}").join(",")
  plant_text = `{"nutrients":["protein"],"bins":{"corn":{},"soy":{}},"recipes":{` + recipes + "}}"
  state = state_with(
    [("corn", 10_000, `{"protein":7}`), ("soy", 5000, `{"protein":48}`)],
    planned: `{"b1":{"recipe":"layer","at":"2027-01-08T10:00:00Z"},`
      + `"b2":{"recipe":"starter","at":"2027-01-08T11:00:00+02:00"}}`,
  )
  poor: List<Text> = ["protein is 15.2%, below the minimum of 17%"]
  failed = poor + ["the solver failed: it exited with code 1"]
  at_the_mill(() => {
    write_file("plant.json", plant_text)
    write_file("state/mill.json", state)
    Exec.register("solve", Script { code: 1, steps: [:read_to_end] })
    ran = run_command("{arguments} --solvers 1")
    expect ran.exit_code == 0 and ran.stderr.contains("starter")
    expect ran.stdout.lines() == [
      printed.held("grower", poor, "queued"),
      printed.held("layer", poor, "queued"),
      printed.held("starter", poor, "solving"),
      printed.held("layer", poor, "solving"),
      printed.held("starter", failed, "failed"),
      printed.held("grower", poor, "solving"),
      printed.held("layer", failed, "failed"),
      printed.held("grower", failed, "failed"),
    ]
  })
}

test "a mix that no batch is waiting for doesn't go ahead of a recipe that one is" {
  at_the_mill(() => {
    // The early feed is approved without the spare mix.
    more_recipes = [
      `"recipes": {`,
      `"early": {"batch_kg": 1, "ingredients": {"corn": {"kg": 1, "min_kg": 0},`,
      `  "spare": {"kg": 0, "max_kg": 1}}},`,
      `"spare": {"batch_kg": 1, "limits": {"protein": {"min": 8}},`,
      `  "ingredients": {"corn": {"kg": 1, "min_kg": 0}, "soy": {"kg": 0, "max_kg": 1}}},`,
    ]
    write_file("plant.json", plant_file.replace(`"recipes": {`, more_recipes.join("\n")))
    process = start_worker("--solvers 1")
    send(process, events.schedule("b3", "early", "2027-01-08T09:00:00Z"))
    send(process, events.retest("corn", 2, 7))
    expect verdict(process.stdout()) == "solving: {too_low}"
    expect verdict(process.stdout(), "spare").starts_with("queued")
  })
}

test "urgent recipes that keep timing out keep another queued, until a batch is moved or canceled" {
  remedy = each(events.cancel("b2"), events.schedule("b2", "grower", "2027-01-08T13:00:00Z"))
  more_recipes = [
    `"recipes": {`,
    `"late": {"batch_kg": 1, "limits": {"protein": {"min": 8}},`,
    `  "ingredients": {"corn": {"kg": 1, "min_kg": 0}, "soy": {"kg": 0, "max_kg": 1}}},`,
  ]
  at_the_mill(() => {
    write_file("plant.json", plant_file.replace(`"recipes": {`, more_recipes.join("\n")))
    Exec.register("solve", answering(more_concentrate, 24h))
    process = start_worker("--solvers 1")
    send(process, events.schedule("b3", "finisher"))
    send(process, events.schedule("b4", "late", "2027-01-08T12:00:00Z"))
    send(process, events.retest("corn", 2, 6))
    wait(1h)
    expect verdict(process.stdout(), "late").starts_with("queued")
    expect every call in 0..Exec.calls.size { not Exec.stdin_of(call).contains(`"late"`) }
    send(process, remedy)
    wait(5m)
    expect verdict(process.stdout(), "late").starts_with("solving")
  })
}

test "a solver that crashes or hangs leaves a hold, and is tried again" {
  (script, reason) = each(
    (Script { code: 3, steps: [:read_to_end, :stdout(more_concentrate)] }, "it exited with code 3"),
    (answering(more_concentrate, 24h), "it took too long"),
  )
  at_the_mill(() => {
    Exec.register_once("solve", script)
    process = start_worker("--timeout 20s --retry 1m")
    send(process, events.retest("corn", 2, 7))
    wait(30s)
    expect verdict(process.stdout()) == "failed: {too_low} / the solver failed: {reason}"
    wait(90s)
    expect verdict(process.stdout()) == "approved 650.000" and Exec.calls.size == 2
  })
}

test "a solver that never works doesn't keep the worker from ending" {
  at_the_mill(() => {
    Exec.register("solve", answering("oops"))
    ran = run_command("{arguments} --solvers 1 --retry 1s", input: concat([
      morning,
      events.retest("corn", 2, 6),
    ]))
    expect ran.exit_code == 0 and verdict(ran.stdout).starts_with("failed") and Exec.calls.size == 2
  })
}

test "a solver is judged by its own time, however slowly the mill reads" (
  reading_seconds: u8,
  grower_seconds: u8,
  finisher_seconds: u8,
) {
  solver_count = each(1, 2)
  at_a_slow_mill(1s * reading_seconds, () => {
    Exec.register_once("solve", answering(more_concentrate, 1s * grower_seconds))
    Exec.register_once("solve", answering(more_soy, 1s * finisher_seconds))
    process = start_command("{arguments} --timeout 100500ms --solvers {solver_count}")
    process.type_bytes(concat([morning, events.retest("corn", 2, 6)]))
    process.close_input()
    expect process.wait_for_exit(2h) == 0
    for (recipe, seconds) in [("grower", grower_seconds), ("finisher", finisher_seconds)] {
      told = verdict(process.stdout(), recipe)
      expect if seconds <= 100 { told.starts_with("approved") } else { told.ends_with("too long") }
    }
  })
}

// The simulated machine only has plain writes to standard error. test/logs.py tries the queue.
test "a solver's log reaches standard error as it works, and the worker's comment follows it" {
  at_the_mill(() => {
    Exec.register("solve", Script {
      code: 3,
      steps: [:read_to_end, :stderr("solving\n"), :sleep(10s), :stderr("stuck\n")],
    })

    process = start_worker()
    send(process, events.retest("corn", 2, 7))
    expect process.stderr() == "solving\n"
    wait(10s)
    expect process.stderr()
      == "solving\nstuck\nrecheck: grower: the solver failed: it exited with code 3\n"
  })
}
