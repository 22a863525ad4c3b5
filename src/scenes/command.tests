// Starting the worker, reading its input, and what it prints in reply.
import server/scenarios { CommandResult, run_command, wait, write_file }
import ../main { arguments, at_the_mill, output_for, send, start_worker }
import ../testing/events
import ../testing/fixtures { plant_file }
import ../testing/plants { simple_grower, simple_plant, simple_ticket, state_with }
import ../testing/printed

with scenarios

test "a bad plant or option stops it from starting" {
  at_the_mill(() => {
    expect run_command("{arguments} --solvers 0").exit_code == 2
    write_file("plant.json", plant_file.replace(`"kg": 80`, `"kg": 81`))
    expect run_command(arguments) == CommandResult {
      exit_code: 1,
      stderr: "recheck: plant.json: minerals: the weights don't add up to batch_kg\n",
    }
  })
}

test "a mix that contains itself stops it from starting" {
  plant_text = [
    `{"nutrients":[],"bins":{"corn":{}},"recipes":{`,
    `"base":{"batch_kg":2,"ingredients":{"corn":{"kg":1},"premix":{"kg":1}}},`,
    `"premix":{"batch_kg":1,"ingredients":{"base":{"kg":1}}}}}`,
  ].join("\n")
  at_the_mill(() => {
    write_file("plant.json", plant_text)
    ran = run_command(arguments)
    expect ran.exit_code == 1 and ran.stdout == "" and ran.stderr.contains("itself")
  })
}

test "a line may arrive in pieces, and a blank one gets no reply" {
  at_the_mill(() => {
    process = start_worker()
    before = process.stdout()
    process.type_text("\r\n" + `{"type":"cancel",`)
    wait(1s)
    send(process, `"batch":"b2"}`)
    expect process.stdout() == before + printed.accepted(15) + "\n"
  })
}

test "every approval that an event overturns is withdrawn at once" {
  at_the_mill(() => {
    process = start_worker()
    before = process.stdout()
    send(process, events.stock("salt", "b", 0.001))
    expect process.stdout().trim_prefix(before).lines() == [
      printed.accepted(14),
      printed.held("minerals", ["the bin salt has no analysis for lot b"]),
      printed.held("concentrate", ["the mix minerals is held"]),
      printed.held("grower", ["the mix concentrate is held"]),
      printed.held("finisher", ["the mix minerals is held"]),
    ]
  })
}

test "each of a batch's steps is refused when it's out of turn" {
  not_planned: List<Text> = ["the batch isn't on the schedule"]
  not_mixing: List<Text> = ["the batch isn't mixing"]
  already_mixing: List<Text> = ["the batch is already mixing"]
  state = state_with([("corn", 10_000, `{"protein":9}`), ("soy", 5000, `{"protein":48}`)])
  at_the_mill(() => {
    write_file("plant.json", simple_plant(750, 250))
    write_file("state/mill.json", state)
    expect output_for([
      events.start("b1"),
      events.cancel("b1"),
      events.schedule("b1", "grower"),
      events.finish("b1"),
      events.start("b1"),
      events.cancel("b1"),
      events.order("b1", "layer", 0),
      events.finish("b1"),
      events.finish("b1"),
      events.start("b1"),
    ])
      == [
        printed.approved(simple_grower(750, 250)),
        printed.refused(1, not_planned),
        printed.refused(2, not_planned),
        printed.accepted(3),
        printed.refused(4, not_mixing),
        simple_ticket(5, "b1", 750, 250),
        printed.refused(6, already_mixing),
        printed.refused(7, already_mixing),
        printed.accepted(8),
        printed.refused(9, not_mixing),
        printed.refused(10, not_planned),
      ]
  })
}
