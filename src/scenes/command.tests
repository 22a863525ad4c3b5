// Starting the worker, reading its input, and what it prints in reply.
import server/scenarios { CommandResult, run_command, wait, write_file }
import ../fixtures { plant_file }
import ../main { arguments, at_the_mill, send, start_worker }
import ../testing/events
import ../testing/printed

with scenarios

test "a bad plant or option stops it from starting" {
  at_the_mill(() => {
    expect run_command("{arguments} --solvers 0").exit_code == 2
    write_file("plant.json", plant_file.replace(`"kg": 80`, `"kg": 81`))
    expect run_command(arguments) == CommandResult {
      exit_code: 1,
      stderr: "recheck: plant.json: minerals: the weights don't add up to batch_kg\n",
    }
  })
}

test "a line may arrive in pieces, and a blank one gets no reply" {
  at_the_mill(() => {
    process = start_worker()
    before = process.stdout()
    process.type_text("\r\n" + `{"type":"cancel",`)
    wait(1s)
    send(process, `"batch":"b2"}`)
    expect process.stdout() == before + printed.accepted(15) + "\n"
  })
}

test "every approval that an event overturns is withdrawn at once" {
  at_the_mill(() => {
    process = start_worker()
    before = process.stdout()
    send(process, events.stock("salt", "b", 0.001))
    expect process.stdout().trim_prefix(before).lines() == [
      printed.accepted(14),
      printed.held("minerals", ["the bin salt has no analysis for lot b"]),
      printed.held("concentrate", ["the mix minerals is held"]),
      printed.held("grower", ["the mix concentrate is held"]),
      printed.held("finisher", ["the mix minerals is held"]),
    ]
  })
}
