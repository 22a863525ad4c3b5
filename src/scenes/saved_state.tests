// What survives a kill or a power loss, and what becomes of a state that's old, damaged or
// replaced.
import file_details
import io
import server/scenarios {
  CommandResult, power_loss, read_file, run_command, set_disk_fault, wait, write_file,
}
import sim
import ../main {
  answering, arguments, at_the_mill, morning, output_for, send, start_worker, tickets, verdict,
}
import ../testing/events
import ../testing/fixtures { too_low }
import ../testing/printed

with scenarios

// What the README's two runs left in the state folder, before batches drew from the bins.
const earlier_state: [u8] = embed "../../test/state.json"

type Replacement = rename | refill | relink

// Puts a copy in place of the folder "real", which "state" is a link to.
fn replace_state(how: Replacement) {
  saved = io.read("real/mill.json")
  match how {
    :rename => io.rename("real", "old")
    :refill => io.remove_tree("real")
    :relink => {
      io.remove("state")
      file_details.make_symlink("copy", "state")
    }
  }

  io.make_folders(if how is :relink { "copy" } else { "real" })
  io.save("state/mill.json", saved)
}

test "a power loss keeps analyses, a solver's weights, the schedule and a mixing batch" {
  at_the_mill(() => {
    send(start_worker(), events.retest("corn", 3, 7))
    wait(11s)
    power_loss()
    ran = run_command(
      arguments,
      input: [events.retest("corn", 2, 9), events.start("b1"), events.start("b2")].join("\n"),
    )
    expect ran.stdout.contains("revision 3 has already been accepted")
    expect tickets(ran.stdout) == ["b1 700.000", "b2 650.000"] and Exec.calls.size == 1
  })
}

test "a recipe whose solver was interrupted is solved by the next run" {
  at_the_mill(() => {
    process = start_worker()
    send(process, events.retest("corn", 2, 7))
    process.signal(:term)
    expect process.wait_for_exit(1s) == 143
    expect verdict(run_command(arguments).stdout) == "approved 650.000"
  })
}

test "whatever fails, a ticket that the mill has seen never changes" {
  at_the_mill(() => {
    var seen = List<Text>()
    simulate(() => {
      seen = tickets(run_command(arguments, input: morning).stdout)
    })

    ran = run_command(
      arguments,
      input: [events.retest("corn", 2, 7), events.start("b1")].join("\n"),
    )
    expect ran.exit_code == 0
    if not seen.is_empty() { expect tickets(ran.stdout) == seen }
  })
}

test "whatever fails, an analysis that was answered as accepted still holds its recipe" {
  at_the_mill(() => {
    Exec.register("solve", answering(`{"type":"no_solution"}`))
    expect run_command(arguments, input: morning).exit_code == 0
    var was_accepted = false
    simulate(() => {
      was_accepted =
        run_command(arguments, input: events.retest("corn", 2, 7)).stdout.contains("accepted")
    })

    ran = run_command(arguments, input: events.start("b2"))
    expect ran.exit_code == 0
    if was_accepted {
      expect tickets(ran.stdout) == [] and verdict(ran.stdout) == "no_solution: {too_low}"
    }
  })
}

test "the largest figures and the furthest dates survive a restart" {
  at = each("9999-12-31T23:59:59-10:00", "0000-01-01T00:00:00+10:00")
  extremes = [
    events.schedule("", "grower", at),
    events.stock("corn", "a", 9223372036854775.807),
    events.retest("corn", Int.max_value(), 8),
  ]
  at_the_mill(() => {
    first = run_command(arguments, input: concat([morning, extremes.join("\n")]))
    expect first.exit_code == 0 and not first.stdout.contains("refused")
    ran = run_command(arguments, input: [events.retest("corn", 2, 7), events.start("")].join("\n"))
    expect ran.stdout.contains("revision {Int.max_value()} has already been accepted")
    expect tickets(ran.stdout) == [" 700.000"]
  })
}

test "an event that can't be saved gets no reply" {
  at_the_mill(() => {
    process = start_worker()
    before = process.stdout()
    set_disk_fault(:full)
    send(process, events.start("b2"))
    expect process.exit_code() == 1 and process.stdout() == before
  })
}

test "a state file from an earlier version loads, unless it has lost a weight" {
  at_the_mill(() => {
    write_file("state/mill.json", earlier_state)
    ran = run_command(arguments, input: [events.start("b1"), events.start("b2")].join("\n"))
    expect tickets(ran.stdout) == ["b1 700.000", "b2 680.000"]

    write_file("state/mill.json", earlier_state.replace(`"corn":680.000,`, ""))
    damaged = run_command(arguments)
    expect damaged.exit_code == 1 and damaged.stderr.contains("an ingredient has no weight")
  })
}

test "damaged state is reported, and left as it is" {
  at_the_mill(() => {
    write_file("state/mill.json", "[")
    ran = run_command(arguments)
    expect ran.exit_code == 1 and ran.stderr.contains("is damaged") and ran.stdout == ""
    expect read_file("state/mill.json") == "["
  })
}

test "a saved plan that weighs nothing is damage" {
  at_the_mill(() => {
    _ = output_for([events.order("b1", "grower", 500)])
    saved = read_file("state/mill.json") else panic("the plan was saved")
    write_file("state/mill.json", saved.replace(`"kg":500.000`, `"kg":0`))
    ran = run_command(arguments)
    expect ran.exit_code == 1 and ran.stderr.contains("is damaged")
  })
}

test "a second worker can't share the state" {
  at_the_mill(() => {
    _ = start_worker()
    expect run_command(arguments)
      == CommandResult { exit_code: 1, stderr: "recheck: another worker is using state\n" }
  })
}

test "every ticket stands, whenever in a worker's run its folder is replaced for another" {
  set_time_limit(120s)
  (how, operation) = (each(Replacement.all), each(1..=100))
  at_the_mill(() => {
    io.make_folders("real")
    file_details.make_symlink("real", "state")
    _ = run_command(arguments, input: concat([morning, events.schedule("b3", "grower")]))
    (first, second) = sim.pause_at_file_operation(
      operation,
      1m,
      () => run_command(arguments, input: events.start("b3")).stdout,
      _ => {
        replace_state(how) catch e { panic("{e}") }
        run_command(arguments, input: events.start("b2")).stdout
      },
    )

    if operation == 100 { expect second is none }  // So no operation was left out.
    issued = tickets(first + (second else "")).map(ticket => events.finish(ticket.cut(' ').0))
    expect issued.size > 0 and output_for(issued)[4..] == printed.all_accepted(1, issued.size)
  })
}

test "a worker doesn't save over a state file that was brought from another" {
  at_the_mill(() => {
    first = start_worker()
    before = first.stdout()
    write_file("copy/mill.json", read_file("state/mill.json") else panic("it was saved"))
    _ = run_command(arguments.replace(" state", " copy"), input: events.start("b2"))
    brought = read_file("copy/mill.json") else panic("it was saved")
    write_file("state/mill.json", brought)

    send(first, events.inventory("corn"))
    expect read_file("state/mill.json") == brought
    expect first.exit_code() == 1 and first.stdout() == before
    expect first.stderr()
      == "recheck: \"state/mill.json\" was replaced while this worker was running\n"
  })
}

test "a worker whose state file has been removed saves it again" {
  at_the_mill(() => {
    process = start_worker()
    saved = read_file("state/mill.json")
    scenarios.remove_file("state/mill.json")
    send(process, events.inventory("corn"))
    expect process.exit_code() is none and read_file("state/mill.json") == saved
  })
}
