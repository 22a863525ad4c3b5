// Restarting the worker with an edited plant: saved weights, saved analyses and missing bins.
import json
import server/scenarios { CommandResult, read_file, run_command, write_file }
import ../main { answering, arguments, at_the_mill, morning, output_for, tickets, verdict }
import ../testing/events
import ../testing/fixtures { plant_file }
import ../testing/plants { simple_plant }
import ../testing/printed

with scenarios

fn refusal_to_start(bins: [Text]) -> CommandResult {
  CommandResult {
    exit_code: 1,
    stderr: "recheck: the saved state has stock in bins that the plant no longer has: "
      + "{bins.join(", ")}. Each must first be emptied by `stock` events under the old plant.\n",
  }
}

test "an edited plant applies to saved weights, but not to a mixing batch" {
  (piece, replacement, expected) = each(
    (`"min": 17`, `"min": 19`, "failed: protein is 18.41%, below the minimum of 19%"),
    (`"concentrate": {"kg": 300,`, `"soy": {"kg": 300,`, "approved 700.000"),
    (`"grower"`, `"starter"`, "none"),
  )
  at_the_mill(() => {
    expect verdict(
      run_command(arguments, input: concat([morning, events.retest("corn", 2, 7)])).stdout
    ) == "approved 650.000"
    write_file("plant.json", plant_file.replace(piece, replacement))
    ran = run_command(arguments, input: events.start("b1"))
    expect verdict(ran.stdout).starts_with(expected) and tickets(ran.stdout) == ["b1 700.000"]
  })
}

test "a recipe isn't held for good when its weights are fixed after a solver has moved them" {
  at_the_mill(() => {
    expect verdict(
      run_command(arguments, input: concat([morning, events.retest("corn", 2, 7)])).stdout
    ) == "approved 650.000"
    fixed = plant_file
      .replace(`, "min_kg": 550, "max_kg": 800`, "")
      .replace(`, "min_kg": 200, "max_kg": 450`, "")
    write_file("plant.json", fixed)
    Exec.register("solve", answering(`{"type":"solved","kg":{"corn":700,"concentrate":300}}`))
    expect verdict(run_command(arguments, input: events.retest("corn", 3, 9)).stdout)
      == "approved 700.000"
  })
}

test "a saved figure for a nutrient that's added later has to be plausible" {
  no_moisture = plant_file.replace(`, "moisture": {"max": 14}`, "").replace(`, "moisture"`, "")
  with_moisture = plant_file.replace(`"plausible": {`, `"plausible": {"moisture": {"min": 8}, `)
  mistyped = events.retest("corn", 2, 9, moisture: 1.8)
  at_the_mill(() => {
    write_file("plant.json", no_moisture)
    expect not run_command(arguments, input: concat([morning, mistyped])).stdout.contains("refused")
    write_file("plant.json", with_moisture)
    ran = run_command(arguments, input: [mistyped, events.start("b2")].join("\n"))
    expect tickets(ran.stdout) == []
    expect ran.stdout.contains(
      `"line":1,"reasons":["moisture is outside the plausible 8% to 100%"]`
    )
    retested =
      run_command(arguments, input: [events.retest("corn", 3, 9), events.start("b2")].join("\n"))
    expect tickets(retested.stdout) == ["b2 700.000"]
  })
}

test "a hold says what a saved analysis lacks" {
  at_the_mill(() => {
    expect run_command(arguments, input: morning).exit_code == 0
    write_file("plant.json", plant_file.replace(`"moisture"]`, `"moisture", "fat"]`))
    expect verdict(run_command(arguments).stdout)
      == "cannot_help: the bin corn needs a retest of lot a (there's no figure for fat)"
        + " / the mix concentrate is held"
  })
}

test "one start with the wrong plant doesn't erase a bin, which can be renamed once it's empty" {
  renamed = simple_plant().replace("corn", "maize")
  poor = printed.held("grower", ["protein is 15.2%, below the minimum of 17%"])
  at_the_mill(() => {
    write_file("plant.json", simple_plant())
    stocked = output_for([
      events.stock("corn", "a", 10_000),
      events.protein("corn", "a", 7),
      events.stock("soy", "a", 5000),
      events.protein("soy", "a", 48),
    ])
    expect stocked.last() == poor

    saved = read_file("state/mill.json")
    write_file("plant.json", renamed)
    mistake = run_command(arguments, input: events.stock("soy", "a", 0))
    expect read_file("state/mill.json") == saved
    expect mistake.exit_code == 1 and mistake.stdout == "" and mistake.stderr.contains("corn")

    write_file("plant.json", simple_plant())
    expect output_for([
      events.stock("corn", "b", 10_000),
      events.protein("corn", "b", 10),
      events.schedule("b1", "grower"),
      events.start("b1"),
      events.stock("corn", "a", 0),
      events.stock("corn", "b", 0),
    ])
      == [
        poor,
        printed.accepted(1),
        printed.accepted(2),
        printed.accepted(3),
        printed.refused(4, ["protein is 16.4%, below the minimum of 17%"]),
        printed.accepted(5),
        printed.accepted(6),
        printed.held("grower", ["the bin corn is empty"]),
      ]

    write_file("plant.json", renamed)
    expect output_for([]) == [printed.held("grower", ["the bin maize is empty"])]
    expect read_file("state/mill.json") is some(state) and not state.contains("corn")
  })
}

test "a refusal to start names just the missing bins that hold stock, tested or not" {
  soy_as_a_mix = `{"nutrients":[],"bins":{"corn":{}},"recipes":{`
    + `"soy":{"batch_kg":1,"ingredients":{"corn":{"kg":1}}}}}`
  at_the_mill(() => {
    expect run_command(arguments, input: morning).exit_code == 0
    _ = output_for([
      events.stock("canola", "a", 0),
      events.stock("salt", "a", 0),
      events.stock("salt", "untested", 0.001),
    ])

    saved = read_file("state/mill.json")
    write_file("plant.json", soy_as_a_mix)
    expect run_command(arguments, input: events.stock("corn", "a", 0))
      == refusal_to_start(["soy", "limestone", "salt"])
    expect read_file("state/mill.json") == saved and Exec.calls.is_empty()
  })
}

test "a refusal to start names every bin, however many there are" {
  names = List.filled_by(300, number => "north silo {number}")
  bins = names.map(name => json.encode(name) + `:{},`).join("")
  at_the_mill(() => {
    write_file("plant.json", simple_plant().replace(`"bins":{`, `"bins":{` + bins))
    _ = output_for(names.map(name => events.stock(name, "a", 1)))
    write_file("plant.json", simple_plant())
    expect run_command(arguments) == refusal_to_start(names)
  })
}
