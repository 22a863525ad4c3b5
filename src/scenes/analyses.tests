// Which laboratory results count, and why the others are refused.
import server/scenarios { run_command, write_file }
import ../main { arguments, at_the_mill, morning, output_for }
import ../testing/events
import ../testing/plants { simple_grower, simple_plant, state_with }
import ../testing/printed

with scenarios

test "a retest counts, whatever it says of a nutrient that the plant doesn't list" {
  extra = each("0.0000005", "3200", "null", `"<0.01"`)
  retest = events.analysis("corn", "a", `{"protein":6,"moisture":13,"aflatoxin":` + extra + "}", 2)
  at_the_mill(() => {
    expect run_command(arguments, input: morning).exit_code == 0
    expect output_for([retest, events.start("b2")])[4..6]
      == [printed.accepted(1), printed.refused(2, ["protein is 16.08%, below the minimum of 17%"])]
  })
}

test "an unusable extra figure is left out, and a valid one is kept" {
  plant_text = simple_plant(750, 250)
  state = state_with([
    ("corn", 10_000, `{"protein":9}`),
    ("soy", 5000, `{"protein":48,"fat":2,"aflatoxin":0}`),
  ])
  plain = events.analysis("corn", "a", `{"protein":6,"fat":4}`, revision: 2)
  figures = `{"protein":6,"fat":4,"aflatoxin":0.0000005,"energy":3200,"lead":"<0.01","ash":null}`
  full = events.analysis("corn", "a", figures, revision: 2)
  poor = "protein is 16.5%, below the minimum of 17%"
  at_the_mill(() => {
    write_file("plant.json", plant_text)
    write_file("state/mill.json", state)
    expect output_for([
      events.schedule("b1", "grower"),
      full,
      full,
      plain,
      events.analysis("corn", "a", `{"protein":6,"fat":5}`, revision: 2),
      events.start("b1"),
    ])
      == [printed.approved(simple_grower(750, 250))] + printed.all_accepted(1, 4) + [
        printed.refused(5, ["revision 2 was accepted with other figures"]),
        printed.refused(6, [poor]),
        printed.held("grower", [poor]),
      ]

    write_file("plant.json", plant_text.replace(`["protein"]`, `["protein","fat","aflatoxin"]`))
    expect output_for([]) == [
      printed.held("grower", [
        "the bin corn needs a retest of lot a (there's no figure for aflatoxin)",
      ]),
    ]
  })
}
