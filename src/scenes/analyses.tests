// Which laboratory results count, and why the others are refused.
import server/scenarios { run_command, write_file }
import ../main { arguments, at_the_mill, morning, output_for }
import ../testing/events
import ../testing/plants { simple_grower, simple_plant, state_with }
import ../testing/printed

with scenarios

// `corn_protein` is the plausible limits of the corn's protein, as a JSON object.
fn wary_plant(corn_protein: Str) -> Text {
  simple_plant(750, 250)
    .replace(`["protein"]`, `["protein","moisture"]`)
    .replace(`"corn":{}`, `"corn":{"plausible":{"protein":` + corn_protein + "}}")
}

test "a refusal gives an analysis's first fault, and even a repeat has to be plausible" {
  state = state_with([
    ("corn", 10_000, `{"protein":9,"moisture":13}`),
    ("soy", 5000, `{"protein":48,"moisture":11}`),
  ])
  approval = printed.approved(simple_grower(750, 250))
  at_the_mill(() => {
    write_file("plant.json", wary_plant(`{"min":4,"max":16}`))
    write_file("state/mill.json", state)
    expect output_for([
      events.retest("corn", 3, 8),
      events.retest("corn", 2, 70),
      events.retest("corn", 4, 70),
      events.protein("corn", "a", 8, revision: 4),
      "",
      events.analysis("corn", "a", `{"protein":8,"moisture":3200}`, revision: 2),
      events.analysis("corn", "a", `{"moisture":"<0.01"}`, revision: 4),
      events.analysis("oats", "a", `{"protein":null}`, revision: 4),
      events.stock("corn", "b", 500),
    ])
      == [
        approval,
        printed.accepted(1),
        printed.refused(2, ["revision 3 has already been accepted"]),
        printed.refused(3, ["protein is outside the plausible 4% to 16%"]),
        printed.refused(4, ["there's no figure for moisture"]),
        printed.refused(6, [`the line can't be read: "percent.moisture": must be 0 to 100`]),
        printed.refused(7, [`the line can't be read: "percent.moisture": must be a number`]),
        printed.refused(8, ["no bin is named oats"]),
        printed.accepted(9),
        printed.held("grower", ["the bin corn has no analysis for lot b"]),
      ]

    write_file("plant.json", wary_plant(`{"min":8.5,"max":16}`))
    implausible = "protein is outside the plausible 8.5% to 16%"
    expect output_for([
      events.retest("corn", 3, 8),
      events.retest("corn", 4, 9),
      events.analysis("corn", "b", `{"protein":9,"moisture":13}`),
    ])
      == [
        printed.held("grower", [
          "the bin corn needs a retest of lot a ({implausible}) and has no analysis for lot b",
        ]),
        printed.refused(1, [implausible]),
        printed.accepted(2),
        printed.accepted(3),
        approval,
      ]
  })
}

test "of several bad figures, a refusal names the one whose nutrient the plant lists first" {
  at_the_mill(() => {
    expect output_for([events.analysis("corn", "a", `{"moisture":null,"protein":3200}`)]).last()
      == printed.refused(1, [`the line can't be read: "percent.protein": must be 0 to 100`])
  })
}

test "a retest counts, whatever it says of a nutrient that the plant doesn't list" {
  extra = each("0.0000005", "3200", "null", `"<0.01"`)
  retest = events.analysis("corn", "a", `{"protein":6,"moisture":13,"aflatoxin":` + extra + "}", 2)
  at_the_mill(() => {
    expect run_command(arguments, input: morning).exit_code == 0
    expect output_for([retest, events.start("b2")])[4..6]
      == [printed.accepted(1), printed.refused(2, ["protein is 16.08%, below the minimum of 17%"])]
  })
}

test "an unusable extra figure is left out, and a valid one is kept" {
  plant_text = simple_plant(750, 250)
  state = state_with([
    ("corn", 10_000, `{"protein":9}`),
    ("soy", 5000, `{"protein":48,"fat":2,"aflatoxin":0}`),
  ])
  plain = events.analysis("corn", "a", `{"protein":6,"fat":4}`, revision: 2)
  figures = `{"protein":6,"fat":4,"aflatoxin":0.0000005,"energy":3200,"lead":"<0.01","ash":null}`
  full = events.analysis("corn", "a", figures, revision: 2)
  poor = "protein is 16.5%, below the minimum of 17%"
  at_the_mill(() => {
    write_file("plant.json", plant_text)
    write_file("state/mill.json", state)
    expect output_for([
      events.schedule("b1", "grower"),
      full,
      full,
      plain,
      events.analysis("corn", "a", `{"protein":6,"fat":5}`, revision: 2),
      events.start("b1"),
    ])
      == [printed.approved(simple_grower(750, 250))] + printed.all_accepted(1, 4) + [
        printed.refused(5, ["revision 2 was accepted with other figures"]),
        printed.refused(6, [poor]),
        printed.held("grower", [poor]),
      ]

    write_file("plant.json", plant_text.replace(`["protein"]`, `["protein","fat","aflatoxin"]`))
    expect output_for([]) == [
      printed.held("grower", [
        "the bin corn needs a retest of lot a (there's no figure for aflatoxin)",
      ]),
    ]
  })
}
