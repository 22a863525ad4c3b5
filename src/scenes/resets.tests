// Putting a recipe back to its written weights.
import server/scenarios { wait, write_file }
import ../blend { Kg }
import ../main { answering, at_the_mill, output_for, send, start_worker, tickets, verdict }
import ../testing/events
import ../testing/plants { state_with }
import ../testing/printed { Release }

with scenarios

const layer_plant = [
  `{"nutrients":["protein"],"bins":{"corn":{},"soy":{},"canola":{}},"recipes":{`,
  `"base":{"batch_kg":500,"limits":{"protein":{"min":40}},"ingredients":{`,
  `  "soy":{"kg":250,"min_kg":200,"max_kg":450},"canola":{"kg":250,"min_kg":50,"max_kg":300}}},`,
  `"layer":{"batch_kg":1000,"limits":{"protein":{"min":18,"max":19.5}},`,
  `  "ingredients":{"corn":{"kg":700},"base":{"kg":300}}}}}`,
].join("\n")

// A solver has enriched the base, for soy with 41% protein.
const enriched_state = state_with(
  [
    ("corn", 10_000, `{"protein":9}`),
    ("soy", 5000, `{"protein":41}`),
    ("canola", 5000, `{"protein":36}`),
  ],
  recipes: `{"base":{"written":{"soy":250,"canola":250},"current":{"soy":400,"canola":100}},`
    + `"layer":{"written":{"corn":700,"base":300},"current":{"corn":700,"base":300}}}`,
)

const layer = printed.release("layer", [("corn", 700), ("base", 300)])
const written_base = printed.release("base", [("soy", 250), ("canola", 250)])
const enriched_base = printed.release("base", [("soy", 400), ("canola", 100)])

fn layer_ticket_line(line: Int, batch: Str, base: Release, canola: Kg, soy: Kg) -> Text {
  draws = [printed.draw("canola", canola), printed.draw("corn", 700), printed.draw("soy", soy)]
  printed.ticket(line, batch, layer, [(base, 300)], draws)
}

test "resetting a mix frees its feed for the next start, spares a mixing batch, and is saved" {
  too_rich = "protein is 19.98%, above the maximum of 19.5%"
  at_the_mill(() => {
    write_file("plant.json", layer_plant)
    write_file("state/mill.json", enriched_state)
    expect output_for([
      events.reset("base"),
      events.reset("layer"),
      events.reset("corn"),
      events.schedule("b1", "layer"),
      events.start("b1"),
      events.protein("soy", "a", 48, revision: 2),
      events.reset("layer"),
    ])
      == [
        printed.approved(enriched_base),
        printed.approved(layer),
        printed.refused(1, ["protein is 38.5%, below the minimum of 40%"]),
        printed.accepted(2),
        printed.refused(3, ["no recipe is named corn"]),
        printed.accepted(4),
        layer_ticket_line(5, "b1", enriched_base, canola: 60, soy: 240),
        printed.accepted(6),
        printed.refused(7, [too_rich]),
        printed.held("layer", [too_rich]),
      ]

    expect output_for([
      events.schedule("b2", "layer"),
      events.reset("base"),
      events.start("b2"),
      events.start("b1"),
    ])
      == [
        printed.approved(enriched_base),
        printed.held("layer", [too_rich]),
        printed.accepted(1),
        printed.accepted(2),
        layer_ticket_line(3, "b2", written_base, canola: 150, soy: 150),
        layer_ticket_line(4, "b1", enriched_base, canola: 60, soy: 240),
        printed.approved(written_base),
        printed.approved(layer),
      ]

    expect output_for([events.reset("base")])
      == [printed.approved(written_base), printed.approved(layer), printed.accepted(1)]
  })
}

test "a batch starts on a reset while the solver works, and keeps its ticket after the answer" {
  at_the_mill(() => {
    process = start_worker()
    send(process, events.retest("corn", 2, 7))
    wait(11s)
    Exec.register("solve", answering(`{"type":"solved","kg":{"corn":720,"concentrate":280}}`))
    send(process, events.retest("corn", 3, 10))
    expect verdict(process.stdout()) == "solving: protein is 20.36%, above the maximum of 20%"
    send(process, events.reset("grower"))
    expect verdict(process.stdout()) == "approved 700.000"
    send(process, events.start("b2"))

    wait(10s)
    expect verdict(process.stdout()) == "approved 720.000" and Exec.calls.size == 2
    send(process, events.start("b2"))
    expect tickets(process.stdout()) == ["b1 700.000", "b2 700.000", "b2 700.000"]
  })
}
