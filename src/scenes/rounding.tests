// Batches that rounding to the gram takes outside a limit, in their feed weights or their draws.
import server/scenarios { write_file }
import ../blend { Kg }
import ../main { at_the_mill, output_for }
import ../testing/events
import ../testing/plants { simple_grower, simple_plant, simple_ticket, state_with }
import ../testing/printed

with scenarios

// With these figures, 777.253 kg of corn and 222.747 kg of soy have only just 17% protein.
const lean_state =
  state_with([("corn", 10_000, `{"protein":8.97}`), ("soy", 5000, `{"protein":45.02}`)])

fn rounding_refusal(line: Int, reason: Str) -> Text {
  printed.refused(line, [reason, "this comes from rounding to the gram"])
}

test "a batch whose weight rounds its feed outside a limit takes nothing, and stays planned" {
  just_low = "protein is 16.99998%, below the minimum of 17%"
  at_the_mill(() => {
    write_file("plant.json", simple_plant(protein: `{"min":17,"max":17}`))

    // With these figures, the grower has exactly 17% protein.
    _ = output_for(events.delivery("corn", "a", 1000, 9) + events.delivery("soy", "a", 1000, 49))
    expect output_for([
      events.order("b1", "grower", 400.001),
      events.start("b1"),
      events.inventory("corn"),
      events.order("b2", "grower", 0.001),
      events.start("b2"),
      events.order("b3", "grower", 4000.001),
      events.start("b3"),
      events.order("b1", "grower", 400.005),
      events.start("b1"),
    ])
      == [
        printed.approved(simple_grower()),
        printed.accepted(1),
        rounding_refusal(2, just_low),
        printed.inventory(3, "corn", 1000, planned: 320.001, lots: [("a", 1000)]),
        printed.accepted(4),
        rounding_refusal(5, "protein is 9%, below the minimum of 17%"),
        printed.accepted(6),
        rounding_refusal(7, "protein is 16.999998%, below the minimum of 17%"),
        printed.accepted(8),
        simple_ticket(9, "b1", 320.004, 80.001),
      ]

    expect Exec.calls.is_empty()
  })
}

test "an order that rounds to just outside a limit starts, with one gram moved" {
  at_the_mill(() => {
    write_file("plant.json", simple_plant(777.253, 222.747))
    write_file("state/mill.json", lean_state)
    expect output_for([
      events.order("b1", "grower", 500),
      events.inventory("soy"),
      events.start("b1"),
      events.start("b1"),
      events.order("b2", "grower", 250),
      events.start("b2"),
      events.inventory("soy"),
    ])
      == [
        printed.approved(simple_grower(777.253, 222.747)),
        printed.accepted(1),
        printed.inventory(2, "soy", 5000, planned: 111.374, lots: [("a", 5000)]),
        simple_ticket(3, "b1", 388.626, 111.374),
        simple_ticket(4, "b1", 388.626, 111.374),
        printed.accepted(5),
        simple_ticket(6, "b2", 194.313, 55.687),
        printed.inventory(7, "soy", 4832.939, planned: 0, lots: [("a", 4832.939)]),
      ]
  })
}

test "a gram that moves to a mix is in its `make`, its draws and what's planned" {
  plant_text = [
    `{"nutrients":["protein"],"bins":{"corn":{},"soy":{},"peas":{}},"recipes":{`,
    `"premix":{"batch_kg":100,"ingredients":{"soy":{"kg":50},"peas":{"kg":50}}},`,
    `"grower":{"batch_kg":1000,"limits":{"protein":{"min":17}},`,
    `  "ingredients":{"corn":{"kg":777.253},"premix":{"kg":222.747}}}}}`,
  ].join("\n")
  state = state_with([
    ("corn", 10_000, `{"protein":8.97}`),
    ("soy", 5000, `{"protein":48}`),
    ("peas", 5000, `{"protein":42.04}`),
  ])
  premix = printed.release("premix", [("soy", 50), ("peas", 50)])
  feed = printed.release("grower", [("corn", 388.626), ("premix", 111.374)])
  draws = [printed.draw("corn", 388.626), printed.draw("peas", 55.687), printed.draw("soy", 55.687)]
  at_the_mill(() => {
    write_file("plant.json", plant_text)
    write_file("state/mill.json", state)
    expect output_for([
      events.order("b1", "grower", 500),
      events.inventory("soy"),
      events.start("b1"),
      events.inventory("soy"),
    ])
      == [
        printed.approved(premix),
        printed.approved(printed.release("grower", [("corn", 777.253), ("premix", 222.747)])),
        printed.accepted(1),
        printed.inventory(2, "soy", 5000, planned: 55.687, lots: [("a", 5000)]),
        printed.ticket(3, "b1", feed, [(premix, 111.374)], draws),
        printed.inventory(4, "soy", 4944.313, planned: 0, lots: [("a", 4944.313)]),
      ]
  })
}

test "the first move that works is used, by the giver's name and then the taker's" {
  plant_text = [
    `{"nutrients":["protein"],"bins":{"wheat":{},"soy":{},"fish":{},"corn":{},"barley":{}},`,
    `"recipes":{"feed":{"batch_kg":1000,"limits":{"protein":{"min":20.800002}},"ingredients":{`,
    `  "wheat":{"kg":299.999},"soy":{"kg":200.001},"fish":{"kg":100},"corn":{"kg":200.001},`,
    `  "barley":{"kg":199.999}}}}}`,
  ].join("\n")
  state = state_with([
    ("wheat", 5000, `{"protein":10}`),
    ("soy", 5000, `{"protein":40}`),
    ("fish", 5000, `{"protein":60}`),
    ("corn", 5000, `{"protein":8}`),
    ("barley", 5000, `{"protein":11}`),
  ])
  written: List<(Str, Kg)> = [
    ("wheat", 299.999),
    ("soy", 200.001),
    ("fish", 100),
    ("corn", 200.001),
    ("barley", 199.999),
  ]
  moved: List<(Str, Kg)> = [
    ("wheat", 75),
    ("soy", 50.001),
    ("fish", 25),
    ("corn", 50),
    ("barley", 49.999),
  ]
  draws = moved.sorted().map(((bin, kg)) => printed.draw(bin, kg))
  at_the_mill(() => {
    write_file("plant.json", plant_text)
    write_file("state/mill.json", state)
    expect output_for([events.order("b1", "feed", 250), events.start("b1")]) == [
      printed.approved(printed.release("feed", written)),
      printed.accepted(1),
      printed.ticket(2, "b1", printed.release("feed", moved), [], draws),
    ]
  })
}

test "an order that no move mends is refused, and planned, with its usual weights" {
  at_the_mill(() => {
    write_file("plant.json", simple_plant(777.253, 222.747, protein: `{"min":17,"max":17.00004}`))
    write_file("state/mill.json", lean_state)
    expect output_for([
      events.order("b1", "grower", 500),
      events.start("b1"),
      events.inventory("soy"),
      events.schedule("b1", "grower"),
      events.start("b1"),
    ])
      == [
        printed.approved(simple_grower(777.253, 222.747)),
        printed.accepted(1),
        rounding_refusal(2, "protein is 16.999993%, below the minimum of 17%"),
        printed.inventory(3, "soy", 5000, planned: 111.373, lots: [("a", 5000)]),
        printed.accepted(4),
        simple_ticket(5, "b1", 777.253, 222.747),
      ]
  })
}

test "a batch that would draw no selenium, or too much, stays planned" {
  plant_text = [
    `{"nutrients":["selenium"],"bins":{"corn":{},"carrier":{},"selenite":{}},"recipes":{`,
    `"premix":{"batch_kg":100,"limits":{"selenium":{"min":0.005}},`,
    `  "ingredients":{"carrier":{"kg":99.988},"selenite":{"kg":0.012}}},`,
    `"feed":{"batch_kg":1000,"limits":{"selenium":{"min":0.00002,"max":0.00003}},`,
    `  "ingredients":{"corn":{"kg":995},"premix":{"kg":5}}}}}`,
  ].join("\n")
  state = state_with([
    ("corn", 10_000, `{"selenium":0}`),
    ("carrier", 100, `{"selenium":0}`),
    ("selenite", 1, `{"selenium":45}`),
  ])
  premix = printed.release("premix", [("carrier", 99.988), ("selenite", 0.012)])
  at_the_mill(() => {
    write_file("plant.json", plant_text)
    write_file("state/mill.json", state)
    expect output_for([
      events.order("b1", "feed", 500),
      events.start("b1"),
      events.order("b2", "feed", 900),
      events.start("b2"),
      events.schedule("b3", "feed"),
      events.start("b3"),
      events.inventory("selenite"),
      events.order("b4", "feed", 2000),
      events.start("b4"),
    ])
      == [
        printed.approved(premix),
        printed.approved(printed.release("feed", [("corn", 995), ("premix", 5)])),
        printed.accepted(1),
        rounding_refusal(2, "selenium is 0%, below the minimum of 0.00002%"),
        printed.accepted(3),
        rounding_refusal(4, "selenium is 0.00005%, above the maximum of 0.00003%"),
        printed.accepted(5),
        rounding_refusal(6, "selenium is 0.000045%, above the maximum of 0.00003%"),
        printed.inventory(7, "selenite", 1, planned: 0.002, lots: [("a", 1)]),
        printed.accepted(8),
        printed.ticket(
          9,
          "b4",
          printed.release("feed", [("corn", 1990), ("premix", 10)]),
          [(premix, 10)],
          [
            printed.draw("carrier", 9.999),
            printed.draw("corn", 1990),
            printed.draw("selenite", 0.001),
          ],
        ),
      ]
  })
}

test "draws may miss a limit by a hundredth of it and no more, and are judged before shortages" {
  plant_text = [
    `{"nutrients":["protein"],"bins":{"bran":{},"peas":{}},"recipes":{`,
    `"base":{"batch_kg":100,"limits":{},"ingredients":{"peas":{"kg":50},"bran":{"kg":50}}},`,
    `"feed":{"batch_kg":100,"limits":{"protein":{"min":20}},"ingredients":{"base":{"kg":100}}}}}`,
  ].join("\n")
  base = printed.release("base", [("peas", 50), ("bran", 50)])
  at_the_mill(() => {
    write_file("plant.json", plant_text)
    write_file("state/mill.json", state_with([
      ("bran", 0.02, `{"protein":15}`),
      ("peas", 10, `{"protein":25}`),
    ]))
    expect output_for([
      events.order("b1", "feed", 0.025),
      events.start("b1"),
      events.order("b2", "feed", 0.023),
      events.start("b2"),
      events.order("b2", "feed", 0.027),
      events.start("b2"),
    ])
      == [
        printed.approved(base),
        printed.approved(printed.release("feed", [("base", 100)])),
        printed.accepted(1),
        printed.ticket(
          2,
          "b1",
          printed.release("feed", [("base", 0.025)]),
          [(base, 0.025)],
          [printed.draw("bran", 0.013), printed.draw("peas", 0.012)],
        ),
        printed.accepted(3),
        rounding_refusal(4, "protein is 19.782608%, below the minimum of 20%"),
        printed.accepted(5),
        printed.refused(6, ["the bin bran has 0.007 kg, and the batch needs 0.014 kg"]),
      ]
  })
}

test "draws that miss two limits get a reason for each, in the plant's order of nutrients" {
  plant_text = [
    `{"nutrients":["protein","fiber"],"bins":{"bran":{},"peas":{}},"recipes":{`,
    `"base":{"batch_kg":100,"ingredients":{"peas":{"kg":50},"bran":{"kg":50}}},`,
    `"feed":{"batch_kg":100,"limits":{"fiber":{"max":10},"protein":{"min":20}},`,
    `  "ingredients":{"base":{"kg":100}}}}}`,
  ].join("\n")
  state = state_with([
    ("bran", 10, `{"protein":15,"fiber":12.5}`),
    ("peas", 10, `{"protein":25,"fiber":7.5}`),
  ])
  base = printed.release("base", [("peas", 50), ("bran", 50)])
  draws = [printed.draw("bran", 0.013), printed.draw("peas", 0.012)]
  at_the_mill(() => {
    write_file("plant.json", plant_text)
    write_file("state/mill.json", state)
    expect output_for([
      events.order("b1", "feed", 0.023),
      events.start("b1"),
      events.order("b1", "feed", 0.025),
      events.start("b1"),
    ])
      == [
        printed.approved(base),
        printed.approved(printed.release("feed", [("base", 100)])),
        printed.accepted(1),
        printed.refused(2, [
          "protein is 19.782608%, below the minimum of 20%",
          "fiber is 10.108696%, above the maximum of 10%",
          "this comes from rounding to the gram",
        ]),
        printed.accepted(3),
        printed.ticket(4, "b1", printed.release("feed", [("base", 0.025)]), [(base, 0.025)], draws),
      ]
  })
}
