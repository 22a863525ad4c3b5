// What a batch takes from the bins, shortages and inventories.
import server/scenarios { run_command, write_file }
import ../blend { Kg }
import ../main { arguments, at_the_mill, morning, output_for, tickets }
import ../testing/events
import ../testing/plants { simple_grower, simple_plant, simple_ticket }
import ../testing/printed { Release }

with scenarios

test "a batch draws once through nested mixes, even after a restart, until its name is reused" {
  plant_text = [
    `{"nutrients":["protein"],"bins":{"soy":{},"salt":{},"corn":{}},"recipes":{`,
    `"premix":{"batch_kg":100,"ingredients":{"soy":{"kg":80},"salt":{"kg":20}}},`,
    `"base":{"batch_kg":500,"limits":{"protein":{"min":40}},`,
    `  "ingredients":{"soy":{"kg":450},"premix":{"kg":50}}},`,
    `"grower":{"batch_kg":1000,"limits":{"protein":{"min":17}},`,
    `  "ingredients":{"corn":{"kg":690},"base":{"kg":300},"premix":{"kg":10}}}}}`,
  ].join("\n")
  premix = printed.release("premix", [("soy", 80), ("salt", 20)])
  base = printed.release("base", [("soy", 450), ("premix", 50)])
  grower = printed.release("grower", [("corn", 690), ("base", 300), ("premix", 10)])
  approvals = [premix, base, grower].map(release => printed.approved(release))
  mixes: List<(Release, Kg)> = [(premix, 40), (base, 300)]
  rest: List<Text> = [printed.draw("salt", 8), printed.draw("soy", 302)]
  draws = [printed.shared_draw("corn", 690, [("a", 172.5), ("b", 517.5)])] + rest
  at_the_mill(() => {
    write_file("plant.json", plant_text)
    deliveries = events.delivery("corn", "b", 30_000, 8)
      + events.delivery("corn", "a", 10_000, 9)
      + events.delivery("soy", "a", 5000, 48)
      + events.delivery("salt", "a", 100, 0)
    expect output_for(
      deliveries + [
        events.schedule("b1", "grower"),
        events.schedule("b2", "grower"),
        events.inventory("soy"),
        events.start("b1"),
        events.start("b1"),
        events.inventory("corn"),
      ]
    )
      == [
        printed.held("premix", ["the bin soy is empty", "the bin salt is empty"]),
        printed.held("base", ["the bin soy is empty", "the mix premix is held"]),
        printed.held("grower", [
          "the bin corn is empty",
          "the mix base is held",
          "the mix premix is held",
        ]),
      ]
        + printed.all_accepted(1, 10)
        + [
          printed.inventory(11, "soy", 5000, planned: 604, lots: [("a", 5000)]),
          printed.ticket(12, "b1", grower, mixes, draws),
          printed.ticket(13, "b1", grower, mixes, draws),
          printed.inventory(14, "corn", 39_310, planned: 690, lots: [
            ("a", 9827.5),
            ("b", 29_482.5),
          ]),
        ]
        + approvals

    expect output_for([
      events.start("b1"),
      events.finish("b1"),
      events.cancel("b2"),
      events.inventory("soy"),
      events.stock("corn", "a", 0),
      events.stock("corn", "b", 29_000),
      events.schedule("b1", "grower"),
      events.start("b1"),
      events.inventory("corn"),
      events.inventory("salt"),
    ])
      == approvals + [
        printed.ticket(1, "b1", grower, mixes, draws),
        printed.accepted(2),
        printed.accepted(3),
        printed.inventory(4, "soy", 4698, planned: 0, lots: [("a", 4698)]),
        printed.accepted(5),
        printed.accepted(6),
        printed.accepted(7),
        printed.ticket(
          8,
          "b1",
          grower,
          mixes,
          [printed.shared_draw("corn", 690, [("b", 690)])] + rest,
        ),
        printed.inventory(9, "corn", 28_310, planned: 0, lots: [("b", 28_310)]),
        printed.inventory(10, "salt", 84, planned: 0, lots: [("a", 84)]),
      ]
  })
}

test "a start that's short takes nothing and stays planned, and exactly enough is enough" {
  plant_text = [
    `{"nutrients":["protein"],"bins":{"soy":{},"corn":{}},"recipes":{`,
    `"grower":{"batch_kg":1000,"limits":{"protein":{"min":17}},`,
    `  "ingredients":{"soy":{"kg":300},"corn":{"kg":700}}}}}`,
  ].join("\n")
  grower = printed.release("grower", [("soy", 300), ("corn", 700)])
  short_of_corn = "the bin corn has 699.5 kg, and the batch needs 700 kg"
  at_the_mill(() => {
    write_file("plant.json", plant_text)
    expect output_for(
      events.delivery("corn", "a", 699.5, 9) + events.delivery("soy", "a", 299.999, 48) + [
        events.schedule("b1", "grower"),
        events.start("b1"),
        events.stock("soy", "a", 400),
        events.start("b1"),
        events.inventory("soy"),
        events.inventory("corn"),
      ]
    )
      == [printed.held("grower", ["the bin soy is empty", "the bin corn is empty"])]
        + printed.all_accepted(1, 5)
        + [
          printed.refused(6, [
            short_of_corn,
            "the bin soy has 299.999 kg, and the batch needs 300 kg",
          ]),
          printed.accepted(7),
          printed.refused(8, [short_of_corn]),
          printed.inventory(9, "soy", 400, planned: 300, lots: [("a", 400)]),
          printed.inventory(10, "corn", 699.5, planned: 700, lots: [("a", 699.5)]),
          printed.approved(grower),
        ]

    draws = [printed.shared_draw("corn", 700, [("a", 699.5), ("b", 0.5)]), printed.draw("soy", 300)]
    expect output_for(
      events.delivery("corn", "b", 0.5, 8) + [
        events.schedule("b2", "grower"),
        events.start("b1"),
        events.start("b2"),
        events.inventory("corn"),
        events.stock("soy", "new", 50),
        events.inventory("soy"),
        events.inventory("grower"),
        events.stock("soy", "new", 0),
        events.stock("corn", "a", 1000),
        events.start("b2"),
      ]
    )
      == [printed.approved(grower)] + printed.all_accepted(1, 3) + [
        printed.ticket(4, "b1", grower, [], draws),
        printed.refused(5, ["the bin corn is empty"]),
        printed.inventory(6, "corn", 0, planned: 0, lots: []),
        printed.accepted(7),
        printed.inventory(8, "soy", 150, planned: 0, lots: [("a", 100), ("new", 50)]),
        printed.refused(9, ["no bin is named grower"]),
        printed.accepted(10),
        printed.accepted(11),
        printed.refused(12, ["the bin soy has 100 kg, and the batch needs 300 kg"]),
      ]

    expect Exec.calls.is_empty()
  })
}

test "spare grams go by remainder and then by name, among a mix's ingredients and a bin's lots" {
  plant_text = [
    `{"nutrients":["protein"],"bins":{"wheat":{},"corn":{},"soy":{},"oats":{}},"recipes":{`,
    `"base":{"batch_kg":300,"ingredients":{"wheat":{"kg":100},"soy":{"kg":100},"oats":{"kg":100}}},`,
    `"layer":{"batch_kg":1000,"ingredients":{"corn":{"kg":800},"base":{"kg":200}}}}}`,
  ].join("\n")
  base = printed.release("base", [("wheat", 100), ("soy", 100), ("oats", 100)])
  feed = printed.release("layer", [("corn", 800), ("base", 200)])
  deliveries = [
    events.delivery("corn", "a9", 1000, 9),
    events.delivery("corn", "a10", 1000, 9),
    events.delivery("corn", "B", 1000, 9),
    events.delivery("soy", "a", 2000, 48),
    events.delivery("soy", "b", 1000, 48),
    events.delivery("soy", "c", 4000, 48),
    events.delivery("oats", "a", 0.001, 11),
    events.delivery("oats", "b", 500, 11),
    events.delivery("wheat", "a", 500, 12),
  ].flat_map(lines => copy lines)
  at_the_mill(() => {
    write_file("plant.json", plant_text)
    expect output_for(
      deliveries + [events.schedule("b1", "layer"), events.start("b1"), events.inventory("oats")]
    )
      == [
        printed.held("base", [
          "the bin wheat is empty",
          "the bin soy is empty",
          "the bin oats is empty",
        ]),
        printed.held("layer", ["the bin corn is empty", "the mix base is held"]),
      ]
        + printed.all_accepted(1, 19)
        + [
          printed.ticket(
            20,
            "b1",
            feed,
            [(base, 200)],
            [
              printed.shared_draw("corn", 800, [("B", 266.667), ("a10", 266.667), ("a9", 266.666)]),
              printed.shared_draw("oats", 66.667, [("b", 66.667)]),
              printed.shared_draw("soy", 66.667, [("a", 19.048), ("b", 9.524), ("c", 38.095)]),
              printed.draw("wheat", 66.666),
            ],
          ),
          printed.inventory(21, "oats", 433.334, planned: 0, lots: [("a", 0.001), ("b", 433.333)]),
          printed.approved(base),
          printed.approved(feed),
        ]
  })
}

test "grain that a batch has used no longer counts in the average" {
  poor = "protein is 16.48%, below the minimum of 17%"
  at_the_mill(() => {
    write_file("plant.json", simple_plant())
    expect output_for(
      events.delivery("corn", "a", 1000, 11)
        + events.delivery("soy", "a", 5000, 48)
        + [events.schedule("b1", "grower"), events.schedule("b2", "grower"), events.start("b1")]
        + events.delivery("corn", "b", 800, 8)
        + [events.start("b2"), events.inventory("corn")]
    )
      == [printed.held("grower", ["the bin corn is empty", "the bin soy is empty"])]
        + printed.all_accepted(1, 6)
        + [
          simple_ticket(7, "b1"),
          printed.accepted(8),
          printed.accepted(9),
          printed.refused(10, [poor]),
          printed.inventory(11, "corn", 1000, planned: 0, lots: [("a", 200), ("b", 800)]),
          printed.held("grower", [poor]),
        ]
  })
}

test "the largest batches are planned and drawn exactly, from a bin that holds more than a lot can" {
  most = Kg.units(Int.max_value())
  plant_text = `{"nutrients":[],"bins":{"corn":{}},"recipes":{"all":{`
    + `"batch_kg":9223372036854775.807,"ingredients":{"corn":{"kg":9223372036854775.807}}}}}`
  at_the_mill(() => {
    write_file("plant.json", plant_text)
    told = output_for(
      events.delivery("corn", "a", most, 9)
        + events.delivery("corn", "b", most, 9)
        + ["b1", "b2", "b3"].map(batch => events.schedule(batch, "all"))
        + [events.inventory("corn"), events.start("b1"), events.start("b2"), events.start("b3")]
    )
    halves =
      printed.shared_draw("corn", most, [("a", 4611686018427387.904), ("b", 4611686018427387.903)])
    expect told[8].contains(`"kg":18446744073709551.614,"planned_kg":27670116110564327.421,`)
    expect told[9].contains(halves) and told[11] == printed.refused(11, ["the bin corn is empty"])
  })
}

test "whatever fails, a batch's draws are taken once, from all of its bins or from none" {
  stock = [events.inventory("corn"), events.inventory("salt")]
  after_b1 = [
    printed.inventory(1, "corn", 9300, planned: 700, lots: [("a", 9300)]),
    printed.inventory(2, "salt", 494, planned: 6, lots: [("a", 494)]),
  ]
  after_b2 = [
    printed.inventory(1, "corn", 8600, planned: 0, lots: [("a", 8600)]),
    printed.inventory(2, "salt", 488, planned: 0, lots: [("a", 488)]),
  ]
  at_the_mill(() => {
    expect run_command(arguments, input: morning).exit_code == 0
    var seen = List<Text>()
    simulate(() => {
      for _ in 0..2 {
        seen.extend(tickets(run_command(arguments, input: events.start("b2")).stdout))
      }
    })

    found = output_for(stock)
    expect found.last_items(2) == after_b2 or (seen.is_empty() and found.last_items(2) == after_b1)
    expect tickets(output_for([events.start("b2")]).join("\n")) == ["b2 700.000"]
    expect output_for(stock).last_items(2) == after_b2
  })
}

test "a batch keeps its draws after its recipe and a bin that it emptied have left the plant" {
  at_the_mill(() => {
    write_file("plant.json", simple_plant())
    deliveries = events.delivery("corn", "a", 800, 11) + events.delivery("soy", "a", 500, 48)
    started = output_for(deliveries + [events.schedule("b1", "grower"), events.start("b1")])
    expect started.has(simple_ticket(6, "b1"))
    write_file("plant.json", `{"nutrients":[],"bins":{"soy":{}},"recipes":{}}`)
    expect output_for([events.start("b1"), events.inventory("soy")])
      == [simple_ticket(1, "b1"), printed.inventory(2, "soy", 300, planned: 0, lots: [("a", 300)])]
  })
}

test "a batch that was mixing before batches drew from the bins takes nothing" {
  old_state = [
    `{"bins":{"corn":{"a":{"kg":1000,"analysis":{"revision":1,"percent":{"protein":11}}}},`,
    `  "soy":{"a":{"kg":5000,"analysis":{"revision":1,"percent":{"protein":48}}}}},`,
    `"recipes":{"grower":{"written":{"corn":800,"soy":200},"current":{"corn":800,"soy":200}}},`,
    `"planned":{"b2":{"recipe":"grower","at":"2027-01-08T10:00:00.000Z"},`,
    `  "b3":{"recipe":"gone","at":"2027-01-08T11:00:00.000Z"}},`,
    `"mixing":{"b1":{"feed":` + simple_grower().as_json() + `,"mixes":[]}}}`,
  ].join("\n")
  old_ticket =
    `{"type":"mixing","line":1,"batch":"b1","feed":` + simple_grower().as_json() + `,"mixes":[]}`
  is_saved_again = each(false, true)
  at_the_mill(() => {
    write_file("plant.json", simple_plant())
    write_file("state/mill.json", old_state)
    if is_saved_again { _ = output_for([]) }
    expect output_for([
      events.start("b1"),
      events.inventory("corn"),
      events.start("b2"),
      events.finish("b1"),
      events.inventory("corn"),
    ])
      == [
        printed.approved(simple_grower()),
        old_ticket,
        printed.inventory(2, "corn", 1000, planned: 800, lots: [("a", 1000)]),
        simple_ticket(3, "b2"),
        printed.accepted(4),
        printed.inventory(5, "corn", 200, planned: 0, lots: [("a", 200)]),
      ]
  })
}
