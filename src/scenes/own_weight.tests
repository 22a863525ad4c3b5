// Batches that are scheduled with a weight of their own.
import server/scenarios { write_file }
import ../blend { Kg }
import ../main { at_the_mill, output_for }
import ../testing/events
import ../testing/plants { simple_plant, simple_ticket }
import ../testing/printed { Release }

with scenarios

const premix_plant = [
  `{"nutrients":["protein"],"bins":{"soy":{},"salt":{},"corn":{}},"recipes":{`,
  `"premix":{"batch_kg":100,"ingredients":{"soy":{"kg":80},"salt":{"kg":20}}},`,
  `"grower":{"batch_kg":1000,"limits":{"protein":{"min":17}},`,
  `  "ingredients":{"soy":{"kg":250},"corn":{"kg":710},"premix":{"kg":40}}}}}`,
].join("\n")

const written_premix = printed.release("premix", [("soy", 80), ("salt", 20)])

fn grower_of(soy: Kg, corn: Kg, mix: Kg) -> Release {
  printed.release("grower", [("soy", soy), ("corn", corn), ("premix", mix)])
}

const premix_approvals: List<Text> = [
  printed.approved(written_premix),
  printed.approved(grower_of(250, 710, 40)),
]

// What the first run on premix_plant prints for these events, after eight lines that fill its bins.
fn output_once_filled(lines: [Text]) -> List<Text> {
  write_file("plant.json", premix_plant)
  told = output_for(
    events.delivery("corn", "a", 10_000, 9)
      + events.delivery("corn", "b", 30_000, 8)
      + events.delivery("soy", "a", 5000, 48)
      + events.delivery("salt", "a", 100, 0)
      + lines
  )
  expect told[..10]
    == [
      printed.held("premix", ["the bin soy is empty", "the bin salt is empty"]),
      printed.held("grower", [
        "the bin soy is empty",
        "the bin corn is empty",
        "the mix premix is held",
      ]),
    ] + printed.all_accepted(1, 8)
  copy told[10..]
}

// `feed` has the soy, corn and premix, and `draws` has corn's two lots, the salt and the soy.
fn grower_ticket(line: Int, batch: Str, feed: [Kg], draws: [Kg]) -> Text {
  printed.ticket(
    line,
    batch,
    grower_of(feed[0], feed[1], feed[2]),
    [(written_premix, feed[2])],
    [
      printed.shared_draw("corn", feed[1], [("a", draws[0]), ("b", draws[1])]),
      printed.draw("salt", draws[2]),
      printed.draw("soy", draws[3]),
    ],
  )
}

fn half_ticket(line: Int) -> Text {
  grower_ticket(line, "b1", [125, 355, 20], [88.75, 266.25, 4, 141])
}

fn salt_reply(line: Int, kg: Kg, planned: Kg) -> Text {
  printed.inventory(line, "salt", kg, planned, [("a", kg)])
}

test "batches of one recipe each have their own weight, which survives a restart" {
  at_the_mill(() => {
    expect output_once_filled([
      events.order("b1", "grower", 500),
      events.schedule("b2", "grower"),
      events.order("b3", "grower", 2500),
      events.inventory("soy"),
      events.start("b1"),
      events.start("b1"),
      events.inventory("corn"),
    ])
      == printed.all_accepted(9, 11)
        + [
          printed.inventory(12, "soy", 5000, planned: 1128, lots: [("a", 5000)]),
          half_ticket(13),
          half_ticket(14),
          printed.inventory(15, "corn", 39_645, planned: 2485, lots: [
            ("a", 9911.25),
            ("b", 29_733.75),
          ]),
        ]
        + premix_approvals

    expect output_for([
      events.start("b3"),
      events.start("b2"),
      events.order("b1", "grower", 600),
      events.start("b1"),
      events.inventory("salt"),
    ])
      == premix_approvals + [
        grower_ticket(1, "b3", [625, 1775, 100], [443.75, 1331.25, 20, 705]),
        grower_ticket(2, "b2", [250, 710, 40], [177.5, 532.5, 8, 282]),
        printed.refused(3, ["the batch is already mixing"]),
        half_ticket(4),
        salt_reply(5, 68, planned: 0),
      ]
  })
}

test "a batch's spare grams go by remainder and then by name" {
  at_the_mill(() => {
    expect output_once_filled([
      events.order("tie", "grower", 100.05),
      events.order("odd", "grower", 333.333),
      events.start("tie"),
      events.start("odd"),
    ])
      == printed.all_accepted(9, 10)
        + [
          grower_ticket(11, "tie", [25.012, 71.036, 4.002], [17.759, 53.277, 0.8, 28.214]),
          grower_ticket(12, "odd", [83.333, 236.667, 13.333], [59.167, 177.5, 2.667, 93.999]),
        ]
        + premix_approvals
  })
}

test "a shortage follows the batch's own weight, which survives the refusal" {
  at_the_mill(() => {
    expect output_once_filled([
      events.order("b1", "grower", 20_000),
      events.start("b1"),
      events.inventory("salt"),
      events.stock("salt", "a", 2),
      events.order("b1", "grower", 250),
      events.start("b1"),
    ])
      == [
        printed.accepted(9),
        printed.refused(10, [
          "the bin salt has 100 kg, and the batch needs 160 kg",
          "the bin soy has 5000 kg, and the batch needs 5640 kg",
        ]),
        salt_reply(11, 100, planned: 160),
        printed.accepted(12),
        printed.accepted(13),
        grower_ticket(14, "b1", [62.5, 177.5, 10], [44.375, 133.125, 2, 70.5]),
        printed.held("premix", ["the bin salt is empty"]),
        printed.held("grower", ["the mix premix is held"]),
      ]
  })
}

test "only a valid schedule replaces a batch's weight, and an edit to the plant doesn't" {
  at_the_mill(() => {
    expect output_once_filled(
      ["500", "0", "-1", "1.0001"].map(kg => events.raw_order("b1", "grower", kg)) + [
        events.order("b1", "layer", 0),
        events.inventory("salt"),
        events.order("b2", "grower", 250),
        events.schedule("b2", "grower"),
        events.inventory("salt"),
      ]
    )
      == [
        printed.accepted(9),
        printed.refused(10, ["a batch can't weigh 0 kg"]),
        printed.refused(11, [`the line can't be read: "kg": must be at least 0`]),
        printed.refused(12, [
          `the line can't be read: "kg": must have at most 3 digits after the point`,
        ]),
        printed.refused(13, ["no recipe is named layer"]),
        salt_reply(14, 100, planned: 4),
        printed.accepted(15),
        printed.accepted(16),
        salt_reply(17, 100, planned: 12),
      ] + premix_approvals

    edited = premix_plant
      .replace(`"batch_kg":1000`, `"batch_kg":2000`)
      .replace(`"kg":250`, `"kg":600`)
      .replace(`"kg":710`, `"kg":1300`)
      .replace(`"kg":40`, `"kg":100`)
    write_file("plant.json", edited)
    expect output_for([events.inventory("salt"), events.start("b1"), events.start("b2")]) == [
      printed.approved(written_premix),
      printed.approved(grower_of(600, 1300, 100)),
      salt_reply(1, 100, planned: 25),
      grower_ticket(2, "b1", [150, 325, 25], [81.25, 243.75, 5, 170]),
      grower_ticket(3, "b2", [600, 1300, 100], [325, 975, 20, 680]),
    ]
  })
}

test "a solver's weights are scaled past their ranges, and an old plan has its recipe's weight" {
  ranged_plant = premix_plant
    .replace("250", `250,"min_kg":200,"max_kg":350`)
    .replace("710", `710,"min_kg":600,"max_kg":800`)
  old_state = [
    `{"bins":{"corn":{"a":{"kg":10000,"analysis":{"revision":1,"percent":{"protein":9}}},`,
    `    "b":{"kg":30000,"analysis":{"revision":1,"percent":{"protein":8}}}},`,
    `  "soy":{"a":{"kg":5000,"analysis":{"revision":1,"percent":{"protein":48}}}},`,
    `  "salt":{"a":{"kg":100,"analysis":{"revision":1,"percent":{"protein":0}}}}},`,
    `"recipes":{"grower":{"written":{"soy":250,"corn":710,"premix":40},`,
    `  "current":{"soy":280,"corn":680,"premix":40}}},`,
    `"planned":{"old":{"recipe":"grower","at":"2027-01-08T07:00:00Z"}},"mixing":{}}`,
  ].join("\n")
  at_the_mill(() => {
    write_file("plant.json", ranged_plant)
    write_file("state/mill.json", old_state)
    expect output_for(
      [events.order("small", "grower", 400), events.order("large", "grower", 3000)]
        + ["small", "large", "old"].map(batch => events.start(batch))
    )
      == [
        printed.approved(written_premix),
        printed.approved(grower_of(280, 680, 40)),
        printed.accepted(1),
        printed.accepted(2),
        grower_ticket(3, "small", [112, 272, 16], [68, 204, 3.2, 124.8]),
        grower_ticket(4, "large", [840, 2040, 120], [510, 1530, 24, 936]),
        grower_ticket(5, "old", [280, 680, 40], [170, 510, 8, 312]),
      ]
  })
}

test "a batch may weigh as much as a lot can, across a restart" {
  most = Kg.units(Int.max_value())
  (corn, soy) = (Kg.units(7378697629483820646), Kg.units(1844674407370955161))
  at_the_mill(() => {
    write_file("plant.json", simple_plant())
    _ = output_for(
      events.delivery("corn", "a", most, 11)
        + events.delivery("soy", "a", most, 48)
        + ["b1", "b2"].map(batch => events.order(batch, "grower", most))
    )
    told = output_for([events.inventory("corn"), events.start("b1")])
    expect told[1].contains(`"planned_kg":14757395258967641.292,`)
    expect told[2] == simple_ticket(2, "b1", corn, soy)
  })
}
