// The example plant, for the other tests to share.
import json
import ./bin { Analysis }
import ./blend { Percent }
import ./book { Book }
import ./plant { Plant }

pub const plant_file: [u8] = embed "../example/plant.json"

// The positions of its recipes.
pub const minerals = 0
pub const concentrate = 1
pub const grower = 2
pub const finisher = 3

// A protein and a moisture for each bin, with which every recipe passes as it's written.
pub const usual_figures: List<(Text, Percent, Percent)> = [
  ("corn", 9, 13),
  ("soy", 48, 11),
  ("canola", 36, 10),
  ("limestone", 0, 1),
  ("salt", 0, 1),
]

pub fn example_plant() -> Plant { plant.parse(plant_file) }

pub fn analysis(revision: Int, protein: Percent, moisture: Percent) -> Analysis {
  Analysis { revision, percent: Map.of_pairs([("protein", protein), ("moisture", moisture)]) }
}

pub fn as_sent(percent: Map<Text, Percent>) -> Map<Text, json.RawJson> {
  Map.of(percent.entry_list(), figure => (figure.key, json.encode_raw(figure.value)))
}

// Each bin has ten tonnes of lot "a".
pub fn stocked_book() -> Book {
  var book = Book(example_plant())
  for bin, (_, protein, moisture) in usual_figures {
    book.set_stock(bin, "a", 10_000)
    book.accept(bin, "a", analysis(1, protein, moisture))
  }

  book
}
