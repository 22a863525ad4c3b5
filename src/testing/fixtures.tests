// The example plant and a few plain values, for the other tests to share.
import json
import random { Rng }
import ../batches { Batches }
import ../bin { Analysis }
import ../blend { Kg, Level, Percent, Portion, Profile }
import ../book { Book }
import ../mill { Mill }
import ../plant { Plant }

pub const plant_file: [u8] = embed "../../example/plant.json"

// The positions of its bins.
pub const corn = 0
pub const soy = 1
pub const limestone = 3

// The positions of its recipes.
pub const minerals = 0
pub const concentrate = 1
pub const grower = 2
pub const finisher = 3

// A protein and a moisture for each bin, with which every recipe passes as it's written.
pub const usual_figures: List<(Text, Percent, Percent)> = [
  ("corn", 9, 13),
  ("soy", 48, 11),
  ("canola", 36, 10),
  ("limestone", 0, 1),
  ("salt", 0, 1),
]

// Why the grower is held when the corn has 7% protein.
pub const too_low = "protein is 16.78%, below the minimum of 17%"

pub fn example_plant() -> Plant { plant.parse(plant_file) }

pub fn analysis(revision: Int, protein: Percent, moisture: Percent) -> Analysis {
  Analysis { revision, percent: Map.of_pairs([("protein", protein), ("moisture", moisture)]) }
}

pub fn as_sent(percent: Map<Text, Percent>) -> Map<Text, json.RawJson> {
  Map.of(percent.entry_list(), figure => (figure.key, json.encode_raw(figure.value)))
}

// Each bin has ten tonnes of lot "a". An edited plant needs the example's bins, in the same order.
pub fn stocked_book(plant_text: [u8] = plant_file) -> Book {
  var book = Book(plant.parse(plant_text))
  for bin, (_, protein, moisture) in usual_figures {
    book.set_stock(bin, "a", 10_000)
    book.accept(bin, "a", analysis(1, protein, moisture))
  }

  book
}

pub fn stocked_mill() -> Mill { Mill { book: stocked_book(), batches: Batches() } }

// These two are for a plant with one nutrient.
pub fn exactly(percent: Percent) -> Profile { [Level { low: percent, high: percent }] }
pub fn portion(kg: Kg, percent: Percent) -> Portion { Portion { kg, profile: exactly(percent) } }

pub fn hour(count: Int) -> Moment { Moment.epoch() + 1h * count }

pub fn pick<T: Copy>(edit rng: Rng, items: [T]) -> T { rng.choice(items) else panic("it's empty") }
