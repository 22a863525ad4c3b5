// The lines that the worker should print. They're written without the program's own types, so that
// a change to the format fails a test.
import json
import ../blend { Kg }

// A recipe's weights, in an approval or on a ticket.
pub data Release { recipe: Text, weights: List<(Text, Kg)> }

pub fn release(recipe: Str, weights: [(Str, Kg)]) -> Release {
  Release { recipe, weights: weights.map(((name, kg)) => (copy name, kg)) }
}

pub fn Release.as_json(self) -> Text { @add_to(json.object()).finish() }

fn Release.add_to(self, take object: json.Writer) -> json.Writer {
  object.text("recipe", @recipe)
    .put("batch_kg", @weights.sum(weight => weight.1))
    .raw_list("weights", @weights.map(((name, kg)) => weight_of("ingredient", name, kg)))
}

// An object such as {"lot":"a","kg":1.000}.
fn weight_of(label: Str, name: Str, kg: Kg) -> Text {
  json.object().text(label, name).put("kg", kg).finish()
}

fn lot_weights(lots: [(Str, Kg)]) -> List<Text> {
  lots.map(((lot, kg)) => weight_of("lot", lot, kg))
}

fn message(kind: Str) -> json.Writer { json.object().text("type", kind) }

pub fn approved(release: Release) -> Text { release.add_to(message("approved")).finish() }

pub fn held(recipe: Str, reasons: [Text], solver: Str = "cannot_help") -> Text {
  message("held").text("recipe", recipe).texts("reasons", reasons).text("solver", solver).finish()
}

fn reply(kind: Str, line: Int) -> json.Writer { message(kind).put("line", line) }

pub fn accepted(line: Int) -> Text { reply("accepted", line).finish() }

pub fn all_accepted(first: Int, last: Int) -> List<Text> {
  List.filled_by(last - first + 1, at => accepted(first + at))
}

pub fn refused(line: Int, reasons: [Text]) -> Text {
  reply("refused", line).texts("reasons", reasons).finish()
}

pub fn inventory(line: Int, bin: Str, kg: Kg, planned: Kg, lots: [(Str, Kg)]) -> Text {
  totals = reply("inventory", line).text("bin", bin).put("kg", kg).put("planned_kg", planned)
  totals.raw_list("lots", lot_weights(lots)).finish()
}

// Each mix comes with how much of it to make.
pub fn ticket(line: Int, batch: Str, feed: Release, mixes: [(Release, Kg)], draws: [Text]) -> Text {
  reply("mixing", line)
    .text("batch", batch)
    .raw("feed", feed.as_json())
    .raw_list("mixes", mixes.map(((mix, _)) => mix.as_json()))
    .raw_list("make", mixes.map(((mix, kg)) => weight_of("recipe", mix.recipe, kg)))
    .raw_list("draws", draws)
    .finish()
}

// One of a ticket's draws, which all comes from lot "a".
pub fn draw(bin: Str, kg: Kg) -> Text { shared_draw(bin, kg, [("a", kg)]) }

pub fn shared_draw(bin: Str, kg: Kg, lots: [(Str, Kg)]) -> Text {
  json.object().text("bin", bin).put("kg", kg).raw_list("lots", lot_weights(lots)).finish()
}
