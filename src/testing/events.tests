// The lines that the mill and the laboratory send. They're written without the program's own types,
// so that a change to the format fails a test.
import json
import ../blend { Kg, Percent }

const usual_time = "2027-01-08T08:00:00Z"

fn event(kind: Str) -> json.Writer { json.object().text("type", kind) }

fn number(digits: Str) -> Text { digits.without_trailing_zeros() }

pub fn stock(bin: Str, lot: Str, kg: Kg) -> Text { raw_stock(bin, lot, number(kg.text())) }

// `kg` may be any JSON value.
pub fn raw_stock(bin: Str, lot: Str, kg: Str) -> Text {
  event("stock").text("bin", bin).text("lot", lot).raw("kg", kg).finish()
}

// `percent` is a JSON object, with any nutrients and any values.
pub fn analysis(bin: Str, lot: Str, percent: Str, revision: Int = 1) -> Text {
  named = event("analysis").text("bin", bin).text("lot", lot)
  named.put("revision", revision).raw("percent", percent).finish()
}

// An analysis for a plant whose only nutrient is protein.
pub fn protein(bin: Str, lot: Str, percent: Percent, revision: Int = 1) -> Text {
  analysis(bin, lot, json.object().raw("protein", number(percent.text())).finish(), revision)
}

// A lot's stock, and then its protein.
pub fn delivery(bin: Str, lot: Str, kg: Kg, percent: Percent) -> List<Text> {
  [stock(bin, lot, kg), protein(bin, lot, percent)]
}

// An analysis of lot "a", with both of the example plant's nutrients.
pub fn retest(bin: Str, revision: Int, protein: Percent, moisture: Percent = 13) -> Text {
  percent = json.object().raw("protein", number(protein.text()))
  analysis(bin, "a", percent.raw("moisture", number(moisture.text())).finish(), revision)
}

fn booking(batch: Str, recipe: Str, at: Str) -> json.Writer {
  event("schedule").text("batch", batch).text("recipe", recipe).text("at", at)
}

pub fn schedule(batch: Str, recipe: Str, at: Str = usual_time) -> Text {
  booking(batch, recipe, at).finish()
}

// Schedules a batch with a weight of its own.
pub fn order(batch: Str, recipe: Str, kg: Kg) -> Text {
  raw_order(batch, recipe, number(kg.text()))
}

// `kg` may be any JSON value.
pub fn raw_order(batch: Str, recipe: Str, kg: Str) -> Text {
  booking(batch, recipe, usual_time).raw("kg", kg).finish()
}

pub fn cancel(batch: Str) -> Text { event("cancel").text("batch", batch).finish() }
pub fn start(batch: Str) -> Text { event("start").text("batch", batch).finish() }
pub fn finish(batch: Str) -> Text { event("finish").text("batch", batch).finish() }
pub fn reset(recipe: Str) -> Text { event("reset").text("recipe", recipe).finish() }
pub fn inventory(bin: Str) -> Text { event("inventory").text("bin", bin).finish() }
