// A plant with two bins and one recipe, and a saved state for any plant, for the scenes to share.
import json
import ../blend { Kg }
import ./printed { Release }

// Its recipe is the grower, which has these weights and these limits on its protein.
pub fn simple_plant(corn: Kg = 800, soy: Kg = 200, protein: Str = `{"min":17}`) -> Text {
  grower = json.object()
    .put("batch_kg", corn + soy)
    .object("limits", json.object().raw("protein", protein))
    .object(
      "ingredients",
      json.object().object("corn", weighing(corn)).object("soy", weighing(soy)),
    )

  json.object()
    .texts("nutrients", ["protein"])
    .raw("bins", `{"corn":{},"soy":{}}`)
    .object("recipes", json.object().object("grower", grower))
    .finish()
}

fn weighing(kg: Kg) -> json.Writer { json.object().put("kg", kg) }

pub fn simple_grower(corn: Kg = 800, soy: Kg = 200) -> Release {
  printed.release("grower", [("corn", corn), ("soy", soy)])
}

pub fn simple_ticket(line: Int, batch: Str, corn: Kg = 800, soy: Kg = 200) -> Text {
  draws = [printed.draw("corn", corn), printed.draw("soy", soy)]
  printed.ticket(line, batch, simple_grower(corn, soy), [], draws)
}

// A saved state in which each of these bins has a lot "a", with this weight and these figures. The
// figures, `recipes` and `planned` are JSON objects.
pub fn state_with(bins: [(Str, Kg, Str)], recipes: Str = `{}`, planned: Str = `{}`) -> Text {
  var saved = json.object()
  for (bin, kg, percent) in bins {
    lot = weighing(kg).object("analysis", json.object().put("revision", 1).raw("percent", percent))
    saved = saved.object(bin, json.object().object("a", lot))
  }

  json
    .object()
    .object("bins", saved)
    .raw("recipes", recipes)
    .raw("planned", planned)
    .object("mixing", json.object())
    .finish()
}
