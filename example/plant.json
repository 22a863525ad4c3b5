{
  "nutrients": ["protein", "moisture"],
  "bins": {
    "corn": {"plausible": {"protein": {"min": 4, "max": 16}}},
    "soy": {},
    "canola": {},
    "limestone": {},
    "salt": {}
  },
  "recipes": {
    "grower": {
      "batch_kg": 1000,
      "limits": {"protein": {"min": 17, "max": 20}, "moisture": {"max": 14}},
      "ingredients": {
        "corn": {"kg": 700, "min_kg": 550, "max_kg": 800},
        "concentrate": {"kg": 300, "min_kg": 200, "max_kg": 450}
      }
    },
    "finisher": {
      "batch_kg": 2000,
      "limits": {"protein": {"min": 14, "max": 17}, "moisture": {"max": 14}},
      "ingredients": {
        "corn": {"kg": 1600, "min_kg": 1400, "max_kg": 1800},
        "soy": {"kg": 350, "min_kg": 0, "max_kg": 500},
        "canola": {"kg": 0, "max_kg": 550},
        "minerals": {"kg": 50}
      }
    },
    "concentrate": {
      "batch_kg": 500,
      "limits": {"protein": {"min": 38}},
      "ingredients": {
        "soy": {"kg": 300, "min_kg": 250, "max_kg": 450},
        "canola": {"kg": 150, "min_kg": 0, "max_kg": 200},
        "minerals": {"kg": 50}
      }
    },
    "minerals": {
      "batch_kg": 100,
      "ingredients": {"limestone": {"kg": 80}, "salt": {"kg": 20}}
    }
  }
}
