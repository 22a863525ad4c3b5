// Keeps the mill's state between runs. It's all saved by name, so the plant may be edited
// meanwhile, and no verdict is saved, so every recipe is judged afresh.
import error
import io
import json { Json }
import system
import ./batches { Batches, Plan }
import ./bin { Lot }
import ./blend { Kg }
import ./book { Book }
import ./mill { Mill }
import ./plant { Plant }
import ./recipe { Recipe }
import ./tickets { Ticket }

data Saved {
  bins: Map<Text, Map<Text, Lot>>,
  recipes: Map<Text, SavedWeights>,
  planned: Map<Text, Plan>,
  mixing: Map<Text, Ticket>,
}

// `written` is what the nutritionist had at the time. Rewriting a recipe drops a solver's weights.
data SavedWeights { written: Map<Text, Kg>, current: Map<Text, Kg> }
  where written.all((name, _) => current.has(name)), "an ingredient has no weight"

Saved is Json { is_saved = true }

spec fn Saved.is_stock_in(self, book: Book) -> Bool {
  every name, lots in @bins {
    every _, lot in lots {
      lot.kg == 0 or any bin in book.bins { bin.setup.name == name and identical(bin.lots, lots) }
    }
  }
}

// The bins that hold stock and aren't in the plant. To start without them would erase their lots.
pub data StrandedStock { bins: List<Text> }

pub StrandedStock is Shown {
  fn text(self) -> LogLine {
    names = system.unquoted_line(@bins.join(", "))  // As plain text, a long list would be cut off.
    var line: LogLine = "the saved state has stock in bins that the plant no longer has: {names}."
    line.add(" Each must first be emptied by `stock` events under the old plant.")
    line
  }
}

pub type Store {
  folder: Path,
  file: Path,
  locked: io.Folder,
  _lock: io.Lock,
  contents: List<u8>? = none,  // What this worker last read from the file, or wrote to it.
}

pub fn Store.open(folder: Path) -> Store {
  io.make_folders(folder)
  locked = io.Folder.open_to_edit(folder)
  lock = locked.lock(0s) catch io.Error { reason: :busy, .. } {
    fail error.other("another worker is using {folder.display()}")
  }

  Store { folder, file: "{folder}/mill.json", locked: take locked, _lock: take lock }
}

pub fn Store.load(edit self, plant: Plant) -> Mill {
  // Whatever the plant is, none of the stock in the file is lost.
  claim every io.read(_, _) returned found {
    if succeeds and json.decode_saved<Saved>(found) returns state { state.is_stock_in(result.book) }
  }

  contents = io.read(@file) catch io.Error { reason: :missing, .. } {
    return Mill { book: Book(plant), batches: Batches() }
  }

  saved = json.decode_saved<Saved>(contents) catch e {
    fail error.other("{@file.display()} is damaged: {e}")
  }

  @contents = contents
  saved.restore(plant)
}

// Fails if the folder or the file has been replaced, since another worker may have saved there.
pub fn Store.save(edit self, mill: Mill) {
  claim if succeeds { io.update returned _ }

  contents = json.encode(Saved(mill)).into_bytes()
  @check_folder()
  io.update(@file, found => {
    if found is some(bytes) and bytes != @contents { fail replaced(@file) }
    contents
  })

  @contents = contents

  // If the folder was replaced meanwhile, this may have gone to the old one, which nobody will
  // read.
  @check_folder()
}

// A lock stays with its folder, so it keeps nobody out of a new one at the same path.
fn Store.check_folder(self) {
  is_locked = io.stat(@folder) is some(found) and @locked.stat()?.is_same_file(found) == true
  if not is_locked { fail replaced(@folder) }
}

fn replaced(path: Path) -> error.Error {
  error.other("{path.display()} was replaced while this worker was running")
}

fn Saved.new(mill: Mill) -> Saved {
  claim identical(result.planned, mill.batches.planned)
    and identical(result.mixing, mill.batches.mixing)
  claim every bin in mill.book.bins {
    result.bins.get(bin.setup.name) is some(lots) and identical(lots, bin.lots)
  }

  recipes = Map.of(mill.book.formulas, formula => {
    (
      formula.recipe.name,
      SavedWeights { written: written_weights(formula.recipe), current: formula.weights_by_name() },
    )
  })

  bins = Map.of(mill.book.bins, bin => (bin.setup.name, bin.lots))
  Saved { bins, recipes, planned: mill.batches.planned, mixing: mill.batches.mixing }
}

fn Saved.stranded_bins(self, plant: Plant) -> List<Text> {
  claim every name: Text {
    result.has(name)
      == (@bins.get(name) is some(lots)
        and (any _, lot in lots { lot.kg > 0 })
        and every bin in plant.bins { bin.name != name })
  }

  remaining = Set.of(plant.bins.map(bin => bin.name))
  var stranded = List<Text>()
  for name, lots in @bins {
    if not remaining.has(name) and lots.any((_, lot) => lot.kg > 0) { stranded.push(name) }
  }

  stranded
}

fn Saved.restore(self, plant: Plant) -> Mill {
  claim succeeds == @stranded_bins(plant).is_empty()
  claim if fails StrandedStock(refusal) { refusal.bins == @stranded_bins(plant) }
  claim if succeeds {
    result.book.plant == plant
      and identical(result.batches.planned, @planned)
      and identical(result.batches.mixing, @mixing)
      and @is_stock_in(result.book)
      and every bin in result.book.bins {
        if @bins.get(bin.setup.name) is some(lots) { identical(bin.lots, lots) }
      }
  }

  stranded = @stranded_bins(plant)
  if not stranded.is_empty() { fail StrandedStock { bins: stranded } }

  var weights = Map<Text, Map<Text, Kg>>()
  for recipe in plant.recipes {
    if @recipes.get(recipe.name) is some(kept) and kept.written == written_weights(recipe) {
      weights[recipe.name] = kept.current
    }
  }

  Mill { book: Book(plant, @bins, weights), batches: Batches(@planned, @mixing) }
}

// However the plant has been edited, its limits apply, and no batch or remaining bin's lot changes.
pub proof fn restart_keeps_batches_and_lots(mill: Mill, plant: Plant) {
  claim if Saved(mill) returns saved and saved.restore(plant) returns restored {
    restored.book.plant == plant
      and identical(restored.batches, mill.batches)
      and every before in mill.book.bins {
        every now in restored.book.bins {
          now.setup.name != before.setup.name or identical(now.lots, before.lots)
        }
      }
  }
}

// Whatever plant the worker starts with, all the stock is still there when it next saves.
pub proof fn restart_keeps_stock(mill: Mill, plant: Plant) {
  claim if Saved(mill) returns saved
      and saved.restore(plant) returns restored
      and Saved(restored) returns next {
    every bin in mill.book.bins {
      every _, lot in bin.lots {
        lot.kg == 0 or (next.bins.get(bin.setup.name) is some(lots) and identical(lots, bin.lots))
      }
    }
  }
}

fn written_weights(recipe: Recipe) -> Map<Text, Kg> {
  Map.of(recipe.ingredients, ingredient => (ingredient.name, ingredient.kg))
}
