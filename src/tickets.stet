// What the mill is given when a batch starts, and which mixes go on it.
import ./bin { Draw }
import ./blend { Kg }
import ./book { Book }
import ./formula { Formula, Release }
import ./scaling { is_scaled_as }

// All that the mill needs to make a batch: its recipe, and each mix within that, innermost first.
// A ticket that was saved before batches drew from the bins has neither `make` nor `draws`.
pub data Ticket {
  feed: Release,
  mixes: List<Release>,
  make: List<MixWeight>? = none,
  draws: List<Draw>? = none,
}

pub data MixWeight { recipe: Text, kg: Kg }

// Working down the ticket, the mill only ever needs a bin or a mix that it has already made.
pub spec fn Ticket.can_be_made(self, book: Book) -> Bool {
  has_ingredients(@feed, book, @mixes)
    and every at, mix in @mixes { has_ingredients(mix, book, @mixes[..at]) }
}

spec fn has_ingredients(release: Release, book: Book, made: [Release]) -> Bool {
  every weight in release.weights {
    weight.kg == 0
      or (any bin in book.bins { bin.setup.name == weight.ingredient })
      or any mix in made { mix.recipe == weight.ingredient }
  }
}

pub spec fn is_approved_in(book: Book, release: Release) -> Bool {
  any formula in book.formulas { formula.is_approved() and formula.is_released_as(release) }
}

// Some of the mix ends up in the recipe, directly or by way of other mixes.
spec fn goes_into(formulas: [Formula], mix: Int, recipe: Int) -> Bool {
  decreases formulas.size - mix
  claim if result { mix < recipe }

  mix >= 0 and any user in mix + 1..formulas.size {
    formulas[user].draws_on(mix) and (user == recipe or goes_into(formulas, user, recipe))
  }
}

// The mixes that go into the recipe, each once and in the plant's order, starting at `from`.
pub spec fn needed_mixes(formulas: [Formula], recipe: Int, from: Int) -> [Int] {
  decreases formulas.size - from
  claim every mix in result {
    from <= mix < formulas.size and goes_into(formulas, mix, recipe)
  }

  claim every mix in from..formulas.size { result.has(mix) or not goes_into(formulas, mix, recipe) }
  claim every at, mix in result {
    every earlier in 0..at { result[earlier] < mix }
  }

  if from >= formulas.size { return [] }
  later = needed_mixes(formulas, recipe, from + 1)
  if goes_into(formulas, from, recipe) { [from] + later } else { later }
}

pub spec fn are_releases_of(releases: [Release], formulas: [Formula], recipes: [Int]) -> Bool {
  releases.size == recipes.size and every at, recipe in recipes {
    formulas.get(recipe) is some(formula)
      and formula.is_approved()
      and formula.is_released_as(releases[at])
  }
}

// All of a ticket but its draws. `needs` has how much the batch needs of each of the book's
// recipes.
pub fn write_ticket(book: Book, recipe: Size, feed: Formula, needs: [Kg]) -> Ticket {
  proved require recipe < book.formulas.size and book.formulas[recipe].is_approved()
  proved require feed.is_approved()
    and is_scaled_as(book.formulas[recipe], feed, feed.recipe.batch_kg)
  claim feed.is_released_as(result.feed) and result.can_be_made(book)
  claim are_releases_of(result.mixes, book.formulas, needed_mixes(book.formulas, recipe, 0))

  mixes = mixes_within(book, recipe)
  ticket = Ticket {
    feed: feed.release(),
    mixes: mixes.map(mix => book.formulas[mix].release()),
    make: mixes.map(mix => MixWeight { recipe: book.formulas[mix].recipe.name, kg: needs[mix] }),
  }

  proof ticket_is_complete(book, recipe, ticket)
  ticket
}

fn mixes_within(book: Book, recipe: Size) -> List<Size> {
  proved require recipe < book.formulas.size and book.formulas[recipe].is_approved()
  claim every mix in result {
    mix < book.formulas.size and book.formulas[mix].is_approved()
  }

  claim result == needed_mixes(book.formulas, recipe, 0)

  spec formulas = book.formulas
  var used = Set<Size>.of([recipe]), mixes = List<Size>()
  for at, formula in reverse book.formulas {
    invariant every mix in used {
      mix < book.formulas.size and book.formulas[mix].is_approved()
    }

    invariant every mix in 0..formulas.size {
      used.has(mix)
        == (mix == recipe or any user in at..formulas.size {
          formulas[user].draws_on(mix) and (user == recipe or goes_into(formulas, user, recipe))
        })
    }

    invariant mixes.reversed() == needed_mixes(formulas, recipe, at)

    prove goes_into(formulas, at, recipe) == (used.has(at) and at != recipe)
    if not used.has(at) { continue }
    if at != recipe { mixes.push(at) }
    add_mixes(edit used, formula)
  }

  mixes.reversed()
}

fn add_mixes(edit used: Set<Size>, formula: Formula) {
  claim every mix: Size {
    used.has(mix) == ((old used).has(mix) or formula.draws_on(mix))
  }

  for at, ingredient in formula.recipe.ingredients {
    if ingredient.source is :mix(mix) and formula.portions[at].kg > 0 { used.add(mix) }
  }
}

// The release lists the formula's ingredients, and has none of one that the formula does without.
spec fn uses_ingredients_of(release: Release, formula: Formula) -> Bool {
  release.weights.size == formula.portions.size and every at, weight in release.weights {
    weight.ingredient == formula.recipe.ingredients[at].name
      and (weight.kg == 0 or formula.portions[at].kg > 0)
  }
}

proof fn ticket_is_complete(book: Book, recipe: Size, ticket: Ticket) {
  spec needed = needed_mixes(book.formulas, recipe, 0)

  require recipe < book.formulas.size and uses_ingredients_of(ticket.feed, book.formulas[recipe])
  require are_releases_of(ticket.mixes, book.formulas, needed)

  claim ticket.can_be_made(book)

  // The feed may use any of the ticket's mixes, and each mix only those before it.
  mixes_come_first(book, recipe, ticket.feed, needed, ticket.mixes)
  prove every at, mix in ticket.mixes { has_ingredients(mix, book, ticket.mixes[..at]) } by {
    mixes_come_first(book, needed[at], mix, needed[..at], ticket.mixes[..at])
  }
}

proof fn mixes_come_first(book: Book, user: Int, release: Release, mixes: [Int], made: [Release]) {
  require 0 <= user < book.formulas.size and uses_ingredients_of(release, book.formulas[user])
  require are_releases_of(made, book.formulas, mixes)
  require every mix in 0..user { mixes.has(mix) or not book.formulas[user].draws_on(mix) }
  claim has_ingredients(release, book, made)

  prove every at, ingredient in book.plant.recipes[user].ingredients {
    release.weights[at].ingredient == ingredient.name and match ingredient.source {
      :bin(bin) => book.bins[bin].setup.name == ingredient.name
      :mix(mix) => book.formulas[mix].recipe.name == ingredient.name
        and (release.weights[at].kg == 0 or mixes.has(mix))
    }
  }
}
