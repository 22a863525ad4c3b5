// The production schedule, and the batches that are mixing.
import ./book { Book }
import ./formula { Formula, Release }

pub data Plan { recipe: Text, at: Moment }

// All that the mill needs to make a batch: its recipe, and each mix within that, innermost first.
pub data Ticket { feed: Release, mixes: List<Release> }

// Working down the ticket, the mill only ever needs a bin or a mix that it has already made.
spec fn Ticket.can_be_made(self, book: Book) -> Bool {
  has_ingredients(@feed, book, @mixes)
    and every at, mix in @mixes { has_ingredients(mix, book, @mixes[..at]) }
}

spec fn has_ingredients(release: Release, book: Book, made: [Release]) -> Bool {
  every weight in release.weights {
    weight.kg == 0
      or (any bin in book.bins { bin.setup.name == weight.ingredient })
      or any mix in made { mix.recipe == weight.ingredient }
  }
}

pub type Batches { pub readonly planned: Map<Text, Plan>, pub readonly mixing: Map<Text, Ticket> }
  // A batch that's mixing never changes.
  claim every method except [finish] {
    every batch, ticket in old @mixing { @mixing.get(batch) == ticket }
  }

pub type BatchRefusal =
  | unknown_recipe(Text)
  | not_planned
  | already_mixing
  | not_mixing
  | held(recipe: Size)

pub fn Batches.new(
  take planned: Map<Text, Plan> = Map(),
  take mixing: Map<Text, Ticket> = Map(),
) -> Batches {
  claim identical(result.planned, old planned) and identical(result.mixing, old mixing)

  Batches { planned, mixing }
}

pub spec fn Batches.differs_only_in(self, before: Batches, batch: Str) -> Bool {
  every other: Text {
    other == batch
      or (@planned.get(other) == before.planned.get(other)
        and @mixing.get(other) == before.mixing.get(other))
  }
}

// The batch now has this plan, or none, and isn't mixing.
pub spec fn Batches.took_plan(self, before: Batches, batch: Str, plan: Plan?) -> Bool {
  @planned.get(batch) == plan and not @mixing.has(batch) and @differs_only_in(before, batch)
}

// Adds a batch to the schedule, or changes its plan.
pub fn Batches.schedule(edit self, book: Book, batch: Str, plan: Plan) {
  claim succeeds == (not (old @mixing).has(batch) and book.find_recipe(plan.recipe) is not none)
  claim if fails { identical(self, old self) } else { @took_plan(old self, batch, plan) }

  if @mixing.has(batch) { fail BatchRefusal.already_mixing }
  if book.find_recipe(plan.recipe) is none { fail BatchRefusal.unknown_recipe(plan.recipe) }
  @planned[batch] = plan
}

pub fn Batches.cancel(edit self, batch: Str) {
  claim succeeds == ((old @planned).has(batch) and not (old @mixing).has(batch))
  claim if fails { identical(self, old self) } else { @took_plan(old self, batch, none) }

  if @mixing.has(batch) { fail BatchRefusal.already_mixing }
  if @planned.swap_remove(batch) is none { fail BatchRefusal.not_planned }
}

pub spec fn Batches.should_start(self, book: Book, batch: Str) -> Bool {
  if @mixing.has(batch) { return true }
  @planned.get(batch) is some(plan)
    and book.find_recipe(plan.recipe) is some(recipe)
    and book.formulas[recipe].is_approved()
}

// The batch is mixing with this ticket, which it either had already or has just been issued.
pub spec fn Batches.started(self, before: Batches, book: Book, batch: Str, ticket: Ticket) -> Bool {
  @mixing.get(batch) == ticket
    and if before.mixing.has(batch) {
      identical(self, before)
    } else {
      before.planned.get(batch) is some(plan)
        and plan.recipe == ticket.feed.recipe
        and not @planned.has(batch)
        and @differs_only_in(before, batch)
        and is_approved_in(book, ticket.feed)
        and (every mix in ticket.mixes { is_approved_in(book, mix) })
        and book.find_recipe(plan.recipe) is some(recipe)
        and are_releases_of(ticket.mixes, book.formulas, needed_mixes(book.formulas, recipe, 0))
        and ticket.can_be_made(book)
    }
}

// Starting a batch again returns the same ticket, in case the mill missed it.
pub fn Batches.start(edit self, book: Book, batch: Str) -> Ticket {
  claim succeeds == (old self).should_start(book, batch)
  claim if fails { identical(self, old self) } else { @started(old self, book, batch, result) }

  if @mixing.get(batch) is some(ticket) { return ticket }
  plan = @planned.get(batch) else fail BatchRefusal.not_planned
  recipe = book.find_recipe(plan.recipe) else fail BatchRefusal.unknown_recipe(plan.recipe)
  if not book.formulas[recipe].is_approved() { fail BatchRefusal.held(recipe) }

  ticket = Ticket { feed: book.formulas[recipe].release(), mixes: mixes_within(book, recipe) }
  proof ticket_is_complete(book, recipe, ticket)
  @planned.swap_remove(batch)
  @mixing[batch] = ticket
  ticket
}

pub spec fn is_approved_in(book: Book, release: Release) -> Bool {
  any formula in book.formulas { formula.is_approved() and formula.is_released_as(release) }
}

// Some of the mix ends up in the recipe, directly or by way of other mixes.
spec fn goes_into(formulas: [Formula], mix: Int, recipe: Int) -> Bool {
  decreases formulas.size - mix
  claim if result { mix < recipe }

  mix >= 0 and any user in mix + 1..formulas.size {
    formulas[user].draws_on(mix) and (user == recipe or goes_into(formulas, user, recipe))
  }
}

// The mixes that go into the recipe, each once and in the plant's order, starting at `from`.
spec fn needed_mixes(formulas: [Formula], recipe: Int, from: Int) -> [Int] {
  decreases formulas.size - from
  claim every mix in result {
    from <= mix < formulas.size and goes_into(formulas, mix, recipe)
  }

  claim every mix in from..formulas.size { result.has(mix) or not goes_into(formulas, mix, recipe) }
  claim every at, mix in result {
    every earlier in 0..at { result[earlier] < mix }
  }

  if from >= formulas.size { return [] }
  later = needed_mixes(formulas, recipe, from + 1)
  if goes_into(formulas, from, recipe) { [from] + later } else { later }
}

spec fn are_releases_of(releases: [Release], formulas: [Formula], recipes: [Int]) -> Bool {
  releases.size == recipes.size and every at, recipe in recipes {
    formulas.get(recipe) is some(formula)
      and formula.is_approved()
      and formula.is_released_as(releases[at])
  }
}

fn mixes_within(book: Book, recipe: Size) -> List<Release> {
  proved require recipe < book.formulas.size and book.formulas[recipe].is_approved()
  claim every mix in result { is_approved_in(book, mix) }
  claim are_releases_of(result, book.formulas, needed_mixes(book.formulas, recipe, 0))

  spec formulas = book.formulas
  var used = Set<Size>.of([recipe]), mixes = List<Release>()
  for at, formula in reverse book.formulas {
    invariant every mix in used {
      mix < book.formulas.size and book.formulas[mix].is_approved()
    }

    invariant every mix in 0..formulas.size {
      used.has(mix)
        == (mix == recipe or any user in at..formulas.size {
          formulas[user].draws_on(mix) and (user == recipe or goes_into(formulas, user, recipe))
        })
    }

    invariant are_releases_of(mixes.reversed(), formulas, needed_mixes(formulas, recipe, at))

    prove goes_into(formulas, at, recipe) == (used.has(at) and at != recipe)
    if not used.has(at) { continue }
    if at != recipe { mixes.push(formula.release()) }
    add_mixes(edit used, formula)
  }

  mixes.reversed()
}

fn add_mixes(edit used: Set<Size>, formula: Formula) {
  claim every mix: Size {
    used.has(mix) == ((old used).has(mix) or formula.draws_on(mix))
  }

  for at, ingredient in formula.recipe.ingredients {
    if ingredient.source is :mix(mix) and formula.portions[at].kg > 0 { used.add(mix) }
  }
}

proof fn ticket_is_complete(book: Book, recipe: Size, ticket: Ticket) {
  spec needed = needed_mixes(book.formulas, recipe, 0)

  require recipe < book.formulas.size and book.formulas[recipe].is_released_as(ticket.feed)
  require are_releases_of(ticket.mixes, book.formulas, needed)

  claim ticket.can_be_made(book)

  mixes_come_first(book, recipe, ticket.feed, needed, ticket.mixes)
  prove every at, mix in ticket.mixes { has_ingredients(mix, book, ticket.mixes[..at]) } by {
    prove every inner in 0..needed[at] {
      if book.formulas[needed[at]].draws_on(inner) { goes_into(book.formulas, inner, recipe) }
    }

    mixes_come_first(book, needed[at], mix, needed[..at], ticket.mixes[..at])
  }
}

proof fn mixes_come_first(book: Book, user: Int, release: Release, mixes: [Int], made: [Release]) {
  require 0 <= user < book.formulas.size and book.formulas[user].is_released_as(release)
  require are_releases_of(made, book.formulas, mixes)
  require every mix in 0..user { mixes.has(mix) or not book.formulas[user].draws_on(mix) }
  claim has_ingredients(release, book, made)

  prove every at, ingredient in book.plant.recipes[user].ingredients {
    release.weights[at].ingredient == ingredient.name and match ingredient.source {
      :bin(bin) => book.bins[bin].setup.name == ingredient.name
      :mix(mix) => book.formulas[mix].recipe.name == ingredient.name
        and (release.weights[at].kg == 0 or mixes.has(mix))
    }
  }
}

pub fn Batches.finish(edit self, batch: Str) {
  claim succeeds == (old @mixing).has(batch)
  claim if fails {
    identical(self, old self)
  } else {
    not @mixing.has(batch) and @differs_only_in(old self, batch)
  }

  claim every other, ticket in old @mixing { other == batch or @mixing.get(other) == ticket }

  if @mixing.swap_remove(batch) is none { fail BatchRefusal.not_mixing }
}

// When each recipe is first needed, for a batch of its own or as a mix within another's.
pub fn Batches.due_times(self, book: Book) -> List<Moment?> {
  var soonest = Map<Text, Moment>()
  for _, plan in @planned { bring_forward(edit soonest, plan.recipe, plan.at) }
  for formula in reverse book.formulas {
    due = soonest.get(formula.recipe.name) else continue
    for ingredient in formula.recipe.ingredients {
      if ingredient.source is :mix(_) { bring_forward(edit soonest, ingredient.name, due) }
    }
  }

  book.formulas.map(formula => copy soonest.get(formula.recipe.name))
}

fn bring_forward(edit soonest: Map<Text, Moment>, recipe: Str, at: Moment) {
  edit due = soonest.get_or_insert(recipe, at)
  due = min(due, at)
}
