// All that's known about the mill, and how each event changes it.
import json
import ./batches { Batches, Plan }
import ./book { Book, keep_other_weights, keep_weights }
import ./check { meets_limits }
import ./messages {
  Accepted, Event, Inventory, LabResult, Mixing, Reading, Refused, Reply, total_kg,
}
import ./reasons
import ./refusal { Refusal }
import ./tickets { Ticket }

pub data Mill { book: Book, batches: Batches }

spec fn Mill.should_accept(self, event: Event) -> Bool {
  match event {
    :stock(stock) => @book.find_bin(stock.bin) is not none
    :analysis(lab) => @book.find_bin(lab.bin) is some(bin)
      and @book.bins[bin].should_accept(lab.lot, lab.reading(@book.nutrients).analysis)
    :schedule(booking) => not @batches.mixing.has(booking.batch)
      and @book.find_recipe(booking.recipe) is not none
      and booking.kg != 0
    :cancel(named) => @batches.planned.has(named.batch) and not @batches.mixing.has(named.batch)
    :start(named) => @batches.should_start(@book, named.batch)
    :finish(named) => @batches.mixing.has(named.batch)
    :reset(named) => @book.find_recipe(named.recipe) is some(recipe)
      and meets_limits(@book.formulas[recipe].recipe, @book.formulas[recipe].as_written())
    :inventory(named) => @book.find_bin(named.bin) is not none
  }
}

// The event has had its effect on the lot, the batch or the recipe that it names, and on no other,
// apart from the lots that a start draws from.
spec fn Mill.took_event(self, before: Mill, event: Event, reply: Reply) -> Bool {
  is_rest_kept = if event is :stock(_) | :analysis(_) | :reset(_) {
    identical(@batches, before.batches)
  } else {
    event is :start(_) or identical(@book, before.book)
  }

  is_rest_kept and match event {
    :stock(stock) => before.book.find_bin(stock.bin) is some(bin)
      and @book.keeps_other_bins(before.book, bin)
      and @book.bins[bin].took_stock(before.book.bins[bin], stock.lot, stock.kg)
    :analysis(lab) => before.book.find_bin(lab.bin) is some(bin)
      and @book.keeps_other_bins(before.book, bin)
      and @book.bins[bin].took_analysis(
        before.book.bins[bin],
        lab.lot,
        lab.reading(before.book.nutrients).analysis,
      )
    :schedule(booking) => booking.kg != 0
      and @batches.took_plan(before.batches, booking.batch, Plan {
        recipe: booking.recipe,
        at: booking.at,
        kg: booking.kg,
      })
    :cancel(named) => @batches.took_plan(before.batches, named.batch, none)
    :start(named) => reply is :mixing(told)
      and told.batch == named.batch
      and @batches.started(before.batches, before.book, named.batch, ticket_in(told))
      and before.batches.drew(before.book, @book, named.batch, ticket_in(told))
    :finish(named) =>
      not @batches.mixing.has(named.batch) and @batches.differs_only_in(before.batches, named.batch)
    :reset(named) => before.book.find_recipe(named.recipe) is some(recipe)
      and identical(@book.bins, before.book.bins)
      and keep_other_weights(@book.formulas, before.book.formulas, recipe)
      and @book.formulas[recipe].portions == before.book.formulas[recipe].as_written()
      and @book.formulas[recipe].is_approved()
    :inventory(named) => identical(self, before)
      and reply is :inventory(told)
      and told.bin == named.bin
      and @book.find_bin(named.bin) is some(bin)
      and @book.bins[bin].is_listed_as(told.lots)
  }
}

spec fn ticket_in(reply: Mixing) -> Ticket {
  Ticket { feed: reply.feed, mixes: reply.mixes, make: reply.make, draws: reply.draws }
}

pub fn Mill.handle_line(edit self, line: Int, text: [u8]) -> Reply {
  claim if result is :refused(refused) {
    identical(self, old self) and refused.reasons.size > 0
  } else {
    json.decode_strict<Event>(text) returns event and @took_event(old self, event, result)
  }

  // No event moves a limit, and none but a reset moves a weight.
  claim @book.plant == old @book.plant
  claim keep_weights(@book.formulas, old @book.formulas)
    or json.decode_strict<Event>(text) returns :reset(_)
  claim if json.decode_strict<Event>(text) returns event {
    (result is not :refused(_)) == (old self).should_accept(event)
  }

  @apply(line, json.decode_strict<Event>(text)) catch failure {
    refusal = match take failure {
      json.Error(e) => Refusal.unreadable(e)
      Refusal(refusal) => refusal
    }

    :refused(Refused { line, reasons: reasons.of_refusal(@book, refusal) })
  }
}

fn Mill.apply(edit self, line: Int, event: Event) -> Reply {
  claim succeeds == (old self).should_accept(event)
  claim if fails {
    identical(self, old self)
  } else {
    result is not :refused(_) and @took_event(old self, event, result)
  }

  claim keep_weights(@book.formulas, old @book.formulas) or event is :reset(_)
  claim if fails Refusal.held(recipe) {
    @book.formulas.get(recipe) is some(formula) and not formula.is_approved()
  }

  claim if fails Refusal.rounded_off_limits(_, faults) { faults.size > 0 }
  claim if fails Refusal.short(shortages) { shortages.size > 0 }
  claim if fails Refusal.written_off_limits(_, faults) { faults.size > 0 }

  // A batch keeps its ticket until the mill says that it's finished.
  claim every batch, ticket in old @batches.mixing {
    @batches.mixing.get(batch) == ticket or (event is :finish(finished) and finished.batch == batch)
  }

  match event {
    :stock(stock) => @book.set_stock(@bin_named(stock.bin), stock.lot, stock.kg)
    :analysis(lab) => @take_result(lab)
    :schedule(booking) =>
      @batches.schedule(@book, booking.batch, booking.recipe, booking.at, booking.kg)
    :cancel(named) => @batches.cancel(named.batch)
    :finish(named) => @batches.finish(named.batch)
    :reset(named) => @reset(named.recipe)
    :inventory(named) => return :inventory(@inventory(line, named.bin))
    :start(named) => {
      Ticket { feed, mixes, make, draws } = @batches.start(edit @book, named.batch)
      return :mixing(Mixing { line, batch: named.batch, feed, mixes, make, draws })
    }
  }

  :accepted(Accepted { line })
}

// Of several bad figures, the refusal names the first in the plant's order.
fn Mill.take_result(edit self, lab: LabResult) {
  bin = @bin_named(lab.bin)
  Reading { analysis, bad_figures } = lab.reading(@book.nutrients)
  for nutrient in @book.nutrients {
    if bad_figures.get(nutrient) is some(problem) { fail Refusal.bad_figure(nutrient, problem) }
  }

  @book.accept(bin, lab.lot, analysis)
}

// The written weights get the same check as a solver's.
fn Mill.reset(edit self, name: Str) {
  recipe = @book.find_recipe(name) else fail Refusal.unknown_recipe(name)
  written = @book.formulas[recipe].recipe.ingredients.map(ingredient => ingredient.kg)
  faults = @book.offer(recipe, written)
  if not faults.is_empty() { fail Refusal.written_off_limits(recipe, faults) }
}

fn Mill.inventory(self, line: Int, name: Str) -> Inventory {
  bin = @bin_named(name)
  Inventory {
    line,
    bin: name,
    kg: total_kg(@book.bins[bin].grams()),
    planned_kg: total_kg(@batches.planned_grams(@book, bin)),
    lots: @book.bins[bin].stock(),
  }
}

fn Mill.bin_named(self, name: Str) -> Size {
  @book.find_bin(name) else fail Refusal.unknown_bin(name)
}
