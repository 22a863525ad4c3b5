// All that's known about the mill, and how each event changes it.
import json
import ./batches { BatchRefusal, Batches, Plan }
import ./bin { Analysis, AnalysisRefusal }
import ./book { Book }
import ./messages { Accepted, Event, Mixing, Refused, Reply }
import ./reasons

pub data Mill { book: Book, batches: Batches }

data UnknownBin { name: Text }

pub fn Mill.handle_line(edit self, line: Int, text: [u8]) -> Reply {
  @apply(line, json.decode_strict<Event>(text)) catch failure {
    why: List<Text> = match failure {
      json.Error(e) => ["the line can't be read: {e}"]
      UnknownBin(bin) => ["no bin is named {bin.name}"]
      AnalysisRefusal(refusal) => [reasons.of_analysis(refusal)]
      BatchRefusal(refusal) => reasons.of_batch(@book, refusal)
    }

    :refused(Refused { line, reasons: why })
  }
}

fn Mill.apply(edit self, line: Int, event: Event) -> Reply {
  // A batch keeps its ticket until the mill says that it's finished.
  claim every batch, ticket in old @batches.mixing {
    @batches.mixing.get(batch) == ticket or (event is :finish(finished) and finished.batch == batch)
  }

  match event {
    :stock(stock) => @book.set_stock(@bin_named(stock.bin), stock.lot, stock.kg)
    :analysis(lab) => {
      analysis = Analysis { revision: lab.revision, percent: lab.percent }
      @book.accept(@bin_named(lab.bin), lab.lot, analysis)
    }
    :schedule(booking) =>
      @batches.schedule(@book, booking.batch, Plan { recipe: booking.recipe, at: booking.at })
    :cancel(named) => @batches.cancel(named.batch)
    :finish(named) => @batches.finish(named.batch)
    :start(named) => {
      ticket = @batches.start(@book, named.batch)
      return :mixing(Mixing { line, batch: named.batch, feed: ticket.feed, mixes: ticket.mixes })
    }
  }

  :accepted(Accepted { line })
}

fn Mill.bin_named(self, name: Str) -> Size { @book.find_bin(name) else fail UnknownBin { name } }
