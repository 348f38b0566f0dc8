// Which figures a judged flash shows, in the logbook's rows and in the trial.
//
// They're the figures that were saved with its verdict, if that was under today's edition of the
// rules. Otherwise the flash is made again, and has today's figures. The save is left as it was.
import ./flash
import ./logbook { Entry, Logbook }
import ./quality { Figures }
import ./run { FlashId, Seed }

pub data Judged { entry: Entry, figures: Figures }

// The logbook's flashes, in the order of their verdicts. `remade` is `Remade(outdated(book))`.
pub fn flashes(book: Logbook, remade: Remade) -> List<Judged> {
  require every entry in book.entries {
    entry.saved_figures() is not none or remade.figures.has((book.seed, entry.id))
  }

  claim result.size == book.entries.size
  claim every index, entry in book.entries {
    result[index].entry == entry
      and result[index].figures
        == (entry.saved_figures() else flash.observe(book.seed, entry.id).figures)
  }

  book.entries.map(entry => Judged {
    entry,
    figures: entry.saved_figures() else remade.figures[(book.seed, entry.id)],
  })
}

// Which flash of which run.
pub type Source = (Seed, FlashId)

// The flashes that an earlier version judged. A new verdict doesn't change this list.
pub fn outdated(book: Logbook) -> List<Source> {
  claim every entry in book.entries {
    if entry.saved_figures() is none { result.has((book.seed, entry.id)) }
  }

  book.entries.filter(entry => entry.saved_figures() is none).map(entry => (book.seed, entry.id))
}

// Today's figures for some flashes. Making a flash is slow, so this is a step of its own, which the
// desk repeats only when the outdated flashes change.
pub type Remade { figures: Map<Source, Figures> }
  claim every source, found in @figures { found == flash.observe(source.0, source.1).figures }

pub fn Remade.new(sources: [Source]) -> Remade {
  claim every source in sources { result.figures.has(source) }

  Remade { figures: Map.of(sources, it => (it, flash.observe(it.0, it.1).figures)) }
}
