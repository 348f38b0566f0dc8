// What some limits would make of the flashes that have been judged.
import ./estimate
import ./flash
import ./limits { Limits }
import ./logbook { Entry, Logbook }
import ./plot { Column }
import ./quality { Figures }
import ./run { FlashId, Mirrors, Night, Seed }

// A flash from the logbook, with the figures that it shows.
pub data Judged { entry: Entry, figures: Figures }

// The verdicts from earlier versions, which have no figures to trust.
pub fn outdated(book: Logbook) -> List<FlashId> {
  book.entries.filter(entry => entry.saved_figures() is none).map(entry => entry.id)
}

// The figures of flashes that have been made again. That's slow, so they're kept from one verdict
// to the next.
pub type Remade { figures: Map<(Seed, FlashId), Figures> }
  claim every source, found in @figures { found == flash.observe(source.0, source.1).figures }

pub fn Remade.new(seed: Seed, ids: [FlashId]) -> Remade {
  Remade { figures: Map.of(ids, id => ((seed, id), flash.observe(seed, id).figures)) }
}

// `remade` only saves time, and makes no difference to the answer.
pub fn sample(book: Logbook, remade: Remade = Remade(0, [])) -> List<Judged> {
  claim result.size == book.entries.size
  claim every index, entry in book.entries {
    result[index].entry == entry
      and result[index].figures
        == (entry.saved_figures() else flash.observe(book.seed, entry.id).figures)
  }

  book.entries.map(entry => Judged {
    entry,
    figures: entry.saved_figures()
      else remade.figures.get((book.seed, entry.id))
      else flash.observe(book.seed, entry.id).figures,
  })
}

// `disputed` has the flashes that pass but were rejected, and those that fail but were accepted.
pub data Trial {
  nights: List<Column>,
  judged: Int,
  passing: Int,
  bad_passing: Int,
  good_failing: Int,
  disputed: List<Judged>,
}

// `mirrors` is the truth, if it's out.
pub fn of(judged: [Judged], tried: Limits, mirrors: Mirrors?) -> Trial {
  // It has only the flashes that it's given, and can't make any other.
  claim never uses flash.observe

  claim result.nights.size == run.night_count
  claim every night in 1..=run.night_count {
    result.nights[night - 1] == column(judged, tried, mirrors, night)
  }

  claim result.judged == judged.size
  claim result.passing == judged.count(it => tried.passes(it.figures))
  claim result.bad_passing
    == judged.count(it => tried.passes(it.figures) and it.entry.cause != :whole)
  claim result.good_failing
    == judged.count(it => not tried.passes(it.figures) and it.entry.cause == :whole)
  claim result.disputed == judged.filter(it => {
    it.entry.verdict == if tried.passes(it.figures) { :rejected } else { :accepted }
  })

  Trial {
    nights: run.nights().map(night => column(judged, tried, mirrors, night)),
    judged: judged.size,
    passing: judged.count(it => tried.passes(it.figures)),
    bad_passing: judged.count(it => tried.passes(it.figures) and it.entry.cause != :whole),
    good_failing: judged.count(it => not tried.passes(it.figures) and it.entry.cause == :whole),
    disputed: judged.filter(it => tried.passes(it.figures) != (it.entry.verdict == :accepted)),
  }
}

fn column(judged: [Judged], tried: Limits, mirrors: Mirrors?, night: Night) -> Column {
  spec rings = judged.filter(it => it.entry.id.night == night and tried.passes(it.figures))
  claim result.night == night and result.accepted == rings.size
  claim result.judged == judged.count(it => it.entry.id.night == night)
  claim result.estimate == estimate.from_readings(rings.map(it => it.entry.efficiency))
  claim if rings.size < 3 {
    result.estimate is none and result.dots.is_empty()
  } else {
    result.estimate is not none and result.dots == rings.map(it => it.entry.efficiency)
  }

  claim (result.truth is none) == (mirrors is none)
  claim if mirrors is some(real) { result.truth == real.efficiency(night) }

  passing = judged.filter(it => it.entry.id.night == night and tried.passes(it.figures))
  plot.column_of(
    night,
    judged.count(it => it.entry.id.night == night),
    passing.map(it => it.entry.efficiency),
    mirrors,
  )
}

// The trial is a fair preview: it never disputes a verdict that the same limits have just given.
pub fn agrees_with_its_limits(edit book: Logbook, chosen: Limits) -> Bool {
  claim result

  by_hand = book.entries.size
  _ = book.judge_rest(chosen)
  of(sample(book)[by_hand..], chosen, none).disputed.is_empty()
}
