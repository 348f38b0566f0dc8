// What some limits would make of the flashes that have been judged.
import ./estimate
import ./flash
import ./judged { Judged }
import ./limits { Limits }
import ./logbook { Logbook }
import ./plot { Column }
import ./run { Mirrors, Night }

// `disputed` has the flashes that pass but were rejected, and those that fail but were accepted.
pub data Trial {
  nights: List<Column>,
  judged: Int,
  passing: Int,
  bad_passing: Int,
  good_failing: Int,
  disputed: List<Judged>,
}

// `mirrors` is the truth, if it's out.
pub fn of(flashes: [Judged], tried: Limits, mirrors: Mirrors?) -> Trial {
  // It has only the flashes that it's given, and can't make any other.
  claim never uses flash.observe

  claim result.nights.size == run.night_count
  claim every night in 1..=run.night_count {
    result.nights[night - 1] == column(flashes, tried, mirrors, night)
  }

  claim result.judged == flashes.size
  claim result.passing == flashes.count(it => tried.passes(it.figures))
  claim result.bad_passing
    == flashes.count(it => tried.passes(it.figures) and it.entry.cause != :whole)
  claim result.good_failing
    == flashes.count(it => not tried.passes(it.figures) and it.entry.cause == :whole)
  claim result.disputed == flashes.filter(it => {
    it.entry.verdict == if tried.passes(it.figures) { :rejected } else { :accepted }
  })

  Trial {
    nights: run.nights().map(night => column(flashes, tried, mirrors, night)),
    judged: flashes.size,
    passing: flashes.count(it => tried.passes(it.figures)),
    bad_passing: flashes.count(it => tried.passes(it.figures) and it.entry.cause != :whole),
    good_failing: flashes.count(it => not tried.passes(it.figures) and it.entry.cause == :whole),
    disputed: flashes.filter(it => tried.passes(it.figures) != (it.entry.verdict == :accepted)),
  }
}

fn column(flashes: [Judged], tried: Limits, mirrors: Mirrors?, night: Night) -> Column {
  spec rings = flashes.filter(it => it.entry.id.night == night and tried.passes(it.figures))
  claim result.night == night and result.rings == rings.size
  claim result.judged == flashes.count(it => it.entry.id.night == night)
  claim result.estimate == estimate.from_readings(rings.map(it => it.entry.reading))
  claim if rings.size < 3 {
    result.estimate is none and result.dots.is_empty()
  } else {
    result.estimate is not none and result.dots == rings.map(it => it.entry.reading)
  }

  claim (result.truth is none) == (mirrors is none)
  claim if mirrors is some(real) { result.truth == real.efficiency(night) }

  passing = flashes.filter(it => it.entry.id.night == night and tried.passes(it.figures))
  plot.column_of(
    night,
    flashes.count(it => it.entry.id.night == night),
    passing.map(it => it.entry.reading),
    mirrors,
  )
}

// The trial is a fair preview: it never disputes a verdict that the same limits have just given.
// This is a proof, so nothing calls it, and `stet prove` checks it for every logbook.
pub proof fn agrees_with_its_limits(book: Logbook, chosen: Limits) {
  claim if with_rest_judged(book, chosen) returns after
      and judged.flashes(after, judged.Remade(judged.outdated(after))) returns flashes
      and of(flashes[book.entries.size..], chosen, none) returns found {
    found.disputed.is_empty()
  }
}

// Only that proof uses this. It can't be a spec function, since `judge_rest` isn't proved to end.
fn with_rest_judged(book: Logbook, chosen: Limits) -> Logbook {
  var after = book
  _ = after.judge_rest(chosen)
  after
}
