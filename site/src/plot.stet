// What the nightly chart shows, and where.
import ./estimate { Estimate }
import ./logbook { Logbook }
import ./queue
import ./ring { Permille }
import ./run { Mirrors, Night }
import ./truth

// One night. Its `rings` are those that count: the accepted ones, or in a trial those that pass.
// `dots` are the readings behind its estimate, and `truth` is the real efficiency.
pub data Column {
  key night: Night,
  judged: Int,
  rings: Int,
  estimate: Estimate?,
  dots: List<Permille>,
  truth: Permille?,
}

pub fn columns(book: Logbook) -> List<Column> {
  claim result.size == run.night_count
  claim every night in 1..=run.night_count { result[night - 1] == column(book, night) }

  run.nights().map(night => column(book, night))
}

fn column(book: Logbook, night: Night) -> Column {
  claim result.night == night and result.estimate == book.estimate(night)
  claim result.judged == book.entries.count(it => it.id.night == night)
  claim result.rings == book.entries.count(it => it.id.night == night and it.verdict == :accepted)

  // An estimate comes with one dot for each ring that it was worked out from, and no others.
  claim if result.estimate is not none {
    result.dots == logbook.counted(book.entries, night) and result.dots.size == result.rings
  }

  // A dot or two would pass for an estimate, so a night with too few rings has nothing plotted.
  claim if book.readings(night).size < 3 { result.estimate is none and result.dots.is_empty() }

  // The truth would give away what a good ring should read, so it waits until judging is over.
  claim (result.truth is none) == (queue.next(book) is not none)
  claim if result.truth is some(real) { real == run.mirrors(book.seed).efficiency(night) }

  judged = book.entries.count(entry => entry.id.night == night)
  column_of(night, judged, book.readings(night), truth.revealed(book))
}

// The main chart and the trial both draw a night from this.
pub fn column_of(
  night: Night,
  judged: Int,
  take readings: List<Permille>,
  mirrors: Mirrors?,
) -> Column {
  found = estimate.from_readings(readings)
  Column {
    night,
    judged,
    rings: readings.size,
    estimate: found,
    dots: if found is none { [] } else { readings },
    truth: mirrors.map(it => it.efficiency(night)),
  }
}

pub fn Column.is_settled(self) -> Bool { @estimate?.is_settled() else false }

// The range of efficiencies that the chart covers, in tenths of a percent.
pub data Axis { low: Int, high: Int }

// The axis runs from 60% to 100%, and grows to hold every error bar. It doesn't grow for a dot,
// since one wild ring would then flatten the rest.
pub fn axis(nights: [Column]) -> Axis {
  var low = 600, high = 1000
  for night in nights {
    found = night.estimate else continue
    low = min(low, found.mean - found.error)
    high = max(high, found.mean + found.error)
  }

  Axis { low: low.floor_div(100) * 100, high: high.ceil_div(100) * 100 }
}

// How far up the chart an efficiency is, as a percentage. One that's off the axis is at its end.
pub fn Axis.height_of(self, efficiency: Int) -> F64 {
  (100.0 * F64(efficiency.clamp(@low, @high) - @low) / F64(@high - @low)).round_to(2)
}

pub fn Axis.ticks(self) -> List<Int> {
  step = 100 * (@high - @low).ceil_div(600)
  List.filled_by((@high - @low) / step + 1, index => @low + index * step)
}
