// Logbooks with readings that a test chooses.
import json { Json }
import ./flash
import ./judged { Judged }
import ./logbook { Logbook, Verdict }
import ./quality { Figures }
import ./ring { Permille }
import ./run { FlashId, Night }
import ./sky { Cause }

pub const seed = 7

pub data Line { night: Night, verdict: Verdict, reading: Permille }

pub fn accepted(night: Night, readings: [Permille]) -> List<Line> {
  readings.map(reading => Line { night, verdict: :accepted, reading })
}

pub fn rejected(night: Night, count: Size) -> List<Line> {
  List.filled(count, Line { night, verdict: :rejected, reading: 300 })
}

// Three rings that agree on every night, which gives each an error of 1.7 points.
pub fn steady_nights() -> List<Line> {
  run.nights().flat_map(night => accepted(night, [800, 800, 800]))
}

// A verdict as an earlier version saved it.
data Saved is Json {
  id: FlashId,
  verdict: Verdict,
  completeness: Int = 100,
  stray_light: Int = 0,
  efficiency: Permille,
  cause: Cause = :whole,
  figures: Figures? = none,
}

fn save_of(entries: List<Saved>) -> Text { "\{\"seed\":{seed},\"entries\":{json.encode(entries)}}" }

// Each night's lines become its flashes in order, up to the twenty that it has.
pub fn logbook_text(lines: [Line]) -> Text {
  var entries = List<Saved>()
  for line in lines {
    number = run.FlashNumber.of(entries.count(it => it.id.night == line.night) + 1) else continue
    id = FlashId { night: line.night, number }
    entries.push(Saved { id, verdict: line.verdict, efficiency: line.reading })
  }

  save_of(entries)
}

pub fn logbook_of(lines: [Line]) -> Logbook {
  json.try_decode<Logbook>(logbook_text(lines)) else panic("the logbook can't be read")
}

// The run's first flashes with their real readings, in order of night and number.
pub fn judged_book(count: Size, verdict: Verdict) -> Logbook {
  var book = Logbook(seed)
  for id in run.flashes()[..count] { _ = book.judge(flash.observe(seed, id), verdict) }

  book
}

// A logbook's flashes with their figures, as the desk works them out.
pub fn judged_flashes(book: Logbook) -> List<Judged> {
  judged.flashes(book, judged.Remade(judged.outdated(book)))
}

// What an earlier version saved, if it gave the run's first flashes these figures and rejected
// them.
pub fn earlier_save(shown: [Figures]) -> Text {
  save_of(List.filled_by(shown.size, index => {
    id = run.flashes()[index]
    findings = flash.observe(seed, id).unseal()
    figures = shown[index]
    Saved {
      id,
      verdict: :rejected,
      completeness: figures.completeness,
      stray_light: figures.stray_light,
      efficiency: findings.reading,
      cause: findings.cause,
      figures,
    }
  }))
}
