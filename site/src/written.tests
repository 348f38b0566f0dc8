// Logbooks for seed 7, as today's page saves them. old_saves.tests writes those of earlier
// versions.
import json { Json }
import ./flash
import ./judged { Judged }
import ./logbook { Logbook, Verdict }
import ./quality { Figures }
import ./ring { Permille }
import ./run { FlashId, Night }
import ./sky { Cause }

pub const seed = 7

// A verdict on a whole ring, with a reading that a test chooses.
pub data Line { night: Night, verdict: Verdict, reading: Permille }

pub fn accepted(night: Night, readings: [Permille]) -> List<Line> {
  readings.map(reading => Line { night, verdict: :accepted, reading })
}

pub fn rejected(night: Night, count: Size) -> List<Line> {
  List.filled(count, Line { night, verdict: :rejected, reading: 300 })
}

// Three rings that agree on every night, which gives each an error of 1.7 points.
pub fn steady_nights() -> List<Line> {
  run.nights().flat_map(night => accepted(night, [800, 800, 800]))
}

// A verdict by hand, under the names that it has in a save. An earlier version left out the
// edition, and the first one left out the figures too.
pub data Saved is Json {
  id: FlashId,
  verdict: Verdict,
  completeness: Int,
  stray_light: Int,
  efficiency: Permille,
  cause: Cause,
  figures: Figures?,
  edition: Int?,
}

pub fn save_of(entries: List<Saved>) -> Text {
  "\{\"seed\":{seed},\"entries\":{json.encode(entries)}}"
}

// Each night's lines become its flashes in order, up to the twenty that it has.
pub fn entries_of(lines: [Line]) -> List<Saved> {
  var entries = List<Saved>()
  for line in lines {
    number = run.FlashNumber.of(entries.count(it => it.id.night == line.night) + 1) else continue
    id = FlashId { night: line.night, number }
    figures = flash.observe(seed, id).figures
    entries.push(Saved {
      id,
      verdict: line.verdict,
      completeness: figures.completeness,
      stray_light: figures.stray_light,
      efficiency: line.reading,
      cause: :whole,
      figures,
      edition: quality.edition,
    })
  }

  entries
}

pub fn logbook_text(lines: [Line]) -> Text { save_of(entries_of(lines)) }

pub fn logbook_of(lines: [Line]) -> Logbook { read_logbook(logbook_text(lines)) }

pub fn read_logbook(text: Str) -> Logbook {
  json.try_decode<Logbook>(text) else panic("the logbook can't be read")
}

// The run's first flashes with their real readings, in order of night and number.
pub fn judged_book(count: Size, verdict: Verdict) -> Logbook {
  var book = Logbook(seed)
  for id in run.flashes()[..count] { _ = book.judge(flash.observe(seed, id), verdict) }

  book
}

// A logbook's flashes with their figures, as the desk works them out.
pub fn judged_flashes(book: Logbook) -> List<Judged> {
  judged.flashes(book, judged.Remade(judged.outdated(book)))
}
