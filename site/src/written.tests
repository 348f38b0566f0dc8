// Logbooks with readings that a test chooses.
import json
import ./flash
import ./limits { Figures }
import ./logbook { Entry, Logbook, Verdict }
import ./ring { Permille }
import ./run { FlashId, Night }

pub const seed = 7

pub data Line { night: Night, verdict: Verdict, efficiency: Permille }

pub fn accepted(night: Night, readings: [Permille]) -> List<Line> {
  readings.map(efficiency => Line { night, verdict: :accepted, efficiency })
}

pub fn rejected(night: Night, count: Size) -> List<Line> {
  List.filled(count, Line { night, verdict: :rejected, efficiency: 300 })
}

// Three rings that agree on every night, which gives each an error of 1.7 points.
pub fn steady_nights() -> List<Line> {
  run.nights().flat_map(night => accepted(night, [800, 800, 800]))
}

// Each night's lines become its flashes in order, up to the twenty that it has.
pub fn logbook_text(lines: [Line]) -> Text {
  var entries = List<Entry>()
  for line in lines {
    number = run.FlashNumber.of(entries.count(it => it.id.night == line.night) + 1) else continue
    entries.push(Entry {
      id: FlashId { night: line.night, number },
      verdict: line.verdict,
      completeness: 100,
      stray_light: 0,
      efficiency: line.efficiency,
      cause: :whole,
    })
  }

  "\{\"seed\":{seed},\"entries\":{json.encode(entries)}}"
}

pub fn logbook_of(lines: [Line]) -> Logbook {
  json.try_decode<Logbook>(logbook_text(lines)) else panic("the logbook can't be read")
}

// The run's first flashes with their real readings, in order of night and number.
pub fn judged_book(count: Size, verdict: Verdict) -> Logbook {
  var book = Logbook(seed)
  for id in run.flashes()[..count] { _ = book.judge(flash.observe(seed, id), verdict) }

  book
}

// What an earlier version saved, if it gave the run's first flashes these figures and rejected them.
pub fn earlier_save(shown: [Figures]) -> Text {
  entries = List.filled_by(shown.size, index => {
    id = run.flashes()[index]
    findings = flash.observe(seed, id).unseal()
    figures = shown[index]
    `{"id":` + json.encode(id) + `,"verdict":"rejected",`
      + "\"completeness\":{figures.completeness},\"stray_light\":{figures.stray_light},"
      + "\"efficiency\":{findings.efficiency},\"cause\":{json.encode(findings.cause)},"
      + "\"figures\":{json.encode(figures)}}"
  })

  "\{\"seed\":{seed},\"entries\":[{entries.join(",")}]}"
}
