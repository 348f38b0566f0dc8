import json
import ./estimate { Estimate }
import ./limits { starting }
import ./quality
import ./written { judged_book, judged_flashes, logbook_of, rejected }

fn tried_on(book: Logbook, tried: Limits) -> Trial { of(judged_flashes(book), tried, none) }

test "a night gets its estimate and its dots at three passing rings, whatever their verdicts" {
  verdict = each(logbook.Verdict.accepted, :rejected)
  four = tried_on(judged_book(4, verdict), starting)
  expect four.passing == 2 and four.nights.all(it => it.estimate is none and it.dots.is_empty())
  five = tried_on(judged_book(5, verdict), starting)
  expect five.nights[0].estimate == Estimate { mean: 805, error: 26 }
  expect five.nights[0].dots == [845, 815, 756]
  expect five.disputed.map(it => it.entry.id.number)
    == if verdict == :accepted { [1, 2] } else { [3, 4, 5] }
}

test "lowering the tallest bar drops a shower, and then a good ring" {
  (tallest_bar, counts, mean, error) = each(
    (30, (13, 1, 0), 848, 24),
    (24, (13, 1, 0), 848, 24),
    (23, (12, 0, 0), 826, 9),
    (20, (12, 0, 0), 826, 9),
    (19, (11, 0, 1), 825, 10),
  )

  found = tried_on(judged_book(20, :rejected), Limits { ..starting, tallest_bar })
  expect (found.passing, found.bad_passing, found.good_failing) == counts
  expect found.nights[0].estimate == Estimate { mean, error }
  expect found.disputed.any(it => it.entry.id.number == 16) == (tallest_bar >= 24)
  expect found.disputed.any(it => it.entry.id.number == 11) == (tallest_bar >= 20)
}

test "an old save's flashes are tried by the figures that they show, and not by its own" {
  // These rows all say 100% and 0%, and have no tallest bar or question mark.
  old_book = logbook_of(rejected(1, 20) + rejected(2, 20))
  expect old_book.entries.all(it => it.saved_figures() is none)
  expect judged_flashes(old_book).map(it => it.figures)
    == judged_flashes(judged_book(40, :rejected)).map(it => it.figures)
}

test "a verdict that limits gave under earlier rules stands, though the trial now disputes it" {
  var book = judged_book(20, :rejected)
  expect book.judge_rest(Limits { ..starting, least_completeness: 75 })

  // As it was saved then, night 4, flash 19 was 83% complete, and the limits asked for 80%.
  text = json.encode(book)
    .replace("\"edition\":{quality.edition},", "")
    .replace(`"completeness":75`, `"completeness":83`)
    .replace(`"least_completeness":75`, `"least_completeness":80`)
  earlier = json.try_decode<Logbook>(text) else panic("it can't be read")
  expect earlier.entries.map(it => it.verdict) == book.entries.map(it => it.verdict)
  expect earlier.entries[78].verdict == :accepted and earlier.entries[78].by_limits is not none
  disputed = tried_on(earlier, Limits { ..starting, least_completeness: 80 }).disputed
  expect disputed.any(it => it.entry == earlier.entries[78] and it.figures.completeness == 75)
}
