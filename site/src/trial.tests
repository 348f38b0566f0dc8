import ./estimate { Estimate }
import ./limits { starting }
import ./written { judged_book, judged_flashes, logbook_of, rejected }

fn tried_on(book: Logbook, tried: Limits) -> Trial { of(judged_flashes(book), tried, none) }

test "a night gets its estimate and its dots at three passing rings, whatever their verdicts" {
  verdict = each(logbook.Verdict.accepted, :rejected)
  four = tried_on(judged_book(4, verdict), starting)
  expect four.passing == 2 and four.nights.all(it => it.estimate is none and it.dots.is_empty())
  five = tried_on(judged_book(5, verdict), starting)
  expect five.nights[0].estimate == Estimate { mean: 805, error: 26 }
  expect five.nights[0].dots == [845, 815, 756]
  expect five.disputed.map(it => it.entry.id.number)
    == if verdict == :accepted { [1, 2] } else { [3, 4, 5] }
}

test "lowering the tallest bar drops a shower, and then a good ring" {
  (tallest_bar, counts, mean, error) = each(
    (30, (13, 1, 0), 848, 24),
    (24, (13, 1, 0), 848, 24),
    (23, (12, 0, 0), 826, 9),
    (20, (12, 0, 0), 826, 9),
    (19, (11, 0, 1), 825, 10),
  )

  found = tried_on(judged_book(20, :rejected), Limits { ..starting, tallest_bar })
  expect (found.passing, found.bad_passing, found.good_failing) == counts
  expect found.nights[0].estimate == Estimate { mean, error }
  expect found.disputed.any(it => it.entry.id.number == 16) == (tallest_bar >= 24)
  expect found.disputed.any(it => it.entry.id.number == 11) == (tallest_bar >= 20)
}
