import ./written { accepted, judged_book, logbook_of, logbook_text, rejected }

const first = FlashId { night: 1, number: 1 }

test "a ring counts once, and its first verdict stands" {
  var book = Logbook(7)
  ring = flash.observe(7, first)
  expect book.judge(ring, :accepted)
  expect not book.judge(ring, :accepted) and not book.judge(ring, :rejected)
  expect book.readings(1) == [ring.unseal().reading]
}

test "a flash from another run is refused, and so is any once the run is finished" {
  var book = Logbook(7)
  expect not book.judge(flash.observe(8, first), :accepted)
  book.finish()
  expect not book.judge(flash.observe(7, first), :accepted)
  expect book.entries.is_empty()
}

test "neither rejected rings nor other nights' rings make up the three" {
  book = logbook_of(accepted(1, [800, 820]) + rejected(1, 5) + accepted(2, [700, 710, 720]))
  expect book.estimate(1) is none
  expect book.estimate(2) == Estimate { mean: 710, error: 17 }
}

test "an effect is the one that its verdict had at the time" {
  book = logbook_of(accepted(1, [800, 810, 820]) + rejected(1, 1) + accepted(1, [850]))
  three = Estimate { mean: 810, error: 17 }
  effects = [3, 4, 5].filter_map(number => book.effect_of(FlashId { night: 1, number }))
  expect effects.map(it => it.rings) == [3, 3, 4]
  expect effects.map(it => it.before) == [none, three, three]
  expect effects.map(it => it.after) == [three, three, Estimate { mean: 820, error: 15 }]
  expect book.effect_of(FlashId { night: 1, number: 6 }) is none
}

test "only a verdict on that very flash unseals its photons" {
  var book = Logbook(7)
  ring = flash.observe(7, first)
  expect book.photons_of(ring) is none
  expect book.judge(ring, each(Verdict.accepted, :rejected))
  expect book.photons_of(ring) == ring.unseal().photons
  expect book.photons_of(flash.observe(8, first)) is none
  book.finish()
  expect book.photons_of(flash.observe(7, FlashId { night: 1, number: 2 })) is none
}

test "a saved logbook that has a ring twice can't be read" {
  text = logbook_text(accepted(1, [800, 810]))
  expect json.try_decode<Logbook>(text) is not none
  expect json.try_decode<Logbook>(text.replace(`"number":2`, `"number":1`)) is none
}

test "a finished run is still finished when it's been saved and read back" {
  var book = logbook_of(accepted(1, [800]))
  book.finish()
  expect json.try_decode<Logbook>(json.encode(book))?.is_finished == true
}

const strict = Limits { ..limits.starting, tallest_bar: 20 }

test "limits judge nothing before twenty verdicts, or once the run is over" {
  var finished = judged_book(20, :rejected)
  finished.finish()
  var judged = judged_book(20, :rejected)
  expect judged.judge_rest(strict)
  for before in [judged_book(19, :rejected), finished, judged] {
    var book = copy before
    expect not book.judge_rest(limits.starting) and book == before
  }
}

test "limits judge the rest in order, and the result is saved whole" {
  var book = judged_book(20, :rejected)
  expect book.judge_rest(strict)
  expect book.entries[..20] == judged_book(20, :rejected).entries
  expect book.entries[20].id == FlashId { night: 2, number: 1 }
  expect book.entries.count(it => it.by_limits == strict) == 180
  expect book.entries.count(it => it.verdict == :accepted) == 105
  expect book.estimate(1) is none
  expect book.estimate(2) == Estimate { mean: 833, error: 9 }
  expect book.estimate(5) == Estimate { mean: 658, error: 11 }
  expect json.try_decode<Logbook>(json.encode(book)) == book
}

// Whether a flash meets all four limits, going by the bars that are drawn. It's kept apart from
// `Limits.passes`, which it checks.
fn meets(shown: Flash, chosen: Limits) -> Bool {
  bars = shown.stretches.filter_map(it => it.strength)
  shown.figures.completeness >= chosen.least_completeness
    and shown.figures.stray_light <= chosen.most_stray_light
    and bars.all(bar => 10.0 * bar < F64(chosen.tallest_bar) + 0.5 - 1e-9)
    and (shown.lowest_completeness is none or not chosen.leaves_out_question_marks)
}

test "limits fill the gaps between scattered verdicts, as if each were judged by hand" {
  chosen = each(
    limits.starting,
    Limits {
      least_completeness: 0,
      most_stray_light: 100,
      tallest_bar: 99,
      leaves_out_question_marks: false,
    },
    Limits {
      least_completeness: 100,
      most_stray_light: 0,
      tallest_bar: 10,
      leaves_out_question_marks: true,
    },
    Limits {
      least_completeness: 75,
      most_stray_light: 26,
      tallest_bar: 16,
      leaves_out_question_marks: false,
    },
  )

  var book = logbook_of(rejected(10, 7) + accepted(3, [800, 700]) + rejected(6, 20))
  var by_hand = copy book

  // This counts the flashes itself, since `judge_rest` takes its order from `run.flashes()`.
  for night in 1..=10 {
    for number in 1..=20 {
      shown = flash.observe(7, FlashId { night, number })
      _ = by_hand.judge(shown, if meets(shown, chosen) { :accepted } else { :rejected })
    }
  }

  expect book.judge_rest(chosen)
  expect book.entries.map(it => Entry { ..it, by_limits: none }) == by_hand.entries
}
