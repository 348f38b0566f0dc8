fn after(limit: Limit, typed: Str) -> Limits? {
  var changed = starting
  if changed.set(limit, typed) { changed } else { none }
}

test "a percentage is a whole number from 0 to 100" {
  for (typed, percent) in [("0", 0), ("100", 100), ("07", 7), ("2.0", 2)] {
    expect after(:completeness, typed) == Limits { ..starting, least_completeness: percent }
    expect after(:stray_light, typed) == Limits { ..starting, most_stray_light: percent }
  }

  for typed in ["101", "-1", "2.5", "2.01", "", "five", "99999999999999999999"] {
    expect after(:completeness, typed) is none and after(:stray_light, typed) is none
  }
}

test "the tallest bar is from 1.0 to 9.9, in tenths" {
  for (typed, tenths) in [("1.0", 10), ("9.9", 99), ("2", 20), ("2.30", 23)] {
    expect after(:tallest_bar, typed) == Limits { ..starting, tallest_bar: tenths }
  }

  for typed in ["0.9", "10", "2.35", "-2", ""] { expect after(:tallest_bar, typed) is none }
}

test "a flash passes at each limit, and fails one step past it" {
  edge = Figures { completeness: 90, stray_light: 5, tallest_bar: 30, has_question_mark: false }
  expect starting.passes(edge) and starting.passes(Figures { ..edge, tallest_bar: none })
  expect not starting.passes(Figures { ..edge, completeness: 89 })
  expect not starting.passes(Figures { ..edge, stray_light: 6 })
  expect not starting.passes(Figures { ..edge, tallest_bar: 31 })
  marked = Figures { ..edge, has_question_mark: true }
  expect not starting.passes(marked)
  expect Limits { ..starting, leaves_out_question_marks: false }.passes(marked)
}
