import ./written { Line, accepted, logbook_of, rejected }

test "a column counts its own night's flashes" {
  nights =
    columns(logbook_of(accepted(2, [800, 810]) + rejected(2, 3) + accepted(3, [700, 710, 720])))
  expect nights[..3].map(it => (it.night, it.judged, it.rings)) == [(1, 0, 0), (2, 5, 2), (3, 3, 3)]
  expect nights[..3].map(it => it.dots) == [[], [], [700, 710, 720]]
}

test "the axis grows to hold an error bar, and not for a night with no estimate" {
  expect axis(columns(logbook_of(accepted(1, [200, 1500])))) == Axis { low: 600, high: 1000 }
  expect axis(columns(logbook_of(accepted(1, [610, 610, 610])))) == Axis { low: 500, high: 1000 }
  expect axis(columns(logbook_of(accepted(1, [990, 990, 990])))) == Axis { low: 600, high: 1100 }
}

test "heights are measured from the bottom of the axis" {
  usual = Axis { low: 600, high: 1000 }
  expect [100, 600, 700, 1000, 1300].map(it => usual.height_of(it))
    == [0.0, 0.0, 25.0, 100.0, 100.0]
  expect usual.ticks() == [600, 700, 800, 900, 1000]
  expect Axis { low: 300, high: 1100 }.ticks() == [300, 500, 700, 900, 1100]
}

test "every error bar fits, with no more than seven ticks" (readings: List<Permille>) {
  nights = columns(logbook_of(accepted(1, readings)))
  range = axis(nights)
  expect range.ticks().size <= 7
  if nights[0].estimate is some(found) {
    expect range.low <= found.mean - found.error and found.mean + found.error <= range.high
  }
}
