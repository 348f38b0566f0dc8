import ./written { accepted, logbook_of, logbook_text, rejected }

const first = FlashId { night: 1, number: 1 }

test "a ring counts once, and its first verdict stands" {
  var book = Logbook(7)
  ring = flash.observe(7, first)
  expect book.judge(ring, :accepted)
  expect not book.judge(ring, :accepted) and not book.judge(ring, :rejected)
  expect book.readings(1) == [ring.unseal().efficiency]
}

test "a flash from another run is refused, and so is any once the run is finished" {
  var book = Logbook(7)
  expect not book.judge(flash.observe(8, first), :accepted)
  book.finish()
  expect not book.judge(flash.observe(7, first), :accepted)
  expect book.entries.is_empty()
}

test "neither rejected rings nor other nights' rings make up the three" {
  book = logbook_of(accepted(1, [800, 820]) + rejected(1, 5) + accepted(2, [700, 710, 720]))
  expect book.estimate(1) is none
  expect book.estimate(2) == Estimate { efficiency: 710, error: 17 }
}

test "an effect is the one that its verdict had at the time" {
  book = logbook_of(accepted(1, [800, 810, 820]) + rejected(1, 1) + accepted(1, [850]))
  three = Estimate { efficiency: 810, error: 17 }
  effects = [3, 4, 5].filter_map(number => book.effect_of(FlashId { night: 1, number }))
  expect effects.map(it => it.rings) == [3, 3, 4]
  expect effects.map(it => it.before) == [none, three, three]
  expect effects.map(it => it.after) == [three, three, Estimate { efficiency: 820, error: 15 }]
  expect book.effect_of(FlashId { night: 1, number: 6 }) is none
}

test "a saved logbook that has a ring twice can't be read" {
  text = logbook_text(accepted(1, [800, 810]))
  expect json.try_decode<Logbook>(text) is not none
  expect json.try_decode<Logbook>(text.replace(`"number":2`, `"number":1`)) is none
}

test "a finished run is still finished when it's been saved and read back" {
  var book = logbook_of(accepted(1, [800]))
  book.finish()
  expect json.try_decode<Logbook>(json.encode(book))?.is_finished == true
}
