import random
import ./written { accepted, logbook_of, rejected, steady_nights }
import ./flash
import ./sky

test "the queue stays with a night until it has an estimate" {
  expect next(logbook_of([])) == FlashId { night: 1, number: 1 }
  expect next(logbook_of(accepted(1, [800, 800]) + rejected(1, 2)))
    == FlashId { night: 1, number: 5 }
  expect next(logbook_of(accepted(1, [800, 800, 800]))) == FlashId { night: 2, number: 1 }
}

test "a night with no estimate comes before even a wild one" {
  expect next(logbook_of(accepted(1, [100, 900, 2000])))?.night == 2
}

test "once every night has an estimate, the widest error bar is next" {
  expect next(logbook_of(steady_nights()))?.night == 1
  expect next(logbook_of(steady_nights() + accepted(1, [800])))?.night == 2
  expect next(logbook_of(steady_nights() + accepted(4, [700]) + accepted(7, [500])))?.night == 7
}

test "a night that has run out of flashes is passed over" {
  expect next(logbook_of(rejected(1, 20)))?.night == 2
}

test "the queue offers each of the 200 flashes once, whatever the verdicts" {
  var book = Logbook(11)
  var rng = random.new(each(1, 2))
  while next(book) is some(id) {
    expect book.judge(flash.observe(11, id), if rng.chance(0.4) { :accepted } else { :rejected })
  }

  expect book.entries.size == 200
}

test "a careful student settles every night close to the truth" {
  seed = u32(each(1..=5))
  var book = Logbook(seed)
  while run.nights().any(night => not (book.estimate(night)?.is_settled() else false)) {
    id = next(book) else panic("the queue ran out")
    verdict = if sky.cause_of(seed, id) == :whole { logbook.Verdict.accepted } else { :rejected }
    expect book.judge(flash.observe(seed, id), verdict)
  }

  expect book.entries.size < 100
  for night in run.nights() {
    expect ((book.estimate(night)?.mean else 0) - run.mirrors(seed).efficiency(night)).abs() < 60
  }
}
