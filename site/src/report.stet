// Sums up a run that's over, and compares it with what really happened.
import ./limits { Limits }
import ./logbook { Logbook }
import ./plot { Column }
import ./ring { Permille }
import ./run { Night }

pub data Tally { judged: Int, good_calls: Int, bad_accepted: Int, good_rejected: Int }

// Counts the verdicts that limits gave, or else those that were given by hand.
pub fn tally(book: Logbook, is_by_limits: Bool) -> Tally {
  entries = book.entries.filter(entry => (entry.by_limits is not none) == is_by_limits)
  mistakes = entries.filter(entry => not entry.is_good_call())
  Tally {
    judged: entries.size,
    good_calls: entries.size - mistakes.size,
    bad_accepted: mistakes.count(entry => entry.verdict == :accepted),
    good_rejected: mistakes.count(entry => entry.verdict == :rejected),
  }
}

// The limits that judged the rest, if any did. That ends the run, so they gave its last verdict.
pub fn limits_used(book: Logbook) -> Limits? { (try book.entries.last()).by_limits }

// A night that has an estimate, in a run whose truth is known.
pub data Measured { night: Night, mean: Permille, truth: Permille }

// The share of the light that the mirrors lost. Accepting bad rings can put a night above 100%.
pub fn Measured.loss(self) -> Int { max(1000 - @mean, 0) }

pub fn measured(nights: [Column]) -> List<Measured> {
  nights.filter_map(it => Measured {
    night: it.night,
    mean: (try it.estimate).mean,
    truth: try it.truth,
  })
}

pub fn dimmest(nights: [Measured]) -> Measured? { nights.min_by(it => it.mean) }

// How far the estimates are from the truth on average, in either direction.
pub fn average_miss(nights: [Measured]) -> Int? {
  if nights.is_empty() { return none }
  (nights.sum(it => (it.mean - it.truth).abs()) + nights.size / 2) / nights.size
}

// How far the chart moves as this night begins. It takes an estimate on both sides.
pub fn change_on(nights: [Measured], night: Night) -> Int? {
  before = try nights.first_where(it => it.night == night - 1)
  after = try nights.first_where(it => it.night == night)
  after.mean - before.mean
}
