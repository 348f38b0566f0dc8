// Turns one night's accepted readings into a result with an error bar.
import ./ring { Permille }

pub const fewest_rings = 3

// Even good rings scatter by about three points. Assuming at least that much keeps a few rings that
// happen to agree from passing for a precise result.
const usual_scatter = 30

// A night is settled once its error is this small.
pub const settled_error = 20

// A night's mean reading and its standard error, both in tenths of a percentage point.
pub data Estimate { mean: Permille, error: Int }

pub fn Estimate.is_settled(self) -> Bool {
  claim result == (@error <= 20)

  @error <= settled_error
}

pub fn from_readings(readings: [Permille]) -> Estimate? {
  claim (result is none) == (readings.size < 3)

  // It's the mean, rounded to the nearest tenth of a point, and each reading has the same weight.
  claim if result is some(found) {
    2 * (found.mean * readings.size - readings.sum(it => it)).abs() <= readings.size
  }

  // The error is the nearest whole number to the exact standard error, with a half going up.
  claim if result is some(found) {
    error_reaches(readings, 2 * found.error - 1)
      and not error_reaches(readings, 2 * found.error + 1)
  }

  count = readings.size
  if count < fewest_rings { return none }
  total = readings.sum(it => it)

  // The variance is kept as a fraction, `spread / pairs`, since rounding it or the mean first could
  // change the error's last digit.
  spread = count * readings.sum(it => it * it) - total * total
  pairs = count * (count - 1)
  error = rounded_root(max(spread, usual_scatter * usual_scatter * pairs), pairs * count)
  proof reaches_by_spread(readings, spread, 2 * error - 1)
  proof reaches_by_spread(readings, spread, 2 * error + 1)
  Estimate { mean: (total + count / 2) / count, error }
}

// Whether the mean's standard error is at least `halves / 2`, for rings that scatter by three
// points or more. It's the textbook formula, squared and multiplied through so that nothing is
// rounded.
spec fn error_reaches(readings: [Permille], halves: Int) -> Bool {
  n = readings.size
  deviations = squared_deviations(readings, n, readings.sum(it => it))
  halves <= 0
    or halves * halves * n <= 4 * 30 * 30
    or halves * halves * n * n * n * (n - 1) <= 4 * deviations
}

spec fn squared_deviations(readings: [Permille], scale: Int, center: Int) -> Int {
  readings.sum(it => (scale * it - center) * (scale * it - center))
}

// The code's shortcut, which needs no mean, agrees with the textbook.
proof fn reaches_by_spread(readings: [Permille], spread: Int, halves: Int) {
  spec n = readings.size
  spec total = readings.sum(it => it)

  require n >= 2, spread == n * readings.sum(it => it * it) - total * total

  claim error_reaches(readings, halves)
    == (halves <= 0 or halves * halves * (n * (n - 1) * n) <= 4 * max(spread, 900 * (n * (n - 1))))

  squares_expand(readings, n, total)

  // This is why they agree: the two differ only by a factor of n.
  prove squared_deviations(readings, n, total) == n * spread
}

proof fn squares_expand(readings: [Permille], scale: Int, center: Int) {
  claim squared_deviations(readings, scale, center)
    == scale * scale * readings.sum(it => it * it)
      - 2 * scale * center * readings.sum(it => it)
      + readings.size * center * center

  if readings.size > 0 { squares_expand(readings[..readings.size - 1], scale, center) }
}

// The square root of a fraction, to the nearest whole number.
fn rounded_root(above: Int, below: Int) -> Int {
  require above >= 0, below > 0
  claim result >= 0
  claim result == 0 or (2 * result - 1) * (2 * result - 1) * below <= 4 * above
  claim 4 * above < (2 * result + 1) * (2 * result + 1) * below

  ((4 * above / below).isqrt() + 1) / 2
}

test "two rings give no estimate, and three do" {
  expect from_readings([]) is none
  expect from_readings([800, 800]) is none
  expect from_readings([800, 810, 792]) == Estimate { mean: 801, error: 17 }
}

test "rings that agree exactly still have an error, which shrinks as more are added" {
  errors = [3, 4, 9].map(count => from_readings(List<Permille>.filled(count, 750))?.error else 0)
  expect errors == [17, 15, 10]
}

test "a wild ring widens the error" {
  // These deviate by 100, 100 and 200, so the variance is 30,000, and a third of that is 100
  // squared.
  expect from_readings([800, 800, 500]) == Estimate { mean: 700, error: 100 }
}

test "an error just under a half is rounded down" {
  // Their standard error is 18.499. Measuring from the rounded mean, 801, would make it 18.5.
  expect from_readings([748, 830, 805, 822]) == Estimate { mean: 801, error: 18 }
}

type NightOfReadings = List<Permille> where 3 <= it.size <= 20

test "the error is the textbook's" (readings: NightOfReadings) {
  count = F64(readings.size)
  mean = readings.sum(it => F64(it)) / count
  scatter = (readings.sum(it => (F64(it) - mean).powi(2)) / (count - 1.0)).sqrt()
  found = from_readings(readings) else panic("there's no estimate")
  expect (F64(found.error) - max(scatter, 30.0) / count.sqrt()).abs() <= 0.5 + 1e-9
}

test "a night is settled at two points of error, and not above" {
  expect Estimate { mean: 800, error: 20 }.is_settled()
  expect not Estimate { mean: 800, error: 21 }.is_settled()
}
