// Turns one night's accepted readings into a result with an error bar.
import ./ring { Permille }

pub const fewest_rings = 3

// Even good rings scatter by about three points. Assuming at least that much keeps a few rings that
// happen to agree from passing for a precise result.
const usual_scatter = 30

// A night is settled once its error is this small.
pub const settled_error = 20

// Both are in tenths of a percentage point, and `error` is the mean's standard error.
pub data Estimate { efficiency: Permille, error: Int }

pub fn Estimate.is_settled(self) -> Bool { @error <= settled_error }

pub fn from_readings(readings: [Permille]) -> Estimate? {
  claim (result is none) == (readings.size < 3)

  // It's the mean, rounded to the nearest tenth of a point, and each reading has the same weight.
  claim if result is some(found) {
    2 * (found.efficiency * readings.size - readings.sum(it => it)).abs() <= readings.size
  }

  count = readings.size
  if count < fewest_rings { return none }
  mean = (readings.sum(it => it) + count / 2) / count
  variance = readings.sum(it => (it - mean) * (it - mean)) / (count - 1)
  Estimate {
    efficiency: mean,
    error: rounded_root(max(variance, usual_scatter * usual_scatter), count),
  }
}

// The square root of a fraction, to the nearest whole number.
fn rounded_root(above: Int, below: Int) -> Int { ((4 * above / below).isqrt() + 1) / 2 }

test "two rings give no estimate, and three do" {
  expect from_readings([]) is none
  expect from_readings([800, 800]) is none
  expect from_readings([800, 810, 792]) == Estimate { efficiency: 801, error: 17 }
}

test "rings that agree exactly still have an error, which shrinks as more are added" {
  errors = [3, 4, 9].map(count => from_readings(List<Permille>.filled(count, 750))?.error else 0)
  expect errors == [17, 15, 10]
}

test "a wild ring widens the error" {
  // These deviate by 100, 100 and 200, so the variance is 30,000, and a third of that is 100
  // squared.
  expect from_readings([800, 800, 500]) == Estimate { efficiency: 700, error: 100 }
}

test "a night is settled at two points of error, and not above" {
  expect Estimate { efficiency: 800, error: 20 }.is_settled()
  expect not Estimate { efficiency: 800, error: 21 }.is_settled()
}
