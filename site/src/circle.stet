// Fits a circle to the pixels that cleaning has kept.
import random
import ./cleaning { Hit }
import ./point { Point }

// A muon's ring has a radius of about a degree, so a circle of a very different size isn't one.
const least_radius = 5.0
const most_radius = 9.0

// A pixel this close to a circle counts as being on it.
const half_width = 1.25

const guesses = 150

pub data Circle { center: Point, radius: F64 }

// How far a point is from the circle's line, inside or out.
pub fn Circle.distance_to(self, point: Point) -> F64 {
  ((point - @center).length() - @radius).abs()
}

pub fn Circle.touches(self, point: Point) -> Bool { @distance_to(point) <= half_width }

// A shower's light would drag a plain fit off the ring. So this first finds a circle that many
// pixels agree on, and then refines it with those pixels alone.
pub fn fit(hits: [Hit]) -> Circle? {
  claim if result is some(found) { least_radius <= found.radius <= most_radius }

  var circle = try best_guess(hits)
  for _ in 0..3 {
    circle = try least_squares(hits.filter(hit => circle.touches(hit.cell.center())))
  }

  circle
}

// Tries circles through three pixels at a time. The same pixels always give the same answer.
fn best_guess(hits: [Hit]) -> Circle? {
  var rng = random.new(0)
  var candidates = List<Circle>()
  for _ in 0..guesses {
    if least_squares(rng.sample(hits, 3)) is some(circle) { candidates.push(circle) }
  }

  centers = hits.map(hit => hit.cell.center())
  candidates.max_by(
    circle => centers.count(center => circle.distance_to(center) < half_width / 2.0)
  )
}

// Kåsa's fit, with each pixel weighted by its light. It's none if the pixels are in a line, or if
// their circle is the wrong size for a muon.
fn least_squares(hits: [Hit]) -> Circle? {
  claim if result is some(found) { least_radius <= found.radius <= most_radius }

  middle = Point { x: mean(hits, it => it.x), y: mean(hits, it => it.y) }
  var xx = 0.0, xy = 0.0, yy = 0.0, pull = Point {}
  for hit in hits {
    offset = hit.cell.center() - middle
    weight = F64(hit.light)
    xx += weight * offset.x * offset.x
    xy += weight * offset.x * offset.y
    yy += weight * offset.y * offset.y
    pull += offset * (weight * offset.length().powi(2) / 2.0)
  }

  determinant = xx * yy - xy * xy
  if determinant < 1e-6 { return none }
  shift = Point { x: pull.x * yy - pull.y * xy, y: pull.y * xx - pull.x * xy } / determinant
  center = middle + shift

  // A blurred ring has more pixels outside its line than inside. Their plain mean distance would
  // make it too large, and so too dim for its size, where the harmonic mean doesn't.
  radius = 1.0 / mean(hits, it => 1.0 / (it - center).length())
  if least_radius <= radius <= most_radius { Circle { center, radius } } else { none }
}

// The average of something about the pixels' centers, in which brighter ones count for more.
fn mean(hits: [Hit], measure: fn(Point) -> F64) -> F64 {
  hits.sum(hit => F64(hit.light) * measure(hit.cell.center())) / F64(hits.sum(hit => hit.light))
}
