import math { tau }
import random
import ./camera { Image }
import ./drawn { middle_ring, ring_image, with_dead, with_signal }
import ./flash
import ./point { Point }
import ./run

fn sectors_in(image: Image) -> List<Sector> {
  by_sector(ring.pixels_along(middle_ring, image, cleaning.clean(image))).map(it => sector(it))
}

fn stray_in(image: Image) -> Percent {
  hits = cleaning.clean(image)
  pixels = ring.pixels_along(middle_ring, image, hits)
  stray_light(middle_ring, hits, pixels, ring.reading(pixels) else panic("no pixel works"))
}

// This covers the six sectors from twelve o'clock to three.
fn is_top_right(point: Point) -> Bool { point.x >= 0.0 and point.y < 0.0 }

// Seven pixels in the middle of the ring, with 700 photons in all.
fn with_shower(image: Image) -> Image { with_signal(image, :light(100), it => it.length() < 1.5) }

test "a whole ring is complete and has no stray light, bright or dim" {
  image = ring_image(middle_ring, each(0.5, 1.0))
  expect completeness(sectors_in(image)) == 100
  expect stray_in(image) == 0
}

test "a dark quarter is a gap" {
  sectors = sectors_in(with_signal(ring_image(middle_ring, 0.8), :light(0), is_top_right))
  expect sectors == List.filled(6, Sector.gap) + List.filled(18, Sector.lit)
  expect completeness(sectors) == 75
}

test "a dead quarter is missing, and the ring is still complete" {
  sectors = sectors_in(with_dead(ring_image(middle_ring, 0.8), is_top_right))
  expect sectors == List.filled(6, Sector.missing) + List.filled(18, Sector.lit)
  expect completeness(sectors) == 100
}

test "missing sectors count neither for a ring nor against it" {
  expect completeness([:lit, :gap, :missing, :missing]) == 50
  expect completeness([:missing, :missing]) == 0
  expect completeness([]) == 0
}

fn lowest_in(image: Image) -> Percent? {
  lowest_completeness(by_sector(ring.pixels_along(middle_ring, image, cleaning.clean(image))))
}

test "a dark quarter with one dead pixel in each sector is complete, but has a question mark" {
  var image = with_signal(ring_image(middle_ring, 0.8), :light(0), is_top_right)
  for pixels in by_sector(ring.pixels_along(middle_ring, image, []))[..6] {
    image[(pixels.min_by(it => it.due) else panic("a sector has pixels")).cell] = :dead
  }

  expect completeness(sectors_in(image)) == 100
  expect lowest_in(image) == 75
}

test "a ring has no question mark if it's only dead, or if it plainly misses the advice" {
  expect lowest_in(with_dead(ring_image(middle_ring, 0.8), is_top_right)) is none
  expect lowest_in(with_signal(ring_image(middle_ring, 0.8), :light(0), is_top_right)) is none
  expect lowest_completeness([]) is none
}

test "stray light is the share that's off the ring" {
  // The ring has 30 * 44 * 0.8 = 1,056 photons, and 700 / 1,756 is 39.9%.
  expect 39 <= stray_in(with_shower(ring_image(middle_ring, 0.8))) <= 40
}

test "dead pixels on the ring don't make the stray light look larger" {
  // Taking the dead quarter for dark would give 47%.
  expect 39 <= stray_in(with_shower(with_dead(ring_image(middle_ring, 0.8), is_top_right))) <= 40
}

// A sector with one lit pixel that has this reading, beside one that's dead.
fn lit_sector(reading: Int, due_to_dead: Size = 0) -> List<RingPixel> {
  lit = RingPixel {
    cell: camera.Cell { column: 0, row: 0 },
    sector: 0,
    signal: :light(reading),
    due: 1_000_000,
    is_kept: true,
    glows_beside_dead: false,
  }

  [lit, RingPixel { ..lit, signal: :dead, due: due_to_dead, is_kept: false }]
}

test "the tallest bar is rounded to a tenth, with a half going up" {
  expect tallest_bar([lit_sector(800), lit_sector(1159)], 800) == 14
  expect tallest_bar([lit_sector(1160), lit_sector(800)], 800) == 15
}

test "a dashed bar is never the tallest, even if no bar is solid" {
  dashed = lit_sector(4000, due_to_dead: 1_000_000)
  expect tallest_bar([dashed, lit_sector(800)], 800) == 10
  expect tallest_bar([dashed], 800) is none
}

test "a sector is a gap once more than half of all its light is past the edge, lit or not" {
  // Working and dead pixels on the camera are due 1,000,000 between them.
  inside = each(
    lit_sector(800),
    lit_sector(800, due_to_dead: 600_000).map(it => RingPixel { ..it, due: 500_000 }),
    lit_sector(800, due_to_dead: 1_000_000)[1..].list(),
  )

  outside = RingPixel { ..lit_sector(0)[0], is_kept: false, is_past_edge: true }
  expect sector(inside + [outside]) == sector(inside) and sector(inside) != :gap
  cut_off = inside + [RingPixel { ..outside, due: 1_000_001 }]
  expect sector(cut_off) == :gap and brightness(cut_off) is none
}

// How far a point is beyond the outermost pixels' centers, which lie on a hexagon.
fn distance_outside(point: Point) -> F64 {
  normals = List.filled_by(6, side => Point.polar(1.0, F64(side) * tau / 6.0))
  farthest = normals.map(it => it.x * point.x + it.y * point.y).max() else panic("it has sides")
  farthest - F64(camera.reach) * camera.row_height
}

test "wherever a ring lies, it has gaps where it's off the camera and nowhere else" (seed: u32) {
  var rng = random.new(seed)
  radius = 6.0 + 1.7 * rng.float()
  center = Point.polar(12.0 - radius + 5.5 * rng.float(), tau * rng.float())
  circle = Circle { center, radius }
  var image = ring_image(circle, 0.8)
  for cell in rng.sample(camera.pixels(), 60) { image[cell] = :dead }

  for index, pixels in by_sector(ring.pixels_along(circle, image, cleaning.clean(image))) {
    distances = [0.0, 0.5, 1.0].map(part => {
      distance_outside(center + Point.polar(radius, (F64(index) + part) * tau / 24.0))
    })

    if distances.all(it => it > 0.7) { expect sector(pixels) == :gap }
    if distances.all(it => it < 0.0) { expect sector(pixels) != :gap }
  }
}

// If this fails because the figures were meant to change, raise `edition` along with these sums.
test "the figures change only with their edition" {
  shown = [u32(7), 820, 937].flat_map(seed => {
    run.flashes().map(id => flash.observe(seed, id).figures)
  })

  sums = [
    shown.sum(it => it.completeness),
    shown.sum(it => it.stray_light),
    shown.sum(it => it.tallest_bar else 0),
    shown.count(it => it.has_question_mark),
  ]

  expect (edition, sums) == (1, [56496, 2774, 9552, 5])
}
