// What a muon's ring looks like through perfect mirrors, and how a real one compares.
import math { tau }
import ./camera { Image, Reading }
import ./circle { Circle }
import ./cleaning { Hit }
import ./point { Point }

// Perfect mirrors deliver this many photons for each pixel's length of ring. So a ring's light
// grows with its radius, and its brightness for its size depends on the mirrors alone.
const photons_per_length = 30.0

// How far the optics smear the ring's line, as a standard deviation in pixels.
const blur = 0.45

// The ring is divided like a clock's face, with two sectors to an hour.
pub const sector_count = 24

// An efficiency in tenths of a percent. Stray light can push a ring's reading far past 100%.
pub type Permille = Int where 0 <= it <= 9999

// One pixel along a ring. `expected` is what perfect mirrors would give it, in thousandths of a
// photon, and `is_kept` says whether cleaning kept it.
pub data Sample { sector: Int, reading: Reading, expected: Size, is_kept: Bool }

// The photons that perfect mirrors would put in a pixel right on a ring's line.
pub fn peak_light() -> F64 { photons_per_length * camera.row_height / (blur * tau.sqrt()) }

// The photons that perfect mirrors would put in the pixel at this point.
pub fn ideal_light(circle: Circle, point: Point) -> F64 {
  deviations = circle.distance_to(point) / blur
  peak_light() * (-deviations * deviations / 2.0).exp()
}

// The pixels along a circle. Light that fell past the camera's edge is lost, so a ring that's cut
// off there is incomplete, and a cell out there reads zero.
pub fn samples_along(circle: Circle, image: Image, hits: [Hit]) -> List<Sample> {
  kept = Set.of(hits.map(hit => hit.cell))
  cells = camera.cells_within(2 * camera.reach).filter(cell => circle.touches(cell.center()))
  cells.map(cell => Sample {
    sector: sector_of(cell.center() - circle.center),
    reading: image.get(cell) else :light(0),
    expected: (1000.0 * ideal_light(circle, cell.center())).round().to_int_clamped(0, 1_000_000),
    is_kept: kept.has(cell),
  })
}

fn sector_of(offset: Point) -> Int {
  (offset.angle() / tau * F64(sector_count)).floor().to_int_clamped(0, sector_count - 1)
}

pub fn Sample.is_dead(self) -> Bool { @reading is :dead }

// The light that arrived, as a share of what perfect mirrors would give. A dead pixel is left out
// of both amounts, and there's no answer if that leaves nothing to go by.
pub fn efficiency(samples: [Sample]) -> Permille? {
  claim (result is none) == samples.all(it => it.reading == :dead or it.expected == 0)

  expected = samples.sum(expected_if_working)
  if expected == 0 { return none }
  (samples.sum(light_if_working) * 1_000_000 / expected).clamp(0, 9999)
}

fn light_if_working(sample: Sample) -> Int {
  if sample.reading is :light(light) { light } else { 0 }
}

fn expected_if_working(sample: Sample) -> Int {
  if sample.is_dead() { 0 } else { sample.expected }
}

// A ring reads just as it would if its dead pixels didn't exist.
pub proof fn dead_pixels_are_missing(samples: [Sample], at: Int) {
  require 0 <= at < samples.size, samples[at].reading == :dead
  claim efficiency(samples) == efficiency(samples.without(at))
}

// Dead pixels never make the mirrors look worse. If each working pixel has the same share of its
// light, the ring reads exactly that share, however many others are dead.
pub proof fn dead_pixels_never_dim(samples: [Sample], share: Permille) {
  require every sample in samples {
    if sample.reading is :light(light) { light * 1_000_000 == share * sample.expected }
  }

  claim if efficiency(samples) is some(found) { found == share }

  proof sum_scaled(samples, 1_000_000, light_if_working, it => 1_000_000 * light_if_working(it))
  proof sum_scaled(samples, share, expected_if_working, it => 1_000_000 * light_if_working(it))
}
