// What a muon's ring looks like through perfect mirrors, and how a real one compares.
import math { tau }
import ./camera { Cell, Image, Reading }
import ./circle { Circle }
import ./cleaning { Hit }
import ./point { Point }

// Perfect mirrors deliver this many photons for each pixel's length of ring. So a ring's light
// grows with its radius, and its brightness for its size depends on the mirrors alone.
const photons_per_length = 30.0

// How far the optics smear the ring's line, as a standard deviation in pixels.
const blur = 0.45

// The ring is divided like a clock's face, with two sectors to an hour.
pub const sector_count = 24

// An efficiency in tenths of a percent. Stray light can push a ring's reading far past 100%.
pub type Permille = Int where 0 <= it <= 9999

// One pixel along a ring. `expected` is what perfect mirrors would give it, in thousandths of a
// photon, and `is_kept` says whether cleaning kept it.
pub data Sample {
  cell: Cell,
  sector: Int,
  reading: Reading,
  expected: Size,
  is_kept: Bool,
  glows_beside_dead: Bool,
  is_past_edge: Bool = false,
}

// The light along a ring, in whole photons: what the camera measured, and what perfect mirrors
// would have given.
pub data Photons { caught: Int, due: Int }

// The photons that perfect mirrors would put in a pixel right on a ring's line.
pub fn peak_light() -> F64 { photons_per_length * camera.row_height / (blur * tau.sqrt()) }

// The photons that perfect mirrors would put in the pixel at this point.
pub fn ideal_light(circle: Circle, point: Point) -> F64 {
  deviations = circle.distance_to(point) / blur
  peak_light() * (-deviations * deviations / 2.0).exp()
}

// The pixels along a circle. Light that fell past the camera's edge is lost, so a cell out there
// reads zero.
pub fn samples_along(circle: Circle, image: Image, hits: [Hit]) -> List<Sample> {
  // A dead pixel stays dead, and a working one has the light that it measured.
  claim every sample in result {
    if image.get(sample.cell) is some(reading) {
      sample.reading == reading
    } else {
      sample.reading == :light(0)
    }
  }

  claim every sample in result { sample.is_past_edge == not image.has(sample.cell) }
  claim every sample in result { sample.is_kept == hits.any(hit => hit.cell == sample.cell) }
  claim every sample in result {
    sample.glows_beside_dead == cleaning.glows_beside_dead(image, sample.cell)
  }

  // Which pixels are on the ring, and what they're due, doesn't depend on whether they work.
  claim every cell: Cell {
    result.any(sample => sample.cell == cell)
      == (camera.is_within(cell, 2 * camera.reach) and circle.touches(cell.center()))
  }

  claim every later in 0..result.size {
    every earlier in 0..later { result[earlier].cell != result[later].cell }
  }

  claim every sample in result {
    sample.expected == light_due(circle, sample.cell)
      and sample.sector == sector_of(sample.cell.center() - circle.center)
  }

  kept = Set.of(hits.map(hit => hit.cell))
  cells = camera.cells_within(2 * camera.reach).filter(cell => circle.touches(cell.center()))
  cells.map(cell => Sample {
    cell,
    sector: sector_of(cell.center() - circle.center),
    reading: image.get(cell) else :light(0),
    expected: light_due(circle, cell),
    is_kept: kept.has(cell),
    glows_beside_dead: cleaning.glows_beside_dead(image, cell),
    is_past_edge: not image.has(cell),
  })
}

fn light_due(circle: Circle, cell: Cell) -> Size {
  (1000.0 * ideal_light(circle, cell.center())).round().to_int_clamped(0, 1_000_000)
}

fn sector_of(offset: Point) -> Int {
  claim 0 <= result < sector_count

  (offset.angle() / tau * F64(sector_count)).floor().to_int_clamped(0, sector_count - 1)
}

pub fn Sample.is_dead(self) -> Bool { @reading is :dead }

// The light that arrived, as a share of what perfect mirrors would give. A dead pixel is left out
// of both amounts, and there's no answer if that leaves nothing to go by.
pub fn efficiency(samples: [Sample]) -> Permille? {
  claim (result is none) == samples.all(it => it.reading == :dead or it.expected == 0)

  expected = samples.sum(expected_if_working)
  if expected == 0 { return none }
  (samples.sum(light_if_working) * 1_000_000 / expected).clamp(0, 9999)
}

// The two amounts that the efficiency compares, so a dead pixel is left out of both here too.
pub fn photons(samples: [Sample]) -> Photons {
  // Every working pixel counts, whether or not cleaning kept it.
  claim result.caught == samples.sum(it => if it.reading is :light(light) { light } else { 0 })

  // A dark pixel was still due its light. The total is rounded once, and a half goes up.
  spec thousandths = samples.sum(it => if it.reading == :dead { 0 } else { it.expected })
  claim 1000 * result.due - 500 <= thousandths < 1000 * result.due + 500

  claim if efficiency(samples) is some(reading) { result.agree_with(reading) }

  Photons {
    caught: samples.sum(light_if_working),
    due: (samples.sum(expected_if_working) + 500) / 1000,
  }
}

fn light_if_working(sample: Sample) -> Int {
  if sample.reading is :light(light) { light } else { 0 }
}

fn expected_if_working(sample: Sample) -> Int {
  if sample.is_dead() { 0 } else { sample.expected }
}

// Whether a student who divides caught by due gets this reading. Due may be half a photon out, and
// a reading is rounded down. One at either end of its range also stands for anything past that end.
pub spec fn Photons.agree_with(self, reading: Permille) -> Bool {
  (reading == 0 or reading * (2 * @due - 1) <= 2000 * @caught)
    and (reading == 9999 or 2000 * @caught < (reading + 1) * (2 * @due + 1))
}

// A ring reads just as it would if its dead pixels didn't exist, and has the same photons.
pub proof fn dead_pixels_are_missing(samples: [Sample], at: Int) {
  require 0 <= at < samples.size, samples[at].reading == :dead
  claim efficiency(samples) == efficiency(samples.without(at))
  claim photons(samples) == photons(samples.without(at))
}

// Dead pixels never make the mirrors look worse. If each working pixel has the same share of its
// light, the ring reads exactly that share, however many others are dead.
pub proof fn dead_pixels_never_dim(samples: [Sample], share: Permille) {
  require every sample in samples {
    if sample.reading is :light(light) { light * 1_000_000 == share * sample.expected }
  }

  claim if efficiency(samples) is some(found) { found == share }

  proof sum_scaled(samples, share, expected_if_working, it => 1_000_000 * light_if_working(it))
}
