// What a muon's ring looks like through perfect mirrors, and how a real one compares.
import math { tau }
import ./camera { Cell, Image, Signal }
import ./circle { Circle }
import ./cleaning { Hit }
import ./point { Point }

// Perfect mirrors deliver this many photons for each pixel's length of ring. So a ring's light
// grows with its radius, and its brightness for its size depends on the mirrors alone.
const photons_per_length = 30.0

// How far the optics smear the ring's line, as a standard deviation in pixels.
const blur = 0.45

// The ring is divided like a clock's face, with two sectors to an hour.
pub const sector_count = 24

// A share of the light that was due, in tenths of a percent. The mirrors' real share is their
// efficiency, and one ring's is its reading, which stray light can push far past 100%.
pub type Permille = Int where 0 <= it <= 9999

// One pixel along a ring. `due` is what perfect mirrors would give it, in thousandths of a photon,
// and `is_kept` says whether cleaning kept it.
pub data RingPixel {
  cell: Cell,
  sector: Int,
  signal: Signal,
  due: Size,
  is_kept: Bool,
  glows_beside_dead: Bool,
  is_past_edge: Bool = false,
}

// The light along a ring, in whole photons: what the camera measured, and what perfect mirrors
// would have given.
pub data Photons { caught: Int, due: Int }

// The photons that perfect mirrors would put in a pixel right on a ring's line.
pub fn peak_light() -> F64 { photons_per_length * camera.row_height / (blur * tau.sqrt()) }

// The photons that perfect mirrors would put in the pixel at this point.
pub fn ideal_light(circle: Circle, point: Point) -> F64 {
  deviations = circle.distance_to(point) / blur
  peak_light() * (-deviations * deviations / 2.0).exp()
}

// The pixels along a circle. Light that fell past the camera's edge is lost, so a cell out there
// reads zero.
pub fn pixels_along(circle: Circle, image: Image, hits: [Hit]) -> List<RingPixel> {
  // A dead pixel stays dead, and a working one has the light that it measured.
  claim every pixel in result {
    if image.get(pixel.cell) is some(signal) {
      pixel.signal == signal
    } else {
      pixel.signal == :light(0)
    }
  }

  claim every pixel in result { pixel.is_past_edge == not image.has(pixel.cell) }
  claim every pixel in result { pixel.is_kept == hits.any(hit => hit.cell == pixel.cell) }
  claim every pixel in result {
    pixel.glows_beside_dead == cleaning.glows_beside_dead(image, pixel.cell)
  }

  // Which pixels are on the ring, and what they're due, doesn't depend on whether they work.
  claim every cell: Cell {
    result.any(pixel => pixel.cell == cell)
      == (camera.is_within(cell, 2 * camera.reach) and circle.touches(cell.center()))
  }

  claim every later in 0..result.size {
    every earlier in 0..later { result[earlier].cell != result[later].cell }
  }

  claim every pixel in result {
    pixel.due == light_due(circle, pixel.cell)
      and pixel.sector == sector_of(pixel.cell.center() - circle.center)
  }

  kept = Set.of(hits.map(hit => hit.cell))
  cells = camera.cells_within(2 * camera.reach).filter(cell => circle.touches(cell.center()))
  cells.map(cell => RingPixel {
    cell,
    sector: sector_of(cell.center() - circle.center),
    signal: image.get(cell) else :light(0),
    due: light_due(circle, cell),
    is_kept: kept.has(cell),
    glows_beside_dead: cleaning.glows_beside_dead(image, cell),
    is_past_edge: not image.has(cell),
  })
}

fn light_due(circle: Circle, cell: Cell) -> Size {
  (1000.0 * ideal_light(circle, cell.center())).round().to_int_clamped(0, 1_000_000)
}

fn sector_of(offset: Point) -> Int {
  claim 0 <= result < sector_count

  (offset.angle() / tau * F64(sector_count)).floor().to_int_clamped(0, sector_count - 1)
}

pub fn RingPixel.is_dead(self) -> Bool { @signal is :dead }

// The light that arrived, as a share of what perfect mirrors would give. A dead pixel is left out
// of both amounts, and there's no answer if that leaves nothing to go by.
pub fn reading(pixels: [RingPixel]) -> Permille? {
  claim (result is none) == pixels.all(it => it.signal == :dead or it.due == 0)

  due = pixels.sum(due_if_working)
  if due == 0 { return none }
  (pixels.sum(light_if_working) * 1_000_000 / due).clamp(0, 9999)
}

// The two amounts that the reading compares, so a dead pixel is left out of both here too.
pub fn photons(pixels: [RingPixel]) -> Photons {
  // Every working pixel counts, whether or not cleaning kept it.
  claim result.caught == pixels.sum(it => if it.signal is :light(light) { light } else { 0 })

  // A dark pixel was still due its light. The total is rounded once, and a half goes up.
  spec thousandths = pixels.sum(it => if it.signal == :dead { 0 } else { it.due })
  claim 1000 * result.due - 500 <= thousandths < 1000 * result.due + 500

  claim if reading(pixels) is some(found) { result.agree_with(found) }

  Photons { caught: pixels.sum(light_if_working), due: (pixels.sum(due_if_working) + 500) / 1000 }
}

fn light_if_working(pixel: RingPixel) -> Int {
  if pixel.signal is :light(light) { light } else { 0 }
}

fn due_if_working(pixel: RingPixel) -> Int {
  if pixel.is_dead() { 0 } else { pixel.due }
}

// Whether a student who divides caught by due gets this reading. Due may be half a photon out, and
// a reading is rounded down. One at either end of its range also stands for anything past that end.
pub spec fn Photons.agree_with(self, reading: Permille) -> Bool {
  (reading == 0 or reading * (2 * @due - 1) <= 2000 * @caught)
    and (reading == 9999 or 2000 * @caught < (reading + 1) * (2 * @due + 1))
}

// A ring reads just as it would if its dead pixels didn't exist, and has the same photons.
pub proof fn dead_pixels_are_missing(pixels: [RingPixel], at: Int) {
  require 0 <= at < pixels.size, pixels[at].signal == :dead
  claim reading(pixels) == reading(pixels.without(at))
  claim photons(pixels) == photons(pixels.without(at))
}

// Dead pixels never make the mirrors look worse. If each working pixel has the same share of its
// light, the ring reads exactly that share, however many others are dead.
pub proof fn dead_pixels_never_dim(pixels: [RingPixel], share: Permille) {
  require every pixel in pixels {
    if pixel.signal is :light(light) { light * 1_000_000 == share * pixel.due }
  }

  claim if reading(pixels) is some(found) { found == share }

  proof sum_scaled(pixels, share, due_if_working, it => 1_000_000 * light_if_working(it))
}
