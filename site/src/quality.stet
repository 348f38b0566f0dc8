// The figures that a ring is judged by. Its completeness, its stray light and its tallest bar are
// each set against its own light, so none of them says how bright it is.
import json { Json }
import ./circle { Circle }
import ./cleaning { Hit }
import ./ring { Permille, RingPixel }

pub type Percent = Int where 0 <= it <= 100

// What a flash shows, a verdict is saved with, and the limits go by. `tallest_bar` is in tenths,
// and is none if no bar is solid. A flash has a question mark if it has a `lowest_completeness`.
pub data Figures {
  completeness: Percent,
  stray_light: Percent,
  tallest_bar: Int?,
  has_question_mark: Bool,
}

pub Figures is Json { has_question_mark as "has_doubt" }

// This numbers the rules below. Raise it with any change that moves a flash's figures, here or in
// the cleaning or the fit, so that judged.stet works out those in older saves again.
pub const edition = 1

// These are advice. The verdict is the student's.
pub const advised_completeness = 90
pub const advised_stray_light = 5

// One stretch of a ring. It's `missing` if dead pixels make it impossible to say.
pub type Sector = lit | gap | missing

// What the pixels of one sector show. It's a gap if the camera's edge cuts off most of its light.
pub fn sector(pixels: [RingPixel]) -> Sector {
  spec past_edge = pixels.sum(it => if it.is_past_edge { it.due } else { 0 })
  spec is_cut_off = 2 * past_edge > pixels.sum(it => it.due)
  claim (result == :lit) == (not is_cut_off and pixels.any(pixel => pixel.is_kept))
  claim (result == :gap)
    == (is_cut_off
      or pixels.all(it => not it.is_kept and it.signal != :dead and not it.glows_beside_dead))

  if is_mostly_past_edge(pixels) { return :gap }
  if pixels.any(pixel => pixel.is_kept) { return :lit }
  if pixels.any(pixel => pixel.is_dead() or pixel.glows_beside_dead) { :missing } else { :gap }
}

// That light is known to be lost, whatever the sector's other pixels saw or might have seen.
fn is_mostly_past_edge(pixels: [RingPixel]) -> Bool {
  2 * pixels.filter(it => it.is_past_edge).sum(it => it.due) > pixels.sum(it => it.due)
}

// Whether a sector is cut off goes by where its pixels are, and not by what they read.
pub proof fn stays_cut_off(seen: [RingPixel], real: [RingPixel], index: Int) {
  require seen.size == real.size
  require every at, pixel in seen {
    real[at].sector == pixel.sector
      and real[at].due == pixel.due
      and (real[at].is_past_edge or not pixel.is_past_edge)
  }

  spec one = seen.filter(it => it.sector == index)
  spec other = real.filter(it => it.sector == index)
  claim one.sum(it => it.due) == other.sum(it => it.due)
  claim one.sum(it => if it.is_past_edge { it.due } else { 0 })
    <= other.sum(it => if it.is_past_edge { it.due } else { 0 })

  if seen.size > 0 {
    stays_cut_off(seen[..seen.size - 1], real[..real.size - 1], index)
  }
}

// What a lit sector reads by itself. If dead pixels were due most of its light, those that are left
// are on the ring's fringe, where a photon or two of noise would pass for a shower or a break.
pub fn brightness(pixels: [RingPixel]) -> Permille? {
  spec due_to_dead = pixels.sum(it => if it.signal == :dead { it.due } else { 0 })
  spec can_tell = sector(pixels) == :lit and 2 * due_to_dead < pixels.sum(it => it.due)
  claim result == if can_tell { ring.reading(pixels) } else { none }

  if sector(pixels) == :lit and is_mostly_working(pixels) { ring.reading(pixels) } else { none }
}

// The brightest sector against the `usual` one, in tenths. A sector that has no brightness is drawn
// as a gap or in dashes, and doesn't count.
pub fn tallest_bar(sectors: [List<RingPixel>], usual: Permille) -> Int? {
  require usual > 0
  claim (result is none) == sectors.all(it => brightness(it) is none)

  // No solid bar rounds to more than this, and one rounds to just this. A half goes up.
  claim if result is some(tenths) {
    sectors.all(it => 20 * (brightness(it) else 0) < (2 * tenths + 1) * usual)
      and sectors.any(it => brightness(it) is some(bar) and (2 * tenths - 1) * usual <= 20 * bar)
  }

  brightest = try sectors.filter_map(it => brightness(it)).max()
  (20 * brightest + usual) / (2 * usual)
}

// Whether working pixels were due more of a sector's light than dead ones.
fn is_mostly_working(pixels: [RingPixel]) -> Bool {
  2 * pixels.filter(it => it.is_dead()).sum(it => it.due) < pixels.sum(it => it.due)
}

// The ring's pixels by sector, clockwise from the top.
pub fn by_sector(pixels: [RingPixel]) -> List<List<RingPixel>> {
  claim result.size == ring.sector_count
  claim every index, members in result { members == pixels.filter(it => it.sector == index) }

  List.filled_by(ring.sector_count, index => pixels.filter(pixel => pixel.sector == index))
}

// The share of sectors that are lit, rounded down, out of those that aren't missing.
pub fn completeness(sectors: [Sector]) -> Percent {
  spec lit_count = sectors.count(it => it == :lit)
  spec gap_count = sectors.count(it => it == :gap)
  claim result == if lit_count == 0 { 0 } else { 100 * lit_count / (lit_count + gap_count) }

  // Only a real gap keeps a ring from being complete.
  claim (result == 100) == (sectors.has(:lit) and not sectors.has(:gap))

  // Leaving out the missing sectors does no more for a ring than lighting them would.
  claim result * sectors.size <= 100 * (sectors.size - gap_count)

  lit = sectors.count(it => it == :lit)
  if lit == 0 { return 0 }
  100 * lit / (lit + sectors.count(it => it == :gap))
}

// One dead pixel makes an unlit sector missing, even if the rest of it is dark. That can lift a
// broken ring's completeness past the advice. So if a ring is seen to be broken, and passes only
// because its missing sectors are left out, this is the least that its completeness could be.
pub fn lowest_completeness(sectors: [List<RingPixel>]) -> Percent? {
  spec shown = completeness(sectors.map(it => sector(it)))
  spec lit_count = sectors.count(it => sector(it) == :lit)

  // A ring that's seen to be broken never passes on the strength of sectors that nobody saw.
  claim if shown >= 90 and result is none and sectors.any(it => is_seen_dark(it)) {
    100 * lit_count >= 90 * sectors.size
  }

  // Missing sectors alone never give a ring a question mark.
  claim if result is some(lowest) {
    sectors.any(it => is_seen_dark(it))
      and lowest == 100 * lit_count / sectors.size
      and lowest < 90 <= shown
  }

  if not sectors.any(it => is_seen_dark(it)) { return none }
  found = sectors.map(it => sector(it))
  lowest = 100 * found.count(it => it == :lit) / found.size
  if lowest < advised_completeness <= completeness(found) { lowest } else { none }
}

// Whether a sector is unlit, going by working pixels that were due most of its light. One that
// glows beside a dead pixel may well be ring light, so then it isn't seen to be dark.
fn is_seen_dark(pixels: [RingPixel]) -> Bool {
  spec due_to_dead = pixels.sum(it => if it.signal == :dead { it.due } else { 0 })
  spec all_due = pixels.sum(it => it.due)
  claim result
    == (sector(pixels) == :gap
      or (sector(pixels) == :missing
        and 2 * due_to_dead < all_due
        and pixels.all(it => not it.glows_beside_dead)))

  match sector(pixels) {
    :lit => false
    :gap => true
    :missing => is_mostly_working(pixels) and not pixels.any(it => it.glows_beside_dead)
  }
}

// The share of the flash's light that's off the ring. The ring's own light is worked out from its
// reading, since adding up its pixels would count the dead ones as dark.
pub fn stray_light(circle: Circle, hits: [Hit], pixels: [RingPixel], reading: Permille) -> Percent {
  spec off_ring = hits.sum(hit => if circle.touches(hit.cell.center()) { 0 } else { hit.light })
  spec whole_ring = pixels.sum(pixel => pixel.due) * reading / 1_000_000
  claim result == if off_ring == 0 { 0 } else { 100 * off_ring / (off_ring + whole_ring) }

  stray = hits.filter(hit => not circle.touches(hit.cell.center())).sum(hit => hit.light)
  if stray == 0 { return 0 }
  on_ring = pixels.sum(pixel => pixel.due) * reading / 1_000_000
  100 * stray / (stray + on_ring)
}

// Given the same circle and the same light off it, dead pixels don't change an evenly lit ring's
// stray light. They can still change which light cleaning keeps.
pub proof fn dead_pixels_add_no_stray_light(
  circle: Circle,
  hits: [Hit],
  working: [RingPixel],
  damaged: [RingPixel],
  share: Permille,
) {
  require every pixel in working {
    pixel.signal is :light(light) and light * 1_000_000 == share * pixel.due
  }

  require damaged.size == working.size
  require every index, pixel in damaged {
    pixel.due == working[index].due
      and (pixel.signal == :dead or pixel.signal == working[index].signal)
  }

  claim if ring.reading(damaged) is some(found)
      and stray_light(circle, hits, damaged, found) returns shown
      and stray_light(circle, hits, working, share) returns fair {
    shown == fair
  }

  ring.dead_pixels_never_dim(damaged, share)
}
