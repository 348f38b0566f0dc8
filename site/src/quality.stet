// The two figures that a ring is judged by. Both are shares, so neither says how bright it is.
import ./circle { Circle }
import ./cleaning { Hit }
import ./ring { Permille, Sample }

pub type Percent = Int where 0 <= it <= 100

// These are advice. The verdict is the student's.
pub const least_completeness = 90
pub const most_stray_light = 5

// One stretch of a ring. It's `missing` if dead pixels make it impossible to say.
pub type Sector = lit | gap | missing

// What the pixels of one sector show.
pub fn sector(samples: [Sample]) -> Sector {
  claim (result == :lit) == samples.any(sample => sample.is_kept)
  claim (result == :gap) == samples.all(sample => not sample.is_kept and sample.reading != :dead)

  if samples.any(sample => sample.is_kept) { return :lit }
  if samples.any(sample => sample.is_dead()) { :missing } else { :gap }
}

// The ring's pixels by sector, clockwise from the top.
pub fn by_sector(samples: [Sample]) -> List<List<Sample>> {
  claim result.size == ring.sector_count
  claim every index, members in result { members == samples.filter(it => it.sector == index) }

  List.filled_by(ring.sector_count, index => samples.filter(sample => sample.sector == index))
}

// The share of sectors that are lit, rounded down, out of those that aren't missing.
pub fn completeness(sectors: [Sector]) -> Percent {
  spec lit_count = sectors.count(it => it == :lit)
  spec gap_count = sectors.count(it => it == :gap)
  claim result == if lit_count == 0 { 0 } else { 100 * lit_count / (lit_count + gap_count) }

  // Only a real gap keeps a ring from being complete.
  claim (result == 100) == (sectors.has(:lit) and not sectors.has(:gap))

  lit = sectors.count(it => it == :lit)
  if lit == 0 { return 0 }
  100 * lit / (lit + sectors.count(it => it == :gap))
}

// The share of the flash's light that's off the ring. The ring's own light is worked out from its
// efficiency, since adding up its pixels would count the dead ones as dark.
pub fn stray_light(
  circle: Circle,
  hits: [Hit],
  samples: [Sample],
  efficiency: Permille,
) -> Percent {
  spec off_ring = hits.sum(hit => if circle.touches(hit.cell.center()) { 0 } else { hit.light })
  spec whole_ring = samples.sum(sample => sample.expected) * efficiency / 1_000_000
  claim result == if off_ring == 0 { 0 } else { 100 * off_ring / (off_ring + whole_ring) }

  stray = hits.filter(hit => not circle.touches(hit.cell.center())).sum(hit => hit.light)
  if stray == 0 { return 0 }
  on_ring = samples.sum(sample => sample.expected) * efficiency / 1_000_000
  100 * stray / (stray + on_ring)
}

// Dead pixels on a ring never make its stray light look larger. If each pixel would have had the
// same share of its light, the figure is just what it would be if they all worked.
pub proof fn dead_pixels_add_no_stray_light(
  circle: Circle,
  hits: [Hit],
  working: [Sample],
  damaged: [Sample],
  share: Permille,
) {
  require every sample in working {
    sample.reading is :light(light) and light * 1_000_000 == share * sample.expected
  }

  require damaged.size == working.size
  require every index, sample in damaged {
    sample.expected == working[index].expected
      and (sample.reading == :dead or sample.reading == working[index].reading)
  }

  claim if ring.efficiency(damaged) is some(found)
      and stray_light(circle, hits, damaged, found) returns shown
      and stray_light(circle, hits, working, share) returns fair {
    shown == fair
  }

  ring.dead_pixels_never_dim(damaged, share)
}
