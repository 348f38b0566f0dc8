// Takes a flash from the camera through cleaning, the fit and the measurements.
import ./camera { Cell, Image }
import ./circle { Circle }
import ./cleaning { Hit }
import ./quality { Figures, Percent, Sector }
import ./ring { Permille, Photons, RingPixel }
import ./run { FlashId, Seed }
import ./sky { Cause }

pub const brightest_shade = 15

// A usual pixel on the ring's line has this shade, which leaves room above it for a shower.
const ring_shade = 10.0

// Noise is always shaded as if beside a ring that puts this many photons in such a pixel. Scaled to
// the real ring, it would look stronger beside a dim one.
const noise_scale = 18.0

// A kept pixel's light compared with its own ring's. Since dim and bright rings get the same
// shades, the picture doesn't give the reading away.
pub type Shade = Int where 0 <= it <= brightest_shade

pub type Look = dead | noise(Shade) | ring(Shade) | stray(Shade)
pub data Pixel { cell: Cell, look: Look }

// One sector of the ring. Its `strength` is 1 if it's as bright as the ring's usual lit sector. It
// has none if it's unlit, or if dead pixels leave too little of it to tell.
pub data Stretch { sector: Sector, strength: F64? }

// What the student isn't told until they've given their verdict. The photons are here because
// dividing one by the other gives the reading.
pub data Findings { reading: Permille, photons: Photons, cause: Cause }

pub type Flash {
  pub readonly seed: Seed,
  pub readonly id: FlashId,
  pub readonly pixels: List<Pixel>,
  pub readonly circle: Circle,
  pub readonly stretches: List<Stretch>,
  pub readonly figures: Figures,
  // How low the completeness could be, if it has a question mark. A verdict doesn't save this.
  pub readonly lowest_completeness: Percent?,
  findings: Findings,
}
  claim @figures.has_question_mark == (@lowest_completeness is not none)

// This is the only way to a flash's findings.
pub fn Flash.unseal(self) -> Findings { @findings }

// Like a real telescope's trigger, this passes over any exposure that no circle can be fitted to.
pub fn observe(seed: Seed, id: FlashId) -> Flash {
  claim result.seed == seed and result.id == id
  claim result.unseal().photons.agree_with(result.unseal().reading)

  cause = sky.cause_of(seed, id)
  efficiency = F64(run.mirrors(seed).efficiency(id.night)) / 1000.0
  dead = run.dead_pixels(seed, id.night)
  var rng = run.flash_rng(seed, id)
  loop {
    image = sky.expose(edit rng, cause, efficiency, dead)
    if analyze(seed, id, cause, image) is some(flash) { return flash }
  }
}

// No student is given this run, so the field guide's examples give none of their flashes away.
pub const example_seed: run.Seed = 4_000_000_002

pub fn example_of(cause: Cause) -> Flash {
  for number in 1..=run.flashes_per_night {
    id = FlashId { night: 1, number }
    if sky.cause_of(example_seed, id) == cause { return observe(example_seed, id) }
  }

  panic("every night has every cause")
}

fn analyze(seed: Seed, id: FlashId, cause: Cause, image: Image) -> Flash? {
  // Each figure comes from the image as the camera gave it, with nothing put in for dead pixels.
  claim if result is some(flash) {
    spec kept = cleaning.clean(image)
    spec along = ring.pixels_along(flash.circle, image, kept)
    circle.fit(kept) is some(found)
      and identical(found, flash.circle)
      and ring.reading(along) == flash.findings.reading
      and ring.photons(along) == flash.findings.photons
      and flash.figures.stray_light
        == quality.stray_light(flash.circle, kept, along, flash.findings.reading)
      and flash.lowest_completeness == quality.lowest_completeness(quality.by_sector(along))
      and usual_reading(quality.by_sector(along)) is some(usual)
      and flash.figures.tallest_bar == quality.tallest_bar(quality.by_sector(along), usual)
      and flash.stretches.size == ring.sector_count
      and every index, stretch in flash.stretches {
        stretch.sector == quality.sector(quality.by_sector(along)[index])
      }
  }

  claim if result is some(flash) {
    flash.figures.completeness == quality.completeness(flash.stretches.map(it => it.sector))
      and every pixel in flash.pixels {
        (pixel.look == :dead) == (image.get(pixel.cell) == some(:dead))
      }
  }

  hits = cleaning.clean(image)
  fitted = try circle.fit(hits)
  along = ring.pixels_along(fitted, image, hits)
  reading = try ring.reading(along)
  sectors = quality.by_sector(along)
  usual = try usual_reading(sectors)
  stretches = sectors.map(it => Stretch {
    sector: quality.sector(it),
    strength: quality.brightness(it).map(found => F64(found) / F64(usual)),
  })

  lowest_completeness = quality.lowest_completeness(sectors)
  Flash {
    seed,
    id,
    pixels: shade_pixels(image, hits, fitted, ring.peak_light() * F64(usual) / 1000.0),
    circle: fitted,
    stretches,
    figures: Figures {
      completeness: quality.completeness(stretches.map(it => it.sector)),
      stray_light: quality.stray_light(fitted, hits, along, reading),
      tallest_bar: quality.tallest_bar(sectors, usual),
      has_question_mark: lowest_completeness is not none,
    },
    lowest_completeness,
    findings: Findings { reading, photons: ring.photons(along), cause },
  }
}

// What the page can see of a flash follows from its image alone. It's the same whatever caused the
// flash, and whichever run's mirrors it came through.
pub proof fn shows_only_its_image(
  image: Image,
  one: (Seed, FlashId, Cause),
  other: (Seed, FlashId, Cause),
) {
  claim if analyze(one.0, one.1, one.2, image) is some(a)
      and analyze(other.0, other.1, other.2, image) is some(b) {
    identical(a, Flash { ..b, seed: a.seed, id: a.id, findings: a.findings })
  }
}

// The noise is the same on every night, so how it's drawn mustn't tell one flash from another.
pub proof fn noise_gives_nothing_away(one: Image, other: Image, source: (Seed, FlashId, Cause)) {
  claim if analyze(source.0, source.1, source.2, one) is some(a)
      and analyze(source.0, source.1, source.2, other) is some(b) {
    every here in a.pixels {
      every there in b.pixels {
        if here.look is :noise(_)
            and there.look is :noise(_)
            and one.get(here.cell) == other.get(there.cell) {
          here.look == there.look
        }
      }
    }
  }
}

// Dead pixels never make a gap. Along the same circle, a gap would still be one whatever they read.
pub proof fn dead_pixels_make_no_gap(fitted: Circle, image: Image, mended: Image, index: Int) {
  spec seen = ring.pixels_along(fitted, image, cleaning.clean(image))
  spec real = ring.pixels_along(fitted, mended, cleaning.clean(mended))

  require 0 <= index < ring.sector_count
  require every cell: Cell {
    image.get(cell) == some(:dead) or mended.get(cell) == image.get(cell)
  }

  claim if quality.sector(quality.by_sector(seen)[index]) == :gap {
    quality.sector(quality.by_sector(real)[index]) == :gap
  }

  quality.stays_cut_off(seen, real, index)
  prove every pixel in real { seen.any(it => it.cell == pixel.cell) }
  prove every pixel in seen {
    if not pixel.is_kept and pixel.signal != :dead and not pixel.glows_beside_dead {
      not cleaning.clean(mended).any(hit => hit.cell == pixel.cell)
        and not cleaning.glows_beside_dead(mended, pixel.cell)
        and mended.get(pixel.cell) != some(:dead)
    }
  } by {
    if pixel.signal != :dead and not pixel.glows_beside_dead {
      cleaning.stays_dropped(image, mended, pixel.cell)
    }
  }
}

// The median reading of the lit sectors, which neither a gap nor a shower moves much.
fn usual_reading(sectors: [List<RingPixel>]) -> Permille? {
  lit = sectors.filter(it => quality.sector(it) == :lit)
  readings = lit.filter_map(it => ring.reading(it)).filter(it => it > 0).sorted()
  readings.get(readings.size / 2)
}

fn shade_pixels(image: Image, hits: [Hit], fitted: Circle, usual_light: F64) -> List<Pixel> {
  claim every pixel in result {
    (pixel.look == :dead) == (image.get(pixel.cell) == some(:dead))
  }

  claim every pixel in result {
    if pixel.look is :noise(shade) {
      image.get(pixel.cell) is some(:light(light)) and shade == shade_of(light, noise_scale)
    }
  }

  kept = Set.of(hits.map(hit => hit.cell))
  image.map((cell, signal) => {
    :light(light) = signal else return Pixel { cell, look: :dead }

    if not kept.has(cell) {
      return Pixel { cell, look: :noise(shade_of(light, noise_scale)) }
    }

    shade = shade_of(light, usual_light)
    Pixel { cell, look: if fitted.touches(cell.center()) { :ring(shade) } else { :stray(shade) } }
  })
}

// The square root lets the noise show beside a ring that's twenty times as bright.
fn shade_of(light: Int, usual_light: F64) -> Shade {
  level = ring_shade * (F64(max(light, 0)) / usual_light).sqrt()
  level.round().to_int_clamped(0, brightest_shade)
}
