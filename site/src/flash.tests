import math
import ./drawn { middle_ring, ring_image, with_dead, with_signal }
import ./point

const first = FlashId { night: 1, number: 1 }

// The 600 flashes of three runs.
fn survey() -> List<Flash> {
  [u32(1), 2, 3].flat_map(seed => run.flashes().map(id => observe(seed, id)))
}

// How far a flash's reading is from the truth, in tenths of a point.
fn Flash.error(self) -> Int { @findings.reading - run.mirrors(@seed).efficiency(@id.night) }

fn Flash.follows_advice(self) -> Bool {
  @figures.completeness >= quality.advised_completeness
    and @figures.stray_light <= quality.advised_stray_light
}

fn mean_error(flashes: [Flash]) -> Int { flashes.sum(it => it.error()) / flashes.size }

fn analyzed(image: Image) -> Flash {
  analyze(0, first, :whole, image) else panic("no circle fits")
}

test "whole rings read true, scatter by three points, and nearly all pass the advice" {
  whole = survey().filter(it => it.findings.cause == :whole)
  expect mean_error(whole).abs() <= 4
  expect 27 <= (whole.sum(it => it.error().pow(2)) / whole.size).isqrt() <= 33
  expect whole.count(it => it.follows_advice() and it.lowest_completeness is none)
    >= whole.size * 97 / 100
}

test "whole rings read true where dead pixels hide a sector" {
  crossed = survey().filter(flash => {
    flash.findings.cause == :whole and flash.stretches.any(it => it.sector == :missing)
  })

  expect crossed.size >= 30
  expect mean_error(crossed).abs() <= 10
}

test "incomplete rings read low, and light on a ring makes it read high" {
  flashes = survey()
  for cause in [Cause.arc, :clipped] {
    expect mean_error(flashes.filter(it => it.findings.cause == cause)) < -200
  }

  for cause in [Cause.shower_on_top, :pair] {
    expect mean_error(flashes.filter(it => it.findings.cause == cause)) > 100
  }
}

test "a flawed flash that passes the advice still shows a bump or a dip" {
  for flash in survey() {
    if flash.findings.cause != :whole and flash.follows_advice() {
      expect flash.stretches.any(it => (it.strength else 0.0) > 1.6 or it.sector == :gap)
    }
  }
}

test "the tallest bar is the tallest that's drawn, to the nearest tenth" {
  for flash in survey() {
    drawn = flash.stretches.filter_map(it => it.strength).max() else panic("no bar is solid")
    expect flash.figures.tallest_bar is some(tenths)
      and (F64(tenths) - 10.0 * drawn).abs() <= 0.5 + 1e-9
  }
}

test "caught over due is the reading, give or take rounding" {
  flashes = survey()
  expect flashes.any(it => it.findings.photons.caught > it.findings.photons.due)
  for flash in flashes {
    caught = 1000.0 * F64(flash.findings.photons.caught)
    due = F64(flash.findings.photons.due)
    expect caught / (due + 0.5) - 1.0 < F64(flash.findings.reading) <= caught / (due - 0.5)
  }
}

test "a wider ring is due more photons, at thirty for each pixel's length" {
  radius = each(6.0, 6.7, 7.6)
  found = analyzed(ring_image(Circle { ..middle_ring, radius }, 0.8)).findings.photons
  expect (F64(found.due) / (math.tau * radius) - 30.0).abs() < 0.5
}

test "a gap was still due its photons, dead pixels weren't, and a shower off the ring isn't caught" {
  image = ring_image(middle_ring, 0.8)
  whole = analyzed(image).findings.photons
  showered = analyzed(with_signal(image, :light(20), it => it.length() < 1.5))
  expect showered.figures.stray_light > 5 and showered.findings.photons == whole

  // A third of the ring is to the right of this.
  broken = analyzed(with_signal(image, :light(0), it => it.x > 3.4)).findings.photons
  hidden = analyzed(with_dead(image, it => it.x > 3.4)).findings.photons
  expect (broken.due - whole.due).abs() <= 10 and broken.caught == hidden.caught
  expect 64 <= 100 * hidden.due / whole.due <= 68 and 64 <= 100 * hidden.caught / whole.caught <= 68
}

// The flashes of one kind in forty runs, each beside the same light on a camera with no dead
// pixels.
fn twins(cause: Cause) -> List<(Flash, Flash)> {
  var pairs = List<(Flash, Flash)>()
  for seed in u32(100)..140 {
    for id in run.flashes().filter(it => sky.cause_of(seed, it) == cause) {
      var rng = run.flash_rng(seed, id)
      efficiency = F64(run.mirrors(seed).efficiency(id.night)) / 1000.0
      pairs.push((observe(seed, id), analyzed(sky.expose(edit rng, cause, efficiency, Set()))))
    }
  }

  pairs
}

test "dead pixels raise a broken arc's completeness, but don't get it a check mark" {
  set_time_limit(120s)
  arcs = twins(:arc)
  expect arcs.size == 800
  rises = arcs.map(((seen, twin)) => seen.figures.completeness - twin.figures.completeness)
  expect rises.max() == 26 and rises.sum() / arcs.size == 3
  expect arcs.count(((_, twin)) => twin.follows_advice()) == 12

  passing = arcs.filter(((seen, _)) => seen.follows_advice())
  checked = passing.filter(((seen, _)) => seen.lowest_completeness is none)
  expect (passing.size, checked.size) == (46, 5)
  expect checked.all(((_, twin)) => twin.follows_advice())
}

test "dead pixels give no whole ring a question mark, a bump or a dip" {
  set_time_limit(120s)
  for (seen, twin) in twins(:whole) {
    expect seen.lowest_completeness is none

    // A usual bar is 1 high, and a shower's is 2 or more.
    for index, stretch in seen.stretches {
      if stretch.strength is some(drawn) and twin.stretches[index].strength is some(fair) {
        expect (drawn - fair).abs() < 1.0
      }
    }
  }
}

test "stray light that lands on dead pixels lets a few more showers pass the advice" {
  set_time_limit(120s)
  showers = twins(:shower_on_top)
  expect showers.count(((seen, _)) => seen.follows_advice()) == 196
  expect showers.count(((_, twin)) => twin.follows_advice()) == 171

  // All but one of them still give themselves away.
  passing = showers.filter(((seen, _)) => seen.follows_advice())
  expect passing.count(((seen, _)) => seen.stretches.any(it => (it.strength else 0.0) > 2.0)) == 195
}

test "an arc whose whole break is in missing sectors has a question mark" {
  arc = observe(110, FlashId { night: 8, number: 7 })
  expect arc.findings.cause == :arc
    and arc.figures.completeness == 100
    and arc.lowest_completeness == 87
}

test "dead pixels can hide an arc's whole break, with no question mark" {
  arc = observe(236, FlashId { night: 2, number: 5 })
  expect arc.findings.cause == :arc
    and arc.figures.completeness == 100
    and arc.lowest_completeness is none
}

test "a flash is the same whenever it's made" (seed: Seed, id: FlashId) {
  flash = observe(seed, id)
  expect flash == observe(seed, id)
  expect flash.seed == seed and flash.id == id
}

test "each example is of its own kind" {
  expect Cause.all.map(cause => example_of(cause).unseal().cause) == Cause.all
}

test "a dim ring and a bright one look alike, though they read differently" {
  dim = analyzed(ring_image(middle_ring, 0.6))
  bright = analyzed(ring_image(middle_ring, 1.2))
  expect bright.findings.reading - dim.findings.reading > 580
  for index, pixel in dim.pixels {
    if pixel.look is :ring(shade) {
      expect bright.pixels[index].look is :ring(other) and (other - shade).abs() <= 1
    }
  }

  expect (dim.stretches + bright.stretches).all(
    it => it.strength is some(drawn) and (drawn - 1.0).abs() < 0.1
  )

  // Nothing else tells them apart, and that goes for any field that's added later.
  expect (bright.circle.radius - dim.circle.radius).abs() < 0.02
  expect dim == Flash {
    ..bright,
    pixels: dim.pixels,
    stretches: dim.stretches,
    circle: dim.circle,
    findings: dim.findings,
  }
}

test "the same noise looks the same beside a dim ring and a bright one" {
  photons = each(1, 2, 5)
  looks = [0.65, 0.85].map(efficiency => {
    image =
      with_signal(ring_image(middle_ring, efficiency), :light(photons), it => it.length() < 0.5)
    analyzed(image).pixels.first_where(it => it.cell == Cell { column: 0, row: 0 })?.look
  })

  expect looks[0] is some(:noise(_)) and looks[0] == looks[1]
}

test "a patch of dead pixels on a ring changes none of its figures" {
  hour = F64(each(0..12))
  patch = point.Point.polar(7.0, hour * math.tau / 12.0)
  flash = analyzed(with_dead(ring_image(middle_ring, 0.8), it => (it - patch).length() < 2.2))
  expect flash.pixels.count(it => it.look == :dead) >= 14
  expect flash.circle.center.length() < 0.05 and (flash.circle.radius - 7.0).abs() < 0.05
  expect flash.figures.completeness == 100
    and flash.lowest_completeness is none
    and flash.figures.stray_light == 0
  expect (flash.findings.reading - 800).abs() <= 10
}

test "a whole ring has no gap where its pixels glow, and only their partners are dead" {
  whole = observe(103, FlashId { night: 4, number: 17 })
  expect whole.findings.cause == :whole
  expect (whole.figures.completeness, whole.lowest_completeness) == (100, none)
}
