// Makes up what the camera sees.
import json { Json }
import math { pi, tau }
import random { Rng }
import ./camera { Image, Signal }
import ./circle { Circle }
import ./point { Point }
import ./ring
import ./run { FlashId, Seed }

// What really made a flash. Only a `whole` ring gives a fair reading.
pub table Cause | per_night: Int {
  whole         | 12
  arc           | 2
  clipped       | 2
  shower_beside | 2
  shower_on_top | 1
  pair          | 1
}

pub Cause is Json

// The flicker of the night sky in each pixel, as a standard deviation in photons.
const sky_noise = 1.2

// How much the air changes a muon's light from one ring to the next.
const air_scatter = 0.015

// `facing` is the direction of the ring's bright side. A muon that hits the dish off center makes
// the ring `lopsided`, and one that misses it lights only `spread` radians each side of `facing`.
data Muon { circle: Circle, facing: F64, lopsided: F64, spread: F64?, strength: F64 }

// The oval glow of a shower of other particles.
data Shower { center: Point, heading: F64, peak: F64 }

type Source = muon(Muon) | shower(Shower)

// Each night has the same mix of causes in its own order, so it always has enough good rings.
pub fn cause_of(seed: Seed, id: FlashId) -> Cause {
  var deck = Cause.all.flat_map(cause => List.filled(cause.per_night, cause))
  var rng = run.night_rng(seed, id.night)
  rng.shuffle(edit deck)
  deck[id.number - 1]
}

pub fn expose(edit rng: Rng, cause: Cause, efficiency: F64, dead: Set<camera.Cell>) -> Image {
  sources = make_sources(edit rng, cause)
  var image = Image()
  for cell in camera.pixels() {
    mean = efficiency * sources.sum(source => source.light_at(cell.center()))
    light = mean + (mean + sky_noise * sky_noise).sqrt() * rng.normal()
    image[cell] = if dead.has(cell) {
      :dead
    } else {
      :light(light.round().to_int_clamped(-99, 9999))
    }
  }

  image
}

// Each cause runs from mild to glaring, so some flashes are close calls.
fn make_sources(edit rng: Rng, cause: Cause) -> List<Source> {
  muon = make_muon(edit rng)
  Circle { center, radius } = muon.circle
  anywhere = between(edit rng, 0.0, tau)
  match cause {
    :whole if rng.chance(0.6) => [:muon(muon)]
    :whole => [:muon(muon), shower_beside(edit rng, muon.circle, between(edit rng, 4.0, 6.5))]
    :arc => [:muon(Muon { ..muon, spread: between(edit rng, 0.5, 0.92) * pi })]
    :clipped => {
      distance = F64(camera.reach) - radius + between(edit rng, 0.0, 2.5)
      [:muon(muon.moved_to(Point.polar(distance, anywhere)))]
    }
    :shower_beside => [
      :muon(muon),
      shower_beside(edit rng, muon.circle, between(edit rng, 14.0, 40.0)),
    ]
    :shower_on_top => {
      heading = anywhere + between(edit rng, 0.8, 2.3)
      peak = between(edit rng, 24.0, 40.0)
      [
        :muon(muon),
        :shower(Shower { center: center + Point.polar(radius, anywhere), heading, peak }),
      ]
    }
    :pair => {
      apart = Point.polar(between(edit rng, 3.0, 5.5), anywhere)
      [:muon(muon), :muon(muon.moved_to(center + apart))]
    }
  }
}

fn make_muon(edit rng: Rng) -> Muon {
  center = Point.polar(between(edit rng, 0.0, 4.0), between(edit rng, 0.0, tau))
  Muon {
    circle: Circle { center, radius: between(edit rng, 6.0, 7.7) },
    facing: between(edit rng, 0.0, tau),
    lopsided: between(edit rng, 0.0, 0.5),
    spread: none,
    strength: 1.0 + air_scatter * rng.normal(),
  }
}

fn Muon.moved_to(self, center: Point) -> Muon {
  Muon { ..self, circle: Circle { ..@circle, center } }
}

// The shower is inside the ring, or else outside it on the side that has the most room.
fn shower_beside(edit rng: Rng, circle: Circle, peak: F64) -> Source {
  angle = circle.center.angle() + pi + between(edit rng, -1.0, 1.0)
  distance = if rng.chance(0.4) { 1.5 } else { circle.radius + 3.5 }
  center = circle.center + Point.polar(distance, angle)
  :shower(Shower { center, heading: between(edit rng, 0.0, pi), peak })
}

fn between(edit rng: Rng, low: F64, high: F64) -> F64 { low + (high - low) * rng.float() }

// The photons that this source would put in a pixel, through perfect mirrors.
fn Source.light_at(self, point: Point) -> F64 {
  match self {
    :muon(muon) => muon.light_at(point)
    :shower(shower) => shower.light_at(point)
  }
}

fn Muon.light_at(self, point: Point) -> F64 {
  // This is the angle from the bright side, either way round.
  turn = (((point - @circle.center).angle() - @facing + pi).floor_mod(tau) - pi).abs()
  share = match @spread {
    some(spread) => (1.0 - (turn / spread).powi(4)).clamp(0.0, 1.0)
    none => 1.0 + @lopsided * turn.cos()
  }

  @strength * share * ring.ideal_light(@circle, point)
}

fn Shower.light_at(self, point: Point) -> F64 {
  offset = point - @center
  turn = offset.angle() - @heading
  along = offset.length() * turn.cos() / 2.1
  across = offset.length() * turn.sin() / 0.95
  @peak * (-(along * along + across * across) / 2.0).exp()
}

test "every night has twelve whole rings among its twenty flashes" (seed: Seed, night: run.Night) {
  causes =
    List.filled_by(run.flashes_per_night, it => cause_of(seed, FlashId { night, number: it + 1 }))
  expect Cause.all.map(cause => causes.count(it => it == cause)) == [12, 2, 2, 2, 1, 1]
}

test "a dead pixel has no light, and every other pixel has a number" (seed: Seed, cause: Cause) {
  var rng = random.new(seed)
  dead = run.dead_pixels(seed, 1)
  image = expose(edit rng, cause, 0.8, dead)
  expect image.size == 721 and dead.size >= 9
  expect image.all((cell, signal) => (signal == :dead) == dead.has(cell))
}
