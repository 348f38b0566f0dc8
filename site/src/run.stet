// An observing run is ten nights of flashes, all of which follow from one seed.
import json { Json }
import random { Rng }
import ./camera { Cell }
import ./ring { Permille }

pub const night_count = 10
pub const flashes_per_night = 20

pub type Seed = u32
pub type Night = Int where 1 <= it <= night_count
pub type FlashNumber = Int where 1 <= it <= flashes_per_night

pub data FlashId is Json { night: Night, number: FlashNumber }

pub fn nights() -> List<Night> {
  claim result.size == night_count
  claim every index, night in result { night == index + 1 }

  List.filled_by(night_count, index => index + 1)
}

// Every flash of a run, in order of night and then number.
pub fn flashes() -> List<FlashId> {
  claim every id: FlashId { result.has(id) }
  claim is_in_order(result)

  ids = List.filled_by(night_count * flashes_per_night, index => FlashId {
    night: index / flashes_per_night + 1,
    number: index % flashes_per_night + 1,
  })

  prove every id: FlashId {
    ids[(id.night - 1) * flashes_per_night + id.number - 1] == id
  }

  ids
}

pub spec fn is_in_order(ids: [FlashId]) -> Bool {
  every later in 0..ids.size {
    every earlier in 0..later {
      ids[earlier].night < ids[later].night
        or (ids[earlier].night == ids[later].night and ids[earlier].number < ids[later].number)
    }
  }
}

// What really happened to the mirrors. They dull a little each night, a dust storm coats them once,
// and the crew washes them a few nights later.
pub data Mirrors { at_start: Permille, storm: Night, dust: Int, wash: Night }

const nightly_loss = 5

pub fn mirrors(seed: Seed) -> Mirrors {
  var rng = random.new(seed)
  storm = rng.between(3, 6)
  Mirrors {
    at_start: rng.between(820, 880),
    storm,
    dust: rng.between(110, 160),
    wash: storm + rng.between(2, 3),
  }
}

pub fn Mirrors.efficiency(self, night: Night) -> Permille {
  worn = @at_start - nightly_loss * (night - 1)
  if @storm <= night < @wash { worn - @dust } else { worn }
}

// Each night and each flash has random numbers of its own, so they can be made in any order.
pub fn night_rng(seed: Seed, night: Night) -> Rng { random.stream(seed, 100 * night) }

pub fn flash_rng(seed: Seed, id: FlashId) -> Rng { random.stream(seed, 100 * id.night + id.number) }

// Pixels fail one at a time, and also in modules of seven that share their electronics.
pub fn dead_pixels(seed: Seed, night: Night) -> Set<Cell> {
  var rng = night_rng(seed, night)
  var dead = Set.of(rng.sample(camera.pixels(), 9))

  // The modules are put where rings often pass.
  sites = camera.pixels().filter(cell => 4.0 < cell.center().length() < 10.0)
  for site in rng.sample(sites, 2) {
    dead.add(site)
    for neighbor in site.neighbors() { dead.add(neighbor) }
  }

  dead
}

test "the mirrors are dusty from the storm until the wash" {
  story = Mirrors { at_start: 850, storm: 3, dust: 100, wash: 5 }
  expect nights()[..6].map(night => story.efficiency(night)) == [850, 845, 740, 735, 830, 825]
}

test "every run has its storm and then its wash, with clean nights on both sides" (seed: Seed) {
  story = mirrors(seed)
  expect 1 < story.storm < story.wash < night_count
}
