// The night sky makes every pixel flicker by itself, but a flash lights several together. So
// cleaning keeps a bright pixel that has a glowing one beside it, and a glowing pixel that has a
// bright one beside it.
import ./camera { Cell, Image, Signal }

const bright = 6
const glowing = 3

// A pixel that cleaning has kept.
pub data Hit { cell: Cell, light: Int }

pub fn clean(image: Image) -> List<Hit> {
  // Nothing is made up for a dead pixel, so the fit only ever sees light that was measured.
  claim every hit in result { image.get(hit.cell) == some(:light(hit.light)) }

  // It keeps just the pixels that have a partner, and each of them once.
  claim every cell, signal in image {
    if signal is :light(light) {
      result.has(Hit { cell, light }) == has_partner(image, cell, light)
    }
  }

  claim every later in 0..result.size {
    every earlier in 0..later { result[earlier].cell != result[later].cell }
  }

  var hits = List<Hit>()
  for cell, signal in image {
    :light(light) = signal else continue
    if light < glowing { continue }
    needed = if light >= bright { glowing } else { bright }
    if has_company(image, cell, needed) { hits.push(Hit { cell, light }) }
  }

  hits
}

// Whether a pixel glows beside a dead one, which may have been the partner that it needed.
pub fn glows_beside_dead(image: Image, cell: Cell) -> Bool {
  image.get(cell) is some(:light(light))
    and light >= glowing
    and camera.directions.any(direction => image.get(cell.step(direction)) == some(:dead))
}

// Those are the only working pixels that dead ones can cost their place.
pub proof fn stays_dropped(image: Image, mended: Image, cell: Cell) {
  require every other: Cell {
    image.get(other) == some(:dead) or mended.get(other) == image.get(other)
  }

  require image.get(cell) != some(:dead), not glows_beside_dead(image, cell)
  claim if clean(mended).any(hit => hit.cell == cell) { clean(image).any(hit => hit.cell == cell) }
}

fn has_company(image: Image, cell: Cell, needed: Int) -> Bool {
  claim result == any direction in camera.directions {
    any steps: Steps {
      light_across_dead(image, cell, direction, steps) is some(light) and light >= needed
    }
  }

  camera.directions.any(direction => {
    light_beside(image, cell, direction) is some(light) and light >= needed
  })
}

// The light in the nearest working pixel in one direction. Looking past the dead ones keeps them
// from cutting a pixel off from the rest of its ring, as dark ones would.
fn light_beside(image: Image, cell: Cell, direction: Cell) -> Int? {
  claim every steps: Steps {
    if light_across_dead(image, cell, direction, steps) is some(light) { result == light }
  }

  claim if result is some(light) {
    any steps: Steps { light_across_dead(image, cell, direction, steps) == light }
  }

  var next = cell.step(direction)
  spec var taken = 1
  loop {
    invariant taken >= 1
      and next.column == cell.column + taken * direction.column
      and next.row == cell.row + taken * direction.row
    invariant every between in 1..taken {
      signal_at(image, cell, direction, between) == some(:dead)
    }

    prove signal_at(image, cell, direction, taken) == image.get(next)
    match try image.get(next) {
      :light(light) => return light
      :dead => next = next.step(direction)
    }

    spec taken += 1
  }
}

spec data Steps { count: Int }

// Two pixels are partners if they're in a line with nothing but dead pixels between them, and one
// has six photons or more and the other at least three.
spec fn has_partner(image: Image, cell: Cell, light: Int) -> Bool {
  any direction in camera.directions {
    any steps: Steps {
      light_across_dead(image, cell, direction, steps) is some(other)
        and max(light, other) >= 6
        and min(light, other) >= 3
    }
  }
}

// The light in the pixel that's this many steps away, if it works and all those on the way are
// dead.
spec fn light_across_dead(image: Image, cell: Cell, direction: Cell, steps: Steps) -> Int? {
  is_clear = steps.count >= 1 and every between in 1..steps.count {
    signal_at(image, cell, direction, between) == some(:dead)
  }

  if is_clear and signal_at(image, cell, direction, steps.count) is some(:light(light)) {
    light
  } else {
    none
  }
}

spec fn signal_at(image: Image, cell: Cell, direction: Cell, steps: Int) -> Signal? {
  column = try Int.of(cell.column + steps * direction.column)
  row = try Int.of(cell.row + steps * direction.row)
  image.get(Cell { column, row })
}
