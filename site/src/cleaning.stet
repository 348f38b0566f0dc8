// The night sky makes every pixel flicker by itself, but a flash lights several together. So
// cleaning keeps a bright pixel that has a glowing one beside it, and a glowing pixel that has a
// bright one beside it.
import ./camera { Cell, Image }

const bright = 6
const glowing = 3

// A pixel that cleaning has kept.
pub data Hit { cell: Cell, light: Int }

pub fn clean(image: Image) -> List<Hit> {
  // Nothing is made up for a dead pixel, so the fit only ever sees light that was measured.
  claim every hit in result { image.get(hit.cell) == some(:light(hit.light)) }

  var hits = List<Hit>()
  for cell, reading in image {
    :light(light) = reading else continue
    if light < glowing { continue }
    needed = if light >= bright { glowing } else { bright }
    if has_company(image, cell, needed) { hits.push(Hit { cell, light }) }
  }

  hits
}

fn has_company(image: Image, cell: Cell, needed: Int) -> Bool {
  camera.directions.any(direction => {
    light_beside(image, cell, direction) is some(light) and light >= needed
  })
}

// The light in the nearest working pixel in one direction. Looking past the dead ones keeps them
// from cutting a pixel off from the rest of its ring, as dark ones would.
fn light_beside(image: Image, cell: Cell, direction: Cell) -> Int? {
  var next = cell.step(direction)
  loop {
    match try image.get(next) {
      :light(light) => return light
      :dead => next = next.step(direction)
    }
  }
}
