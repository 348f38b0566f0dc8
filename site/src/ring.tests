import ./camera { Cell }
import ./drawn { middle_ring, ring_image, with_dead }

fn read(circle: Circle, image: Image) -> Permille? {
  reading(pixels_along(circle, image, cleaning.clean(image)))
}

fn is_near(found: Permille?, wanted: Int) -> Bool { ((found else 0) - wanted).abs() <= 10 }

fn pixel(signal: Signal, photons: Size) -> RingPixel {
  RingPixel {
    cell: Cell { column: 0, row: 0 },
    sector: 0,
    signal,
    due: photons * 1000,
    is_kept: true,
    glows_beside_dead: false,
  }
}

test "a reading is the light that came, over the light that was due" {
  expect reading([pixel(:light(9), 10), pixel(:light(-1), 2), pixel(:light(7), 8)]) == 750
}

test "a dark pixel lowers the reading, and a dead one doesn't" {
  expect reading([pixel(:light(8), 10), pixel(:light(0), 10)]) == 400
  expect reading([pixel(:light(8), 10), pixel(:dead, 10)]) == 800
}

test "there's no reading without a working pixel" {
  expect reading([]) is none
  expect reading([pixel(:dead, 10)]) is none
}

test "a dark pixel was due its photons, and a dead one wasn't" {
  expect photons([pixel(:light(8), 10), pixel(:light(0), 10)]) == Photons { caught: 8, due: 20 }
  expect photons([pixel(:light(8), 10), pixel(:dead, 10)]) == Photons { caught: 8, due: 10 }
  expect photons([]) == Photons { caught: 0, due: 0 }
}

test "light is caught as it was measured, even if cleaning drops it or it's more than was due" {
  dropped = [2, -1].map(light => RingPixel { ..pixel(:light(light), 1), is_kept: false })
  expect photons(dropped + [pixel(:light(30), 10)]) == Photons { caught: 31, due: 12 }
}

test "what's due is rounded once, with a half going up" {
  for (last, rounded) in [(1699, 2), (1700, 3)] {
    pixels = [400, 400, last].map(due => RingPixel { ..pixel(:light(1), 0), due })
    expect photons(pixels).due == rounded
  }
}

test "perfect mirrors give thirty photons for each pixel's length of ring" {
  total = camera.pixels().sum(cell => ideal_light(middle_ring, cell.center()))
  expect (total / (tau * middle_ring.radius) - 30.0).abs() < 0.3
}

test "small and large rings give the same reading" {
  radius = each(6.0, 6.7, 7.6)
  circle = Circle { center: Point { x: 1.2, y: 0.4 }, radius }
  expect is_near(read(circle, ring_image(circle, 0.8)), 800)
}

test "a ring reads the same with half of the camera dead" {
  image = with_dead(ring_image(middle_ring, 0.7), point => point.x < 0.0)
  expect is_near(read(middle_ring, image), 700)
}

test "light that falls past the camera's edge is lost" {
  // The camera's top edge is at -13, so a third of this ring is above it.
  circle = Circle { center: Point { y: -9.9 }, radius: 7.0 }
  expect 550 < (read(circle, ring_image(circle, 0.9)) else 0) < 610
}
