import ./camera { Cell }

const drawn = Circle { center: Point { x: 2.3, y: -1.6 }, radius: 6.8 }

fn hits_on(circle: Circle) -> List<Hit> {
  camera.pixels().filter_map(cell => {
    distance = circle.distance_to(cell.center())
    if distance < 1.0 {
      Hit { cell, light: (20.0 * (1.0 - distance)).to_int_clamped(1, 20) }
    } else {
      none
    }
  })
}

fn is_found(circle: Circle, hits: [Hit], tolerance: F64) -> Bool {
  found = fit(hits) else return false
  (found.center - circle.center).length() < tolerance
    and (found.radius - circle.radius).abs() < tolerance
}

type Tenths = Int where -40 <= it <= 40
type RadiusTenths = Int where 58 <= it <= 78

test "a whole ring is found to a tenth of a pixel" (x: Tenths, y: Tenths, radius: RadiusTenths) {
  circle = Circle { center: Point { x: F64(x), y: F64(y) } / 10.0, radius: F64(radius) / 10.0 }
  expect is_found(circle, hits_on(circle), 0.1)
}

test "half a ring is enough" {
  expect is_found(drawn, hits_on(drawn).filter(hit => hit.cell.center().x < drawn.center.x), 0.3)
}

test "a shower that outshines the ring doesn't move the circle" {
  shower = camera.cells_within(2)
    .map(cell => Hit { cell: cell.step(Cell { column: -11, row: 6 }), light: 90 })
  expect is_found(drawn, hits_on(drawn) + shower, 0.1)
}

test "no circle fits an empty camera, two pixels, a line or a small patch" {
  line = List.filled_by(12, column => Hit { cell: Cell { column, row: 0 }, light: 9 })
  expect fit([]) is none
  expect fit(line[..2]) is none
  expect fit(line) is none
  expect fit(camera.cells_within(1).map(cell => Hit { cell, light: 9 })) is none
}
