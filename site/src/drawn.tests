// Images without any noise, for tests whose answers are worked out by hand.
import ./camera { Image, Signal }
import ./circle { Circle }
import ./point { Point }
import ./ring

pub const middle_ring = Circle { center: Point {}, radius: 7.0 }

pub fn ring_image(circle: Circle, efficiency: F64) -> Image {
  Map.of(camera.pixels(), cell => {
    light = efficiency * ring.ideal_light(circle, cell.center())
    (cell, Signal.light(light.round().to_int_clamped(0, 999)))
  })
}

pub fn with_signal(take image: Image, signal: Signal, is_changed: fn(Point) -> Bool) -> Image {
  for cell in camera.pixels() {
    if is_changed(cell.center()) { image[cell] = signal }
  }

  image
}

pub fn with_dead(image: Image, is_dead: fn(Point) -> Bool) -> Image {
  with_signal(image, :dead, is_dead)
}
