// The SVG paths that make up a picture of the camera.
import math { tau }
import ./camera { Cell }
import ./circle { Circle }
import ./flash { Look, Pixel }
import ./point { Point }
import ./ring

// All the pixels that look alike share a path, so a picture takes a few dozen shapes and not 721.
pub data Layer { look: Look, path: Text }

pub fn layers(pixels: [Pixel]) -> List<Layer> {
  var paths = Map<Look, Text>()
  for pixel in pixels { paths.get_or_insert(pixel.look, "").add(hexagon(pixel.cell)) }
  paths.map((look, path) => Layer { look, path })
}

pub fn hexagons(cells: [Cell]) -> Text { cells.map(hexagon).join("") }

// It's a little smaller than its cell, which leaves a seam between the pixels.
fn hexagon(cell: Cell) -> Text {
  "M{place(cell.center())}m0-.54l.47.27v.54l-.47.27l-.47-.27v-.54z"
}

pub fn crosses(pixels: [Pixel]) -> Text {
  dead = pixels.filter(pixel => pixel.look == :dead)
  dead.map(pixel => "M{place(pixel.cell.center())}m-.2-.2l.4.4m0-.4l-.4.4").join("")
}

// The part of a circle that lies in one sector.
pub fn sector_arc(circle: Circle, sector: Int) -> Text {
  width = tau / F64(ring.sector_count)
  from = circle.center + Point.polar(circle.radius, F64(sector) * width)
  to = circle.center + Point.polar(circle.radius, F64(sector + 1) * width)
  radius = circle.radius.to_fixed(2)
  "M{place(from)}A{radius} {radius} 0 0 1 {place(to)}"
}

fn place(point: Point) -> Text { "{point.x.to_fixed(2)} {point.y.to_fixed(2)}" }

test "pixels that look alike share a layer" {
  looks = [Look.ring(9), :dead, :ring(9), :stray(9)]
  pixels = List.filled_by(4, column => Pixel { cell: Cell { column, row: 2 }, look: looks[column] })
  found = layers(pixels)
  expect found.map(layer => layer.look) == [:ring(9), :dead, :stray(9)]
  expect found[0].path.starts_with("M1.00 1.73m") and found[0].path.contains("zM3.00 1.73m")
  expect crosses(pixels) == "M2.00 1.73m-.2-.2l.4.4m0-.4l-.4.4"
}

test "the seventh sector starts at three o'clock, and goes clockwise" {
  circle = Circle { center: Point { x: 1.0, y: 2.0 }, radius: 10.0 }
  expect sector_arc(circle, 6) == "M11.00 2.00A10.00 10.00 0 0 1 10.66 4.59"
}
