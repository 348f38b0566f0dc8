import test_tabs { BrowserTab, css }
import ../point { Point }
import ../run { FlashId }
import ../visits { open_at, open_with }
import ../written

with test_tabs

fn number_in(text: Str?) -> F64 { (text else "").to_float() else panic("that isn't a number") }

// Each hexagon in a path begins by moving to its center, as in "M1.50 -0.87m".
fn centers_in(path: Str) -> List<Point> {
  path.split('M').list()[1..].map(piece => {
    (x, y) = piece.cut('m').0.cut(' ')
    Point { x: number_in(x), y: number_in(y) }
  })
}

// The centers of the pixels that the camera draws in this way.
fn drawn_as(tab: BrowserTab, class: Str) -> List<Point> {
  var centers = List<Point>()
  for position in 1..=tab.count(css(".camera .picture > path")) {
    layer = ".camera .picture > path:nth-of-type({position})"
    if tab.count(css("{layer}.{class}")) == 1 {
      centers.append(centers_in(tab.attribute(css(layer), "d") else ""))
    }
  }

  centers
}

test "ring light is drawn on the fitted circle, and a shower off it" {
  // This flash has a shower beside its ring, whose radius is 6.9 pixels.
  tab = open_at(1, 2)
  middle = css(".camera .center")
  center = Point {
    x: number_in(tab.attribute(middle, "cx")),
    y: number_in(tab.attribute(middle, "cy")),
  }

  on_ring = drawn_as(tab, "on-ring").map(it => ((it - center).length() - 6.9).abs())
  stray = drawn_as(tab, "stray").map(it => ((it - center).length() - 6.9).abs())
  expect on_ring.size > 50 and on_ring.all(distance => distance < 1.27)
  expect stray.size > 15 and stray.all(distance => distance > 1.23)
}

test "the night's dead pixels are drawn as dead, and every other pixel as a light" {
  tab = open_with([])
  dead = run.dead_pixels(written.seed, 1)
  drawn = drawn_as(tab, "dead")
  expect drawn.size == dead.size and drawn == drawn_as(tab, "crosses")
  for cell in dead {
    expect drawn.any(center => (center - cell.center()).length() < 0.01)
  }

  expect drawn_as(tab, "light").size == 721 - dead.size
}
