import test_tabs { css }
import ../run { FlashId }
import ../visits { open_with, text_of }
import ../written { rejected }

with test_tabs

test "each needle stands at its figure" {
  tab = open_with([])
  tracks = tab.bounding_boxes(css(".track"))
  needles = tab.bounding_boxes(css(".needle"))
  for index, percent in [75.0, 1.0] {
    offset = needles[index].x + needles[index].width / 2.0 - tracks[index].x
    expect (100.0 * offset / tracks[index].width - percent).abs() < 0.5
  }
}

test "each lit bar is as tall as its sector is bright" {
  // This flash is an arc, so its bars differ widely.
  tab = open_with(rejected(1, 5))
  stretches = flash.observe(written.seed, FlashId { night: 1, number: 6 }).stretches
  usual_height = 0.36 * (tab.bounding_box(css(".bars")).height - 1.0)
  for index, bar in tab.bounding_boxes(css(".bar")) {
    if stretches[index].sector == :lit {
      expect (bar.height - stretches[index].strength * usual_height).abs() < 0.5
    }
  }
}

test "a flash with no stray light at all is marked as good" {
  tab = open_with(rejected(1, 3))
  expect text_of(tab, ".gauge strong") == "100% | 0%"
  expect tab.count(css(".gauge.poor")) == 0
}
