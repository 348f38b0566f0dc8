import test_tabs { css }
import ../run { FlashId }
import ../visits { heading, open_at, open_limits, open_seed, open_with, text_of, work_through }
import ../written

with test_tabs

test "a flash's figures are shown, and marked where they miss the advice" {
  tab = open_with([])
  expect text_of(tab, ".camera hgroup") == "Night 1, flash 1 Ring radius 0.97°"
  expect text_of(tab, ".gauge strong") == "75% | 1%"
  expect text_of(tab, ".gauge.poor h3") == "Completeness"
  expect tab.count(css(".bar.gap")) == 6 and tab.count(css(".camera .sector.gap")) == 6
  work_through(tab, ["Reject"])
  expect text_of(tab, ".gauge strong") == "100% | 26%"
  expect text_of(tab, ".gauge.poor h3") == "Stray light"
}

test "a sector under dead pixels is drawn as missing, and the ring is still complete" {
  tab = open_at(1, 5)
  expect tab.count(css(".camera .sector.missing")) == 1

  // The next sector is lit, but dead pixels were due three quarters of its light.
  expect tab.count(css(".bar.missing")) == 2 and tab.count(css(".bar.gap")) == 0
  expect tab.name_of(css(".bars")).starts_with("Sectors with a gap: 0. Missing: 2.")
  expect text_of(tab, ".gauge strong") == "100% | 0%"
}

test "each needle stands at its figure" {
  tab = open_with([])
  tracks = tab.bounding_boxes(css(".track"))
  needles = tab.bounding_boxes(css(".needle"))
  for index, percent in [75.0, 1.0] {
    offset = needles[index].x + needles[index].width / 2.0 - tracks[index].x
    expect (100.0 * offset / tracks[index].width - percent).abs() < 0.5
  }
}

test "each lit bar is as tall as its sector is bright" {
  // This flash is an arc, so its bars differ widely.
  tab = open_at(1, 6)
  stretches = flash.observe(written.seed, FlashId { night: 1, number: 6 }).stretches
  usual_height = 0.36 * (tab.bounding_box(css(".bars")).height - 1.0)
  for index, bar in tab.bounding_boxes(css(".bar")) {
    if stretches[index].strength is some(strength) {
      expect (bar.height - strength * usual_height).abs() < 0.5
    }
  }
}

test "a flash with no stray light at all is marked as good" {
  tab = open_at(1, 4)
  expect text_of(tab, ".gauge strong") == "100% | 0%"
  expect tab.count(css(".gauge.poor")) == 0
}

test "stray light of 5% has a check mark, and 6% misses the advice" {
  tab = open_with([])
  work_through(tab, List.filled(15, "Reject"))
  expect heading(tab) == "Night 1, flash 16" and tab.texts(css(".gauge strong"))[1] == "5%"
  expect tab.count(css(".gauge.poor, .gauge.question-mark")) == 0
  check_mark = tab.attribute(css(".accept path"), "d")
  stray_mark = css(".gauge:nth-child(2) path:nth-of-type(1)")
  expect check_mark is not none and tab.attribute(stray_mark, "d") == check_mark
  work_through(tab, List.filled(10, "Reject"))
  expect heading(tab) == "Night 2, flash 6"
  expect text_of(tab, ".gauge.poor") == "Stray light 6% Good up to 5%"
  expect tab.attribute(stray_mark, "d") != check_mark
}

test "an arc that passes only by its missing sectors has a question mark" {
  // This flash has 20 lit sectors, 2 gaps and 2 missing, which is 20 of 22 or else 20 of 24.
  tab = open_at(9, 8)
  expect text_of(tab, ".gauge.question-mark") == "Completeness 90% May be as low as 83%"
  question_mark = tab.attribute(css(".question-mark path:nth-of-type(1)"), "d")
  expect question_mark != tab.attribute(css(".gauge:not(.question-mark) path"), "d")
}

test "a whole ring with a missing sector has no question mark" {
  tab = open_at(1, 5)
  expect tab.count(css(".bar.missing")) == 2 and tab.count(css(".question-mark")) == 0
  expect text_of(tab, ".gauge small") == "Good from 90% | Good up to 5%"
}

test "a whole ring's sector that's mostly dead pixels isn't drawn as a shower's bump" {
  // On a camera with no dead pixels, this ring's brightest sector is 1.6 times the usual.
  tab = open_at(5, 18)
  expect text_of(tab, ".gauge strong").starts_with("100%")
  usual_height = 0.36 * (tab.bounding_box(css(".bars")).height - 1.0)
  expect tab.bounding_boxes(css(".bar")).count(bar => bar.height > 2.0 * usual_height) == 0
}

test "a flash shows its tallest bar" {
  (number, shown) = each((1, "1.4×"), (11, "2.0×"), (16, "2.4×"))
  expect text_of(open_at(1, number), ".tallest") == "Tallest bar {shown}"
}

test "a dashed bar beside dead pixels isn't the tallest" {
  // Dead pixels were due most of the light in one of this ring's sectors.
  tab = open_at(5, 18)
  expect text_of(tab, ".tallest") == "Tallest bar 1.6×"
  expect tab.name_of(css(".bars")).ends_with("The brightest is 1.6 times the usual.")
}

test "a ring that's cut off by the edge has gaps there, fails the limits, and reads as it did" {
  tab = open_limits(open_seed(820))
  work_through(tab, List.filled(6, "Accept") + List.filled(3, "Reject"))
  expect heading(tab) == "Night 3, flash 4"
  expect tab.count(css(".bar.gap")) == 4 and tab.count(css(".camera .sector.gap")) == 4
  expect text_of(tab, ".gauge.poor strong") == "83%"
  tab.click("Accept")
  expect text_of(tab, ".reading") == "68.0%"
  expect text_of(tab, ".camera hgroup p").ends_with("747 photons caught, of 1,098 due")
  expect text_of(tab, ".disputes tbody tr").contains("Night 3, flash 4 Accepted, but fails 83%")
}

test "gaps at the edge give a ring with a missing sector a question mark" {
  tab = open_limits(open_seed(937))
  work_through(tab, ["Reject", "Reject"])
  expect heading(tab) == "Night 1, flash 3"
  expect tab.count(css(".camera .sector.gap")) == 2
  expect tab.count(css(".camera .sector.missing")) == 1
  expect text_of(tab, ".gauge.question-mark") == "Completeness 91% May be as low as 87%"
  tab.click("Accept")
  expect text_of(tab, ".reading") == "64.6%"
  expect text_of(tab, ".disputes tbody tr").contains("Night 1, flash 3 Accepted, but fails 91%?")
}
