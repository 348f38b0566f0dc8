import test_tabs { css, open_tab, wait }
import ../visits { heading, open_at, open_with, text_of, work_through }

with test_tabs

test "a flash develops from its raw image to its fitted circle" {
  tab = open_tab("/")
  expect tab.count(css(".camera .picture.raw")) == 1
  wait(500ms)
  expect tab.count(css(".camera .picture.cleaned")) == 1
  wait(500ms)
  expect tab.count(css(".camera .picture.fitted")) == 1
}

test "a stage that's chosen while the flash develops stays chosen" {
  tab = open_tab("/")
  tab.click("Cleaned")
  wait(2s)
  expect tab.count(css(".camera .picture.cleaned")) == 1
  expect tab.attribute("Cleaned", "aria-pressed") == "true"
}

test "a flash has only its radius until it's judged, and then its photons at every stage" {
  tab = open_with([])
  work_through(tab, List.filled(5, "Reject"))
  for stage in Stage.all {
    tab.click(stage.label)
    expect text_of(tab, ".camera hgroup p") == "Ring radius 1.23°"
    expect not tab.screen().contains("869")
  }

  tab.click("Reject")
  expect text_of(tab, ".reading") == "60.2%"
  for stage in Stage.all {
    tab.click(stage.label)
    expect text_of(tab, ".camera hgroup p")
      == "Ring radius 1.23° · 869 photons caught, of 1,442 due"
  }

  tab.click("Next flash")
  expect heading(tab) == "Night 1, flash 7" and not tab.has_text(css(".camera"), "photons")
}

test "a verdict that a reload loses takes its photons with it" {
  tab = open_at(1, 6)
  tab.set_storage_full(true)
  tab.click("Reject")
  expect tab.has_text(css(".camera"), "869 photons")
  tab.reload()
  expect text_of(tab, ".camera hgroup") == "Night 1, flash 6 Ring radius 1.23°"
}

test "the whole line can be read on any screen, and adding its photons moves nothing" {
  set_time_limit(120s)
  tab = open_at(2, 9)
  width = each(320, 360, 450, 1000, 1280)
  tab.resize(width, 1000)
  parts = css(".camera :is(h2, hgroup p, .segmented, .picture)")
  before = tab.bounding_boxes(parts)
  tab.click("Accept")
  expect heading(tab) == "Night 2, flash 9" and text_of(tab, ".reading") == "84.3%"
  expect text_of(tab, ".camera hgroup p")
    == "Ring radius 1.11° · 1,097 photons caught, of 1,300 due"
  expect tab.bounding_boxes(parts) == before and before.size == 4
  expect not tab.overflows_horizontally(css("html, .camera, .camera hgroup p"))
  for index, part in before {
    expect not before[..index].any(other => other.overlaps(part))
  }
}
