import test_tabs { css, wait }
import ./written { steady_nights }
import ./visits {
  finish, judge_rest, open_limits, open_logbook, open_rejected, open_with, set_limit,
}

with test_tabs

test "nothing spills sideways, from a phone to a laptop" {
  set_time_limit(120s)
  tab = open_with(steady_nights())
  tab.resize(each(360, 768, 1000, 1280), 800)
  fits = css("html, .panel, .verdicts button")
  expect not tab.overflows_horizontally(fits)
  tab.click("Accept")
  _ = open_logbook(tab)
  expect not tab.overflows_horizontally(fits)
  finish(tab)
  expect not tab.overflows_horizontally(fits)
}

test "the limits, their trial and their results fit, from a phone to a laptop" {
  set_time_limit(120s)
  tab = open_limits(open_rejected(20))
  tab.resize(each(360, 768, 1000, 1280), 800)
  fits = css("html, .panel, .controls, .trial, .rest button")
  expect not tab.overflows_horizontally(fits)
  judge_rest(tab, "2.0")
  wait(1s)
  expect not tab.overflows_horizontally(fits)
  expect 0.0 <= tab.bounding_box(css("#ending")).y < 800.0
}

test "a refusal doesn't move the button that judges the rest" {
  set_time_limit(120s)
  tab = open_limits(open_rejected(20))
  tab.resize(each(360, 1280), 800)
  height = tab.bounding_box(css(".controls")).height
  set_limit(tab, "Least completeness", "101")
  expect tab.has_text(css(".refusal"), "stays at 90")
  expect tab.bounding_box(css(".controls")).height == height
}

type Dialog = finishing | starting_over | judging_rest | logbook_flash | disputed_flash

test "no heading, paragraph or button lies over another, in any dialog" {
  set_time_limit(120s)
  tab = open_with(steady_nights())
  tab.resize(each(360, 1280), 800)
  match each(Dialog.all) {
    :finishing => tab.click("Finish the run")
    :starting_over => {
      finish(tab)
      tab.click("Start a new run")
    }
    :judging_rest => open_limits(tab).click("Judge the rest by these limits")
    :logbook_flash => open_logbook(tab).click("Night 10, flash 3")
    :disputed_flash => open_limits(tab).click("Night 1, flash 1")
  }

  wait(1s)
  parts = tab.bounding_boxes(css("dialog :is(h2, h3, p, button)"))
  for index, part in parts { expect not parts[..index].any(other => other.overlaps(part)) }
}

test "a phone shows the ring, its figures and the buttons without scrolling" {
  tab = open_with([])
  tab.resize(390, 740)
  buttons = tab.bounding_box(css(".verdicts"))
  expect buttons.y + buttons.height <= 740.5
  expect tab.bounding_boxes(css(".gauge, .camera .picture"))
    .all(it => it.y + it.height <= buttons.y)
}

test "Next stays where it is when the effect is unsealed" {
  tab = open_with(steady_nights())
  tab.resize(each(390, 1280), 800)
  before = tab.bounding_box("Next flash")
  tab.click("Reject")
  wait(1s)
  expect tab.bounding_box("Next flash") == before
}

type Screen = guide | verdict_and_logbook | limits | results

test "on every screen, Tab reaches each tooltip that a mouse can" {
  tab = open_with(steady_nights())
  match each(Screen.all) {
    :guide => tab.click("Field guide")
    :verdict_and_logbook => {
      tab.click("Accept")
      _ = open_logbook(tab)
    }
    :limits => _ = open_limits(tab)
    :results => finish(tab)
  }

  var reached = Set<Text>()
  for _ in 0..100 {
    tab.press("tab")
    if tab.count(css("[data-tip]:focus")) == 1 { reached.add(tab.name_of(css("[data-tip]:focus"))) }
  }

  expect reached.size == tab.count(css("[data-tip]")) and reached.size >= 10
}

test "the page survives someone who presses things at random" {
  set_time_limit(120s)
  tab = open_with(steady_nights())
  tab.click(each("Field guide", "Limits"))
  tab.run_random_steps(80)
}
