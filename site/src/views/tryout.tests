import test_tabs { BrowserTab, css }
import ../visits {
  finish, heading, open_limits, open_rejected, open_with, saved_text, set_limit, text_of,
  work_through,
}

with test_tabs

fn trial_night(tab: BrowserTab, night: Int) -> Text {
  tab.name_of(css(".trial .nights li:nth-child({night}) .marks"))
}

fn counts(tab: BrowserTab) -> Text { text_of(tab, ".counts dd") }

const trial_marks = ".trial :is(.mean, .error-bar, .dot, .truth)"

test "the trial follows each verdict and each limit, and leaves the main chart alone" {
  tab = open_limits(open_with([]))
  expect text_of(tab, ".trial .badge") == "Trial" and counts(tab) == "0 of 0 | 0 | 0"
  expect tab.texts(css(".trial .key li"))[2..] == ["One passing ring", "A reading off the axis"]
  expect tab.is_visible("A night will appear here once 3 of its judged rings pass.")
  work_through(tab, ["Reject", "Reject", "Reject", "Reject"])

  // The fifth flash is on the screen, and would give the night its estimate.
  expect counts(tab) == "2 of 4 | 0 | 0" and tab.count(css(trial_marks)) == 0
  tab.click("Reject")
  expect trial_night(tab, 1) == "Trial, night 1: 80.5 ± 2.6% from 3 rings"
  expect tab.count(css(".trial .dot")) == 3 and tab.count(css(".progress :is(.mean, .dot)")) == 0
  set_limit(tab, "Most stray light", "2")
  expect counts(tab) == "2 of 5 | 0 | 1" and tab.count(css(trial_marks)) == 0
  expect trial_night(tab, 1) == "Trial, night 1: no estimate, with 2 of 3 rings"
}

test "trying limits changes no verdict, nothing on the main chart, and not the queue" {
  tab = open_limits(open_rejected(20))
  before = (saved_text(tab), text_of(tab, ".progress"))
  for (typed, passing, estimate) in [
    ("3.0", "13 of 20 | 1 | 0", "84.8 ±2.4"),
    ("2.4", "13 of 20 | 1 | 0", "84.8 ±2.4"),
    ("2.3", "12 of 20 | 0 | 0", "82.6 ±0.9"),
    ("2.0", "12 of 20 | 0 | 0", "82.6 ±0.9"),
    ("1.9", "11 of 20 | 0 | 1", "82.5 ±1.0"),
  ] {
    set_limit(tab, "Tallest bar", typed)
    expect counts(tab) == passing and tab.texts(css(".trial .figure"))[0] == estimate
    expect (saved_text(tab), text_of(tab, ".progress")) == before
    expect heading(tab) == "Night 2, flash 1"
  }
}

test "rings with a question mark pass once their box is unticked" {
  tab = open_limits(open_rejected(40))
  expect trial_night(tab, 2).starts_with("Trial, night 2: 83.7 ± 0.9% from 12 rings")
  tab.click("Leave out rings with a question mark")
  expect trial_night(tab, 2).starts_with("Trial, night 2: 79.5 ± 3.1% from 14 rings")
}

test "a finished run's trial adds the truth and its own miss, but no unjudged flash" {
  tab = open_limits(open_rejected(5))
  expect tab.count(css(".truth")) == 0 and counts(tab) == "3 of 5 | 0 | 0"
  finish(tab)
  expect tab.count(css(".trial .truth")) == 10 and tab.count(css(".trial .mean")) == 1
  expect trial_night(tab, 1) == "Trial, night 1: 80.5 ± 2.6% from 3 rings, and really 83.7%"
  expect tab.texts(css(".trial .figure"))[1..] == List.filled(9, "0 of 3")
  expect counts(tab) == "3 of 5 | 0 | 0 | 3.2 points"
  expect tab.texts(css(".scores dd"))[0] == "No estimates"
}
