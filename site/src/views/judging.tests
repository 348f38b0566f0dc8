import test_tabs { css, role, wait }
import ../visits {
  heading, open_at, open_logbook, open_seed, open_with, saved_text, text_of, work_through,
}
import ../written { steady_nights }

with test_tabs

test "a ring's reading is nowhere on the page or in storage until it's judged" {
  tab = open_at(1, 3)
  for stage in ["Raw", "Cleaned", "Fitted"] {
    tab.click(stage)
    expect not tab.screen().contains("84.5") and tab.is_visible(css(".sealed"))
  }

  expect not saved_text(tab).contains("845")
  tab.click(each("Accept", "Reject"))
  expect text_of(tab, ".reading") == "84.5%" and not tab.is_visible(css(".sealed"))
  expect saved_text(tab).contains("845")
  tab.click("Next flash")
  expect tab.is_visible(css(".sealed")) and tab.count(css(".reading")) == 0
}

test "the third accepted ring gives a night its estimate, and the queue moves on" {
  tab = open_with([])
  tab.click("Reject")
  expect text_of(tab, ".effect") == "Night 1 has 0 of the 3 rings that it needs."
  tab.click("Next flash")
  work_through(tab, ["Reject", "Accept"])
  tab.click("Accept")
  expect text_of(tab, ".effect") == "Night 1 has 2 of the 3 rings that it needs."
  tab.click("Next flash")
  tab.click("Accept")

  // 84.5, 81.5 and 75.6 have a standard deviation of 4.53, and 4.53 / √3 is 2.6.
  expect text_of(tab, ".effect") == "Night 1 gets its first estimate, 80.5 ± 2.6%."
  expect heading(tab) == "Night 1, flash 5"
  tab.click("Next flash")
  expect heading(tab) == "Night 2, flash 1"
}

test "accepting a ring moves its night" {
  tab = open_with(steady_nights())
  tab.click("Accept")
  expect text_of(tab, ".outcome h3") == "Accepted. This ring reads"
  expect text_of(tab, ".effect") == "Night 1 goes from 80.0 ± 1.7% to 80.4 ± 1.5%."
  expect text_of(tab, ".cause b") == "Good call."
}

test "rejecting a ring leaves its night as it was" {
  tab = open_with(steady_nights())
  tab.click("Reject")
  expect text_of(tab, ".outcome h3") == "Rejected. This ring reads"
  expect text_of(tab, ".effect") == "Night 1 stays at 80.0 ± 1.7%."
  expect text_of(tab, ".cause b") == "That was a good ring."
}

test "accepting a bad ring says what was wrong with it" {
  tab = open_with([])
  tab.click("Accept")
  expect text_of(tab, ".cause.mistaken")
    == "That was a bad ring. Part of the ring fell past the camera's edge. That reads too dim."
}

test "two muons get the same words whether they read dim or bright, and a phone shows them all" {
  set_time_limit(120s)
  (seed, before, name, reading) = each(
    (50, List.filled(3, "Accept") + List.filled(4, "Reject"), "Night 2, flash 5", "66.6%"),
    (7, List.filled(8, "Reject"), "Night 1, flash 9", "107.9%"),
  )

  tab = open_seed(seed)
  tab.resize(360, 740)
  work_through(tab, before)
  tab.click("Reject")
  wait(1s)
  expect heading(tab) == name and text_of(tab, ".reading") == reading
  expect text_of(tab, ".cause")
    == "Good call. Two muons' rings cross. That usually reads too bright, but can read too dim."

  // The buttons stay at the foot of the screen, so the last line may take a little scrolling.
  tab.scroll_by(css(".reading"), 0.0, 60.0)
  wait(1s)
  words = tab.bounding_box(css(".cause"))
  expect not tab.overflows_horizontally(css("html, .outcome, .cause"))
  expect words.y >= 0.0 and words.y + words.height <= tab.bounding_box(css(".verdicts")).y
}

test "double clicks judge one flash, and skip none" {
  tab = open_with([])
  expect tab.is_disabled("Next flash")
  tab.double_click("Accept")
  expect tab.is_disabled("Accept") and tab.is_disabled("Reject")
  tab.double_click("Next flash")
  expect heading(tab) == "Night 1, flash 2" and tab.is_visible(css(".sealed"))
}

test "the focus moves to Next after a verdict, and then to where Enter judges nothing" {
  tab = open_with([])
  tab.click("Accept")
  expect tab.is_focused("Next flash")
  tab.press("enter")
  tab.press("enter")
  expect heading(tab) == "Night 1, flash 2" and tab.is_visible(css(".sealed"))
  tab.press("tab")
  expect tab.is_focused("Reject")
}

test "a verdict doesn't develop the picture again, but the next flash does" {
  tab = open_with([])
  wait(1s)
  tab.click("Accept")
  expect tab.count(css(".camera .fitted")) == 1
  tab.click("Next flash")
  expect tab.count(css(".camera .raw")) == 1
}

test "A, R and N do what the buttons do, and nothing out of turn" {
  tab = open_with([])
  for key in ["n", "r", "a", "r"] { tab.press(key) }
  expect heading(tab) == "Night 1, flash 1"
  expect text_of(tab, ".outcome h3") == "Rejected. This ring reads"
  for key in ["n", "n", "ctrl+a", "a"] { tab.press(key) }
  expect heading(tab) == "Night 1, flash 2"
  expect text_of(tab, ".effect") == "Night 1 has 1 of the 3 rings that it needs."
}

test "a key that's held down judges only one flash" {
  tab = open_with([])
  tab.key_down("a")
  for _ in 0..5 { tab.key_repeat("a") }
  tab.key_up("a")
  tab.press("n")
  expect heading(tab) == "Night 1, flash 2" and tab.is_visible(css(".sealed"))
}

test "keys judge nothing from a question or from the logbook" {
  tab = open_at(1, 2)
  tab.click("Finish the run")
  tab.press("a")
  tab.click("Cancel")
  _ = open_logbook(tab)
  tab.press("a")
  tab.click(role(:button, "Night 1, flash 1"))
  tab.press("a")
  tab.click("Close")
  expect heading(tab) == "Night 1, flash 2" and tab.is_visible(css(".sealed"))
}
