// In the run that these open, the mirrors start at 83.7% and lose half a point a night. A storm
// takes 15.2 points more on nights 5 to 7.
import test_tabs { css, open_tab }
import ../visits {
  finish, heading, judge_rest, open_at, open_limits, open_rejected, open_with, saved_text,
  set_limit, start_over, text_of, work_through,
}
import ../written { accepted }

with test_tabs

test "the results set the student's chart beside the truth" {
  tab = open_with(
    accepted(4, [830, 830, 830]) + accepted(5, [690, 700, 710]) + accepted(7, [500, 500])
  )
  expect tab.count(css(".truth")) == 0
  finish(tab)
  expect text_of(tab, ".loss p")
    == "On night 5, the dimmest that you measured, your rings say that the mirrors lost 30.0% of the light. They really lost 33.5%."
  expect tab.name_of(css(".loss svg")) == "A dish with 32 of its 108 mirrors dull"
  expect (tab.attribute(css(".dull"), "d") else "").bytes.count(it => it == 'M') == 32
  expect tab.texts(css(".story li")) == [
    "A dust storm blew in before night 5. The efficiency fell 15.7 points, and on your chart it fell 13.0 points.",
    "The crew washed the mirrors before night 8. The efficiency rose 14.7 points, but your chart has too few estimates to show it.",
  ]

  // Night 4 misses 82.2 by 0.8, and night 5 misses 66.5 by 3.5.
  expect tab.texts(css(".scores dd"))[0] == "2.2 points"
  expect tab.count(css(".truth")) == 10
  expect tab.name_of(css(".nights li:nth-child(7) .marks"))
    == "Night 7: no estimate, with 2 of 3 rings, and really 65.5%"
}

test "the results count each kind of mistake" {
  tab = open_with([])
  work_through(tab, ["Accept", "Reject", "Reject", "Reject", "Accept", "Reject"])
  finish(tab)
  expect text_of(tab, ".scores dd") == "No estimates | 3 of 6 | 1 | 2"
  expect tab.is_visible("No night had enough accepted rings for an estimate.")
}

test "bad rings can put a night above 100%, where the mirrors are said to have lost nothing" {
  tab = open_with([])
  for number in 1..=16 {
    work_through(tab, [if number is 7 | 9 | 16 { "Accept" } else { "Reject" }])
  }

  finish(tab)
  expect tab.texts(css(".figure"))[0] == "104.5 ±5.2"
  expect text_of(tab, ".tick") == "60% | 70% | 80% | 90% | 100% | 110%"
  expect text_of(tab, ".loss p")
    .ends_with("the mirrors lost 0.0% of the light. They really lost 16.3%.")
  expect tab.texts(css(".scores dd"))[..2] == ["20.8 points", "3 of 16"]
}

test "the question about finishing counts the nights that are settled" {
  tab = open_with([])
  work_through(tab, List.filled(2, "Reject") + List.filled(33, "Accept"))
  tab.click("Finish the run")
  expect text_of(tab, "dialog p").starts_with("You've settled 4 of 10 nights.")
}

test "the results score hand and limits apart, and keep the limits that judged" {
  tab = open_limits(open_rejected(20))
  judge_rest(tab, "2.0")
  before = (saved_text(tab), text_of(tab, ".ending"))
  set_limit(tab, "Tallest bar", "5.0")
  tab.reload()
  expect (saved_text(tab), text_of(tab, ".ending")) == before
  expect text_of(tab, ".by-hand dd") == "8 of 20 | 0 | 12"
  expect text_of(tab, ".by-limits dd") == "177 of 180 | 0 | 3"
  expect text_of(tab, ".by-limits p")
    == "The limits were least completeness 90%, most stray light 5%, tallest bar 2.0× and rings with a question mark left out."
}

test "declining to finish changes nothing" {
  tab = open_with([])
  tab.click("Finish the run")
  expect tab.has_text(css("dialog"), "You've settled 0 of 10 nights.")
  tab.click("Cancel")
  expect heading(tab) == "Night 1, flash 1" and tab.count(css(".truth")) == 0
}

test "a run that's finished while an effect is showing stays finished after a reload" {
  tab = open_with([])
  tab.click("Accept")
  finish(tab)
  expect tab.is_focused(css("#ending"))
  tab.reload()
  expect tab.is_visible(css(".ending")) and tab.count(css(".verdicts")) == 0
}

test "the last flash shows its effect before the results" {
  tab = open_at(10, 20)
  expect heading(tab) == "Night 10, flash 20"
  tab.click("Reject")
  expect text_of(tab, ".effect") == "Night 10 has 0 of the 3 rings that it needs."
  tab.click("See the results")
  expect tab.is_focused(css("#ending"))
}

test "a new run has other flashes and an empty chart" {
  tab = open_with(accepted(1, [800, 800, 800]))
  finish(tab)
  tab.click("Start a new run")
  tab.click("Cancel")
  expect tab.texts(css(".figure"))[0] == "80.0 ±1.7"
  start_over(tab)
  expect tab.texts(css(".figure")) == List.filled(10, "0 of 3")
  expect heading(tab) == "Night 1, flash 1" and text_of(tab, ".gauge strong") != "75% | 1%"
}

test "a question that was left open doesn't finish or erase another tab's new run" {
  slow = open_with([])
  quick = open_tab("/")
  is_erasing = each(false, true)
  if not is_erasing { slow.click("Finish the run") }
  finish(quick)
  if is_erasing { slow.click("Start a new run") }
  start_over(quick)
  work_through(quick, ["Accept"])
  slow.click(if is_erasing { "Start" } else { "Finish" })
  expect heading(slow) == "Night 1, flash 2" and heading(quick) == "Night 1, flash 2"
}

test "the question's title is clear of the words under it" {
  tab = open_with([])
  tab.click("Finish the run")
  expect not tab.bounding_box(css("dialog h2")).overlaps(tab.bounding_box(css("dialog p")))
}
