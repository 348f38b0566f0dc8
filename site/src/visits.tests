// Steps that the page tests share. Most open the run whose seed is 7, where night 1 begins:
//
//     flash         1        2       3      4      5      6
//     cause         clipped  shower  whole  whole  whole  arc
//     reading       58.5     81.0    84.5   81.5   75.6   60.2
import json
import test_tabs { BrowserTab, css, open_tab, role }
import ./logbook { Logbook }
import ./run { FlashNumber, Night }
import ./written { Line, judged_book, logbook_text, read_logbook }

// A save of today's version, with these verdicts. With none, it's a fresh run.
pub fn open_with(lines: [Line]) -> BrowserTab { open_saved(logbook_text(lines)) }

// As if the first flashes had been rejected one by one.
pub fn open_rejected(count: Size) -> BrowserTab {
  open_saved(json.encode(judged_book(count, :rejected)))
}

// Has this flash waiting for its verdict, by rejecting all that come before it.
pub fn open_at(night: Night, number: FlashNumber) -> BrowserTab {
  open_rejected((night - 1) * run.flashes_per_night + number - 1)
}

// A fresh run with other flashes.
pub fn open_seed(seed: Int) -> BrowserTab { open_saved("\{\"seed\":{seed},\"entries\":[]}") }

pub fn open_saved(text: Str) -> BrowserTab {
  // A test can't reach :unsent until the page has been there.
  tab = open_tab("/")
  tab.store(:unsent, "logbook", text, is_heard: false)
  tab.reload()
  tab
}

// This is empty if no logbook is saved.
pub fn saved_text(tab: BrowserTab) -> Text { tab.stored(:unsent, "logbook") else "" }

pub fn saved_book(tab: BrowserTab) -> Logbook { read_logbook(saved_text(tab)) }

// Presses each verdict's button, and goes on to the next flash.
pub fn work_through(tab: BrowserTab, verdicts: [Str]) {
  for verdict in verdicts {
    tab.click(verdict)
    tab.click("Next flash")
  }
}

pub fn open_logbook(tab: BrowserTab) -> BrowserTab {
  tab.click(role(:tab, "Logbook"))
  tab
}

pub fn open_limits(tab: BrowserTab) -> BrowserTab {
  tab.click(role(:tab, "Limits"))
  tab
}

pub fn set_limit(tab: BrowserTab, label: Str, typed: Str) {
  tab.type(role(:field, label), typed)
  tab.press("enter")
}

// Sets the tallest bar, and opens the question about judging the rest.
pub fn ask_rest(tab: BrowserTab, tallest_bar: Str) {
  set_limit(tab, "Tallest bar", tallest_bar)
  tab.click("Judge the rest by these limits")
}

pub fn judge_rest(tab: BrowserTab, tallest_bar: Str) {
  ask_rest(tab, tallest_bar)
  tab.click("Judge the rest")
}

pub fn finish(tab: BrowserTab) {
  tab.click("Finish the run")
  tab.click("Finish")
}

pub fn start_over(tab: BrowserTab) {
  tab.click("Start a new run")
  tab.click("Start")
}

// Clicks a heading of the table that's showing.
pub fn sort_by(tab: BrowserTab, column: Str) { tab.click(css("th button", text: column)) }

pub fn logbook_rows(tab: BrowserTab) -> List<Text> { tab.texts(css(".history tbody tr")) }

// Opens a flash from the table that's showing, and reads the line above its picture.
pub fn ring_line_of(tab: BrowserTab, flash_name: Str) -> Text {
  tab.click(role(:button, flash_name))
  line = text_of(tab, "dialog hgroup p")
  tab.click("Close")
  line
}

pub fn text_of(tab: BrowserTab, selector: Str) -> Text { tab.texts(css(selector)).join(" | ") }

pub fn heading(tab: BrowserTab) -> Text { text_of(tab, ".camera h2") }
