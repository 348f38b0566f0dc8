import test_tabs { BrowserTab, css, role, wait }
import ../visits { finish, open_with, text_of }
import ../written { accepted, rejected, steady_nights }

with test_tabs

// Reads an efficiency off the chart as a person would, against the gridlines for 60% and 100%.
fn efficiency_at(tab: BrowserTab, y: F64) -> F64 {
  low = tab.bounding_box(css(".tick", text: "60%")).y
  high = tab.bounding_box(css(".tick", text: "100%")).y
  60.0 + 40.0 * (low - y) / (low - high)
}

fn is_drawn_at(tab: BrowserTab, selector: Str, wanted: [F64]) -> Bool {
  found = tab.bounding_boxes(css(selector)).map(it => efficiency_at(tab, it.y + it.height / 2.0))
  found.size == wanted.size and every i in 0..found.size { (found[i] - wanted[i]).abs() < 0.5 }
}

test "a new run has nothing plotted" {
  tab = open_with([])
  expect tab.texts(css(".figure")) == List.filled(10, "0 of 3")
  expect tab.count(css(".mean, .error-bar, .dot, .truth")) == 0
  expect text_of(tab, ".reason") == "The queue favors night 1, which has no estimate yet."
  expect text_of(tab, ".goal") == "0 of 10 nights settled to ±2.0"
}

test "a night with two rings shows its count, and nothing that reads as an estimate" {
  tab = open_with(accepted(1, [810, 830, 850]) + accepted(2, [700, 720]) + rejected(2, 4))
  expect tab.texts(css(".figure"))[..3] == ["83.0 ±1.7", "2 of 3", "0 of 3"]
  expect tab.count(css(".pips .filled")) == 2
  expect tab.count(css(".mean")) == 1 and tab.count(css(".dot")) == 3
  expect tab.name_of(css(".nights li:nth-child(1) .marks")) == "Night 1: 83.0 ± 1.7% from 3 rings"
  expect tab.name_of(css(".favored .marks")) == "Night 2: no estimate, with 2 of 3 rings"
}

test "means, error bars and rings are drawn at their efficiencies" {
  // The second night's rings have a standard deviation of 8.7, so its error is 5.
  tab = open_with(accepted(1, [880, 900, 920]) + accepted(2, [650, 650, 800]) + rejected(2, 1))
  expect is_drawn_at(tab, ".mean", [90.0, 70.0])
  expect is_drawn_at(tab, ".dot", [88.0, 90.0, 92.0, 65.0, 65.0, 80.0])
  bar = tab.bounding_boxes(css(".error-bar"))[1]
  expect (efficiency_at(tab, bar.y) - 75.0).abs() < 0.5
  expect (efficiency_at(tab, bar.y + bar.height) - 65.0).abs() < 0.5
}

test "a ring that's off the axis is marked as such" {
  tab = open_with(accepted(1, [800, 800, 800, 1200]) + accepted(2, [800, 800, 800, 400]))
  expect tab.count(css(".nights li:nth-child(1) .dot.above")) == 1
  expect tab.count(css(".nights li:nth-child(2) .dot.below")) == 1
  expect tab.count(css(".dot.above, .dot.below")) == 2
  expect text_of(tab, ".progress .key li:has(.off-axis)") == "A reading off the axis"
}

test "the chart doesn't move for a flash until it's accepted" {
  tab = open_with(steady_nights())
  expect tab.texts(css(".figure"))[0] == "80.0 ±1.7" and tab.count(css(".dot")) == 30
  tab.click("Accept")
  expect tab.texts(css(".figure"))[0] == "80.4 ±1.5" and tab.count(css(".dot")) == 31
}

test "the queue goes to the widest error bar, and says so" {
  tab = open_with(steady_nights() + accepted(6, [600]) + accepted(3, [700]))
  expect text_of(tab, ".camera h2") == "Night 6, flash 5"
  expect text_of(tab, ".favored .night") == "6"
  expect text_of(tab, ".reason")
    == "The queue favors night 6, the least certain with flashes left (±5.0)."
  expect text_of(tab, ".goal") == "8 of 10 nights settled to ±2.0"
  expect text_of(tab, ".nights li:not(.settled) .night") == "3 | 6"
}

test "an empty chart says how to fill it, until it has an estimate" {
  hint = "Accept 3 rings from a night, and its efficiency will appear here."
  tab = open_with(accepted(1, [800, 800]))
  expect tab.is_visible(hint)
  tab.click("Accept")
  expect not tab.is_visible(hint)
}

test "the page suggests finishing once each night is settled or out of flashes" {
  others = run.nights()[2..].flat_map(night => accepted(night, [800, 800, 800]))
  tab = open_with(rejected(1, 20) + accepted(2, [840, 840]) + others)
  expect tab.name_of(css(".nights li:nth-child(1) .marks"))
    == "Night 1: no estimate, with 0 of 3 rings. It has no flashes left."
  expect tab.count(css(".masthead .primary")) == 0
  tab.click("Accept")
  expect text_of(tab, ".reason")
    == "Every night with flashes left is settled. You can finish the run."
  expect text_of(tab, ".masthead .primary") == "Finish the run"
}

test "a finished run's dashes are at the real efficiencies" {
  tab = open_with([])
  finish(tab)
  expect is_drawn_at(tab, ".truth", [83.7, 83.2, 82.7, 82.2, 66.5, 66.0, 65.5, 80.2, 79.7, 79.2])
}

test "the keyboard can get a night's count of rings and its real efficiency" {
  tab = open_with(accepted(1, [810, 830, 850, 830]))
  finish(tab)
  tab.press("tab")
  wait(1s)
  expect tab.texts(role(:tooltip)) == ["Night 1: 83.0 ± 1.5% from 4 rings, and really 83.7%"]
}
