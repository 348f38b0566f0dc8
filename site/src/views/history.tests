import json
import test_tabs { BrowserTab, css, role, wait }
import ../quality { Figures }
import ../visits {
  ask_rest, heading, open_limits, open_rejected, open_saved, open_with, ring_line_of, set_limit,
  text_of, work_through,
}
import ../written { accepted, earlier_save, rejected }
import ../run
import ../flash

with test_tabs

fn filter_by(tab: BrowserTab, column: Str, choice: Str) {
  tab.click(css(".history .row button", text: column))
  tab.click(css("label, [role^=menuitem], [role=option]", showing: choice))
  tab.press("escape")
}

test "the logbook lists judged flashes, newest first, and not the one that's waiting" {
  tab = open_with([])
  tab.click(role(:tab, "Logbook"))
  expect tab.is_visible("Each flash that you judge will be listed here.")
  work_through(tab, ["Accept", "Reject", "Accept"])
  expect tab.texts(css(".history tbody tr")) == [
    "Night 1, flash 3 3 Accepted By hand 100% 3% 84.5% Whole ring Good call",
    "Night 1, flash 2 2 Rejected By hand 100% 26% 81.0% Shower nearby Good call",
    "Night 1, flash 1 1 Accepted By hand 75% 1% 58.5% Cut off by the edge Mistake",
  ]
}

test "the logbook sorts readings as numbers, and flashes by night" {
  tab = open_with(accepted(10, [1050]) + accepted(2, [990]) + rejected(3, 1))
  tab.click(role(:tab, "Logbook"))
  tab.click(css("th button", text: "Reading"))
  expect text_of(tab, ".history .link") == "Night 3, flash 1 | Night 2, flash 1 | Night 10, flash 1"
  tab.click(css("th button", text: "Flash"))
  expect text_of(tab, ".history .link") == "Night 2, flash 1 | Night 3, flash 1 | Night 10, flash 1"
}

test "mistakes have a red badge, and the filters find them" {
  tab = open_with([])
  work_through(tab, ["Accept", "Reject", "Reject", "Accept", "Reject", "Reject"])
  tab.click(role(:tab, "Logbook"))
  expect tab.texts(css(".history .badge.danger")) == List.filled(3, "Mistake")
  expect tab.texts(css(".history .badge:not(.danger)")) == List.filled(3, "Good call")
  filter_by(tab, "Call", "Mistake")
  expect text_of(tab, ".history .link") == "Night 1, flash 5 | Night 1, flash 3 | Night 1, flash 1"
  filter_by(tab, "Verdict", "Rejected")
  expect text_of(tab, ".history .link") == "Night 1, flash 5 | Night 1, flash 3"
  tab.click(role(:button, "Night 1, flash 3"))
  expect tab.is_visible("Its effect, as things stood when you judged it")
  expect text_of(tab, "dialog .effect") == "Night 1 has 1 of the 3 rings that it needs."
  expect text_of(tab, "dialog .cause b") == "That was a good ring."
}

test "an old flash opens with the effect that it had, and can't be judged again" {
  tab = open_with([])
  tab.click(role(:tab, "Logbook"))
  work_through(tab, ["Accept", "Accept"])
  tab.click(role(:button, "Night 1, flash 1"))
  expect text_of(tab, "dialog .gauge strong") == "75% | 1%"
  expect text_of(tab, "dialog .tallest") == "Tallest bar 1.4×"
  expect text_of(tab, "dialog .reading") == "58.5%"
  expect text_of(tab, "dialog .effect") == "Night 1 has 1 of the 3 rings that it needs."
  expect text_of(tab, "dialog button") == "Close"
  tab.click("Close")
  expect tab.count(css("dialog")) == 0 and heading(tab) == "Night 1, flash 3"
}

test "the logbook shows and filters who judged, and an old save's verdicts are by hand" {
  tab = open_limits(open_with(rejected(1, 20)))
  ask_rest(tab, "2.0")
  tab.click("Judge the rest")
  tab.click(role(:tab, "Logbook"))
  tab.click(css("th button", text: "Order"))
  rows = tab.texts(css(".history tbody tr"))
  expect rows[19].starts_with("Night 1, flash 20 20 Rejected By hand")
  expect rows[20].starts_with("Night 2, flash 1 21") and rows[20].contains("By limits")
  tab.click(role(:button, "Night 2, flash 1"))
  expect tab.is_visible("Its effect, as things stood when your limits judged it")
  tab.click("Close")
  filter_by(tab, "Judged", "By hand")
  expect tab.count(css(".history tbody tr")) == 20
  expect not tab.has_text(css(".history tbody"), "By limits")
}

const sixth_line = "Ring radius 1.23° · 869 photons caught, of 1,442 due"

test "a flash opens with its radius and photons after a reload" {
  tab = open_rejected(5)
  tab.click("Reject")
  tab.reload()
  tab.click(role(:tab, "Logbook"))
  expect ring_line_of(tab, "Night 1, flash 6") == sixth_line
  expect heading(tab) == "Night 1, flash 7" and not tab.has_text(css(".camera"), "photons")
}

test "a ring that's cut off was due its light past the edge, and opens with all of its line" {
  set_time_limit(120s)
  tab = open_rejected(36)
  tab.resize(360, 800)
  tab.click(role(:tab, "Logbook"))
  tab.click(role(:button, "Night 2, flash 16"))
  wait(1s)
  expect text_of(tab, "dialog .reading") == "47.0%"
  expect text_of(tab, "dialog hgroup p") == "Ring radius 1.04° · 574 photons caught, of 1,220 due"
  expect not tab.overflows_horizontally(css("html, dialog, dialog hgroup p, dialog button"))
  line = tab.bounding_box(css("dialog hgroup p"))
  expect line.x + line.width <= tab.bounding_box("Close").x
}

test "flashes that the limits accepted and rejected open with their photons" {
  tab = open_limits(open_rejected(20))
  ask_rest(tab, "3.0")
  tab.click("Judge the rest")
  tab.click(role(:tab, "Logbook"))
  tab.type("Rows per page", "100")
  tab.click(css("th button", text: "Flash"))
  rows = tab.texts(css(".history tbody tr"))
  expect rows[56].starts_with("Night 3, flash 17 57 Accepted By limits")
  expect rows[92].starts_with("Night 5, flash 13 93 Rejected By limits")
  expect ring_line_of(tab, "Night 3, flash 17")
    == "Ring radius 1.08° · 953 photons caught, of 1,262 due"
  expect ring_line_of(tab, "Night 5, flash 13")
    == "Ring radius 0.95° · 430 photons caught, of 1,113 due"
}

// The version before photons were shown saved this, with the first six flashes rejected.
const old_save = `{"seed":7,"entries":[`
  + `{"id":{"night":1,"number":1},"verdict":"rejected","completeness":75,"stray_light":1,"efficiency":585,"cause":"clipped",`
  + `"figures":{"completeness":75,"stray_light":1,"tallest_bar":14,"has_doubt":false}},`
  + `{"id":{"night":1,"number":2},"verdict":"rejected","completeness":100,"stray_light":26,"efficiency":810,"cause":"shower_beside",`
  + `"figures":{"completeness":100,"stray_light":26,"tallest_bar":14,"has_doubt":false}},`
  + `{"id":{"night":1,"number":3},"verdict":"rejected","completeness":100,"stray_light":3,"efficiency":845,"cause":"whole",`
  + `"figures":{"completeness":100,"stray_light":3,"tallest_bar":17,"has_doubt":false}},`
  + `{"id":{"night":1,"number":4},"verdict":"rejected","completeness":100,"stray_light":0,"efficiency":815,"cause":"whole",`
  + `"figures":{"completeness":100,"stray_light":0,"tallest_bar":17,"has_doubt":false}},`
  + `{"id":{"night":1,"number":5},"verdict":"rejected","completeness":100,"stray_light":0,"efficiency":756,"cause":"whole",`
  + `"figures":{"completeness":100,"stray_light":0,"tallest_bar":18,"has_doubt":false}},`
  + `{"id":{"night":1,"number":6},"verdict":"rejected","completeness":83,"stray_light":0,"efficiency":602,"cause":"arc",`
  + `"figures":{"completeness":83,"stray_light":0,"tallest_bar":13,"has_doubt":false}}],"is_finished":false}`

test "a run that was saved before there were photons keeps its verdicts, and has them too" {
  tab = open_saved(old_save)
  tab.click(role(:tab, "Logbook"))
  expect tab.texts(css(".history tbody tr")).count(it => it.contains("Rejected By hand")) == 6
  expect ring_line_of(tab, "Night 1, flash 6") == sixth_line
  expect tab.stored(:unsent, "logbook") == old_save
}

test "a run that was saved before the edge made gaps goes by the new figures everywhere" {
  var shown = run.flashes()[..80].map(id => flash.observe(written.seed, id).figures)
  shown[78] = Figures {
    completeness: 83,
    stray_light: 0,
    tallest_bar: 16,
    has_question_mark: false,
  }

  saved = earlier_save(shown)
  tab = open_saved(saved)
  tab.click(role(:tab, "Logbook"))
  tab.type("Rows per page", "100")
  rows = tab.texts(css(".history tbody tr")).reversed()
  expect rows.size == 80 and rows.all(it => it.contains("Rejected By hand"))
  expect rows[78].starts_with("Night 4, flash 19 79 Rejected By hand 75%")
  expect rows[0].starts_with("Night 1, flash 1 1 Rejected By hand 75%")
  expect rows[2].starts_with("Night 1, flash 3 3 Rejected By hand 100%")
  tab.click(role(:button, "Night 4, flash 19"))
  expect text_of(tab, "dialog .gauge strong") == "75% | 0%"
  tab.click("Close")

  // The trial lists the rejected flashes that pass.
  _ = open_limits(tab)
  tab.type("Rows per page", "100")
  for least in [75, 80] {
    set_limit(tab, "Least completeness", "{least}")
    expect tab.texts(css(".disputes .link")).has("Night 4, flash 19") == (least == 75)
  }

  expect tab.stored(:unsent, "logbook") == saved
}

test "a new verdict is saved under today's edition, and leaves the old figures in the save" {
  var shown = run.flashes()[..80].map(id => flash.observe(written.seed, id).figures)
  shown[78] = Figures {
    completeness: 83,
    stray_light: 0,
    tallest_bar: 16,
    has_question_mark: false,
  }

  tab = open_saved(earlier_save(shown))
  tab.click("Accept")
  tab.reload()
  tab.click(role(:tab, "Logbook"))
  tab.type("Rows per page", "100")
  rows = tab.texts(css(".history tbody tr")).reversed()
  expect rows.size == 81 and rows[78].starts_with("Night 4, flash 19 79 Rejected By hand 75%")
  text = tab.stored(:unsent, "logbook") else ""
  saved = json.parse(text)
  cut_off = saved.at("entries").item(78)
  expect cut_off.at("completeness").int() == 83
  expect cut_off.at("figures").at("completeness").int() == 83
  expect text.contains(
    `{"id":{"night":5,"number":1},"verdict":"accepted","completeness":100,"stray_light":25,`
      + `"efficiency":662,"cause":"shower_beside","figures":{"completeness":100,"stray_light":25,`
      + `"tallest_bar":14,"has_doubt":false},"edition":1}`
  )
}

type Earlier = List<Figures> where 1 <= it.size <= 3

test "a flash has one set of figures, whatever an earlier version saved" (shown: Earlier) {
  set_time_limit(120s)
  tab = open_saved(earlier_save(shown))
  tab.click(role(:tab, "Logbook"))
  name = "Night 1, flash {shown.size}"
  row = tab.texts(css(".history tbody tr"))[0]
  tab.click(role(:button, name))
  gauges = tab.texts(css("dialog .gauge strong")).join(" ")
  expect row.starts_with("{name} {shown.size} Rejected By hand {gauges} ")
  tab.click("Close")

  // Of these flashes, only the third passes the starting limits.
  expect text_of(open_limits(tab), ".disputes tbody tr")
      .contains("{name} Rejected, but passes {gauges} 1.7×")
    == (shown.size == 3)
  expect tab.texts(css(".counts dd"))[0] == "{shown.size / 3} of {shown.size}"
}
