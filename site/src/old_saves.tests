// Runs that earlier versions of the page saved. Every other file's tests open today's saves.
import json
import test_tabs { css, open_blank_tab, role }
import ./flash
import ./judged
import ./limits { Limits, starting }
import ./logbook { Logbook }
import ./plot
import ./quality { Figures }
import ./queue
import ./run
import ./trial
import ./visits {
  finish, heading, judge_rest, logbook_rows, open_limits, open_logbook, open_saved, open_with,
  ring_line_of, saved_text, set_limit, sort_by, text_of,
}
import ./wording
import ./written {
  Line, Saved, accepted, judged_book, judged_flashes, logbook_of, logbook_text, read_logbook,
  rejected, steady_nights,
}

// The first version saved only a completeness and a stray light. These are wrong for most flashes,
// so that a test notices if they're shown.
fn first_version_text(lines: [Line]) -> Text {
  written.save_of(written.entries_of(lines).map(it => {
    Saved { ..it, completeness: 100, stray_light: 0, figures: none, edition: none }
  }))
}

// What a version before editions saved, if it gave the run's first flashes these figures and
// rejected them.
fn unnumbered_text(shown: [Figures]) -> Text {
  written.save_of(List.filled_by(shown.size, index => {
    id = run.flashes()[index]
    findings = flash.observe(written.seed, id).unseal()
    figures = shown[index]
    Saved {
      id,
      verdict: :rejected,
      completeness: figures.completeness,
      stray_light: figures.stray_light,
      efficiency: findings.reading,
      cause: findings.cause,
      figures,
      edition: none,
    }
  }))
}

// Before the edge made gaps, night 4, flash 19 was 83% complete. It's the 79th of these 80.
fn before_edge_gaps() -> Text {
  var shown = run.flashes()[..80].map(id => flash.observe(written.seed, id).figures)
  shown[78] = Figures {
    completeness: 83,
    stray_light: 0,
    tallest_bar: 16,
    has_question_mark: false,
  }

  unnumbered_text(shown)
}

test "a save from before there were limits opens, with its verdict by hand" {
  text = `{"seed":7,"entries":[{"id":{"night":1,"number":1},"verdict":"rejected","completeness":75,"stray_light":1,"efficiency":585,"cause":"clipped"}],"is_finished":false}`
  expect json.try_decode<Logbook>(text) is some(book)
    and book.entries.map(it => it.by_limits) == [none]
}

test "a first version's logbook that has a ring twice can't be read" {
  text = first_version_text(accepted(1, [800, 810]))
  expect json.try_decode<Logbook>(text) is not none
  expect json.try_decode<Logbook>(text.replace(`"number":2`, `"number":1`)) is none
}

type Lines = List<Line> where it.size <= 12

test "a first version's logbook gives today's chart, queue and effects" (lines: Lines) {
  old_book = read_logbook(first_version_text(lines))
  book = logbook_of(lines)
  expect judged.outdated(old_book).size == book.entries.size and judged.outdated(book).is_empty()
  expect plot.columns(old_book) == plot.columns(book) and queue.next(old_book) == queue.next(book)
  for entry in book.entries {
    expect old_book.effect_of(entry.id).map(it => wording.effect(it))
      == book.effect_of(entry.id).map(it => wording.effect(it))
  }
}

test "an old save's flashes are tried by the figures that they show, and not by its own" {
  // These rows all say 100% and 0%, and have no tallest bar or question mark.
  old_book = read_logbook(first_version_text(rejected(1, 20) + rejected(2, 20)))
  expect old_book.entries.all(it => it.saved_figures() is none)
  expect judged_flashes(old_book).map(it => it.figures)
    == judged_flashes(judged_book(40, :rejected)).map(it => it.figures)
}

test "a verdict that limits gave under earlier rules stands, though the trial now disputes it" {
  var book = judged_book(20, :rejected)
  expect book.judge_rest(Limits { ..starting, least_completeness: 75 })

  // As it was saved then, night 4, flash 19 was 83% complete, and the limits asked for 80%.
  text = json.encode(book)
    .replace("\"edition\":{quality.edition},", "")
    .replace(`"completeness":75`, `"completeness":83`)
    .replace(`"least_completeness":75`, `"least_completeness":80`)
  earlier = read_logbook(text)
  expect earlier.entries.map(it => it.verdict) == book.entries.map(it => it.verdict)
  expect earlier.entries[78].verdict == :accepted and earlier.entries[78].by_limits is not none
  disputed =
    trial.of(judged_flashes(earlier), Limits { ..starting, least_completeness: 80 }, none).disputed
  expect disputed.any(it => it.entry == earlier.entries[78] and it.figures.completeness == 75)
}

test "a logbook from an earlier version carries on, even if there's no room to move it"
    with test_tabs {
  tab = open_blank_tab()
  tab.store(:local, "logbook", first_version_text(accepted(1, [800, 800])))
  is_full = each(false, true)
  tab.set_storage_full(is_full)
  tab.visit("/")
  expect heading(tab) == "Night 1, flash 3"
  expect (tab.stored(:local, "logbook") is not none) == is_full
  tab.set_storage_full(false)
  tab.click("Reject")
  tab.reload()
  expect heading(tab) == "Night 1, flash 4" and tab.texts(css(".figure"))[0] == "2 of 3"
  expect tab.stored(:local, "logbook") is none
}

test "a logbook that an earlier version saves later doesn't replace this one" with test_tabs {
  tab = open_with(accepted(1, [800, 800]))
  tab.store(:local, "logbook", first_version_text([]))
  tab.reload()
  expect heading(tab) == "Night 1, flash 3"
}

test "a ring that an earlier version judges in another tab isn't counted again" with test_tabs {
  tab = open_with([])
  tab.store(:unsent, "logbook", first_version_text(accepted(1, [585])), is_heard: false)
  tab.click("Accept")
  expect heading(tab) == "Night 1, flash 2"
  tab.click("Reject")
  expect text_of(tab, ".effect") == "Night 1 has 1 of the 3 rings that it needs."
}

test "a first version's run shows just what today's does, through to its results" with test_tabs {
  set_time_limit(120s)
  lines = each(
    steady_nights() + accepted(6, [600]) + accepted(3, [1200]),
    accepted(1, [810, 830]) + rejected(1, 18) + accepted(10, [1050]),
  )

  is_ended_by_limits = each(false, true)
  screens = [first_version_text(lines), logbook_text(lines)].map(text => {
    tab = open_saved(text)
    var seen: List<Text> = [tab.screen()]
    for step in ["Accept", "Logbook", "Night 10, flash 1", "Close", "Next flash", "Limits"] {
      tab.click(step)
      seen.push(tab.screen())
    }

    if is_ended_by_limits {
      // The limits outlast the run, so both passes keep to the starting ones.
      judge_rest(tab, "3.0")
    } else {
      finish(tab)
    }

    expect tab.is_visible(css(".ending"))
    seen.push(tab.screen())
    tab.close()
    seen
  })

  expect screens[0] == screens[1]
}

test "a first version's verdicts are still by hand once limits have judged the rest"
    with test_tabs {
  tab = open_limits(open_saved(first_version_text(rejected(1, 20))))
  judge_rest(tab, "2.0")
  _ = open_logbook(tab)
  sort_by(tab, "Order")
  rows = logbook_rows(tab)
  expect rows[..20].all(it => it.contains("Rejected By hand")) and rows[20].contains("By limits")
}

test "a first version's run survives someone who presses things at random" with test_tabs {
  set_time_limit(120s)
  tab = open_saved(first_version_text(steady_nights()))
  tab.click(each("Field guide", "Limits"))
  tab.run_random_steps(80)
}

// The version before photons were shown saved this, with the first six flashes rejected.
const before_photons = `{"seed":7,"entries":[`
  + `{"id":{"night":1,"number":1},"verdict":"rejected","completeness":75,"stray_light":1,"efficiency":585,"cause":"clipped",`
  + `"figures":{"completeness":75,"stray_light":1,"tallest_bar":14,"has_doubt":false}},`
  + `{"id":{"night":1,"number":2},"verdict":"rejected","completeness":100,"stray_light":26,"efficiency":810,"cause":"shower_beside",`
  + `"figures":{"completeness":100,"stray_light":26,"tallest_bar":14,"has_doubt":false}},`
  + `{"id":{"night":1,"number":3},"verdict":"rejected","completeness":100,"stray_light":3,"efficiency":845,"cause":"whole",`
  + `"figures":{"completeness":100,"stray_light":3,"tallest_bar":17,"has_doubt":false}},`
  + `{"id":{"night":1,"number":4},"verdict":"rejected","completeness":100,"stray_light":0,"efficiency":815,"cause":"whole",`
  + `"figures":{"completeness":100,"stray_light":0,"tallest_bar":17,"has_doubt":false}},`
  + `{"id":{"night":1,"number":5},"verdict":"rejected","completeness":100,"stray_light":0,"efficiency":756,"cause":"whole",`
  + `"figures":{"completeness":100,"stray_light":0,"tallest_bar":18,"has_doubt":false}},`
  + `{"id":{"night":1,"number":6},"verdict":"rejected","completeness":83,"stray_light":0,"efficiency":602,"cause":"arc",`
  + `"figures":{"completeness":83,"stray_light":0,"tallest_bar":13,"has_doubt":false}}],"is_finished":false}`

test "a run that was saved before there were photons keeps its verdicts, and has them too"
    with test_tabs {
  tab = open_logbook(open_saved(before_photons))
  expect logbook_rows(tab).count(it => it.contains("Rejected By hand")) == 6
  expect ring_line_of(tab, "Night 1, flash 6")
    == "Ring radius 1.23° · 869 photons caught, of 1,442 due"
  expect saved_text(tab) == before_photons
}

test "a run that was saved before the edge made gaps goes by the new figures everywhere"
    with test_tabs {
  saved = before_edge_gaps()
  tab = open_logbook(open_saved(saved))
  tab.type("Rows per page", "100")
  rows = logbook_rows(tab).reversed()
  expect rows.size == 80 and rows.all(it => it.contains("Rejected By hand"))
  expect rows[78].starts_with("Night 4, flash 19 79 Rejected By hand 75%")
  expect rows[0].starts_with("Night 1, flash 1 1 Rejected By hand 75%")
  expect rows[2].starts_with("Night 1, flash 3 3 Rejected By hand 100%")
  tab.click(role(:button, "Night 4, flash 19"))
  expect text_of(tab, "dialog .gauge strong") == "75% | 0%"
  tab.click("Close")

  // The trial lists the rejected flashes that pass.
  _ = open_limits(tab)
  tab.type("Rows per page", "100")
  for least in [75, 80] {
    set_limit(tab, "Least completeness", "{least}")
    expect tab.texts(css(".disputes .link")).has("Night 4, flash 19") == (least == 75)
  }

  expect saved_text(tab) == saved
}

test "a new verdict is saved under today's edition, and leaves the old figures in the save"
    with test_tabs {
  tab = open_saved(before_edge_gaps())
  tab.click("Accept")
  tab.reload()
  _ = open_logbook(tab)
  tab.type("Rows per page", "100")
  rows = logbook_rows(tab).reversed()
  expect rows.size == 81 and rows[78].starts_with("Night 4, flash 19 79 Rejected By hand 75%")
  text = saved_text(tab)
  saved = json.parse(text)
  cut_off = saved.at("entries").item(78)
  expect cut_off.at("completeness").int() == 83
  expect cut_off.at("figures").at("completeness").int() == 83
  expect text.contains(
    `{"id":{"night":5,"number":1},"verdict":"accepted","completeness":100,"stray_light":25,`
      + `"efficiency":662,"cause":"shower_beside","figures":{"completeness":100,"stray_light":25,`
      + `"tallest_bar":14,"has_doubt":false},"edition":1}`
  )
}

type Earlier = List<Figures> where 1 <= it.size <= 3

test "a flash has one set of figures, whatever an earlier version saved" (shown: Earlier)
    with test_tabs {
  set_time_limit(120s)
  tab = open_logbook(open_saved(unnumbered_text(shown)))
  name = "Night 1, flash {shown.size}"
  row = logbook_rows(tab)[0]
  tab.click(role(:button, name))
  gauges = tab.texts(css("dialog .gauge strong")).join(" ")
  expect row.starts_with("{name} {shown.size} Rejected By hand {gauges} ")
  tab.click("Close")

  // Of these flashes, only the third passes the starting limits.
  expect text_of(open_limits(tab), ".disputes tbody tr")
      .contains("{name} Rejected, but passes {gauges} 1.7×")
    == (shown.size == 3)
  expect tab.texts(css(".counts dd"))[0] == "{shown.size / 3} of {shown.size}"
}
