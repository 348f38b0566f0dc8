#!/usr/bin/env -S python3 -B
"""Prints the page, with background graphics and without."""
from chromium import Browser, Tab, new_profile
from eye import expect_nothing_lost, lay_out, marks_seen, screens, words_seen
from paper import A4, LETTER, sheets, squeeze

NIGHTS = [f"Night {night}" for night in range(1, 11)]
KEY = ["Settled", "Still uncertain", "One accepted ring", "A reading off the axis", "The real efficiency"]

# This is what's left of A4 inside its margins, in pixels.
PAPER_WIDTH = 718

TEXTS = "selector => [...document.querySelectorAll(selector)].map(it => it.textContent)"
CHARTS = """() => [...document.querySelectorAll(".chart")].map(chart =>
  [...chart.parentElement.querySelectorAll("h2, .tick, .figure, .key li")].map(it => it.textContent))"""


def is_on_one_sheet(printed, parts):
    return any(all(squeeze(part) in words for part in parts) for words, _ in printed)


with new_profile() as profile, Browser(profile) as browser:
    tab = Tab(browser)
    tab.start_run(7)
    tab.judge("rr" + "a" * 33)
    tab.finish()
    for size in [LETTER, A4]:
        printed = sheets(tab, size, has_backgrounds=True)
        assert is_on_one_sheet(printed, ["Mirror efficiency", "100%", "68.8 ±10.7", *NIGHTS, *KEY])

        # So what's seen below, where backgrounds are drawn, holds with either setting.
        assert sheets(tab, size, has_backgrounds=False) == printed

    lay_out(tab, PAPER_WIDTH, "print")
    night = ".progress .nights li:nth-child(3)"
    assert tab.run("night => document.querySelector(`${night} .marks`).ariaLabel", night) \
        == "Night 3: 68.8 ± 10.7% from 4 rings, and really 82.7%"
    marks = [".mean", ".error-bar", ".dot:not(.below)", ".dot.below", ".truth"]
    assert [marks_seen(tab, f"{night} {mark}") for mark in marks] == [1, 1, 3, 1, 1]
    read, _ = words_seen(tab)
    assert "The sun is up, and the run is over" in read and "26 of 35" in read

with new_profile() as profile, Browser(profile) as browser:
    tab, known = Tab(browser), set()
    for screen in screens(tab):
        expect_nothing_lost(tab, screen, PAPER_WIDTH, [{"media": "print"}], known)
        printed = sheets(tab, A4, has_backgrounds=False)
        assert printed == sheets(tab, A4, has_backgrounds=True), f"{screen} needs background graphics"

        # A table that's too wide would lose its last columns.
        for heading in tab.run(TEXTS, "dialog h3" if tab.text_of("dialog") else "th"):
            assert is_on_one_sheet(printed, [heading]), f"{screen} loses {heading}"

        # Sheets of several heights end at different places on the page.
        charts = [] if tab.text_of("dialog") else tab.run(CHARTS)
        for size in [LETTER, A4, LETTER[::-1], (8.5, 9.5)] if charts else []:
            printed = sheets(tab, size, has_backgrounds=False)
            for parts in charts:
                assert is_on_one_sheet(printed, parts + NIGHTS), f"{screen} splits a chart on {size}"
