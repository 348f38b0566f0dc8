#!/usr/bin/env -S python3 -B
"""Prints the page, with background graphics and without."""
from chromium import Browser, Tab, new_profile
from eye import lay_out, marks_seen, words_seen
from paper import A4, LETTER, sheets, squeeze

NIGHTS = [f"Night {night}" for night in range(1, 11)]
KEY = ["Settled", "Still uncertain", "One accepted ring", "A reading off the axis", "The real efficiency"]

# This is what's left of A4 inside its margins, in pixels.
PAPER_WIDTH = 718


def is_on_one_sheet(printed, parts):
    return any(all(squeeze(part) in words for part in parts) for words, _ in printed)


with new_profile() as profile, Browser(profile) as browser:
    tab = Tab(browser)
    tab.start_run(7)
    tab.judge("rr" + "a" * 33)
    tab.finish()
    for size in [LETTER, A4]:
        printed = sheets(tab, size, has_backgrounds=True)
        assert is_on_one_sheet(printed, ["Mirror efficiency", "100%", "68.8 ±10.7", *NIGHTS, *KEY])

        # So what's seen below, where backgrounds are drawn, holds with either setting.
        assert sheets(tab, size, has_backgrounds=False) == printed

    lay_out(tab, PAPER_WIDTH, "print")
    night = ".progress .nights li:nth-child(3)"
    assert tab.run("night => document.querySelector(`${night} .marks`).ariaLabel", night) \
        == "Night 3: 68.8 ± 10.7% from 4 rings, and really 82.7%"
    marks = [".mean", ".error-bar", ".dot:not(.below)", ".dot.below", ".truth"]
    assert [marks_seen(tab, f"{night} {mark}") for mark in marks] == [1, 1, 3, 1, 1]
    read, _ = words_seen(tab)
    assert "The sun is up, and the run is over" in read and "26 of 35" in read
