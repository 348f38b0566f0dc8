#!/usr/bin/env -S python3 -B
"""Looks at the page with forced colors, as in light and dark high contrast."""
from chromium import Browser, Tab, new_profile
from eye import expect_nothing_lost, lay_out, marks_seen, screens

MEDIA = [{"forced_colors": "active", "prefers_color_scheme": scheme} for scheme in ["light", "dark"]]

# How each entry of a key is drawn, and each kind of bar, leaving out how tall the bar is.
LOOKS = """() => {
  const look = (style, ...more) =>
    ["backgroundColor", "borderTopStyle", "borderRadius", "clipPath", ...more].map(it => style[it]).join()
  const keys = [...document.querySelectorAll(".key")].map(key => [...key.children].map(entry =>
    look(entry.firstElementChild ? getComputedStyle(entry.firstElementChild) : getComputedStyle(entry, "::before"),
         "width", "height")))
  const bars = ["lit", "missing", "gap"].flatMap(kind => document.querySelector(`.bar.${kind}`) ?? [])
  return [...keys, bars.map(bar => look(getComputedStyle(bar)))]
}"""

with new_profile() as profile, Browser(profile) as browser:
    tab = Tab(browser)
    tab.start_run(7)
    tab.judge("rr" + "a" * 33)
    tab.wait_for(".camera h2", "Night 8, flash 5")
    wanted = {".bar.lit": 22, ".bar.missing": 2, ".mean": 10, ".error-bar": 10, ".dot": 33,
              ".camera .key li::before": 4, ".key .sample": 4}
    for medium in MEDIA:
        lay_out(tab, 1280, **medium)
        seen = {mark: marks_seen(tab, mark) for mark in wanted}
        assert seen == wanted, f"{medium} shows {seen}"

with new_profile() as profile, Browser(profile) as browser:
    tab, known = Tab(browser), set()
    for screen in screens(tab):
        expect_nothing_lost(tab, screen, 1280, MEDIA, known)
        for medium in MEDIA:
            lay_out(tab, 1280, **medium)
            for looks in tab.run(LOOKS):
                assert len(set(looks)) == len(looks), f"{screen}, in {medium}, has marks alike: {looks}"
        lay_out(tab, 1280)
