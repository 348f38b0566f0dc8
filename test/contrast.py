#!/usr/bin/env -S python3 -B
"""Looks at the page with forced colors, as in light and dark high contrast."""
from chromium import Browser, Tab, new_profile
from eye import lay_out, marks_seen

MEDIA = [{"forced_colors": "active", "prefers_color_scheme": scheme} for scheme in ["light", "dark"]]

with new_profile() as profile, Browser(profile) as browser:
    tab = Tab(browser)
    tab.start_run(7)
    tab.judge("rr" + "a" * 33)
    tab.wait_for(".camera h2", "Night 8, flash 5")
    wanted = {".bar.lit": 22, ".bar.missing": 2, ".mean": 10, ".error-bar": 10, ".dot": 33,
              ".camera .key li::before": 4, ".key .sample": 4}
    for medium in MEDIA:
        lay_out(tab, 1280, **medium)
        seen = {mark: marks_seen(tab, mark) for mark in wanted}
        assert seen == wanted, f"{medium} shows {seen}"
