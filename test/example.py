#!/usr/bin/env -S python3 -B
"""Follows README.md's example, with the line that it gives for opening a seed."""
import pathlib, re
from chromium import Browser, Tab, new_profile

readme = (pathlib.Path(__file__).parent.parent / "README.md").read_text(encoding="utf-8")
open_seed = re.search(r"^    (localStorage\..*)$", readme, re.MULTILINE)[1]

with new_profile() as profile, Browser(profile) as browser:
    tab = Tab(browser)
    tab.judge("a")
    tab.call("Runtime.evaluate", expression=open_seed)
    tab.wait_for(".camera hgroup", "Night 1, flash 1Ring radius 0.97°")
    tab.judge("rraa")
    tab.wait_for(".camera h2", "Night 1, flash 5")
    tab.press("a")
    tab.wait_for(".effect", "Night 1 gets its first estimate, 80.5 ± 2.6%.")
    tab.press("n")
    tab.finish()
    assert tab.text_of(".loss p").endswith("lost 19.5% of the light. They really lost 16.3%.")
    assert [entry["efficiency"] for entry in tab.logbook()["entries"][2:]] == [845, 815, 756]
