#!/usr/bin/env -S python3 -B
"""Kills Chromium a moment after some verdicts, and checks that the run is still there.

A page test can't do this, since its browser never loses what a page has stored.
"""
import time
from chromium import Browser, Tab, new_profile

with new_profile() as profile:
    with Browser(profile) as browser:
        tab = Tab(browser)
        tab.wait_for(".camera h2", "Night 1, flash 1")
        for number in [2, 3, 4]:
            tab.judge("r")
            tab.wait_for(".camera h2", f"Night 1, flash {number}")

            # Chromium takes from five seconds to a minute to write localStorage to disk.
            time.sleep(4)

    with Browser(profile) as browser:
        Tab(browser).wait_for(".camera h2", "Night 1, flash 4")
