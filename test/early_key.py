#!/usr/bin/env -S python3 -B
"""Kills Chromium after a finished run, and tries to judge a flash as the page opens again."""
import shutil, time
from chromium import Browser, Tab, new_profile

with new_profile() as crashed:
    with Browser(crashed) as browser:
        tab = Tab(browser)
        tab.start_run(7)
        tab.judge("r")
        browser.close()

    with Browser(crashed) as browser:
        tab = Tab(browser)
        tab.judge("a")
        time.sleep(7)
        tab.judge("a" * 29)
        tab.finish()
        finished = tab.logbook()
        time.sleep(1)

    assert finished["is_finished"] and len(finished["entries"]) == 31
    assert finished["entries"][2]["id"] == {"night": 1, "number": 3}
    assert finished["entries"][2]["verdict"] == "accepted"

    for act in [lambda: tab.press("r"), lambda: tab.press("a"), lambda: tab.click(".reject")]:
        with new_profile() as profile:
            shutil.copytree(crashed, profile, symlinks=True, dirs_exist_ok=True)
            with Browser(profile) as browser:
                tab = Tab(browser, slowed=6)
                for _ in ["opened", "reloaded"]:
                    tab.wait_for("#ending", "The sun is up, and the run is over", meanwhile=act)
                    assert tab.logbook() == finished
                    tab.visit("/")
