#!/usr/bin/env -S python3 -B
"""Whatever a crash took, and whatever is pressed before it's back, the page opens at its latest save.

A crash leaves localStorage as it was at some earlier moment, so this winds it back to each of them.
It also keeps IndexedDB busy, as a slow disk would, so that the presses are sure to come early.
"""
import json, time
from chromium import Browser, Tab, new_profile

READ = "() => ({...localStorage})"
WIND_BACK = """texts => {
  localStorage.clear()
  for (const [key, text] of Object.entries(texts)) localStorage.setItem(key, text)
}"""

# An empty store is left free, so that a page can't pass just by waiting for one of those.
HOLD_DISK = """async () => {
  const answer = request => new Promise(done => request.onsuccess = () => done(request.result))
  window.isHeld = true
  let held = 0
  for (const {name} of await indexedDB.databases()) {
    const database = await answer(indexedDB.open(name))
    for (const storeName of database.objectStoreNames) {
      const store = database.transaction(storeName, "readwrite").objectStore(storeName)
      if (await answer(store.count()) == 0) continue
      held += 1
      const hold = () => { if (window.isHeld) store.count().onsuccess = hold }
      hold()
    }
  }
  return held
}"""

# Each round also reaches whatever the last one opened, such as a tab's fields or a question's yes.
USE_EVERY_CONTROL = """async () => {
  const drawn = () => new Promise(done => setTimeout(done, 30))
  for (let round = 0; round < 2; round++) {
    for (const control of document.querySelectorAll("button, input")) {
      if (control.type == "number") control.value = 7
      control.click()
      control.dispatchEvent(new Event("change", {bubbles: true}))
      await drawn()
      document.querySelector("dialog button.primary")?.click()
    }
  }
}"""


def saves(texts):
    return {key: text for key, text in texts.items() if key.endswith(("logbook", "limits"))}


with new_profile() as profile, Browser(profile) as browser:
    disk = Tab(browser, "/icon.svg")
    moments = {"no save": disk.run(READ)}

    # This is where the first version kept its logbook.
    disk.run(WIND_BACK, {"logbook": json.dumps({"seed": 7, "entries": []})})
    moments["an earlier version's save"] = disk.run(READ)

    tab = Tab(browser)
    tab.judge("ra")
    assert tab.logbook()["seed"] == 7
    moments["a run under way"] = tab.run(READ)
    tab.finish()
    moments["a finished run"] = tab.run(READ)
    tab.say_yes_to(".masthead button", "Start a new run?")
    tab.judge("r")
    moments["the same run, a verdict behind"] = tab.run(READ)
    tab.judge("a")
    tab.click("[role=tab]:last-of-type")
    tab.wait_for(".controls h2", "Your limits")
    tab.click(".controls [type=checkbox]")
    time.sleep(1)
    latest = saves(tab.run(READ))
    assert len(latest) == 2

    for name, moment in moments.items():
        tab.visit("/icon.svg")
        disk.run(WIND_BACK, moment)
        assert disk.run(HOLD_DISK) > 0
        tab.visit("/")
        tab.wait_for("h1", "Good Ring or Bad")
        assert tab.text_of("main") == "Opening your run…" and tab.text_of("button") is None

        # No short wait would outlast this.
        deadline = time.monotonic() + 2
        while time.monotonic() < deadline:
            for key in "anrn":
                tab.press(key)
            tab.run(USE_EVERY_CONTROL)

        disk.run("() => { window.isHeld = false }")
        tab.wait_for(".camera h2", "Night 1, flash 3")
        assert tab.text_of("dialog h2") is None and tab.text_of(".reading") is None
        assert saves(tab.run(READ)).items() >= latest.items(), f"the latest save gave way to {name}"

    # A browser that refuses IndexedDB has nothing to put back, and mustn't keep the page waiting.
    tab.call("Page.enable")
    tab.call("Page.addScriptToEvaluateOnNewDocument",
             source="indexedDB.open = () => { throw new DOMException('refused', 'SecurityError') }")
    tab.visit("/")
    tab.judge("r")
    assert len(tab.logbook()["entries"]) == 3
