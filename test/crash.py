#!/usr/bin/env python3
"""Kills Chromium a moment after some verdicts, and checks that the run is still there.

A page test can't do this, since its browser never loses what a page has stored.
"""
import functools, http.server, json, os, shutil, signal, subprocess, tempfile, threading, time

CHROMIUM = os.environ.get("CHROME_PATH") or shutil.which("chromium") or "chromium"


class Browser:
    """One start of Chromium with the page open, driven through its DevTools pipe."""

    def __init__(self, profile):
        # Chromium reads commands from descriptor 3, and answers on 4.
        self.process = subprocess.Popen(
            ["sh", "-c", 'exec timeout -s KILL 120 "$@" 3<&0 4>&1 </dev/null >/dev/null 2>&1', "sh",
             CHROMIUM, "--headless", "--no-sandbox", "--remote-debugging-pipe",
             f"--user-data-dir={profile}"],
            stdin=subprocess.PIPE, stdout=subprocess.PIPE, start_new_session=True)
        self.session = {}

    def __enter__(self):
        target = self.call("Target.createTarget", url=f"http://127.0.0.1:{server.server_port}/")
        self.session = self.call("Target.attachToTarget", flatten=True, **target)
        return self

    def __exit__(self, *_):
        os.killpg(self.process.pid, signal.SIGKILL)
        self.process.wait()

    def call(self, method, **params):
        command = {"id": 1, "method": method, "params": params, **self.session}
        self.process.stdin.write(json.dumps(command).encode() + b"\0")
        self.process.stdin.flush()
        while True:
            text = b""
            while (byte := self.process.stdout.read(1)) != b"\0":
                assert byte, "Chromium stopped"
                text += byte
            message = json.loads(text)
            if "id" in message:
                return message.get("result", {})

    def text_of(self, selector):
        code = f"document.querySelector({json.dumps(selector)})?.textContent"
        return self.call("Runtime.evaluate", expression=code).get("result", {}).get("value")

    def wait_for(self, selector, wanted):
        deadline = time.monotonic() + 30
        while (found := self.text_of(selector)) != wanted:
            assert time.monotonic() < deadline, f"the page shows {found!r}, and not {wanted!r}"
            time.sleep(0.1)

    def press(self, key):
        for kind in ["keyDown", "keyUp"]:
            self.call("Input.dispatchKeyEvent", type=kind, key=key)


handler = functools.partial(http.server.SimpleHTTPRequestHandler, directory=os.environ["SITE"])
server = http.server.ThreadingHTTPServer(("127.0.0.1", 0), handler)
threading.Thread(target=server.serve_forever, daemon=True).start()

with tempfile.TemporaryDirectory(ignore_cleanup_errors=True) as profile:
    with Browser(profile) as browser:
        browser.wait_for(".camera h2", "Night 1, flash 1")
        for number in [2, 3, 4]:
            browser.press("r")
            browser.wait_for(".outcome h3", "Rejected. This ring reads")
            browser.press("n")
            browser.wait_for(".camera h2", f"Night 1, flash {number}")

            # Chromium takes from five seconds to a minute to write localStorage to disk.
            time.sleep(4)

    with Browser(profile) as browser:
        browser.wait_for(".camera h2", "Night 1, flash 4")
