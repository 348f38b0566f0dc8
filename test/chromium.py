"""Serves the built site, and drives a real Chromium for the scripts beside this file."""
import functools, http.server, json, os, shutil, signal, subprocess, tempfile, threading, time

CHROMIUM = os.environ.get("CHROME_PATH") or shutil.which("chromium") or "chromium"
LOGBOOK = "stet-account/:unsent/logbook"


class Handler(http.server.SimpleHTTPRequestHandler):
    def log_message(self, *_):
        pass


server = http.server.ThreadingHTTPServer(
    ("127.0.0.1", 0), functools.partial(Handler, directory=os.environ["SITE"]))
server.handle_error = lambda *_: None  # A tab may leave, or be killed, in the middle of a reply.
threading.Thread(target=server.serve_forever, daemon=True).start()


def new_profile():
    return tempfile.TemporaryDirectory(ignore_cleanup_errors=True)


class Browser:
    """One start of Chromium, driven through its DevTools pipe. It's killed at the end of its `with`."""

    def __init__(self, profile):
        # Chromium reads commands from descriptor 3, and answers on 4.
        self.process = subprocess.Popen(
            ["sh", "-c", 'exec timeout -s KILL 300 "$@" 3<&0 4>&1 </dev/null >/dev/null 2>&1', "sh",
             CHROMIUM, "--headless", "--no-sandbox", "--remote-debugging-pipe",
             f"--user-data-dir={profile}"],
            stdin=subprocess.PIPE, stdout=subprocess.PIPE, start_new_session=True)

    def __enter__(self):
        return self

    def __exit__(self, *_):
        if self.process.poll() is None:
            os.killpg(self.process.pid, signal.SIGKILL)
        self.process.wait()

    def close(self):
        self.call("Browser.close")
        self.process.wait()

    def call(self, method, session={}, **params):
        command = {"id": 1, "method": method, "params": params, **session}
        self.process.stdin.write(json.dumps(command).encode() + b"\0")
        self.process.stdin.flush()
        while True:
            text = bytearray()
            while (byte := self.process.stdout.read(1)) != b"\0":
                assert byte, "Chromium stopped"
                text += byte
            message = json.loads(text)
            if "id" in message:
                return message.get("result", {})


class Tab:
    def __init__(self, browser, path="/", slowed=1):
        self.browser = browser
        self.target = browser.call("Target.createTarget", url="about:blank")
        self.session = browser.call("Target.attachToTarget", flatten=True, **self.target)
        self.resize(1280, 900)
        self.call("Emulation.setCPUThrottlingRate", rate=slowed)
        self.visit(path)

    def call(self, method, **params):
        return self.browser.call(method, self.session, **params)

    def resize(self, width, height):
        self.call("Emulation.setDeviceMetricsOverride",
                  width=width, height=height, deviceScaleFactor=1, mobile=False)

    def visit(self, path):
        self.call("Page.navigate", url=f"http://127.0.0.1:{server.server_port}{path}")

    def run(self, function, *arguments):
        """Calls a JavaScript function in the page, and returns what it gives."""
        reply = self.call("Runtime.evaluate", expression=f"({function})(...{json.dumps(arguments)})",
                          awaitPromise=True, returnByValue=True)
        assert "exceptionDetails" not in reply, reply
        return reply.get("result", {}).get("value")

    def text_of(self, selector):
        return self.run("selector => document.querySelector(selector)?.textContent", selector)

    def wait_for(self, selector, wanted, meanwhile=lambda: time.sleep(0.02)):
        deadline = time.monotonic() + 30
        while (found := self.text_of(selector)) != wanted:
            assert time.monotonic() < deadline, f"the page shows {found!r}, and not {wanted!r}"
            meanwhile()

    def press(self, key):
        for kind in ["keyDown", "keyUp"]:
            self.call("Input.dispatchKeyEvent", type=kind, key=key)

    def click(self, selector):
        """Clicks the first match, if there is one."""
        self.run("selector => document.querySelector(selector)?.click()", selector)

    def start_run(self, seed):
        # The icon is on the page's site, so it can reach the save without opening the page.
        self.visit("/icon.svg")
        self.run("(key, text) => localStorage.setItem(key, text)",
                 LOGBOOK, json.dumps({"seed": seed, "entries": []}))
        self.visit("/")
        self.wait_for(".camera h2", "Night 1, flash 1")

    def judge(self, keys):
        """Presses A or R for each flash, and goes on to the next."""
        for key in keys:
            self.wait_for(".outcome h3", "Effect on the efficiency")
            self.press(key)
            self.wait_for(".outcome h3", f"{'Accepted' if key == 'a' else 'Rejected'}. This ring reads")
            self.press("n")

    def say_yes_to(self, button, question):
        self.click(button)
        self.wait_for("dialog h2", question)
        self.click("dialog button.primary")
        self.wait_for("dialog h2", None)

    def finish(self):
        self.say_yes_to(".masthead button", "Finish this run?")
        self.wait_for("#ending", "The sun is up, and the run is over")

    def logbook(self):
        return json.loads(self.run("key => localStorage.getItem(key)", LOGBOOK))
