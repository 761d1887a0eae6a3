"""Plays the built site in Chromium, for what Stet's own page tests can't set or measure."""
import contextlib
import functools
import http.server
import json
import os
import subprocess
import tempfile
import threading


class QuietFiles(http.server.SimpleHTTPRequestHandler):
    def log_message(self, *_):
        pass


@contextlib.contextmanager
def open_tab():
    files = functools.partial(QuietFiles, directory=os.environ["SITE"])
    program = os.environ.get("CHROME") or os.environ.get("CHROME_PATH") or "chromium"
    with (
        http.server.ThreadingHTTPServer(("127.0.0.1", 0), files) as server,
        tempfile.TemporaryDirectory(ignore_cleanup_errors=True) as profile,
        # Chromium takes commands on descriptor 3 and replies on 4, and ends when they're closed.
        subprocess.Popen(
            ["sh", "-c", 'exec "$@" 3<&0 4>&1 >/dev/null 2>&1', "sh", program, "--headless"]
            + ["--no-sandbox", "--remote-debugging-pipe", f"--user-data-dir={profile}"],
            stdin=subprocess.PIPE,
            stdout=subprocess.PIPE,
        ) as browser,
    ):
        threading.Thread(target=server.serve_forever, daemon=True).start()
        try:
            yield Tab(browser, f"http://127.0.0.1:{server.server_port}/")
        finally:
            browser.terminate()
            server.shutdown()


class Tab:
    def __init__(self, browser, address):
        self.browser, self.unread, self.last_id, self.session = browser, b"", 0, {}
        target = self.send("Target.createTarget", url="about:blank")
        self.session = self.send("Target.attachToTarget", flatten=True, **target)
        self.send("Page.enable")
        self.set_media()
        self.load("Page.navigate", url=address)

    def send(self, method, **params):
        self.last_id += 1
        command = {"id": self.last_id, "method": method, "params": params, **self.session}
        self.browser.stdin.write(json.dumps(command).encode() + b"\0")
        self.browser.stdin.flush()
        reply = self.wait_for(lambda message: message.get("id") == self.last_id)
        assert "result" in reply, reply
        return reply["result"]

    def wait_for(self, is_wanted):
        while True:
            while b"\0" not in self.unread:
                more = self.browser.stdout.read1()
                assert more, "Chromium has stopped, or isn't on PATH or at CHROME_PATH"
                self.unread += more
            text, self.unread = self.unread.split(b"\0", 1)
            if is_wanted(message := json.loads(text)):
                return message

    def run(self, function, *arguments):
        """Calls a JavaScript function in the page, once it has been drawn, and gives its result."""
        drawn = "new Promise(done => requestAnimationFrame(() => setTimeout(done)))"
        call = f"{drawn}.then(() => ({function})(...{json.dumps(arguments)}))"
        reply = self.send("Runtime.evaluate", expression=call, awaitPromise=True, returnByValue=True)
        assert "exceptionDetails" not in reply, reply
        return reply["result"].get("value")

    def set_media(self, forced_colors="none", theme="light"):
        features = {
            "forced-colors": forced_colors,
            "prefers-color-scheme": theme,
            "prefers-reduced-motion": "reduce",
        }
        listed = [{"name": name, "value": value} for name, value in features.items()]
        self.send("Emulation.setEmulatedMedia", features=listed)

    def resize(self, width, height):
        size = {"width": width, "height": height, "deviceScaleFactor": 1, "mobile": False}
        self.send("Emulation.setDeviceMetricsOverride", **size)

    def load(self, method, **params):
        self.send(method, **params)
        self.wait_for(lambda message: message.get("method") == "Page.loadEventFired")

    def reload(self):
        self.load("Page.reload")

    def press(self, key):
        text = "\r" if key == "Enter" else key
        self.send("Input.dispatchKeyEvent", type="keyDown", key=key, text=text)
        self.send("Input.dispatchKeyEvent", type="keyUp", key=key)

    def press_enter_in(self, selector, index=0):
        self.run("(selector, i) => document.querySelectorAll(selector)[i].focus()", selector, index)
        self.press("Enter")

    def count(self, selector):
        return self.run("selector => document.querySelectorAll(selector).length", selector)

    def boxes(self, selector):
        measure = "s => [...document.querySelectorAll(s)].map(e => e.getBoundingClientRect().toJSON())"
        return self.run(measure, selector)

    def click(self, selector):
        self.run("selector => document.querySelector(selector).click()", selector)

    def dine(self, seed, numbers):
        """Sits down to the dinner that has this seed, and gives the answers with these numbers."""
        self.run("() => localStorage.removeItem('dinner')")
        self.reload()
        self.click(".welcome button")

        # Every dinner starts alike, so this one's fingerprint is right for any seed.
        self.run(
            "seed => localStorage.dinner = JSON.stringify({...JSON.parse(localStorage.dinner), seed})",
            seed,
        )
        self.reload()
        self.answer(numbers)

    def answer(self, numbers):
        for number in numbers:
            while self.count(".pause"):
                self.click(".pause button")
            self.click(f".answer:nth-child({number})")
