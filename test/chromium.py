"""Drives Chromium against the built server, for what a scene can't show, such as a slow connection."""
import contextlib
import json
import os
import select
import shutil
import signal
import subprocess
import sys
import tempfile
import time

from cooperative import URL


class BrowserError(Exception):
    pass


class Browser:
    """Speaks the DevTools protocol, in which each message is JSON that ends in a zero byte."""

    def __init__(self, process):
        self.process, self.unread, self.last_id, self.events = process, b"", 0, []

    def send(self, method, session=None, **params):
        self.last_id += 1
        message = {"id": self.last_id, "method": method, "params": params, **({"sessionId": session} if session else {})}
        self.process.stdin.write(json.dumps(message).encode() + b"\0")
        self.process.stdin.flush()
        while (reply := self.receive()).get("id") != self.last_id:
            self.events.append(reply)
        if "error" in reply:
            raise BrowserError(f"{method}: {reply['error']['message']}")
        return reply["result"]

    def receive(self):
        while b"\0" not in self.unread:
            assert select.select([self.process.stdout], [], [], 120)[0], "Chromium doesn't answer"
            more = os.read(self.process.stdout.fileno(), 1 << 20)
            assert more, "Chromium has ended"
            self.unread += more
        message, self.unread = self.unread.split(b"\0", 1)
        return json.loads(message)


@contextlib.contextmanager
def chromium():
    program = os.environ.get("CHROME_PATH") or shutil.which("chromium") or shutil.which("google-chrome")
    if not program:
        with open(os.environ["SKIP_FILE"], "w") as reason:
            reason.write("Chromium isn't installed.")
        sys.exit(0)

    with tempfile.TemporaryDirectory(ignore_cleanup_errors=True) as profile:
        flags = ["--headless", "--remote-debugging-pipe", "--no-proxy-server", f"--user-data-dir={profile}"]
        if os.environ.get("STET_NO_BROWSER_SANDBOX"):
            flags.append("--no-sandbox")

        # It reads its commands from descriptor 3, and answers on 4.
        command = ["sh", "-c", 'exec "$@" 3<&0 4>&1 </dev/null >/dev/null 2>&1', "sh", program, *flags]
        process = subprocess.Popen(command, stdin=subprocess.PIPE, stdout=subprocess.PIPE, start_new_session=True)
        try:
            yield Browser(process)
        finally:
            os.killpg(process.pid, signal.SIGKILL)
            process.wait()


class Tab:
    """A phone with nothing cached, on which `member` is signed in."""

    def __init__(self, browser, member=None):
        self.browser = browser
        self.context = browser.send("Target.createBrowserContext")["browserContextId"]
        target = browser.send("Target.createTarget", url="about:blank", browserContextId=self.context)["targetId"]
        self.session = browser.send("Target.attachToTarget", targetId=target, flatten=True)["sessionId"]
        self.send("Page.enable")
        self.send("Network.enable")
        self.send("Emulation.setDeviceMetricsOverride", width=390, height=800, deviceScaleFactor=1, mobile=True)
        for cookie in member.cookies if member else []:
            self.send("Network.setCookie", name=cookie.name, value=cookie.value, url=URL, secure=cookie.secure)

    def send(self, method, **params):
        return self.browser.send(method, self.session, **params)

    def visit(self, address):
        self.send("Page.navigate", url=address if "://" in address else URL + address)

    def close(self):
        self.browser.send("Target.disposeBrowserContext", browserContextId=self.context)

    def value(self, script):
        """This is None if the page is replaced meanwhile, as it is by signing in."""
        try:
            reply = self.send("Runtime.evaluate", expression=script, returnByValue=True, awaitPromise=True)
        except BrowserError as error:
            if "navigated" not in str(error) and "context was destroyed" not in str(error):
                raise
            return None
        assert "exceptionDetails" not in reply, reply
        return reply["result"].get("value")

    def shows(self, text):
        return self.value(f"!!document.body?.checkVisibility() && document.body.innerText.includes({json.dumps(text)})")

    def texts(self, selector):
        return self.value(f"""[...document.querySelectorAll("{selector}")]
            .filter(it => it.checkVisibility({{visibilityProperty: true}})).map(it => it.textContent)""") or []

    def picture_sizes(self, selector):
        return self.value(f"""[...document.querySelectorAll("{selector} img")]
            .filter(it => it.complete && it.naturalWidth).map(it => [it.naturalWidth, it.naturalHeight])""") or []

    def click(self, label):
        """Waits for the control to be still and uncovered, as a person would."""

        def middle():
            return self.value(f"""(async () => {{
                const it = [...document.querySelectorAll("button, a")].find(it => it.checkVisibility()
                    && (it.ariaLabel ?? it.innerText.trim()) == {json.dumps(label)})
                if (!it) return
                it.scrollIntoView({{block: "center"}})
                const before = JSON.stringify(it.getBoundingClientRect())
                for (const _ of [1, 2, 3]) await new Promise(requestAnimationFrame)
                const box = it.getBoundingClientRect(), x = box.x + box.width / 2, y = box.y + box.height / 2
                if (JSON.stringify(box) == before && it.contains(document.elementFromPoint(x, y))) return {{x, y}}
            }})()""")

        point = within(30, f"“{label}” is there", middle)
        for kind in "mousePressed", "mouseReleased":
            self.send("Input.dispatchMouseEvent", type=kind, button="left", clickCount=1, **point)

    def press(self, key):
        for kind in "keyDown", "keyUp":
            self.send("Input.dispatchKeyEvent", type=kind, key=key, text=key if len(key) == 1 else "")

    def type(self, label, text):
        finding = f"""[...document.querySelectorAll("input")].find(it => it.checkVisibility()
            && (it.ariaLabel ?? it.labels?.[0]?.innerText.trim()) == {json.dumps(label)})"""
        within(30, f"the field “{label}” is there", lambda: self.value(f"!!{finding}"))
        self.value(f"{finding}.focus()")
        self.send("Input.insertText", text=text)


def within(seconds, what, condition, since=None):
    """Returns the first true answer that `condition` gives, and fails if that comes too late."""
    deadline = (since or time.monotonic()) + seconds
    while not (answer := condition()) and time.monotonic() < deadline:
        time.sleep(0.05)
    assert answer and time.monotonic() <= deadline, f"not within {seconds} s: {what}"
    return answer
