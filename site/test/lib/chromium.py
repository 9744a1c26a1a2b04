"""Drives a real Chromium, for what a page test can't do, such as killing the browser."""
import contextlib
import functools
import http.server
import itertools
import json
import os
import queue
import shutil
import signal
import subprocess
import threading
import time

PATIENCE = 60  # In seconds. Only a check that fails waits this long.


def serve(folder):
    """Serves a site on the loopback address until the script ends, and returns its address."""

    class Quiet(http.server.SimpleHTTPRequestHandler):
        def log_message(self, *_):
            pass

    handler = functools.partial(Quiet, directory=folder)
    server = http.server.ThreadingHTTPServer(("127.0.0.1", 0), handler)
    server.handle_error = lambda *_: None  # A browser that's killed drops its connections.
    threading.Thread(target=server.serve_forever, daemon=True).start()
    return f"http://127.0.0.1:{server.server_port}"


class Browser:
    """Leaving its `with` block kills it, as a crash would."""

    def __init__(self, profile, site):
        self.site = site
        self.ids = itertools.count(1)
        self.replies = {}
        program = os.environ.get("CHROME") or os.environ.get("CHROME_PATH") or shutil.which("chromium")

        # Chromium takes its commands on descriptor 3, and answers on 4.
        self.process = subprocess.Popen(
            ["sh", "-c", 'exec "$@" 3<&0 4>&1 </dev/null >/dev/null 2>&1', "sh", program,
             "--headless", "--no-sandbox", "--no-first-run", "--disable-background-networking",
             "--remote-debugging-pipe", f"--user-data-dir={profile}", "about:blank"],
            stdin=subprocess.PIPE, stdout=subprocess.PIPE, bufsize=0, start_new_session=True)
        threading.Thread(target=self.listen, daemon=True).start()

    def __enter__(self):
        return self

    def __exit__(self, *_):
        with contextlib.suppress(ProcessLookupError):
            os.killpg(self.process.pid, signal.SIGKILL)
        self.process.wait()

    def listen(self):
        rest = b""
        while chunk := self.process.stdout.read(1 << 20):
            *messages, rest = (rest + chunk).split(b"\0")
            for message in map(json.loads, messages):
                if "id" in message:
                    self.replies.pop(message["id"]).put(message)

    def send(self, method, session=None, **params):
        """Returns a queue that will get the reply."""
        number = next(self.ids)
        reply = self.replies[number] = queue.Queue()
        message = {"id": number, "method": method, "params": params}
        if session:
            message["sessionId"] = session
        self.process.stdin.write(json.dumps(message).encode() + b"\0")
        return reply

    def call(self, method, session=None, **params):
        reply = self.send(method, session, **params).get(timeout=PATIENCE)
        if "error" in reply:
            raise RuntimeError(f"{method}: {reply['error']}")
        return reply["result"]

    def open(self, shift):
        tab = Tab(self)
        tab.load(shift)
        return tab


class Tab:
    """Each has a window of its own, so that none is slowed down for being hidden."""

    def __init__(self, browser):
        self.browser = browser
        target = browser.call("Target.createTarget", url="about:blank", newWindow=True)["targetId"]
        self.session = browser.call("Target.attachToTarget", targetId=target, flatten=True)["sessionId"]
        self.call("Emulation.setDeviceMetricsOverride", width=1280, height=800, deviceScaleFactor=1, mobile=False)

    def call(self, method, **params):
        return self.browser.call(method, self.session, **params)

    def read(self, script):
        reply = self.call("Runtime.evaluate", expression=script, returnByValue=True, awaitPromise=True)
        if "exceptionDetails" in reply:
            raise RuntimeError(f"{script}: {reply['exceptionDetails']}")
        return reply["result"].get("value")

    def expect(self, script, *answers):
        """Waits until the script gives one of the answers."""
        deadline, found = time.monotonic() + PATIENCE / 4, None
        while time.monotonic() < deadline:
            # A page that's loading may not have what the script asks about.
            with contextlib.suppress(RuntimeError):
                if (found := self.read(script)) in answers:
                    return
            time.sleep(0.02)
        raise AssertionError(f"expected {answers}, but found {found!r}, from {script}")

    def begin_loading(self, shift):
        self.read("window.isLeaving = true")
        self.browser.send("Page.navigate", self.session, url=f"{self.browser.site}/?shift={shift}")

    def finish_loading(self):
        self.expect("!window.isLeaving && !!document.querySelector('#kitchen .rack')", True)

    def load(self, shift):
        self.begin_loading(shift)
        self.finish_loading()

    def press(self, key, modifiers=0):
        for kind in ["keyDown", "keyUp"]:
            self.call("Input.dispatchKeyEvent", type=kind, key=key, modifiers=modifiers)

    def click(self, selector):
        x, y = self.read(f"""(box => [box.x + box.width / 2, box.y + box.height / 2])(
            document.querySelector({json.dumps(selector)}).getBoundingClientRect())""")
        for kind in ["mousePressed", "mouseReleased"]:
            self.call("Input.dispatchMouseEvent", type=kind, x=x, y=y, button="left", clickCount=1)

    def fill(self, grid, index, number):
        self.click(f"#cell-{grid}-{index}")
        self.press(str(number))
