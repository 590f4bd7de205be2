"""Opens the built site in Chromium, in real time, for what a page test can't hear or see."""
import contextlib
import fcntl
import functools
import http.server
import json
import os
import pathlib
import select
import shutil
import signal
import subprocess
import tempfile
import threading
import time

SUPPORT = pathlib.Path(__file__).parent

# How long anything may take, in seconds. Only a failure waits this long.
PATIENCE = 30

# Chromium takes this name to the loopback address, but doesn't trust it as it does localhost.
INSECURE_HOST = "door.test"


class Files(http.server.SimpleHTTPRequestHandler):
    def translate_path(self, path):
        if path == "/energy.js":
            return str(SUPPORT / "energy.js")
        return super().translate_path(path)

    def log_message(self, *_):
        pass


class Chromium:
    """Speaks the DevTools protocol, which Chromium reads from file 3 and answers on file 4."""

    def __init__(self, profile):
        program = os.environ.get("CHROME_PATH") or os.environ.get("CHROME") or next(
            filter(shutil.which, ["chromium", "chromium-browser", "google-chrome"]), "chromium"
        )
        flags = [
            "--headless", "--remote-debugging-pipe", "--mute-audio", "--no-proxy-server",
            "--window-size=1280,900", f"--user-data-dir={profile}",
            f"--host-resolver-rules=MAP {INSECURE_HOST} 127.0.0.1, MAP * ~NOTFOUND, EXCLUDE 127.0.0.1",
        ]
        if os.environ.get("STET_NO_BROWSER_SANDBOX") == "1":
            flags.append("--no-sandbox")

        (reads, self.requests), (self.replies, writes) = os.pipe(), os.pipe()

        def number_the_pipes():
            # They're moved clear first, since either may be 3 or 4 already.
            ends = [fcntl.fcntl(end, fcntl.F_DUPFD, 5) for end in (reads, writes)]
            os.dup2(ends[0], 3)
            os.dup2(ends[1], 4)

        self.process = subprocess.Popen(
            [program, *flags], preexec_fn=number_the_pipes, close_fds=False, start_new_session=True,
            stdout=subprocess.DEVNULL, stderr=subprocess.DEVNULL,
        )
        os.close(reads)
        os.close(writes)
        self.unread, self.last_id = b"", 0

    def call(self, method, session=None, **params):
        self.last_id += 1
        request = {"id": self.last_id, "method": method, "params": params}
        if session:
            request["sessionId"] = session
        os.write(self.requests, json.dumps(request).encode() + b"\0")
        while (reply := self.receive(method)).get("id") != self.last_id:
            pass
        assert "error" not in reply, f"{method}: {reply['error']}"
        return reply["result"]

    def receive(self, method):
        while b"\0" not in self.unread:
            assert select.select([self.replies], [], [], PATIENCE)[0], f"no answer to {method}"
            more = os.read(self.replies, 1 << 16)
            assert more, "Chromium has stopped"
            self.unread += more
        message, self.unread = self.unread.split(b"\0", 1)
        return json.loads(message)

    def close(self):
        os.close(self.requests)  # Chromium quits when its pipe closes.
        try:
            self.process.wait(PATIENCE)
        except subprocess.TimeoutExpired:
            self.process.kill()

    def crash(self):
        """Ends all of its processes at once, so that none can write out what it holds."""
        os.killpg(self.process.pid, signal.SIGKILL)


class Tab:
    """A tab with storage of its own, or else with the storage that Chromium keeps on disk. `setup`
    is JavaScript that runs before the page's."""

    def __init__(self, chromium, port, host="127.0.0.1", saved=None, setup="", is_on_disk=False):
        self.chromium = chromium
        self.profile = {} if is_on_disk else chromium.call("Target.createBrowserContext")
        target = self.open_blank()
        self.session = chromium.call("Target.attachToTarget", targetId=target, flatten=True)["sessionId"]
        if saved:
            # The page takes this up as it would an earlier version's save.
            setup += f"\nlocalStorage.progress ??= {json.dumps(json.dumps(saved))}"
        self.call("Page.enable")
        self.call("Page.addScriptToEvaluateOnNewDocument", source=setup)
        self.call("Page.navigate", url=f"http://{host}:{port}/")
        self.until("document.querySelector('#scene')")

    def open_blank(self):
        return self.chromium.call("Target.createTarget", url="about:blank", **self.profile)["targetId"]

    def hide(self):
        self.open_blank()
        self.until("document.hidden")

    def show(self):
        self.call("Page.bringToFront")
        self.until("!document.hidden")

    def close(self):
        self.chromium.call("Target.disposeBrowserContext", **self.profile)

    def call(self, method, **params):
        return self.chromium.call(method, self.session, **params)

    def run(self, code):
        reply = self.call("Runtime.evaluate", expression=code, awaitPromise=True, returnByValue=True)
        assert "exceptionDetails" not in reply, f"{code}: {reply['result'].get('description')}"
        return reply["result"].get("value")

    def until(self, condition):
        deadline = time.monotonic() + PATIENCE
        while not self.run(f"Boolean({condition})"):
            assert time.monotonic() < deadline, f"this never came true: {condition}"
            time.sleep(0.02)

    def until_text(self, selector, text):
        self.until(f"document.querySelector({json.dumps(selector)})?.textContent == {json.dumps(text)}")

    def in_window(self, x, y):
        """Where a point in the scene's own coordinates is."""
        matrix = "document.querySelector('#scene').getScreenCTM()"
        point = self.run(f"new DOMPoint({x}, {y}).matrixTransform({matrix}).toJSON()")
        return {"x": point["x"], "y": point["y"]}

    def in_scene(self, x, y):
        """Which of the scene's points is at a pixel of the window."""
        matrix = "document.querySelector('#scene').getScreenCTM().inverse()"
        point = self.run(f"new DOMPoint({x}, {y}).matrixTransform({matrix}).toJSON()")
        return point["x"], point["y"]

    def resize(self, width, height):
        self.call("Emulation.setDeviceMetricsOverride", width=width, height=height, deviceScaleFactor=1, mobile=False)
        self.until(f"innerWidth == {width} && innerHeight == {height}")
        self.until("document.querySelector('#scene').getAnimations().length == 0")  # It may have to pan.

    def point_at(self, x, y, **params):
        """Moves the mouse to a point in the scene's own coordinates."""
        self.mouse = self.in_window(x, y)
        self.send_mouse("mouseMoved", **params)

    def click(self, label=None):
        """Clicks the button that has this label, or else wherever the mouse is."""
        if label:
            self.until(button(label))
            box = self.run(f"{button(label)}.getBoundingClientRect().toJSON()")
            self.mouse = {"x": box["x"] + box["width"] / 2, "y": box["y"] + box["height"] / 2}
            self.send_mouse("mouseMoved")
        for kind in ["mousePressed", "mouseReleased"]:
            self.send_mouse(kind, button="left", clickCount=1)

    def send_mouse(self, kind, **params):
        self.call("Input.dispatchMouseEvent", type=kind, x=self.mouse["x"], y=self.mouse["y"], **params)

    def press(self, key):
        for kind in ["keyDown", "keyUp"]:
            self.call("Input.dispatchKeyEvent", type=kind, key=key, code=f"Key{key.upper()}")


def button(label):
    """JavaScript that finds the button with this label."""
    return (
        "[...document.querySelectorAll('button')]"
        f".find(it => (it.ariaLabel ?? it.textContent.trim()) == {json.dumps(label)})"
    )


def serve_site():
    """Serves the built site until the script ends, and gives its port."""
    files = functools.partial(Files, directory=os.environ["SITE"])
    server = http.server.ThreadingHTTPServer(("127.0.0.1", 0), files)
    threading.Thread(target=server.serve_forever, daemon=True).start()
    return server.server_port


def run_tests(*tests):
    """Calls each test with a function that opens a tab, and stops at the first that fails."""
    with contextlib.ExitStack() as cleanup:
        chromium = Chromium(cleanup.enter_context(tempfile.TemporaryDirectory(ignore_cleanup_errors=True)))
        cleanup.callback(chromium.close)
        port = serve_site()
        for test in tests:
            print(test.__name__.replace("_", " "), flush=True)
            tabs = []

            def open_tab(**options):
                tabs.append(Tab(chromium, port, **options))
                return tabs[-1]

            test(open_tab)
            for tab in tabs:
                tab.close()
