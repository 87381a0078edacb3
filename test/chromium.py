"""Opens the built site in a headless Chromium, which is driven over its DevTools pipe."""
import base64
import contextlib
import http.server
import json
import os
import shutil
import signal
import subprocess
import tempfile
import threading
import time


class Site(http.server.SimpleHTTPRequestHandler):
    def __init__(self, *args):
        super().__init__(*args, directory=os.environ["SITE"])

    def log_message(self, *args):
        pass


class Tab:
    def __init__(self, browser, address):
        self.browser, self.address, self.last_id, self.session = browser, address, 0, {}
        target = self.call("Target.createTarget", url="about:blank")
        self.session = self.call("Target.attachToTarget", flatten=True, **target)

    def call(self, method, **params):
        self.last_id += 1
        request = {"id": self.last_id, "method": method, "params": params, **self.session}
        self.browser.stdin.write(json.dumps(request).encode() + b"\0")
        self.browser.stdin.flush()
        while (reply := self.receive()).get("id") != self.last_id:
            pass
        assert "result" in reply, reply
        return reply["result"]

    def receive(self):
        message = bytearray()
        while (byte := self.browser.stdout.read(1)) != b"\0":
            assert byte, "Chromium has stopped"
            message += byte
        return json.loads(message)

    def evaluate(self, script):
        reply = self.call(
            "Runtime.evaluate", expression=script, returnByValue=True, awaitPromise=True
        )
        assert "exceptionDetails" not in reply, reply
        return reply["result"].get("value")

    def wait_until(self, script):
        deadline = time.monotonic() + 30
        while not self.evaluate(script):
            assert time.monotonic() < deadline, f"this never came true: {script}"
            time.sleep(0.05)

    def settle(self):
        """Waits for the page to be drawn."""
        self.evaluate("new Promise(done => requestAnimationFrame(() => setTimeout(done)))")

    def load(self):
        self.evaluate("window.isLeaving = true")
        self.call("Page.navigate", url=self.address)
        self.wait_until("!window.isLeaving && document.querySelector('.form') != null")

    def texts(self, selector):
        found = f"document.querySelectorAll({json.dumps(selector)})"
        return self.evaluate(f"[...{found}].map(it => it.textContent)")

    def resize(self, width, height):
        size = {"width": width, "height": height, "deviceScaleFactor": 1}
        self.call("Emulation.setDeviceMetricsOverride", mobile=width < 500, **size)
        self.settle()

    def set_media(self, media):
        self.call("Emulation.setEmulatedMedia", media=media)

    def set_theme(self, theme):
        feature = {"name": "prefers-color-scheme", "value": theme}
        self.call("Emulation.setEmulatedMedia", features=[feature])

    def clear_storage(self):
        self.call("Storage.clearDataForOrigin", origin=self.address.rstrip("/"), storageTypes="all")

    def kill_browser(self):
        os.killpg(self.browser.pid, signal.SIGKILL)

    def print_to_pdf(self, inches):
        """Leaves "Background graphics" off, as the print dialog does."""
        width, height = inches
        reply = self.call("Page.printToPDF", paperWidth=width, paperHeight=height)
        return base64.b64decode(reply["data"])


@contextlib.contextmanager
def serve_site():
    """Gives the site's address, and a folder for a new browser's profile."""
    server = http.server.ThreadingHTTPServer(("127.0.0.1", 0), Site)
    threading.Thread(target=server.serve_forever, daemon=True).start()
    with server, tempfile.TemporaryDirectory(ignore_cleanup_errors=True) as profile:
        yield f"http://127.0.0.1:{server.server_port}/", profile
        server.shutdown()


@contextlib.contextmanager
def open_tab(address, profile):
    names = [os.environ.get("CHROME"), os.environ.get("CHROME_PATH")]
    names += ["chromium", "chromium-browser", "chrome-headless-shell", "google-chrome"]
    program = next((name for name in names if name and shutil.which(name)), None)
    assert program, "put Chromium on the PATH, or set CHROME_PATH"

    flags = ["--headless", "--remote-debugging-pipe", "--disable-background-networking"]
    if os.environ.get("STET_NO_BROWSER_SANDBOX"):
        flags.append("--no-sandbox")

    # Chromium reads from descriptor 3 and answers on 4, and it quits when they close.
    command = ["sh", "-c", 'exec "$@" 3<&0 4>&1 </dev/null >/dev/null 2>&1', "sh", program]
    command += [*flags, f"--user-data-dir={profile}"]
    pipes = {"stdin": subprocess.PIPE, "stdout": subprocess.PIPE}
    with subprocess.Popen(command, start_new_session=True, **pipes) as browser:
        tab = Tab(browser, address)
        tab.load()
        yield tab
