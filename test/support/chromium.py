"""Drives the built site in a real Chromium, for what a page test can't do or see."""
import contextlib
import functools
import http.server
import json
import os
import shutil
import subprocess
import tempfile
import threading
import time

PATIENCE = 60  # In seconds.


class QuietHandler(http.server.SimpleHTTPRequestHandler):
    def log_message(self, *_):
        pass


@contextlib.contextmanager
def open_tab():
    """Serves the site that $SITE names, and gives a blank tab in a browser of its own."""
    handler = functools.partial(QuietHandler, directory=os.environ["SITE"])
    server = http.server.ThreadingHTTPServer(("127.0.0.1", 0), handler)
    threading.Thread(target=server.serve_forever, daemon=True).start()
    with tempfile.TemporaryDirectory(ignore_cleanup_errors=True) as profile:
        # Chromium takes commands on descriptor 3, and answers on 4.
        browser = subprocess.Popen(
            ["sh", "-c", 'exec "$@" 3<&0 4>&1 >/dev/null 2>&1', "sh",
             os.environ.get("CHROME_PATH") or shutil.which("chromium") or "google-chrome",
             "--headless", "--no-sandbox", "--disable-background-networking",
             "--remote-debugging-pipe", f"--user-data-dir={profile}"],
            stdin=subprocess.PIPE, stdout=subprocess.PIPE,
        )
        try:
            yield Tab(browser, server.server_port)
        finally:
            browser.stdin.close()
            browser.terminate()
            browser.wait()
            server.shutdown()


class Tab:
    def __init__(self, browser, port):
        self.browser, self.port = browser, port
        self.unread, self.last_id, self.session = b"", 0, {}
        target = self.send("Target.createTarget", url="about:blank")
        self.session = self.send("Target.attachToTarget", flatten=True, **target)

    def send(self, method, **params):
        """Sends one command of the DevTools protocol, and returns its result."""
        self.last_id += 1
        command = {"id": self.last_id, "method": method, "params": params, **self.session}
        self.browser.stdin.write(json.dumps(command).encode() + b"\0")
        self.browser.stdin.flush()
        while True:
            while b"\0" not in self.unread:
                more = self.browser.stdout.read1()
                assert more, "Chromium has gone"
                self.unread += more
            message, self.unread = self.unread.split(b"\0", 1)
            reply = json.loads(message)
            if reply.get("id") == self.last_id:
                if "error" in reply:
                    raise ConnectionError(f"{method}: {reply['error']}")
                return reply["result"]

    def run(self, script):
        answer = self.send("Runtime.evaluate", expression=script, returnByValue=True, awaitPromise=True)
        assert "exceptionDetails" not in answer, answer
        return answer["result"].get("value")

    def wait_until(self, condition):
        deadline = time.monotonic() + PATIENCE
        while time.monotonic() < deadline:
            # A page that's being left can't answer.
            with contextlib.suppress(ConnectionError):
                if self.run(f"Boolean({condition})"):
                    return
            time.sleep(0.02)
        raise AssertionError(f"{condition} never came true on: {self.run('document.body.innerText')}")

    def visit(self, address, host="127.0.0.1"):
        self.run("window.isLeft = true")
        self.send("Page.navigate", url=f"http://{host}:{self.port}{address}")
        self.wait_until("!window.isLeft && document.readyState == 'complete'")

    def resize(self, width, height, zoom=1):
        self.send("Emulation.setDeviceMetricsOverride", width=width, height=height, deviceScaleFactor=zoom, mobile=False)

    def texts(self, selector):
        return self.run(f"[...document.querySelectorAll({json.dumps(selector)})].map(it => it.textContent)")

    def find(self, selector, showing=""):
        """Waits for an element that has this text in it, and returns a script that gives it."""
        matches = f"[...document.querySelectorAll({json.dumps(selector)})]"
        element = f"{matches}.find(it => it.textContent.includes({json.dumps(showing)}))"
        self.wait_until(element)
        return element

    def click(self, selector, showing=""):
        self.run(f"{self.find(selector, showing)}.click()")

    def type(self, selector, text):
        self.run(f"{{ const field = {self.find(selector)}; field.focus(); field.select() }}")
        self.send("Input.insertText", text=text)
