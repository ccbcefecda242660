"""Drives the built site in Chromium, for the steps that a page test doesn't have."""
import contextlib
import functools
import http.server
import json
import os
import select
import subprocess
import tempfile
import threading
import time

PATIENCE = 60  # In seconds. It's only used up by a test that fails.

KEYS = {
    "enter": dict(key="Enter", windowsVirtualKeyCode=13, text="\r"),
    "backspace": dict(key="Backspace", windowsVirtualKeyCode=8),
    "undo": dict(key="z", windowsVirtualKeyCode=90, modifiers=2, commands=["undo"]),
    "redo": dict(key="Z", windowsVirtualKeyCode=90, modifiers=10, commands=["redo"]),
}


class QuietHandler(http.server.SimpleHTTPRequestHandler):
    def log_message(self, *_):
        pass


class Connection:
    def __init__(self, commands, replies):
        self.commands, self.replies, self.last_id, self.unread = commands, replies, 0, b""

    def call(self, method, params, **session):
        self.last_id += 1
        command = dict(id=self.last_id, method=method, params=params, **session)
        self.commands.write(json.dumps(command).encode() + b"\0")
        self.commands.flush()
        while True:
            while b"\0" not in self.unread:
                assert select.select([self.replies], [], [], PATIENCE)[0], f"no reply to {method}"
                more = self.replies.read1()
                assert more, "Chromium has gone"
                self.unread += more
            text, self.unread = self.unread.split(b"\0", 1)
            reply = json.loads(text)
            if reply.get("id") == self.last_id:
                assert "error" not in reply, reply
                return reply["result"]


class Tab:
    def __init__(self, address, connection):
        self.address, self.connection = address, connection
        target = connection.call("Target.createTarget", dict(url="about:blank"))
        self.session = connection.call("Target.attachToTarget", dict(target, flatten=True))
        self.call("Emulation.setFocusEmulationEnabled", enabled=True)

    def open_another(self):
        return Tab(self.address, self.connection)

    def call(self, method, **params):
        return self.connection.call(method, params, **self.session)

    def run(self, script):
        reply = self.call("Runtime.evaluate", expression=script, returnByValue=True)
        assert "exceptionDetails" not in reply, reply
        return reply["result"].get("value")

    def wait_until(self, script):
        deadline = time.monotonic() + PATIENCE
        while not self.run(f"Boolean({script})"):
            assert time.monotonic() < deadline, f"this never came true: {script}"
            time.sleep(0.02)

    def visit(self, path):
        self.call("Page.navigate", url=self.address + path)

    def press(self, name):
        self.call("Input.dispatchKeyEvent", type="keyDown", **KEYS[name])
        self.call("Input.dispatchKeyEvent", type="keyUp", key=KEYS[name]["key"])

    def compose(self, text):
        end = len(text.encode("utf-16-le")) // 2
        self.call("Input.imeSetComposition", text=text, selectionStart=end, selectionEnd=end)

    def insert(self, text):
        """Commits the composition as this text, or if there's none, types it all at once."""
        self.call("Input.insertText", text=text)

    def text_of(self, selector):
        return self.run(f"document.querySelector('{selector}')?.textContent ?? ''")

    def field(self):
        return self.run("line.value")

    def letter(self):
        """The words that are kept. Each is stored as it's sent, so there's nothing to wait for."""
        kept = json.loads(self.run("localStorage['meal/143']"))
        return [word["text"] for word in kept["diary"]["words"]]


def expect(found, wanted, about=""):
    assert found == wanted, f"found {found!r}, but wanted {wanted!r} {about}"


@contextlib.contextmanager
def sit_down():
    """Gives a tab at table 143, in a browser with nothing kept, and with the focus in the field."""
    program = os.environ.get("CHROME_PATH") or os.environ.get("CHROME") or "chromium"
    handler = functools.partial(QuietHandler, directory=os.environ["SITE"])
    with http.server.ThreadingHTTPServer(("127.0.0.1", 0), handler) as server, \
            tempfile.TemporaryDirectory(ignore_cleanup_errors=True) as profile:
        threading.Thread(target=server.serve_forever, daemon=True).start()

        # It takes commands on descriptor 3, and replies on 4.
        browser = subprocess.Popen(
            ["sh", "-c", 'exec "$@" 3<&0 4>&1 >/dev/null 2>&1', "sh", program, "--headless",
             "--no-sandbox", "--remote-debugging-pipe", f"--user-data-dir={profile}"],
            stdin=subprocess.PIPE, stdout=subprocess.PIPE)
        try:
            tab = Tab(
                f"http://127.0.0.1:{server.server_port}", Connection(browser.stdin, browser.stdout))
            tab.visit("/")
            tab.wait_until("window.line && localStorage['meal/143']")
            tab.run("line.focus()")
            yield tab
        finally:
            browser.terminate()
            browser.wait()
            server.shutdown()
