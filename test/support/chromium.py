"""Opens the built server's page in Chromium, and finds out where each character is drawn."""
import json
import os
import shutil
import subprocess
import time

from .built_server import URL

with open(os.path.join(os.path.dirname(__file__), "in_page.js")) as file:
    IN_PAGE = file.read()


class Tab:
    """A Chromium with one tab, signed in with a `Browser`'s cookies."""

    def __init__(self, folder, browser):
        program = os.environ.get("CHROME_PATH") or shutil.which("chromium")
        flags = ["--headless", "--no-sandbox", "--remote-debugging-pipe", "--no-proxy-server"]
        flags += ["--disable-background-networking", "--window-size=1280,900", "--lang=en-US"]
        flags += ["--force-prefers-reduced-motion"]
        # Chromium reads commands from file 3, and answers on file 4.
        self.process = subprocess.Popen(
            ["sh", "-c", 'exec "$@" 3<&0 4>&1 >/dev/null 2>&1', "sh", program, *flags]
            + [f"--user-data-dir={folder}/chromium"],
            stdin=subprocess.PIPE,
            stdout=subprocess.PIPE,
        )
        self.unread, self.count, self.session = b"", 0, {}
        target = self.command("Target.createTarget", url="about:blank")
        self.session = self.command("Target.attachToTarget", flatten=True, **target)
        self.command("Page.enable")
        self.command("Page.addScriptToEvaluateOnNewDocument", source=IN_PAGE)
        for cookie in browser.cookies:
            sent = {"name": cookie.name, "value": cookie.value, "secure": cookie.secure}
            self.command("Network.setCookie", url=URL, **sent)

    def __enter__(self):
        return self

    def __exit__(self, *_):
        self.process.stdin.close()
        self.process.wait()

    def command(self, method, **params):
        self.count += 1
        request = {"id": self.count, "method": method, "params": params} | self.session
        self.process.stdin.write(json.dumps(request).encode() + b"\0")
        self.process.stdin.flush()
        while True:
            while b"\0" not in self.unread:
                self.unread += self.process.stdout.read1() or exit("Chromium has stopped")
            message, self.unread = self.unread.split(b"\0", 1)
            reply = json.loads(message)
            if reply.get("id") == self.count:
                assert "result" in reply, reply
                return reply["result"]

    def run(self, function, *arguments):
        """Calls a function of in_page.js."""
        code = f"{function}(...{json.dumps(arguments)})"
        reply = self.command("Runtime.evaluate", expression=code, returnByValue=True, awaitPromise=True)
        assert "exceptionDetails" not in reply, reply
        return reply["result"].get("value")

    def until(self, function, *arguments):
        for _ in range(3000):
            if self.run(function, *arguments):
                return
            time.sleep(0.01)
        raise SystemExit(f"{function}{arguments} never worked, on:\n" + "\n".join(self.lines()))

    def visit(self, address):
        self.command("Page.navigate", url=URL + address)
        self.until("isReady")

    def click(self, selector, text=""):
        self.until("press", selector, text)

    def type(self, selector, text):
        self.until("enter", selector, text)

    def press_escape(self):
        """Closes the dialog that's open."""
        for kind in ["keyDown", "keyUp"]:
            self.command("Input.dispatchKeyEvent", type=kind, key="Escape", windowsVirtualKeyCode=27)
        self.until("lacks", "dialog[open]")

    def wait_for(self, selector, text=""):
        self.until("shows", selector, text)

    def lines(self, selector="body"):
        """Gives each line that's drawn there, with its characters from left to right."""
        return [as_drawn(line) for line in self.run("linesIn", selector)]


def as_drawn(line):
    return "".join(character for character, _ in sorted(line, key=lambda it: it[1]))
