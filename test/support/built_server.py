"""Starts the built server, and calls it as a browser would."""
import http.cookiejar
import json
import os
import re
import subprocess
import tempfile
import time
import urllib.error
import urllib.request
import uuid

URL = os.environ["URL"]
EMAIL, PASSWORD = "chief@example.com", "a-long-password"
WIDE = "\U0001F6F0"  # JSON can take twelve bytes to write this.


class Refused(Exception):
    def __init__(self, path, status, body):
        super().__init__(f"{path} got {status}: {body[:300]}")
        self.body = body


class Browser:
    """Keeps one person's cookies and id. A page sends a key with each call, but a caller needn't."""

    def __init__(self, sends_keys=True):
        self.sends_keys, self.user_id = sends_keys, None
        self.cookies = http.cookiejar.CookieJar()
        self.opener = urllib.request.build_opener(
            urllib.request.ProxyHandler({}), urllib.request.HTTPCookieProcessor(self.cookies)
        )

    def call(self, path, **arguments):
        headers = {"content-type": "application/json"}
        if self.sends_keys:
            headers["idempotency-key"] = str(uuid.uuid4())
        body = json.dumps(arguments).encode()
        request = urllib.request.Request(f"{URL}/_calls/{path}", body, headers)
        try:
            return json.loads(self.opener.open(request, timeout=30).read() or "null")
        except urllib.error.HTTPError as refusal:
            raise Refused(path, refusal.code, refusal.read()) from None

    def sign_in(self, email):
        """She has to be the newest on the team, which is how this finds her id."""
        self.call("account/sign_in", email=email, password=PASSWORD)
        self.user_id = self.call("account/team")[-1]
        return self


class Server:
    """Runs for the length of a `with`, on new data, with `chief` signed in."""

    def __init__(self, **settings):
        # Chromium may still be writing its profile in this folder as it exits.
        self.temporary = tempfile.TemporaryDirectory(ignore_cleanup_errors=True)
        self.folder, self.process = self.temporary.name, None
        self.settings = {"ADMIN_EMAIL": EMAIL, "ADMIN_PASSWORD": PASSWORD, "SMTP": "log"} | settings
        self.settings["DATA"] = f"{self.folder}/data"

    def __enter__(self):
        try:
            self.start()
            self.chief = Browser().sign_in(EMAIL)
        except BaseException:
            self.__exit__()
            raise
        return self

    def __exit__(self, *_):
        self.kill()
        self.temporary.cleanup()

    def start(self):
        with open(f"{self.folder}/log", "a") as log:
            environment = os.environ | self.settings
            self.process = subprocess.Popen([os.environ["PROGRAM"]], env=environment, stderr=log)
        for _ in range(300):
            try:
                Browser().opener.open(f"{URL}/healthz", timeout=5)
                return
            except OSError:
                time.sleep(0.1)
        raise SystemExit("the server didn't start")

    def kill(self):
        if self.process:
            self.process.kill()
            self.process.wait()

    def mailed_codes(self):
        with open(f"{self.folder}/log") as log:
            return re.findall(r"/reset#([\w.-]+)", log.read())

    def bring_in(self, name, sends_keys=True):
        """Invites a specialist, and returns a browser in which she's signed in."""
        email, count = f"{name.lower()}@example.com", len(self.mailed_codes())
        self.chief.call("people/invite", name=name, email=email, role="specialist")
        for _ in range(300):
            if len(self.mailed_codes()) > count:
                break
            time.sleep(0.1)
        browser = Browser(sends_keys)
        browser.call("reset/set_password", code=self.mailed_codes()[count], password=PASSWORD)
        return browser.sign_in(email)
