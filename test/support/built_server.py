"""Starts the built server, and calls it as a browser would."""
import http.cookiejar
import json
import os
import re
import subprocess
import time
import urllib.error
import urllib.request
import uuid

URL = os.environ["URL"]
EMAIL, PASSWORD = "chief@example.com", "a-long-password"
WIDE = "\U0001F6F0"  # JSON can take twelve bytes to write this.
BLANK = {"low": 0, "high": 10, "evidence": "", "next_step": ""}


class Refused(Exception):
    def __init__(self, path, status, body):
        super().__init__(f"{path} got {status}: {body[:300]}")
        self.body = body


class Browser:
    """Keeps one person's cookies. A page sends a key with each call, but a caller needn't."""

    def __init__(self, sends_keys=True):
        self.sends_keys = sends_keys
        self.cookies = http.cookiejar.CookieJar()
        self.opener = urllib.request.build_opener(
            urllib.request.ProxyHandler({}), urllib.request.HTTPCookieProcessor(self.cookies)
        )

    def call(self, path, **arguments):
        headers = {"content-type": "application/json"}
        if self.sends_keys:
            headers["idempotency-key"] = str(uuid.uuid4())
        body = json.dumps(arguments).encode()
        request = urllib.request.Request(f"{URL}/_calls/{path}", body, headers)
        try:
            return json.loads(self.opener.open(request, timeout=30).read() or "null")
        except urllib.error.HTTPError as refusal:
            raise Refused(path, refusal.code, refusal.read()) from None


def start_server(folder, **settings):
    """The server's log goes in the folder, as `log`."""
    settings |= {"DATA": f"{folder}/data", "ADMIN_EMAIL": EMAIL, "ADMIN_PASSWORD": PASSWORD}
    with open(f"{folder}/log", "a") as log:
        server = subprocess.Popen([os.environ["PROGRAM"]], env=os.environ | settings, stderr=log)
    for _ in range(300):
        try:
            Browser().opener.open(f"{URL}/healthz", timeout=5)
            return server
        except OSError:
            time.sleep(0.1)
    server.kill()
    raise SystemExit("the server didn't start")


def mailed_codes(folder):
    with open(f"{folder}/log") as log:
        return re.findall(r"/reset#([\w.-]+)", log.read())


def bring_in(folder, chief, browser, name):
    """Invites a specialist and signs her in. Returns her id."""
    email, count = f"{name.lower()}@example.com", len(mailed_codes(folder))
    chief.call("people/invite", name=name, email=email, role="specialist")
    for _ in range(300):
        if len(mailed_codes(folder)) > count:
            break
        time.sleep(0.1)
    browser.call("reset/set_password", code=mailed_codes(folder)[count], password=PASSWORD)
    browser.call("account/sign_in", email=email, password=PASSWORD)
    return chief.call("account/team")[-1]
