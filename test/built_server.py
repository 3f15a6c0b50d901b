"""What the scripts share: the built server, and people who call it."""
import contextlib
import http.cookiejar
import json
import os
import re
import subprocess
import time
import urllib.request
import uuid

URL = os.environ["URL"]
PASSWORD = "a-long-password"


def eventually(attempt):
    for _ in range(600):
        try:
            if result := attempt():
                return result
        except OSError:
            pass
        time.sleep(0.1)
    raise TimeoutError(open("log").read())


def printed_codes():
    return re.findall(r"mail: +(\w{4}-\w{4}-\w{4})\n", open("log").read())


def call(browser, export, **arguments):
    headers = {"content-type": "application/json", "idempotency-key": str(uuid.uuid4())}
    request = urllib.request.Request(f"{URL}/_calls/{export}", json.dumps(arguments).encode(), headers)
    with browser.open(request, timeout=30) as reply:
        return json.loads(reply.read() or "null")


class Person:
    def __init__(self, name, has_account=False):
        self.cookies = http.cookiejar.CookieJar()
        self.browser = urllib.request.build_opener(urllib.request.HTTPCookieProcessor(self.cookies))
        self.email = f"{name}@example.com"
        if has_account:
            self.call("account/sign_in", email=self.email, password=PASSWORD)
            return

        details = {"name": name, "email": self.email, "password": PASSWORD}
        earlier = len(printed_codes())
        self.call("account/join", **details)
        [code] = eventually(lambda: printed_codes()[earlier:])
        self.call("account/join", **details, code=code)

    def call(self, export, **arguments):
        return call(self.browser, export, **arguments)


def reset_password(name):
    def printed_links():
        return re.findall(r'/reset#(\w+)"', open("log").read())

    browser, earlier = urllib.request.build_opener(), len(printed_links())
    call(browser, "reset/send_link", email=f"{name}@example.com")
    [code] = eventually(lambda: printed_links()[earlier:])
    call(browser, "reset/set_password", code=code, password=PASSWORD)


@contextlib.contextmanager
def serving():
    with open("log", "w") as log:
        settings = os.environ | {"SMTP": "log"}
        server = subprocess.Popen([os.environ["PROGRAM"]], env=settings, stdout=log, stderr=log)
        try:
            eventually(lambda: urllib.request.urlopen(f"{URL}/healthz", timeout=5))
            yield
        finally:
            server.terminate()
            server.wait()
