"""Starts the built server for a script, and calls it as the page would.

This has no #! line, so `stet test --scripts` doesn't run it by itself.
"""
import contextlib
import http.cookiejar
import json
import os
import subprocess
import time
import urllib.error
import urllib.request
import uuid

EMAIL, PASSWORD = "cora@example.com", "a-long-password"

browser = urllib.request.build_opener(
    urllib.request.ProxyHandler({}), urllib.request.HTTPCookieProcessor(http.cookiejar.CookieJar())
)


class Refusal(Exception):
    pass


def call(export, **arguments):
    headers = {"Content-Type": "application/json", "Idempotency-Key": str(uuid.uuid4())}
    address = f"{os.environ['URL']}/_calls/{export}"
    request = urllib.request.Request(address, json.dumps(arguments).encode(), headers)
    try:
        return json.load(browser.open(request, timeout=60))
    except urllib.error.HTTPError as refusal:
        raise Refusal(f"{export}: {refusal.code} {refusal.read().decode()}") from None


def sign_in():
    for _ in range(300):
        try:
            return call("account/sign_in", email=EMAIL, password=PASSWORD)
        except urllib.error.URLError:
            time.sleep(0.1)
    raise SystemExit("the server didn't start")


@contextlib.contextmanager
def running(**settings):
    """Runs the server with these settings, and signs in as Cora, its coordinator."""
    program = os.environ["PROGRAM"]
    server = subprocess.Popen([program], env=os.environ | settings, stderr=subprocess.DEVNULL)
    try:
        sign_in()
        yield
    finally:
        server.terminate()
        server.wait()
