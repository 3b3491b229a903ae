#!/usr/bin/env python3
"""Plays a thousand turnovers through the built server, kills it, and reads them all back."""
import contextlib
import datetime
import json
import os
import subprocess
import time
import urllib.request

TURNOVERS = 1000
URL = os.environ["URL"]
LOGIN = {"email": "manager@example.com", "password": "a-long-password"}
browser = urllib.request.build_opener(
    urllib.request.HTTPCookieProcessor(), urllib.request.ProxyHandler({})
)


def call(name, **arguments):
    body, headers = json.dumps(arguments).encode(), {"content-type": "application/json"}
    request = urllib.request.Request(f"{URL}/_calls/{name}", body, headers)
    return json.load(browser.open(request, timeout=30))


def wait_until_ready():
    for _ in range(300):
        with contextlib.suppress(OSError):
            return browser.open(f"{URL}/healthz", timeout=5)
        time.sleep(0.1)
    raise SystemExit("The server didn't start.")


@contextlib.contextmanager
def running_server():
    settings = {"DATA": "data", "ADMIN_EMAIL": LOGIN["email"], "ADMIN_PASSWORD": LOGIN["password"]}
    with open("server.log", "a") as log:
        server = subprocess.Popen(
            [os.environ["PROGRAM"]], env=os.environ | settings, stdout=log, stderr=log
        )
        try:
            wait_until_ready()
            yield
        finally:
            server.kill()
            server.wait()


def days_ago(days):
    return (datetime.datetime.now(datetime.timezone.utc) - datetime.timedelta(days)).isoformat()


with running_server():
    call("account/sign_in", **LOGIN)
    for number in range(TURNOVERS):
        age = TURNOVERS - number
        details = {"unit": f"Flat {number % 300}", "rent": 1500}
        vacancy = call("vacancies/open", details=details, moved_out=days_ago(age + 6), jobs=[])
        call("vacancies/move_in", seen={"vacancy_id": vacancy, "moves": 0}, at=days_ago(age))

with running_server():
    started = time.monotonic()
    assert len(call("seasons/board")["vacancies"]) == TURNOVERS
    assert len(call("vacancies/list")) == TURNOVERS
    assert call("vacancies/still_empty") == []
    print(f"Reading them back took {time.monotonic() - started:.2f} s.")
