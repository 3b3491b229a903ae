#!/usr/bin/env python3
"""Plays a thousand turnovers through the built server, kills it, and reads them all back.

It then changes the working hours a thousand times, while forty offers wait, and corrects one
move-out a thousand times. Last, it strikes that vacancy out and puts it back.
"""
import contextlib
import datetime
import json
import os
import subprocess
import time
import urllib.request

TURNOVERS = 1000
WAITING_OFFERS = 40
WEEKS_SET = 200
DATES_CLOSED = 800
CORRECTIONS = 1000
URL = os.environ["URL"]
LOGIN = {"email": "manager@example.com", "password": "a-long-password"}
browser = urllib.request.build_opener(
    urllib.request.HTTPCookieProcessor(), urllib.request.ProxyHandler({})
)


def call(name, **arguments):
    body, headers = json.dumps(arguments).encode(), {"content-type": "application/json"}
    request = urllib.request.Request(f"{URL}/_calls/{name}", body, headers)
    return json.load(browser.open(request, timeout=30))


def wait_until_ready():
    for _ in range(300):
        with contextlib.suppress(OSError):
            return browser.open(f"{URL}/healthz", timeout=5)
        time.sleep(0.1)
    raise SystemExit("The server didn't start.")


@contextlib.contextmanager
def running_server():
    settings = {"DATA": "data", "ADMIN_EMAIL": LOGIN["email"], "ADMIN_PASSWORD": LOGIN["password"]}
    with open("server.log", "a") as log:
        server = subprocess.Popen(
            [os.environ["PROGRAM"]], env=os.environ | settings, stdout=log, stderr=log
        )
        try:
            wait_until_ready()
            yield
        finally:
            server.kill()
            server.wait()


def days_ago(days):
    return (datetime.datetime.now(datetime.timezone.utc) - datetime.timedelta(days)).isoformat()


with running_server():
    call("account/sign_in", **LOGIN)
    for number in range(TURNOVERS):
        age = TURNOVERS - number
        details = {"unit": f"Flat {number % 300}", "rent": 1500}
        vacancy = call("vacancies/open", details=details, moved_out=days_ago(age + 6), jobs=[])
        call("vacancies/move_in", seen={"vacancy_id": vacancy, "moves": 0}, at=days_ago(age))

with running_server():
    started = time.monotonic()
    assert len(call("seasons/board")["vacancies"]) == TURNOVERS
    assert len(call("vacancies/list")) == TURNOVERS
    assert call("vacancies/still_empty") == []
    print(f"Reading them back took {time.monotonic() - started:.2f} s.")


def offer_keys(unit, job):
    details = {"unit": unit, "rent": 1500}
    vacancy = call("vacancies/open", details=details, moved_out=days_ago(1), jobs=[job])
    seen = {"vacancy_id": vacancy, "moves": 0}
    call("keys/offer", seen=seen, to={"crew": job["crew_id"]}, note="")


def timed(what, step):
    started = time.monotonic()
    step()
    print(f"{what} took {time.monotonic() - started:.3f} s.")


# With one working minute a week and 9,999 hours to answer, no offer is overdue before the year 9999.
with running_server():
    profile = {"name": "Painters", "color": "pink", "work": "Paint", "allowance": 10}
    job = {"crew_id": call("crews/add", profile=profile), "work": "Paint", "allowance": 10}
    call("alerts/set_answer_hours", change={"was": 2, "now": 9999})
    for number in range(WAITING_OFFERS):
        offer_keys(f"Elm {number}", job)

    week = {"zone": "UTC", "days": [{"opens": "00:00", "closes": "00:00"}] * 7}
    for number in range(WEEKS_SET):
        zone = ["America/New_York", "Europe/Berlin"][number % 2]
        days = [{"opens": "08:00", "closes": "08:01"}] + [None] * 6
        week = call("hours/set_week", change={"was": week, "now": {"zone": zone, "days": days}})

    for number in range(1, DATES_CLOSED):
        call("hours/close_date", date=days_ago(-number)[:10])
    timed("Closing the last date", lambda: call("hours/close_date", date="9999-12-31"))
    timed("One more offer", lambda: offer_keys("Oak 1", job))

with running_server():
    assert len(call("hours/list")) == WEEKS_SET + DATES_CLOSED
    assert len(call("vacancies/still_empty")) == WAITING_OFFERS + 1


def correct_move_out(vacancy, was, to):
    moved_out = datetime.datetime.fromtimestamp(to * 60, datetime.timezone.utc).isoformat()
    call("vacancies/correct_move_out", id=vacancy, seen=was, moved_out=moved_out, reason="x" * 300)


# Each has the longest reason, and the last goes to the earliest time that's taken.
YEAR_2000 = 946_684_800 // 60
with running_server():
    latest = call("vacancies/list")[-1]
    vacancy, minute = latest["id"], latest["moved_out"]
    for _ in range(1, CORRECTIONS):
        correct_move_out(vacancy, minute, minute - 1)
        minute -= 1
    timed("The last correction", lambda: correct_move_out(vacancy, minute, YEAR_2000))

with running_server():
    assert call("vacancies/list")[-1]["moved_out"] == YEAR_2000
    assert len(call("vacancies/one", id=vacancy)["history"]["entries"]) == 1 + CORRECTIONS
    timed("Reading the wall", lambda: call("seasons/board"))

    # Its offer was the first move of its keys, and waits until the strike-out.
    seen = {"vacancy_id": vacancy, "moves": 1, "offered_job": job}
    call("vacancies/strike_out", seen=seen, reason="x")
    seen = {"vacancy_id": vacancy, "moves": 2}
    timed(
        "Putting it back",
        lambda: call("vacancies/put_back", seen=seen, stop="strike_out", reason="x" * 300),
    )
    assert len(call("vacancies/still_empty")) == WAITING_OFFERS + 1
