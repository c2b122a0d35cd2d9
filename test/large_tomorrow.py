#!/usr/bin/env python3
"""Writes tomorrow's records for large inputs, compares them with today's report, and clears them."""
import json
import os
import subprocess
import sys
import time

sys.dont_write_bytecode = True
from replay import clear
from university import crowded_university, university, with_groups


def tomorrow(records, options):
    started = time.time()
    run = subprocess.run([os.environ["PROGRAM"], "--tomorrow", *options], input=json.dumps(records).encode(),
                         stdout=subprocess.PIPE, check=True, timeout=120)
    print(f"  tomorrow's records ({time.time() - started:.1f} s)")
    written = json.loads(run.stdout)
    for section in written["sections"]:  # The replay takes times without their seconds.
        for meeting in section["meetings"]:
            meeting |= {key: meeting[key].removesuffix(":00") for key in ["start", "end"]}
    return written


def two_days(name, records, options=(), most_undecided=0, least_marked=0):
    """Returns both days' reports."""
    today = clear(name, records, options, most_undecided)
    written = tomorrow(records, options)
    assert written["sections"] == [{"meetings": [], "reserved": {}, "labs": []} | each
                                   for each in records["sections"]]
    assert written["students"] == [student | {"enrolled": schedule["sections"]}
                                   for student, schedule in zip(records["students"], today["schedules"])]

    requests = dict(enumerate(records["requests"], start=1))
    waiting = {each["request"] for each in today["waiting"]}
    groups = {(requests[number]["student"], requests[number]["group"])
              for number in waiting if "group" in requests[number]}
    granted = {grant["request"] for step in today["steps"] for grant in step["grants"]}
    assert written["requests"] == [
        {"drop": [], "labs": []} | request | ({"granted": True} if number in granted else {})
        for number, request in requests.items()
        if number in waiting or (request["student"], request.get("group")) in groups]
    assert sum("granted" in request for request in written["requests"]) >= least_marked
    return today, clear("  the next day", written, options, most_undecided)


def assert_nothing_changes(today, next_day):
    assert not next_day["steps"] and next_day["schedules"] == today["schedules"]
    assert [each | {"request": 0} for each in next_day["waiting"]] == [
        each | {"request": 0} for each in today["waiting"]]


assert_nothing_changes(*two_days("a large university", university(50_000, 50_000, 5_000)))

# The limit changes who gets what here, and leaves some requests undecided.
crowded = with_groups(crowded_university(10_000, 300))
two_days("a crowded university with groups", crowded, ["--search-limit", "100"], 220, least_marked=101)

# The student has only the last of their choices, and waits for all of the others.
count = 2_000
assert_nothing_changes(*two_days("one long group", {
    "sections": [{"id": f"S{n}", "credits": 3, "capacity": int(n == count - 1)} for n in range(count)],
    "students": [{"id": "U", "credit_limit": 3, "enrolled": []}],
    "requests": [{"student": "U", "add": f"S{n}", "drop": [], "rank": 1, "group": "g"} for n in range(count)],
}))
