#!/usr/bin/env python3
"""Runs the built program on large inputs, and checks the schedules that come out."""
import json
import os
import subprocess
import sys
import time
from collections import Counter

sys.dont_write_bytecode = True
from university import hours, university


def clear(name, records):
    started = time.time()
    run = subprocess.run([os.environ["PROGRAM"], "--json"], input=json.dumps(records).encode(),
                         stdout=subprocess.PIPE, check=True, timeout=120)
    print(f"{name}: {time.time() - started:.1f} s")
    report = json.loads(run.stdout)
    granted = [grant["request"] for step in report["steps"] for grant in step["grants"]]
    waiting = [each["request"] for each in report["waiting"]]
    assert sorted(granted + waiting) == list(range(1, len(records["requests"]) + 1))
    assert not any(each["is_undecided"] for each in report["waiting"])
    return report


def check_schedules(records, report):
    sections = {each["id"]: each for each in records["sections"]}
    taken = Counter(id for each in report["schedules"] for id in each["sections"])
    for student, schedule in zip(records["students"], report["schedules"], strict=True):
        held = [sections[id] for id in schedule["sections"]]
        times = [time for section in held for time in hours(section)]
        assert len(times) == len(set(times))
        assert sum(section["credits"] for section in held) <= student["credit_limit"]
        for section in held:
            assert section["id"] in student["enrolled"] or taken[section["id"]] <= section["capacity"]
            assert len(set(section.get("labs", [])) & set(schedule["sections"])) == ("labs" in section)


def line_of_swaps(count, section_count):
    """Each student has the only place in a section, and would give it up for the next."""
    return {
        "sections": [{"id": f"S{n}", "credits": 3, "capacity": 1} for n in range(section_count)],
        "students": [{"id": f"U{n}", "credit_limit": 3, "enrolled": [f"S{n}"]} for n in range(count)],
        "requests": [{"student": f"U{n}", "add": f"S{(n + 1) % section_count}", "drop": [f"S{n}"],
                      "rank": n} for n in range(count)],
    }


for name, records in [("a large university", university(50_000, 50_000, 5_000)),
                      ("long waitlists", university(20_000, 40_000, 50))]:
    report = clear(name, records)
    check_schedules(records, report)
    assert sum(len(step["grants"]) > 1 for step in report["steps"]) > 1_000

report = clear("one chain of vacancies", line_of_swaps(50_000, 50_001))
assert len(report["steps"]) == 50_000

report = clear("one circle of everyone", line_of_swaps(50_000, 50_000))
assert [len(step["grants"]) for step in report["steps"]] == [50_000]
