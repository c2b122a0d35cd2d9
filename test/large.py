#!/usr/bin/env python3
"""Runs the built program on large inputs, and replays each report against the rules."""
import json
import os
import subprocess
import sys
import time

sys.dont_write_bytecode = True
import replay
from university import university


def clear(name, records):
    started = time.time()
    run = subprocess.run([os.environ["PROGRAM"], "--json"], input=json.dumps(records).encode(),
                         stdout=subprocess.PIPE, check=True, timeout=120)
    print(f"{name}: {time.time() - started:.1f} s")
    report = json.loads(run.stdout)
    replay.check(records, report)
    assert not any(each["is_undecided"] for each in report["waiting"])
    return report


def line_of_swaps(count, section_count):
    """Each student has the only place in a section, and would give it up for the next."""
    return {
        "sections": [{"id": f"S{n}", "credits": 3, "capacity": 1} for n in range(section_count)],
        "students": [{"id": f"U{n}", "credit_limit": 3, "enrolled": [f"S{n}"]} for n in range(count)],
        "requests": [{"student": f"U{n}", "add": f"S{(n + 1) % section_count}", "drop": [f"S{n}"],
                      "rank": n} for n in range(count)],
    }


for name, records in [("a large university", university(50_000, 50_000, 5_000)),
                      ("long waitlists", university(20_000, 40_000, 50))]:
    report = clear(name, records)
    assert sum(len(step["grants"]) > 1 for step in report["steps"]) > 1_000

report = clear("one chain of vacancies", line_of_swaps(50_000, 50_001))
assert len(report["steps"]) == 50_000

report = clear("one circle of everyone", line_of_swaps(50_000, 50_000))
assert [len(step["grants"]) for step in report["steps"]] == [50_000]
