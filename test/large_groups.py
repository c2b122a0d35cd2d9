#!/usr/bin/env python3
"""Runs the built program on large inputs with groups, and replays each report against the rules."""
import sys

sys.dont_write_bytecode = True
from replay import clear
from university import crowded_university, with_groups


def sections(count):
    return [{"id": f"S{n}", "credits": 3, "capacity": 1} for n in range(count)]


def moves_up(records, report):
    """How many grants drop something in place of their request's own drop."""
    return sum(not set(records["requests"][grant["request"] - 1]["drop"]) <= set(grant["dropped"])
               for step in report["steps"] for grant in step["grants"])


crowded = with_groups(crowded_university(10_000, 300))
for options, most_undecided in [([], 60), (["--search-limit", "100"], 220)]:
    report = clear("a crowded university with groups", crowded, options, most_undecided)
    assert moves_up(crowded, report) > 100 and len(report["not_needed"]) > 1_000

# Each student's fallback is the next one's first choice.
count = 50_000
report = clear("one circle of moves up", {
    "sections": sections(count),
    "students": [{"id": f"U{n}", "credit_limit": 3, "enrolled": [f"S{n}"]} for n in range(count)],
    "requests": [{"student": f"U{n}", "add": f"S{at % count}", "drop": [], "rank": n, "group": "g"}
                 for n in range(count) for at in [n + 1, n]],
})
assert [len(step["grants"]) for step in report["steps"]] == [count]

# The worse the choice, the better its rank, so the student takes every one of them in turn.
count = 2_000
report = clear("one long group", {
    "sections": sections(count),
    "students": [{"id": "U", "credit_limit": 3, "enrolled": []}],
    "requests": [{"student": "U", "add": f"S{n}", "drop": [], "rank": -n, "group": "g"} for n in range(count)],
})
assert len(report["steps"]) == count and report["schedules"][0]["sections"] == ["S0"]
