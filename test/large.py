#!/usr/bin/env python3
"""Runs the built program on large inputs, and replays each report against the rules."""
import sys

sys.dont_write_bytecode = True
from replay import clear
from university import crowded_university, university


def line_of_swaps(count, section_count):
    """Each student has the only place in a section, and would give it up for the next."""
    return {
        "sections": [{"id": f"S{n}", "credits": 3, "capacity": 1} for n in range(section_count)],
        "students": [{"id": f"U{n}", "credit_limit": 3, "enrolled": [f"S{n}"]} for n in range(count)],
        "requests": [{"student": f"U{n}", "add": f"S{(n + 1) % section_count}", "drop": [f"S{n}"],
                      "rank": n} for n in range(count)],
    }


for name, records in [("a large university", university(50_000, 50_000, 5_000)),
                      ("long waitlists", university(20_000, 40_000, 50))]:
    report = clear(name, records)
    assert sum(len(step["grants"]) > 1 for step in report["steps"]) > 1_000

report = clear("one chain of vacancies", line_of_swaps(50_000, 50_001))
assert len(report["steps"]) == 50_000

report = clear("one circle of everyone", line_of_swaps(50_000, 50_000))
assert [len(step["grants"]) for step in report["steps"]] == [50_000]

# Here the search gives up on some requests. README.md says how many to expect.
crowded = crowded_university(10_000, 300)
for options, most_undecided in [([], 70), (["--search-limit", "100"], 250),
                                (["--search-limit", "0"], 1_200)]:
    report = clear("a crowded university", crowded, options, most_undecided)
    assert sum(len(step["grants"]) > 1 for step in report["steps"]) > 300

# Those bounds would let the search get a good deal worse, so a second university has tighter ones.
smaller = crowded_university(6_000, 300)
for options, most_undecided in [([], 10), (["--search-limit", "100"], 200)]:
    report = clear("a smaller crowded university", smaller, options, most_undecided)
    assert sum(len(step["grants"]) > 1 for step in report["steps"]) > 150
