#!/usr/bin/env python3
"""A few hundred requests in one course take seconds, however many ways there are to combine them."""
import sys

sys.dont_write_bytecode = True
from replay import clear
from university import large_course


def granted(report):
    return sum(len(step["grants"]) for step in report["steps"])


report = clear("4 lectures and 60 labs", large_course(1_500, 4, 60, 700), most_undecided=300, timeout=30)
assert granted(report) >= 240

# Which requests stay undecided varies widely here, but giving up early mustn't be what saves the time.
total = 0
for lectures in [2, 4, 6]:
    for labs in [30, 80]:
        records = large_course(1_500, lectures, labs, 400, seed=2)
        total += granted(clear(f"{lectures} lectures and {labs} labs", records, most_undecided=300, timeout=30))
assert total >= 640
