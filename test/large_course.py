#!/usr/bin/env python3
"""A few hundred requests in one course take seconds, however many ways there are to combine them."""
import sys

sys.dont_write_bytecode = True
from replay import clear
from university import large_course

report = clear("4 lectures and 60 labs", large_course(1_500, 4, 60, 700), most_undecided=300, timeout=30)
assert sum(len(step["grants"]) for step in report["steps"]) >= 240
