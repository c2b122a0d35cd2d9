#!/usr/bin/env python3
"""Clears a crowded university of 20,000 students, which takes too long for the gate.

    stet build && PROGRAM=tmp/main slow/crowded.py
"""
import sys
from pathlib import Path

sys.dont_write_bytecode = True
sys.path.insert(0, str(Path(__file__).parent.parent / "test"))
from replay import clear
from university import crowded_university

crowded = crowded_university(20_000, 600)
clear("a crowded university", crowded, ["--search-limit", "100"], most_undecided=550)
clear("a crowded university", crowded, most_undecided=450, timeout=600)
