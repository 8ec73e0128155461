#!/usr/bin/env python3
# Strikes each parcel in turn from two plans that have no room, and checks that something is left.
# Run it in an empty folder, with the built program's path in PROGRAM.
import os
import sys

sys.path.insert(0, os.path.join(os.path.dirname(__file__), "..", "test"))
from helpers.chains import make_cramped_chains
from helpers.program import outcome

for folder, limits in make_cramped_chains():
    agreed, _ = outcome(folder, limits=limits)
    for number in range(1, agreed + 1):
        left, _ = outcome(folder, f"--strike {number}", limits)
        assert left > 0, f"striking {number} leaves nothing of {folder}"
