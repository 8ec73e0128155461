#!/usr/bin/env python3
# Strikes each parcel in turn from two plans that have no room, and checks that something is left.
# Run it in an empty folder, with the built program's path in PROGRAM.
import os
import sys

sys.path.insert(0, os.path.join(os.path.dirname(__file__), "..", "test"))
from helpers.chains import make_chain
from helpers.program import outcome

for stores, styles, counts, parcels in [(20, 30, [0, 0, 5, 12], 5), (30, 100, [0, 0, 1, 2], 2)]:
    folder, limits = f"chain-{stores}", {"*": [parcels, "", 0]}
    make_chain(folder, stores, styles, 30, counts, (12, "0.50"))
    agreed, _ = outcome(folder, limits=limits)
    for number in range(1, agreed + 1):
        left, _ = outcome(folder, f"--strike {number}", limits)
        assert left > 0, f"striking {number} leaves nothing of {folder}"
