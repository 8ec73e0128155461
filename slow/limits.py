#!/usr/bin/env python3
# Audits a large chain under each kind of limit, and checks the time and the share of the profit that
# is kept. Run it in an empty folder, with the built program's path in PROGRAM.
import os
import sys

sys.path.insert(0, os.path.join(os.path.dirname(__file__), "..", "test"))
from helpers.chains import USUAL_LIMITS, USUAL_SEASON, make_large_chain
from helpers.checks import run_and_audit

# The best shares aren't known. Each floor is a little below what the search keeps.
make_large_chain("large")
for options, row, least_share in [
    ("", [5, "", ""], 0.8),
    ("", ["", 200, ""], 0.6),
    ("", ["", "", 0], 0.95),
    ("", [1, "", 0], 0.2),
    ("--max-parcels 300", ["", "", 20], 0.95),
    ("--max-parcels 10", ["", "", 0], 0.5),
    ("--min-profit 300", USUAL_LIMITS["*"], 0.45),
]:
    run_and_audit("large", f"{USUAL_SEASON} {options}", {"*": row}, least_share)
