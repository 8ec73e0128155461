#!/usr/bin/env python3
# Audits plans that are made within stores' limits, and checks how long they take.
from helpers.chains import (EXTREME_SEASON, USUAL_LIMITS, USUAL_SEASON, VALUABLE_SEASON,
                            VARIED_LIMITS, VARIED_SEASON, make_extreme_chain, make_large_chain,
                            make_valuable_chain, make_varied_chain)
from helpers.checks import run_and_audit

# The best share isn't known. This floor is a little below the 52% that the search keeps.
make_large_chain("large")
run_and_audit("large", USUAL_SEASON, USUAL_LIMITS, least_share=0.45)

make_extreme_chain("extreme")
for row in [[1, 300_000, ""], [100_000_000, 100_000_000, 400_000]]:
    run_and_audit("extreme", EXTREME_SEASON, {"*": row})

make_varied_chain("varied")
assert run_and_audit("varied", VARIED_SEASON, VARIED_LIMITS) > 10
assert run_and_audit("varied", f"{VARIED_SEASON} --max-parcels 10", VARIED_LIMITS) <= 10
run_and_audit("varied", f"{VARIED_SEASON} --min-profit 300", VARIED_LIMITS)

# A garment here earns far more than any price that could be put on its space.
run_and_audit(make_valuable_chain([1, 7]), VALUABLE_SEASON, {"store 0": ["", "", 20]})
