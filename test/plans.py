#!/usr/bin/env python3
# Runs the built program on a large chain, a varied one and the largest numbers that it accepts, and
# audits what it writes against the files that it was given, as a merchandiser would.
import itertools

from helpers.chains import (EXTREME_SEASON, USUAL_SEASON, VALUABLE_SEASON, VARIED_SEASON,
                            make_extreme_chain, make_large_chain, make_valuable_chain,
                            make_varied_chain, write_chain)
from helpers.checks import run_and_audit

make_large_chain("large")
run_and_audit("large", USUAL_SEASON)
run_and_audit("large", f"{USUAL_SEASON} --min-profit 300")

make_extreme_chain("extreme")
run_and_audit("extreme", EXTREME_SEASON)
run_and_audit("extreme", f"{EXTREME_SEASON} --min-profit 100000000")

make_varied_chain("varied")
assert run_and_audit("varied", f"{VARIED_SEASON} --broken-pace 30") > 10
assert run_and_audit("varied", f"{VARIED_SEASON} --max-parcels 10") <= 10
assert run_and_audit("varied", f"{VARIED_SEASON} --max-parcels 10 --min-profit 750.50") <= 10

# Each of 99 parcels is needed for one very valuable run, so each would claim nearly all of it.
many_sizes = [f"size {n}" for n in range(100)]
write_chain(
    "scattered",
    styles=[["gown", 100_000_000, 0, "|".join(many_sizes), "|".join(many_sizes)]],
    stock=[[f"store {n}", "gown", size, 100_000, 0] for n, size in enumerate(many_sizes)],
    sales=[["store 0", "gown", size, 100_000] for size in many_sizes],
    costs=[["*", "store 0", 1, 0]])
assert run_and_audit("scattered", VALUABLE_SEASON) == 99

# Whatever the mix, every sum has to fit, though each store's parcel may claim a whole run.
for gaps in itertools.combinations_with_replacement([1, 7, 120], 2):
    folder = make_valuable_chain(gaps)
    assert run_and_audit(folder, VALUABLE_SEASON) >= max(gaps)
