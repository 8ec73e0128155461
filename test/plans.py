#!/usr/bin/env python3
# Runs the built program on a large chain, a varied one and the largest numbers that it accepts, and
# audits what it writes against the files that it was given, as a merchandiser would.
import itertools
from decimal import Decimal

from helpers.chains import make_chain, make_valuable_chain, make_varied_chain, write_chain
from helpers.checks import run_and_audit

usual_rate = (Decimal("12"), Decimal("0.50"))
make_chain("large", stores=60, styles=300, price=30, counts=[0, 0, 1, 2], rate=usual_rate)
run_and_audit("large", "--sales-weeks 4 --weeks-left 8")
run_and_audit("large", "--sales-weeks 4 --weeks-left 8 --min-profit 300")

extreme_rate = (100_000_000, 1_000_000)
make_chain("extreme", stores=6, styles=2, price=100_000_000, counts=[0, 100_000], rate=extreme_rate)
run_and_audit("extreme", "--sales-weeks 1 --weeks-left 52 --broken-pace 1")
run_and_audit("extreme", "--sales-weeks 1 --weeks-left 52 --broken-pace 1 --min-profit 100000000")

make_varied_chain("varied")
assert run_and_audit("varied", "--sales-weeks 6 --weeks-left 9 --broken-pace 30") > 10
assert run_and_audit("varied", "--sales-weeks 6 --weeks-left 9 --max-parcels 10") <= 10
assert run_and_audit("varied", "--sales-weeks 6 --weeks-left 9 --max-parcels 10 --min-profit 750.50") <= 10

# Each of 99 parcels is needed for one very valuable run, so each would claim nearly all of it.
many_sizes = [f"size {n}" for n in range(100)]
write_chain(
    "scattered",
    styles=[["gown", 100_000_000, 0, "|".join(many_sizes), "|".join(many_sizes)]],
    stock=[[f"store {n}", "gown", size, 100_000, 0] for n, size in enumerate(many_sizes)],
    sales=[["store 0", "gown", size, 100_000] for size in many_sizes],
    costs=[["*", "store 0", 1, 0]])
assert run_and_audit("scattered", "--sales-weeks 1 --weeks-left 1 --broken-pace 1") == 99

# Whatever the mix, every sum has to fit, though each store's parcel may claim a whole run.
for gaps in itertools.combinations_with_replacement([1, 7, 120], 2):
    folder = make_valuable_chain(gaps)
    assert run_and_audit(folder, "--sales-weeks 1 --weeks-left 1 --broken-pace 1") >= max(gaps)
