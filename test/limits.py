#!/usr/bin/env python3
# Audits plans that are made within stores' limits, and checks how long they take.
from helpers.chains import make_chain, make_valuable_chain, make_varied_chain
from helpers.checks import run_and_audit

make_chain("large", stores=60, styles=300, price=30, counts=[0, 0, 1, 2], rate=(12, "0.50"))
run_and_audit("large", "--sales-weeks 4 --weeks-left 8", {"*": [5, 200, 20]}, least_share=0.45)

extreme_rate = (100_000_000, 1_000_000)
make_chain("extreme", stores=6, styles=2, price=100_000_000, counts=[0, 100_000], rate=extreme_rate)
for row in [[1, 300_000, ""], [100_000_000, 100_000_000, 400_000]]:
    run_and_audit("extreme", "--sales-weeks 1 --weeks-left 52 --broken-pace 1", {"*": row})

make_varied_chain("varied")
mixed = {"*": [4, 60, 5], "store 3": [0, "", ""], "store 7": ["", 10, 0], "store 9": ["", "", ""]}
assert run_and_audit("varied", "--sales-weeks 6 --weeks-left 9", mixed) > 10
assert run_and_audit("varied", "--sales-weeks 6 --weeks-left 9 --max-parcels 10", mixed) <= 10
run_and_audit("varied", "--sales-weeks 6 --weeks-left 9 --min-profit 300", mixed)

# A garment here earns far more than any price that could be put on its space.
valuable = make_valuable_chain([1, 7])
run_and_audit(valuable, "--sales-weeks 1 --weeks-left 1 --broken-pace 1", {"store 0": ["", "", 20]})
