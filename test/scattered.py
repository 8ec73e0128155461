#!/usr/bin/env python3
# Checks the profit where stock is so scattered that a run takes several parcels.
from auditor import expect_near, make_chain

for per_parcel, possible in [(22, 1013.43), (20, 1479.12), (18, 1621.54), (15, 2526.14)]:
    folder = f"thin-{per_parcel}"
    make_chain(folder, 60, 300, price=5, counts=[0] * 9 + [1], rate=(per_parcel, "0.50"))
    expect_near(possible, folder)
