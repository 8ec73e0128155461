#!/usr/bin/env python3
# Checks the profit where stock is so scattered that a run takes several parcels.
from helpers.chains import make_chain
from helpers.checks import expect_near
from helpers.program import outcome

for per_parcel, possible in [(22, 1013.43), (20, 1479.12), (18, 1621.54), (15, 2526.14)]:
    folder = f"thin-{per_parcel}"
    make_chain(folder, 60, 300, price=5, counts=[0] * 9 + [1], rate=(per_parcel, "0.50"))
    expect_near(possible, folder)

# A plan of free parcels that each make more than some amount would still pay if they cost that.
for seed, (stores, styles, price, gaps, costs) in enumerate([
    (30, 150, 5, 9, [3, 6, 9, 12, 15]),
    (20, 60, 30, 9, [20, 40, 60]),
    (40, 200, 10, 5, [45, 60, 80]),
    (100, 100, 20, 19, [20, 30]),
    (12, 40, 30, 4, [40, 60, 80]),
], start=2):
    for per_parcel in [0, *costs]:
        rate = (per_parcel, "0.50")
        make_chain(f"{seed}-{per_parcel}", stores, styles, price, [0] * gaps + [1], rate, seed)

    for per_parcel in costs:
        parcels, profit = outcome(f"{seed}-0", f"--min-profit {per_parcel}.01")
        expect_near(profit - parcels * per_parcel, f"{seed}-{per_parcel}")

# The same goes for a limit on the number of parcels, which is far below those that a hub starts with.
parcels, profit = outcome("2-0", "--min-profit 9.01 --max-parcels 15")
assert parcels > 10
expect_near(profit - parcels * 9, "2-9", "--max-parcels 15")
expect_near(500, "thin-20", "--max-parcels 30")
