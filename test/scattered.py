#!/usr/bin/env python3
# Checks the profit where stock is so scattered that a run takes several parcels.
from helpers.chains import make_thin_chain
from helpers.checks import expect_near
from helpers.program import outcome

# A plan of free parcels that each make more than some amount would still pay if they cost that.
# These figures were found that way, when the search earned far less at these costs, or nothing.
for per_parcel, possible in [(22, 1013.43), (20, 1479.12), (18, 1621.54), (15, 2526.14)]:
    folder = f"thin-{per_parcel}"
    make_thin_chain(folder, price=5, per_parcel=per_parcel)
    expect_near(possible, folder)

# On other chains, what's possible is found in the same way on each run.
for seed, (stores, styles, price, gaps, costs) in enumerate([
    (30, 150, 5, 9, [3, 6, 9, 12, 15]),
    (20, 60, 30, 9, [20, 40, 60]),
    (40, 200, 10, 5, [45, 60, 80]),
    (100, 100, 20, 19, [20, 30]),
    (12, 40, 30, 4, [40, 60, 80]),
], start=2):
    for per_parcel in [0, *costs]:
        make_thin_chain(f"{seed}-{per_parcel}", stores, styles, gaps,
                        seed=seed, price=price, per_parcel=per_parcel)

    for per_parcel in costs:
        parcels, profit = outcome(f"{seed}-0", f"--min-profit {per_parcel}.01")
        expect_near(profit - parcels * per_parcel, f"{seed}-{per_parcel}")

# The same goes for a limit on the number of parcels, which is far below those that a hub starts with.
parcels, profit = outcome("2-0", "--min-profit 9.01 --max-parcels 15")
assert parcels > 10
expect_near(profit - parcels * 9, "2-9", "--max-parcels 15")

# Under this limit, nothing used to be gathered. The figure is only a floor to catch that again, at
# about half of the 1059.91 that the search earns.
expect_near(500, "thin-20", "--max-parcels 30")
