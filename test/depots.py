#!/usr/bin/env python3
# Checks the profit where a depot has far more of a size than any one shop could sell.
from helpers.chains import write_chain
from helpers.checks import expect_near

shops = [f"shop{n}" for n in range(1, 41)]

# Five mediums to each shop gain this much in all, as the plan for 200 shows when carriage is free.
# Any more gain no less.
KNOWN_GAIN = 3960.89

for styles, count, per_garment in [(1, 200, 0.5), (1, 200, 1), (1, 1000, 0.5), (20, 240, 1)]:
    folder, names = f"{styles}-{count}-{per_garment}", [f"Tee {n}" for n in range(styles)]
    write_chain(
        folder,
        styles=[[name, 30, 15, "S|M|L", "S|M|L"] for name in names],
        stock=[["Depot", name, "M", count, 0] for name in names]
        + [[shop, name, size, 4, 0] for name in names for shop in shops for size in "SL"],
        sales=[[shop, name, size, 3] for name in names for shop in shops for size in "SML"],
        costs=[["Depot", "*", 8, per_garment]])
    expect_near(styles * (KNOWN_GAIN - count * per_garment) - 40 * 8, folder)

# Thirty shops could share the same pile, for three quarters of that gain or more.
expect_near(0.75 * KNOWN_GAIN - 200 - 30 * 8, "1-200-1", "--max-parcels 30")
