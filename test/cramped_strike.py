#!/usr/bin/env python3
# Checks what one strike leaves where no store has room, so that parcels balance to the garment.
from helpers.chains import make_chain
from helpers.checks import expect_near
from helpers.program import outcome

rate = (12, "0.50")
make_chain("deep", 20, 30, 30, [0, 0, 5, 12], rate)
expect_near(76961.54, "deep", "--strike 1", {"*": [5, "", 0]})
make_chain("shallow", 30, 100, 30, [0, 0, 1, 2], rate)
expect_near(1267.97, "shallow", "--strike 23", {"*": [2, "", 0]})

# Whatever two strikes leave would do for either one. slow/strikes.py tries every single strike.
for seed, (stores, styles, counts, parcels) in enumerate([
    (20, 30, [0, 0, 5, 12], 5),
    (20, 30, [0, 0, 10, 25], 5),
    (15, 30, [0, 0, 50, 300], ""),
    (20, 100, [0, 0, 1, 2], 3),
], start=2):
    folder, limits = f"chain-{seed}", {"*": [parcels, "", 0]}
    make_chain(folder, stores, styles, 30, counts, rate, seed)
    for pair in [(1, 12), (2, 30), (5, 20)]:
        _, possible = outcome(folder, f"--strike {pair[0]},{pair[1]}", limits)
        for number in pair:
            assert expect_near(possible, folder, f"--strike {number}", limits) > 0, (folder, number)
