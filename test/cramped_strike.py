#!/usr/bin/env python3
# Checks what one strike leaves where no store has room, so that parcels balance to the garment.
from helpers.chains import make_chain, make_cramped_chains
from helpers.checks import expect_near
from helpers.program import outcome

(deep, deep_limits), (shallow, shallow_limits) = make_cramped_chains()

# Each of these strikes once left nothing. The first figure is what striking parcel 12 as well then
# left. The second is what parts of parcels 12 and 22 earned, which keep every rule by themselves.
expect_near(76961.54, deep, "--strike 1", deep_limits)
expect_near(1267.97, shallow, "--strike 23", shallow_limits)

# Whatever two strikes leave would do for either one. slow/strikes.py tries every single strike.
for seed, (stores, styles, counts, parcels) in enumerate([
    (20, 30, [0, 0, 5, 12], 5),
    (20, 30, [0, 0, 10, 25], 5),
    (15, 30, [0, 0, 50, 300], ""),
    (20, 100, [0, 0, 1, 2], 3),
], start=2):
    folder, limits = f"chain-{seed}", {"*": [parcels, "", 0]}
    make_chain(folder, stores, styles, counts, seed)
    for pair in [(1, 12), (2, 30), (5, 20)]:
        _, possible = outcome(folder, f"--strike {pair[0]},{pair[1]}", limits)
        for number in pair:
            assert expect_near(possible, folder, f"--strike {number}", limits) > 0, (folder, number)
