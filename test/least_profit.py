#!/usr/bin/env python3
# Checks the profit where a plan with a least profit, or dear parcels, only just passes one store's limit.
import shutil
import tempfile

from helpers.chains import make_thin_chain
from helpers.checks import expect_near
from helpers.program import outcome
from helpers.sheets import read

# This limit once cancelled a plan in which store 0 sent 76 garments. The figure is what that plan
# earned with one of the store's parcels struck, which keeps the limit.
make_thin_chain("thin")
expect_near(21400.61, "thin", "--min-profit 150", {"store 0": ["", 75, ""]})

# Striking the worst parcel from a store, or to it, leaves a plan that keeps a slightly lower limit.
for seed, (stores, styles, gaps, per_parcel, least) in enumerate([
    (30, 150, 9, 12, 60),
    (20, 60, 9, 12, 30),
    (12, 40, 4, 12, 60),
    (30, 100, 2, 12, 400),
    (30, 150, 9, 90, 0),
], start=2):
    folder, options = f"chain-{seed}", f"--min-profit {least}"
    make_thin_chain(folder, stores, styles, gaps, seed=seed, per_parcel=per_parcel)
    plan = f"{tempfile.mkdtemp(dir='.')}/plan"
    outcome(folder, f"{options} --out {plan}")
    parcels = read(f"{plan}/parcels.csv")
    work = {row["store"]: list(row.values())[1:] for row in read(f"{plan}/workload.csv")}
    sender, hub = parcels[0]["from"], max(work, key=lambda store: int(work[store][4]))
    for end, store, row in [
        ("from", sender, [int(work[sender][0]) - 1, "", ""]),
        ("from", sender, ["", int(work[sender][1]) - 1, ""]),
        ("to", hub, ["", "", int(work[hub][4]) - 1]),
    ]:
        worst = [parcel["parcel"] for parcel in parcels if parcel[end] == store][-1]
        _, possible = outcome(folder, f"{options} --strike {worst}")
        expect_near(possible, folder, options, {store: row})

    # Other stores could take the hub's place, as they do when no parcel may go to it.
    barred = f"{folder}-barred"
    shutil.copytree(folder, barred)
    with open(f"{barred}/costs.csv", "a", encoding="utf-8") as file:
        file.write(f"*,{hub},,\n")
    expect_near(outcome(barred, options)[1], folder, options, {hub: ["", "", 0]})
