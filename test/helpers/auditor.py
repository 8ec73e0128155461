# Audits a plan's summary and folder against the input files, as a merchandiser would.
import collections
import itertools
import os
import re
from decimal import Decimal

from .sheets import column, read


def table_cells(line):
    return re.split(r"  +", line.strip())


# A shop works from the printed list, so it has to say just what picks.csv and parcels.csv do.
def audit_pick_list(plan, parcel, picks, reserved):
    name = f"{parcel['from']}_to_{parcel['to']}_{parcel['parcel']}.txt".replace(" ", "-")
    with open(f"{plan}/pick-lists/{name}", encoding="utf-8") as file:
        heading, table, footing = [part.splitlines() for part in file.read().split("\n\n")]

    assert heading == [
        f"Parcel {parcel['parcel']}", f"From: {parcel['from']}", f"To:   {parcel['to']}"], name

    rows = [["Style", "Size", "Pick"]]
    for pick in picks:
        held = reserved[pick["from"], pick["style"], pick["size"]]
        note = [f"leave the {held} reserved"] if held else []
        rows.append(["[ ]", pick["style"], pick["size"], pick["quantity"], *note])
    assert [table_cells(line) for line in table] == rows, name

    garments = "1 garment" if parcel["garments"] == "1" else f"{int(parcel['garments']):,} garments"
    assert footing == [
        f"{garments}. Never send one that a customer has reserved.",
        f"Expected gain {parcel['expected_gain']}, cost {parcel['cost']}"], name


# Returns the cost of a parcel by the most exact rows of costs.csv, which mustn't forbid it.
def cost_of(costs, sender, receiver, garments):
    levels = [[(sender, receiver)], [(sender, "*"), ("*", receiver)], [("*", "*")]]
    matches = [[costs[ends] for ends in level if ends in costs] for level in levels]
    rows = next(filter(None, matches))
    assert all(row["per_parcel"] for row in rows), f"no parcel may go from {sender} to {receiver}"
    return (max(Decimal(row["per_parcel"]) for row in rows)
            + max(Decimal(row["per_garment"]) for row in rows) * garments)


def describe_run(run):
    held = ", ".join(f"{size}: {count}" for size, count in run.items() if count)
    return held and f"size {held}"


# `before` and `after` count unreserved garments, and `held` those that a strike keeps at home.
# Returns how many runs were broken at each time.
def audit_ranges(folder, plan, before, after, senders, receivers, held):
    stores = dict.fromkeys(row["store"] for row in read(f"{folder}/stock.csv"))
    decisions, broken = [], [0, 0]
    for row, store in itertools.product(read(f"{folder}/styles.csv"), stores):
        key = (store, row["style"])
        runs = [{size: free[(*key, size)] for size in row["sizes"].split("|")}
                for free in (before, after)]
        whole = [all(run[size] for size in row["core_sizes"].split("|")) for run in runs]
        for time, run in enumerate(runs):
            broken[time] += any(run.values()) and not whole[time]

        assert whole[1] or not whole[0], f"{key} loses its range"
        assert whole[1] or key not in receivers, f"{key} is sent garments, but stays broken"
        assert key not in senders or sum(runs[1].values()) == held[key], f"{key} keeps a part"
        if any(runs[0].values()) or whole[1]:
            decision = "give up" if key in senders else "keep" if whole[1] else "stays broken"
            decisions.append([row["style"], store, decision, *map(describe_run, runs)])

    assert [list(row.values()) for row in read(f"{plan}/decisions.csv")] == decisions
    return broken


def audit_workload(folder, plan, parcels, limits):
    rows = []
    for store in dict.fromkeys(row["store"] for row in read(f"{folder}/stock.csv")):
        sent, received = ([int(parcel["garments"]) for parcel in parcels if parcel[end] == store]
                          for end in ("from", "to"))
        figures = [len(sent), sum(sent), len(received), sum(received), sum(received) - sum(sent)]
        own = limits.get(store, limits.get("*", ["", "", ""]))
        for used, limit in zip([len(sent), sum(sent), figures[-1]], own):
            assert limit == "" or used <= limit, f"{store} passes a limit"
        rows.append([store, *map(str, figures + own)])

    assert [list(row.values()) for row in read(f"{plan}/workload.csv")] == rows


def audit_summary(summary, parcels, broken):
    def total(name):
        return str(sum(Decimal(parcel[name]) for parcel in parcels))

    *rows, totals, _, whole, runs = [table_cells(line) for line in summary.splitlines()[1:]]
    assert rows == [list(parcel.values()) for parcel in parcels]
    assert totals == ["Total", *map(total, ["garments", "expected_gain", "cost", "profit"])]
    figures = re.fullmatch(r"Whole plan: gain (\S+), cost (\S+), profit (\S+)", *whole).groups()
    gain, cost, profit = map(Decimal, figures)
    assert gain >= Decimal(total("expected_gain")), whole
    assert (cost, profit) == (Decimal(total("cost")), gain - cost), whole
    assert runs == [f"Broken runs: {broken[0]} before, {broken[1]} after"]


# Returns the rows of parcels.csv. `held` has the garments that a strike keeps at home, by store and
# style.
def audit_plan(folder, plan, summary, options, limits, held):
    on_hand = column(f"{folder}/stock.csv", "on_hand")
    reserved = column(f"{folder}/stock.csv", "reserved")
    free_before = on_hand - reserved
    senders, receivers, picks = set(), set(), collections.defaultdict(list)
    for pick in read(f"{plan}/picks.csv"):
        quantity = int(pick["quantity"])
        assert quantity > 0, pick
        on_hand[pick["from"], pick["style"], pick["size"]] -= quantity
        on_hand[pick["to"], pick["style"], pick["size"]] += quantity
        senders.add((pick["from"], pick["style"]))
        receivers.add((pick["to"], pick["style"]))
        picks[pick["parcel"], pick["from"], pick["to"]].append(pick)

    assert all(on_hand[key] >= reserved[key] for key in on_hand), "a reservation moved"
    assert +on_hand == +column(f"{plan}/stock-after.csv", "on_hand"), "the counts don't add up"
    assert +reserved == +column(f"{plan}/stock-after.csv", "reserved"), "a reservation changed"
    assert not senders & receivers, "a store sends and receives a style"
    broken = audit_ranges(folder, plan, free_before, on_hand - reserved, senders, receivers, held)

    costs = {(row["from"], row["to"]): row for row in read(f"{folder}/costs.csv")}
    parcels = read(f"{plan}/parcels.csv")
    assert 0 < len(parcels) == len(picks) == len(os.listdir(f"{plan}/pick-lists"))
    assert len({(parcel["from"], parcel["to"]) for parcel in parcels}) == len(parcels)
    for parcel in parcels:
        contents = picks[parcel["parcel"], parcel["from"], parcel["to"]]
        garments = sum(int(pick["quantity"]) for pick in contents)
        assert int(parcel["garments"]) == garments, parcel
        assert int(parcel["styles"]) == len({pick["style"] for pick in contents}), parcel
        cost = cost_of(costs, parcel["from"], parcel["to"], garments)
        assert Decimal(parcel["expected_gain"]) > cost == Decimal(parcel["cost"]), parcel
        assert Decimal(parcel["profit"]) == Decimal(parcel["expected_gain"]) - cost, parcel
        audit_pick_list(plan, parcel, contents, reserved)

    profits = [Decimal(parcel["profit"]) for parcel in parcels]
    least = re.search(r"--min-profit (\S+)", options)
    assert not least or min(profits) >= Decimal(least[1]), "a parcel makes too little"
    audit_workload(folder, plan, parcels, limits)
    audit_summary(summary, parcels, broken)
    return parcels
