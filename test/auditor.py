# Makes chains for the scripts, runs the built program on them, and audits what it writes.
import collections
import csv
import itertools
import os
import random
import re
import subprocess
import tempfile
from decimal import Decimal

SIZES = ["XS", "S", "M", "L", "XL", "XXL"]
CORE_SIZES = ["S", "M", "L"]


def write(path, header, rows):
    with open(path, "w", newline="", encoding="utf-8") as file:
        csv.writer(file).writerows([header.split(","), *rows])


def read(path):
    with open(path, newline="", encoding="utf-8-sig") as file:
        return list(csv.DictReader(file))


def write_chain(folder, styles, stock, sales, costs):
    os.mkdir(folder)
    write(f"{folder}/styles.csv", "style,price,clearance_price,sizes,core_sizes", styles)
    write(f"{folder}/stock.csv", "store,style,size,on_hand,reserved", stock)
    write(f"{folder}/sales.csv", "store,style,size,sold", sales)
    write(f"{folder}/costs.csv", "from,to,per_parcel,per_garment", costs)


def make_chain(folder, stores, styles, price, counts, rate, seed=1):
    rng = random.Random(seed)
    names = [f"style {n}" for n in range(styles)]
    stock, sales = [], []
    for store in range(stores):
        for style in names:
            for size in SIZES:
                key = [f"store {store}", style, size]
                on_hand = rng.choice(counts)
                stock.append([*key, on_hand, int(on_hand > 0 and rng.random() < 0.1)])
                sales.append([*key, rng.choice(counts)])

    rows = [[name, price, 0, "|".join(SIZES), "|".join(CORE_SIZES)] for name in names]
    write_chain(folder, rows, stock, sales, [["*", "*", *rate]])


# Here no two styles, lanes or reservations need be alike, so a mix-up between two of them shows.
def make_varied_chain(folder):
    rng = random.Random(2)
    stores = [f"store {n}" for n in range(15)]
    styles, stock, sales = [], [], []
    for n in range(60):
        sizes = rng.sample(SIZES, rng.randint(2, 6))
        core_sizes = rng.sample(sizes, rng.randint(1, len(sizes)))
        style = f'Robe "{n}", écrue'
        styles.append([style, rng.randint(20, 90), "9.99", "|".join(sizes), "|".join(core_sizes)])
        for key in itertools.product(stores, [style], sizes):
            on_hand = rng.choice([0, 0, 1, 3, 7])
            stock.append([*key, on_hand, rng.choice([0, 0, rng.randint(0, on_hand)])])
            sales.append([*key, rng.choice([0, 0, 1, 4])])

    costs = [["*", "*", "15", "0.75"]]
    for ends in itertools.permutations([*stores, "*"], 2):
        rate = [rng.randint(0, 30), Decimal(rng.randint(0, 150)) / 100]
        costs += rng.choices([[], [[*ends, *rate]], [[*ends, "", ""]]], [6, 3, 1])[0]

    rng.shuffle(stock)
    write_chain(folder, styles, stock, sales, costs)


# Store 0 sells every size of each style, and has 100,000 of a hundred sizes at the highest price.
# `gaps` says how many more sizes each style has. The 120 other stores have one of those each, so
# with few gaps they're rivals, and with many they're partners. Returns the folder.
def make_valuable_chain(gaps):
    styles, stock, sales = [], [], []
    for style, gap_count in enumerate(gaps):
        sizes = [f"size {n}" for n in range(gap_count + 100)]
        styles.append([style, 100_000_000, 0, "|".join(sizes), "|".join(sizes)])
        stock += [["store 0", style, size, 100_000, 0] for size in sizes[gap_count:]]
        stock += [[f"store {n + 1}", style, sizes[n % gap_count], 1, 0] for n in range(120)]
        sales += [["store 0", style, size, 100_000] for size in sizes]

    folder = f"{tempfile.mkdtemp(dir='.')}/valuable"
    write_chain(folder, styles, stock, sales, costs=[["*", "store 0", 1, 0]])
    return folder


def column(path, name):
    return collections.Counter(
        {(row["store"], row["style"], row["size"]): int(row[name]) for row in read(path)})


def table_cells(line):
    return re.split(r"  +", line.strip())


# A shop works from the printed list, so it has to say just what picks.csv and parcels.csv do.
def audit_pick_list(plan, parcel, picks, reserved):
    name = f"{parcel['from']}_to_{parcel['to']}_{parcel['parcel']}.txt".replace(" ", "-")
    with open(f"{plan}/pick-lists/{name}", encoding="utf-8") as file:
        heading, table, footing = [part.splitlines() for part in file.read().split("\n\n")]

    assert heading == [
        f"Parcel {parcel['parcel']}", f"From: {parcel['from']}", f"To:   {parcel['to']}"], name

    rows = [["Style", "Size", "Pick"]]
    for pick in picks:
        held = reserved[pick["from"], pick["style"], pick["size"]]
        note = [f"leave the {held} reserved"] if held else []
        rows.append(["[ ]", pick["style"], pick["size"], pick["quantity"], *note])
    assert [table_cells(line) for line in table] == rows, name

    garments = "1 garment" if parcel["garments"] == "1" else f"{int(parcel['garments']):,} garments"
    assert footing == [
        f"{garments}. Never send one that a customer has reserved.",
        f"Expected gain {parcel['expected_gain']}, cost {parcel['cost']}"], name


# Returns the cost of a parcel by the most exact rows of costs.csv, which mustn't forbid it.
def cost_of(costs, sender, receiver, garments):
    levels = [[(sender, receiver)], [(sender, "*"), ("*", receiver)], [("*", "*")]]
    matches = [[costs[ends] for ends in level if ends in costs] for level in levels]
    rows = next(filter(None, matches))
    assert all(row["per_parcel"] for row in rows), f"no parcel may go from {sender} to {receiver}"
    return (max(Decimal(row["per_parcel"]) for row in rows)
            + max(Decimal(row["per_garment"]) for row in rows) * garments)


def describe_run(run):
    held = ", ".join(f"{size}: {count}" for size, count in run.items() if count)
    return held and f"size {held}"


# `before` and `after` count unreserved garments, and `held` those that a strike keeps at home.
# Returns how many runs were broken at each time.
def audit_ranges(folder, plan, before, after, senders, receivers, held):
    stores = dict.fromkeys(row["store"] for row in read(f"{folder}/stock.csv"))
    decisions, broken = [], [0, 0]
    for row, store in itertools.product(read(f"{folder}/styles.csv"), stores):
        key = (store, row["style"])
        runs = [{size: free[(*key, size)] for size in row["sizes"].split("|")}
                for free in (before, after)]
        whole = [all(run[size] for size in row["core_sizes"].split("|")) for run in runs]
        for time, run in enumerate(runs):
            broken[time] += any(run.values()) and not whole[time]

        assert whole[1] or not whole[0], f"{key} loses its range"
        assert whole[1] or key not in receivers, f"{key} is sent garments, but stays broken"
        assert key not in senders or sum(runs[1].values()) == held[key], f"{key} keeps a part"
        if any(runs[0].values()) or whole[1]:
            decision = "give up" if key in senders else "keep" if whole[1] else "stays broken"
            decisions.append([row["style"], store, decision, *map(describe_run, runs)])

    assert [list(row.values()) for row in read(f"{plan}/decisions.csv")] == decisions
    return broken


def audit_workload(folder, plan, parcels, limits):
    rows = []
    for store in dict.fromkeys(row["store"] for row in read(f"{folder}/stock.csv")):
        sent, received = ([int(parcel["garments"]) for parcel in parcels if parcel[end] == store]
                          for end in ("from", "to"))
        figures = [len(sent), sum(sent), len(received), sum(received), sum(received) - sum(sent)]
        own = limits.get(store, limits.get("*", ["", "", ""]))
        for used, limit in zip([len(sent), sum(sent), figures[-1]], own):
            assert limit == "" or used <= limit, f"{store} passes a limit"
        rows.append([store, *map(str, figures + own)])

    assert [list(row.values()) for row in read(f"{plan}/workload.csv")] == rows


def audit_summary(summary, parcels, broken):
    def total(name):
        return str(sum(Decimal(parcel[name]) for parcel in parcels))

    *rows, totals, _, whole, runs = [table_cells(line) for line in summary.splitlines()[1:]]
    assert rows == [list(parcel.values()) for parcel in parcels]
    assert totals == ["Total", *map(total, ["garments", "expected_gain", "cost", "profit"])]
    figures = re.fullmatch(r"Whole plan: gain (\S+), cost (\S+), profit (\S+)", *whole).groups()
    gain, cost, profit = map(Decimal, figures)
    assert gain >= Decimal(total("expected_gain")), whole
    assert (cost, profit) == (Decimal(total("cost")), gain - cost), whole
    assert runs == [f"Broken runs: {broken[0]} before, {broken[1]} after"]


# Returns the summary and the processor time, which a busy machine stretches less than the clock's.
def run(*args):
    start = os.times().children_user
    summary = subprocess.check_output([os.environ["PROGRAM"], *args], encoding="utf-8")
    return summary, os.times().children_user - start


def whole_profit(summary):
    return re.search(r"Whole plan: .* profit (\S+)", summary)[1]


# Returns the number of parcels and the whole plan's profit, which is 0 if there's no plan.
def outcome(folder, options="", limits=None):
    args = [folder, *f"--sales-weeks 4 --weeks-left 8 {options}".split()]
    if limits:
        write_limits(limits)
        args += ["--limits", "limits.csv"]

    summary, _ = run(*args)
    parcels = len(re.findall(r"^ *\d+  ", summary, re.MULTILINE))
    return parcels, float(whole_profit(summary)) if parcels else 0


# `possible` is the profit of a plan that's known to keep every rule. Returns the one found.
def expect_near(possible, folder, options="", limits=None):
    _, profit = outcome(folder, options, limits)
    assert profit >= 0.9 * possible, f"{folder} {options} {limits}: {profit}, against {possible}"
    return profit


# A plan for less room keeps the limits of any more, so it shows what's possible.
def expect_room_to_help(seed):
    for stores, styles, counts, parcels in [
        (6, 10, [0, 0, 20, 50], ""),
        (10, 10, [0, 0, 10, 25], 3),
        (8, 8, [0, 0, 50, 300], ""),
        (12, 20, [0, 0, 5, 12], 3),
    ]:
        folder, possible = f"chain-{seed}-{stores}", 0
        make_chain(folder, stores, styles, 30, counts, (12, "0.50"), seed)
        for room in [0, 1, 3, 10, 60]:
            limits = {"*": [parcels, "", room]}
            possible = max(possible, expect_near(possible, folder, limits=limits))


def write_limits(limits):
    write("limits.csv", "store,max_parcels,max_garments,room",
          [[store, *row] for store, row in limits.items()])


# Checks the time, and that the plan keeps `least_share` of the profit without limits. Returns the
# summary, less the line about that profit.
def run_with_limits(args, plan, limits, least_share):
    write_limits(limits)
    unlimited, usual_time = run(*args)
    summary, time = run(*args, "--out", plan, "--limits", "limits.csv")
    if time > 3 * usual_time + 0.5:  # The machine may have slowed down between the two runs.
        usual_time, time = run(*args)[1], run(*args, "--limits", "limits.csv")[1]
    assert time <= 3 * usual_time + 0.5, f"{args} took {time:.2f} s, against {usual_time:.2f} s"

    *above, without, runs = summary.splitlines()
    assert without == f"Without limits: profit {whole_profit(unlimited)}", without
    share = float(whole_profit(summary)) / float(whole_profit(unlimited))
    assert share >= least_share, f"{args} with {limits} keeps only {share:.1%}"
    return "\n".join([*above, runs])


# Returns how many parcels the plan has. `limits` has a row for each store's name, or for "*".
def audit(folder, options, limits=None, least_share=0):
    plan = f"{tempfile.mkdtemp(dir='.')}/plan"
    args = [folder, *options.split()]
    if limits:
        summary = run_with_limits(args, plan, limits, least_share)
    else:
        summary, _ = run(*args, "--out", plan)

    parcels = audit_plan(folder, plan, summary, options, limits or {}, collections.Counter())
    profits = [Decimal(parcel["profit"]) for parcel in parcels]
    assert profits == sorted(profits, reverse=True), "the best parcel isn't first"
    return len(parcels)


# Returns the rows of parcels.csv. `held` has the garments that a strike keeps at home, by store and
# style.
def audit_plan(folder, plan, summary, options, limits, held):
    on_hand = column(f"{folder}/stock.csv", "on_hand")
    reserved = column(f"{folder}/stock.csv", "reserved")
    free_before = on_hand - reserved
    senders, receivers, picks = set(), set(), collections.defaultdict(list)
    for pick in read(f"{plan}/picks.csv"):
        quantity = int(pick["quantity"])
        assert quantity > 0, pick
        on_hand[pick["from"], pick["style"], pick["size"]] -= quantity
        on_hand[pick["to"], pick["style"], pick["size"]] += quantity
        senders.add((pick["from"], pick["style"]))
        receivers.add((pick["to"], pick["style"]))
        picks[pick["parcel"], pick["from"], pick["to"]].append(pick)

    assert all(on_hand[key] >= reserved[key] for key in on_hand), "a reservation moved"
    assert +on_hand == +column(f"{plan}/stock-after.csv", "on_hand"), "the counts don't add up"
    assert +reserved == +column(f"{plan}/stock-after.csv", "reserved"), "a reservation changed"
    assert not senders & receivers, "a store sends and receives a style"
    broken = audit_ranges(folder, plan, free_before, on_hand - reserved, senders, receivers, held)

    costs = {(row["from"], row["to"]): row for row in read(f"{folder}/costs.csv")}
    parcels = read(f"{plan}/parcels.csv")
    assert 0 < len(parcels) == len(picks) == len(os.listdir(f"{plan}/pick-lists"))
    assert len({(parcel["from"], parcel["to"]) for parcel in parcels}) == len(parcels)
    for parcel in parcels:
        contents = picks[parcel["parcel"], parcel["from"], parcel["to"]]
        garments = sum(int(pick["quantity"]) for pick in contents)
        assert int(parcel["garments"]) == garments, parcel
        assert int(parcel["styles"]) == len({pick["style"] for pick in contents}), parcel
        cost = cost_of(costs, parcel["from"], parcel["to"], garments)
        assert Decimal(parcel["expected_gain"]) > cost == Decimal(parcel["cost"]), parcel
        assert Decimal(parcel["profit"]) == Decimal(parcel["expected_gain"]) - cost, parcel
        audit_pick_list(plan, parcel, contents, reserved)

    profits = [Decimal(parcel["profit"]) for parcel in parcels]
    least = re.search(r"--min-profit (\S+)", options)
    assert not least or min(profits) >= Decimal(least[1]), "a parcel makes too little"
    audit_workload(folder, plan, parcels, limits)
    audit_summary(summary, parcels, broken)
    return parcels
