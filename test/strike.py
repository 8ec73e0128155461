#!/usr/bin/env python3
# Strikes parcels out of plans, and audits what's left against the input and the agreed plan.
import collections
import tempfile

from helpers.auditor import audit_plan
from helpers.chains import (USUAL_LIMITS, USUAL_SEASON, VALUABLE_SEASON, VARIED_LIMITS,
                            VARIED_SEASON, make_chain, make_cramped_chains, make_valuable_chain,
                            make_varied_chain, write_limits)
from helpers.program import run, whole_profit
from helpers.sheets import column, read


def picks_in(plan):
    return [tuple(pick.values()) for pick in read(f"{plan}/picks.csv")]


# Returns the other parcels that have to change, since they'd take garments to a broken run.
def bound_to_change(folder, agreed, struck):
    free = column(f"{folder}/stock.csv", "on_hand") - column(f"{folder}/stock.csv", "reserved")
    picks = [pick for pick in read(f"{agreed}/picks.csv") if pick["parcel"] not in struck]
    free.update((pick["to"], pick["style"], pick["size"]) for pick in picks)
    core = {row["style"]: row["core_sizes"].split("|") for row in read(f"{folder}/styles.csv")}
    return {pick["parcel"] for pick in picks
            if not all(free[pick["to"], pick["style"], size] for size in core[pick["style"]])}


# Each of `strikes` has the numbers to strike, and how many parcels may change besides those.
def audit_strikes(folder, options, limits, strikes):
    write_limits(limits)
    args = [folder, *options.split(), *(["--limits", "limits.csv"] if limits else [])]
    agreed = f"{tempfile.mkdtemp(dir='.')}/plan"
    agreed_summary, _ = run(*args, "--out", agreed)
    comparisons = [f"Before striking: profit {whole_profit(agreed_summary)}"]
    comparisons += [line for line in agreed_summary.splitlines() if line.startswith("Without")]

    for numbers, most_changed in strikes:
        plan, struck = f"{tempfile.mkdtemp(dir='.')}/plan", [str(number) for number in numbers]
        summary, _ = run(*args, "--out", plan, "--strike", ",".join(struck))
        *lines, runs = summary.splitlines()
        assert lines[-len(comparisons):] == comparisons, summary

        going = set(picks_in(plan))
        assert picks_in(plan) == [pick for pick in picks_in(agreed) if pick in going]
        assert not any(pick[0] in struck for pick in going), "a struck parcel goes"

        held, changed = collections.Counter(), set()
        for number, sender, _, style, _, quantity in set(picks_in(agreed)) - going:
            held[sender, style] += int(quantity)
            changed.add(number)

        others = len(changed - set(struck) - bound_to_change(folder, agreed, struck))
        assert others <= most_changed, f"striking {numbers} from {args} changes {others} more"
        summary = "\n".join([*lines[:-len(comparisons)], runs])
        audit_plan(folder, plan, summary, options, limits, held)


# The fewest changes aren't known for plans this large, so the bounds leave the search some slack.
make_chain("chain", stores=30, styles=100)
audit_strikes("chain", USUAL_SEASON, {}, [([1], 0), ([180], 0), (range(1, 300, 4), 0)])
audit_strikes("chain", f"{USUAL_SEASON} --min-profit 300", {}, [([2, 5], 0)])
audit_strikes("chain", USUAL_SEASON, USUAL_LIMITS, [([1], 5)])
audit_strikes("chain", USUAL_SEASON, {"*": ["", "", 0]}, [([1], 20), (range(1, 300, 4), 25)])

make_varied_chain("varied")
audit_strikes("varied", VARIED_SEASON, VARIED_LIMITS, [([1], 10), ([2, 5, 9], 10)])

# Each of the other parcels may claim a whole run again, and every sum still has to fit.
audit_strikes(make_valuable_chain([1, 7]), VALUABLE_SEASON, {}, [([1], 0)])

# Here parcels have to balance to the garment, so an excess is passed along paths.
(deep, deep_limits), _ = make_cramped_chains()
audit_strikes(deep, USUAL_SEASON, deep_limits, [([1], 50), ([40], 25)])
