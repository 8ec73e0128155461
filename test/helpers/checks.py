# The checks that several scripts make of a run.
import collections
import tempfile
from decimal import Decimal

from .auditor import audit_plan
from .chains import write_limits
from .program import outcome, run, whole_profit


# `possible` is the profit of a plan that's known to keep every rule. The owner asks for 90% of that,
# and not for the best plan. Returns the profit that's found.
def expect_near(possible, folder, options="", limits=None):
    _, profit = outcome(folder, options, limits)
    assert profit >= 0.9 * possible, f"{folder} {options} {limits}: {profit}, against {possible}"
    return profit


# Checks that limits take at most three times as long, as README.md says, and that the plan keeps
# `least_share` of the profit without them. Returns the summary, less the line about that profit.
def run_with_limits(args, plan, limits, least_share):
    write_limits(limits)
    unlimited, usual_time = run(*args)
    summary, time = run(*args, "--out", plan, "--limits", "limits.csv")
    if time > 3 * usual_time + 0.5:  # The machine may have slowed down between the two runs.
        usual_time, time = run(*args)[1], run(*args, "--limits", "limits.csv")[1]
    assert time <= 3 * usual_time + 0.5, f"{args} took {time:.2f} s, against {usual_time:.2f} s"

    *above, without, runs = summary.splitlines()
    assert without == f"Without limits: profit {whole_profit(unlimited)}", without
    share = float(whole_profit(summary)) / float(whole_profit(unlimited))
    assert share >= least_share, f"{args} with {limits} keeps only {share:.1%}"
    return "\n".join([*above, runs])


# Returns how many parcels the plan has.
def run_and_audit(folder, options, limits=None, least_share=0):
    plan = f"{tempfile.mkdtemp(dir='.')}/plan"
    args = [folder, *options.split()]
    if limits:
        summary = run_with_limits(args, plan, limits, least_share)
    else:
        summary, _ = run(*args, "--out", plan)

    parcels = audit_plan(folder, plan, summary, options, limits or {}, collections.Counter())
    profits = [Decimal(parcel["profit"]) for parcel in parcels]
    assert profits == sorted(profits, reverse=True), "the best parcel isn't first"
    return len(parcels)
