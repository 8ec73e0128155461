# Runs the built program, whose path is in PROGRAM.
import os
import re
import resource
import subprocess

from .chains import USUAL_SEASON, write_limits


# Returns how the run ended and its processor time, which a busy machine stretches less than the
# clock's. The program is killed if it takes more than `max_seconds` of that.
def try_run(*args, max_seconds=None):
    def set_limit():
        if max_seconds:
            resource.setrlimit(resource.RLIMIT_CPU, (max_seconds, max_seconds))

    start = os.times().children_user
    result = subprocess.run([os.environ["PROGRAM"], *args],
                            capture_output=True, encoding="utf-8", preexec_fn=set_limit)
    return result, os.times().children_user - start


# Returns the summary and the processor time of a run that has to succeed.
def run(*args):
    result, time = try_run(*args)
    assert result.returncode == 0, (args, result.returncode, result.stderr)
    return result.stdout, time


def whole_profit(summary):
    return re.search(r"Whole plan: .* profit (\S+)", summary)[1]


# Returns the number of parcels and the whole plan's profit, which is 0 if there's no plan.
def outcome(folder, options="", limits=None):
    args = [folder, *f"{USUAL_SEASON} {options}".split()]
    if limits:
        write_limits(limits)
        args += ["--limits", "limits.csv"]

    summary, _ = run(*args)
    parcels = len(re.findall(r"^ *\d+  ", summary, re.MULTILINE))
    return parcels, float(whole_profit(summary)) if parcels else 0
