"""Writes the input files and runs the built program, for the scripts beside this file."""
import json
import os
import subprocess
import threading
from collections import namedtuple
from pathlib import Path

RECORDS = Path("records.json")

# `seconds` is processor time. `kilobytes` is the peak memory, which may be the script's own.
Run = namedtuple("Run", "report seconds kilobytes")


def write_policy(sites, regions, policy):
    Path("policy.json").write_text(
        json.dumps({"sites": list(sites), "regions": list(regions), "policy": policy}))


def write_loads(traffic, capacity):
    """The names are sorted, so they're seldom in the policy's order."""
    Path("loads.json").write_text(
        json.dumps({"traffic": traffic, "capacity": capacity}, sort_keys=True))


def run(*options, exit_code=0, max_seconds=60):
    """Runs the program on policy.json, saving to RECORDS. It has to end in time, with this code."""
    command = [os.environ["PROGRAM"], "policy.json", "--out", RECORDS, *options]
    with subprocess.Popen(command, stdout=subprocess.PIPE, stderr=subprocess.PIPE,
                          text=True) as process:
        time_limit = threading.Timer(max_seconds, process.kill)
        time_limit.start()
        report, errors = process.stdout.read(), process.stderr.read()
        time_limit.cancel()
        _, status, usage = os.wait4(process.pid, 0)
    found = os.waitstatus_to_exitcode(status)
    assert found == exit_code, (command, found, errors)
    return Run(report, usage.ru_utime + usage.ru_stime, usage.ru_maxrss)


def saved_records():
    return json.loads(RECORDS.read_text())["records"]
