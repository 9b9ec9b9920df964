"""Measures a run of the built program, for the scripts beside this file."""
import json
import os
import subprocess
from collections import namedtuple

Usage = namedtuple("Usage", "seconds kilobytes")


def measure(network, *options):
    """Returns the processor time and the peak memory of one run. The peak may be this script's own."""
    with open("policy.json", "w") as file:
        json.dump(network, file)
    command = [os.environ["PROGRAM"], "policy.json", "--out", "records.json", *options]
    process = subprocess.Popen(command, stdout=subprocess.DEVNULL)
    _, status, usage = os.wait4(process.pid, 0)
    assert status == 0, (command, status)
    return Usage(usage.ru_utime + usage.ru_stime, usage.ru_maxrss)
