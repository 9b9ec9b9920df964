#!/usr/bin/env python3
"""Checks that regions which share a policy add little to the built program's time for one, whatever
makes that policy slow. It compares runs, so the machine's speed doesn't matter."""
import json
import sys
from pathlib import Path

sys.dont_write_bytecode = True
from usage import measure

MANY = 10_000
# Working the policy out again for each region takes up to thousands of times as long.
MAX_RATIO = 4
SITES = [f"s{n}" for n in range(100)]


def wide_split(regions):
    return {"split": [{"percent": (505 + 10 * n) / 1000, "to": site} for n, site in enumerate(SITES)]}


def nested_splits(regions, policy=SITES[0]):
    for level in range(1, 100):
        policy = {"split": [{"percent": 97.0001, "to": policy}, {"percent": 2.9999, "to": SITES[level]}]}
    return policy


def wide_backup(regions):
    return {"failover": [SITES[0], wide_split(regions)]}


def split_of_long_failovers(regions):
    return {"split": [{"percent": 1, "to": {"failover": SITES[n:] + SITES[:n]}} for n in range(100)]}


def under_one_rule(regions):
    return {"by_region": [{"regions": regions, "to": wide_split(regions)}]}


def two_policies_in_turn(regions):
    return under_one_rule(regions[::2]) | {"otherwise": nested_splits(regions)}


def rule_below_nested_splits(regions):
    return nested_splits(regions, {"by_region": [{"regions": regions, "to": SITES[0]}]})


def seconds(shape, count, options):
    regions = [f"r{n}" for n in range(count)]
    Path("loads.json").write_text(json.dumps(
        {"traffic": dict.fromkeys(regions, 1), "capacity": dict.fromkeys(SITES, count)}))
    network = {"sites": SITES, "regions": regions, "policy": shape(regions)}
    return measure(network, "--max-weight", "255", *options).seconds


for shape in (wide_split, nested_splits, wide_backup, split_of_long_failovers, under_one_rule,
              two_policies_in_turn, rule_below_nested_splits):
    for options in ([], ["--loads", "loads.json", "--merge-within", "5"]):
        # Each region has to be read and printed, whatever its policy is.
        least = seconds(lambda regions: SITES[0], MANY, options) + seconds(shape, 2, options)
        ratio = seconds(shape, MANY, options) / least
        print(shape.__name__, *options, round(ratio, 1))
        assert ratio <= MAX_RATIO
