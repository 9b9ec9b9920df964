#!/usr/bin/env python3
"""Checks that regions which share a policy add little to the built program's time for one, whatever
makes that policy slow. It compares runs, so the machine's speed doesn't matter."""
import sys

sys.dont_write_bytecode = True
from policies import by_region, even_split, failover, names, rising_split, split
from program import run, write_loads, write_policy

MANY = 10_000
# Working the policy out again for each region takes up to thousands of times as long.
MAX_RATIO = 4
SITES = names("s", 100)


def wide_split(regions):
    return rising_split(SITES)


def nested_splits(regions, policy=SITES[0]):
    for site in SITES[1:]:
        policy = split([97.0001, 2.9999], [policy, site])
    return policy


def wide_backup(regions):
    return failover([SITES[0], wide_split(regions)])


def split_of_long_failovers(regions):
    return even_split([failover(SITES[n:] + SITES[:n]) for n in range(100)])


def under_one_rule(regions):
    return by_region([(regions, wide_split(regions))])


def two_policies_in_turn(regions):
    return by_region([(regions[::2], wide_split(regions))], otherwise=nested_splits(regions))


def rule_below_nested_splits(regions):
    return nested_splits(regions, by_region([(regions, SITES[0])]))


def seconds(shape, count, options):
    regions = names("r", count)
    write_policy(SITES, regions, shape(regions))
    write_loads(dict.fromkeys(regions, 1), dict.fromkeys(SITES, count))
    return run("--max-weight", "255", *options).seconds


for shape in (wide_split, nested_splits, wide_backup, split_of_long_failovers, under_one_rule,
              two_policies_in_turn, rule_below_nested_splits):
    for options in ([], ["--loads", "loads.json", "--merge-within", "5"]):
        # Each region has to be read and printed, whatever its policy is.
        least = seconds(lambda regions: SITES[0], MANY, options) + seconds(shape, 2, options)
        ratio = seconds(shape, MANY, options) / least
        print(shape.__name__, *options, round(ratio, 1))
        assert ratio <= MAX_RATIO
