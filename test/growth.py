#!/usr/bin/env python3
"""Checks that the built program's time grows in proportion to the number of regions, however they're
divided among rules and records. It compares two runs, so the machine's speed doesn't matter."""
import sys

sys.dont_write_bytecode = True
from usage import measure

FEW, MANY = 2_500, 50_000
# Time that's in proportion is 20 times as long for MANY, and quadratic time up to 400 times.
MAX_RATIO = 3 * MANY / FEW
POOL = 37  # Three choices among this many sites can give every region a record of its own.
SITES = [f"s{n}" for n in range(3 * POOL)]


def by_region(count, rule_of, policy_of):
    members = {}
    for n in range(count):
        members.setdefault(rule_of(n), []).append(f"r{n}")
    return {"by_region": [{"regions": regions, "to": policy_of(rule)}
                          for rule, regions in members.items()]}


def one_rule_for_all(count):
    return by_region(count, lambda n: 0, lambda rule: SITES[0])


def many_rules_one_record(count):
    return by_region(count, lambda n: n, lambda rule: SITES[0])


def many_rules_before_otherwise(count):
    return by_region(count // 2, lambda n: n, lambda rule: SITES[0]) | {"otherwise": SITES[1]}


def few_rules_many_records(count):
    def choice(digit):
        return by_region(count, lambda n: n // POOL**digit % POOL,
                         lambda rule: SITES[digit * POOL + rule])
    standbys = [{"percent": 50, "to": choice(digit)} for digit in (1, 2)]
    return {"failover": [choice(0), {"split": standbys}]}


def seconds(shape, count, *options):
    regions = [f"r{n}" for n in range(count)]
    return measure({"sites": SITES, "regions": regions, "policy": shape(count)}, *options).seconds


ratios = {}
for shape in (one_rule_for_all, many_rules_one_record, many_rules_before_otherwise,
              few_rules_many_records):
    ratios[shape.__name__] = round(seconds(shape, MANY) / seconds(shape, FEW))
# These records' sites differ, so they needn't be compared with each other.
ratios["merging"] = round(seconds(few_rules_many_records, MANY, "--merge-within", "5")
                          / seconds(few_rules_many_records, FEW, "--merge-within", "5"))
print(ratios)
assert max(ratios.values()) <= MAX_RATIO, ratios
