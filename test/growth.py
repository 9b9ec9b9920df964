#!/usr/bin/env python3
"""Checks that the built program's time and memory grow in proportion to the number of regions,
however they're divided among choices, rules and records. It compares two runs, so the machine's
speed doesn't matter."""
import sys

sys.dont_write_bytecode = True
from usage import measure

FEW, MANY = 2_500, 50_000
# Time that's in proportion is 20 times as long for MANY, and quadratic time up to 400 times.
MAX_RATIO = 3 * MANY / FEW
MAX_KILOBYTES_PER_REGION = 20
POOL = 37  # Three choices among this many sites can give every region a record of its own.
SITES = [f"s{n}" for n in range(3 * POOL)]


def by_region(count, rule_of, policy_of):
    members = {}
    for n in range(count):
        members.setdefault(rule_of(n), []).append(f"r{n}")
    return {"by_region": [{"regions": regions, "to": policy_of(rule)}
                          for rule, regions in members.items()]}


def one_rule_for_all(count):
    return by_region(count, lambda n: 0, lambda rule: SITES[0])


def many_rules_one_record(count):
    return by_region(count, lambda n: n, lambda rule: SITES[0])


def many_rules_before_otherwise(count):
    return by_region(count // 2, lambda n: n, lambda rule: SITES[0]) | {"otherwise": SITES[1]}


def few_rules_many_records(count):
    def choice(digit):
        return by_region(count, lambda n: n // POOL**digit % POOL,
                         lambda rule: SITES[digit * POOL + rule])
    standbys = [{"percent": 50, "to": choice(digit)} for digit in (1, 2)]
    return {"failover": [choice(0), {"split": standbys}]}


def own_choices(count):
    """Each has an answer for just one region."""
    return [{"by_region": [{"regions": [f"r{n}"], "to": SITES[n % 2]}]} for n in range(count)]


def even_split(policies):
    return {"split": [{"percent": 100 / len(policies), "to": policy} for policy in policies]}


def choice_for_each(count):
    return {"failover": own_choices(count) + [SITES[2]]}


def standby_for_each(count):
    return {"failover": [SITES[2]] + own_choices(count)}


def branch_for_each(count):
    return even_split(own_choices(count))


def wrapped_choice_for_each(count):
    return {"failover": [even_split([{"failover": [choice]}]) for choice in own_choices(count)]}


def choices_in_tens(count):
    level = own_choices(count)
    while len(level) > 1:
        level = [{"failover": level[n:n + 10]} for n in range(0, len(level), 10)]
    return level[0]


def choices_under_otherwise(count):
    return by_region(1, lambda n: 0, lambda rule: SITES[0]) | {"otherwise": choice_for_each(count)}


def seconds(shape, count, *options):
    regions = [f"r{n}" for n in range(count)]
    usage = measure({"sites": SITES, "regions": regions, "policy": shape(count)}, *options)
    assert usage.kilobytes <= MAX_KILOBYTES_PER_REGION * MANY, (shape.__name__, usage)
    return usage.seconds


ratios = {}
for shape in (one_rule_for_all, many_rules_one_record, many_rules_before_otherwise,
              few_rules_many_records, choice_for_each, standby_for_each, branch_for_each,
              wrapped_choice_for_each, choices_in_tens, choices_under_otherwise):
    ratios[shape.__name__] = round(seconds(shape, MANY) / seconds(shape, FEW))
# These records' sites differ, so they needn't be compared with each other.
ratios["merging"] = round(seconds(few_rules_many_records, MANY, "--merge-within", "5")
                          / seconds(few_rules_many_records, FEW, "--merge-within", "5"))
print(ratios)
assert max(ratios.values()) <= MAX_RATIO, ratios
