#!/usr/bin/env python3
"""Checks that the built program's time and memory grow in proportion to the number of regions,
however they're divided among choices, rules and records. It compares two runs, so the machine's
speed doesn't matter."""
import sys

sys.dont_write_bytecode = True
from policies import by_region, even_split, failover, names, own_rules, shared_rules
from program import run, write_policy

FEW, MANY = 2_500, 50_000
# Time that's in proportion is 20 times as long for MANY, and quadratic time up to 400 times.
MAX_RATIO = 3 * MANY / FEW
MAX_KILOBYTES_PER_REGION = 20
POOL = 37  # Three choices among this many sites can give every region a record of its own.
SITES = names("s", 3 * POOL)


def one_rule_for_all(regions):
    return by_region([(regions, SITES[0])])


def many_rules_one_record(regions):
    return by_region(own_rules(dict.fromkeys(regions, SITES[0])))


def many_rules_before_otherwise(regions):
    listed = regions[:len(regions) // 2]
    return by_region(own_rules(dict.fromkeys(listed, SITES[0])), otherwise=SITES[1])


def few_rules_many_records(regions):
    def choice(digit):
        return by_region(shared_rules({region: SITES[digit * POOL + n // POOL**digit % POOL]
                                       for n, region in enumerate(regions)}))
    return failover([choice(0), even_split([choice(1), choice(2)])])


def own_choices(regions):
    """Each has an answer for just one region."""
    return [by_region([([region], SITES[n % 2])]) for n, region in enumerate(regions)]


def choice_for_each(regions):
    return failover(own_choices(regions) + [SITES[2]])


def standby_for_each(regions):
    return failover([SITES[2]] + own_choices(regions))


def branch_for_each(regions):
    return even_split(own_choices(regions))


def wrapped_choice_for_each(regions):
    return failover(even_split([failover([choice])]) for choice in own_choices(regions))


def choices_in_tens(regions):
    level = own_choices(regions)
    while len(level) > 1:
        level = [failover(level[n:n + 10]) for n in range(0, len(level), 10)]
    return level[0]


def choices_under_otherwise(regions):
    return by_region([(regions[:1], SITES[0])], otherwise=choice_for_each(regions))


def seconds(shape, count, *options):
    regions = names("r", count)
    write_policy(SITES, regions, shape(regions))
    result = run(*options)
    assert result.kilobytes <= MAX_KILOBYTES_PER_REGION * MANY, (shape.__name__, result.kilobytes)
    return result.seconds


ratios = {}
for shape in (one_rule_for_all, many_rules_one_record, many_rules_before_otherwise,
              few_rules_many_records, choice_for_each, standby_for_each, branch_for_each,
              wrapped_choice_for_each, choices_in_tens, choices_under_otherwise):
    ratios[shape.__name__] = round(seconds(shape, MANY) / seconds(shape, FEW))
# These records' sites differ, so they needn't be compared with each other.
ratios["merging"] = round(seconds(few_rules_many_records, MANY, "--merge-within", "5")
                          / seconds(few_rules_many_records, FEW, "--merge-within", "5"))
print(ratios)
assert max(ratios.values()) <= MAX_RATIO, ratios
