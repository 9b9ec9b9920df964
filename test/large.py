#!/usr/bin/env python3
"""Runs the built program on a large network, on a great many regions and on the deepest policy that
it accepts, and checks the written records and the printed outage table against an exact model."""
import math
import random
import re
import sys
from fractions import Fraction

sys.dont_write_bytecode = True
from exact import moved, new_shares, normalized, old_shares, percent_text
from policies import by_region, failover, names, own_rules, random_split, rising_split
from program import run, saved_records, write_policy

sys.setrecursionlimit(10_000)
rng = random.Random(1)
SITES = names("s", 400)
MAX_WEIGHT = 20
MAX_SECONDS = 30


def pools():
    near = [failover([random_split(rng, rng.sample(SITES, rng.randint(1, 6))), rng.choice(SITES)])
            for _ in range(5)]
    return failover([random_split(rng, near), random_split(rng, rng.sample(SITES, 4))])


def check_list(entries, shares):
    """The list is the closest of those that are in proportion to the shares."""
    def scaled(top):
        scale = Fraction(top) / max(shares.values())
        return {site: max(1, math.floor(share * scale + Fraction(1, 2)))
                for site, share in shares.items()}
    candidates = [scaled(top) for top in range(1, MAX_WEIGHT + 1)] if shares else [{}]
    best = min(candidates, key=lambda weights: moved(shares, normalized(weights)))
    assert [(it["site"], it["weight"]) for it in entries] == sorted(best.items()), entries


def convert(regions, policy, *options, sites=SITES):
    write_policy(sites, regions, policy)
    report = run(*options, max_seconds=MAX_SECONDS).report
    return saved_records(), report


def check_large_network():
    policies = {region: pools() for region in names("r", 250)}
    records, report = convert(policies, by_region(own_rules(policies)))
    assert [record["regions"] for record in records] == [[region] for region in policies]

    expected_rows = []
    for record, (region, policy) in zip(records, policies.items()):
        normal = old_shares(policy, set())
        check_list(record["primary"], normal)
        check_list(record["backup"], old_shares(policy, set(normal)))
        for site in normal:
            portion = moved(old_shares(policy, {site}), new_shares(record, {site}))
            expected_rows.append((site, region, percent_text(portion)))

    rows = re.findall(r"^  (s\d+) +(r\d+) +(\S+%)", report, re.MULTILINE)
    assert sorted(rows) == sorted(expected_rows)


def check_deepest_policy():
    policy = SITES[0]
    for level in range(333):
        policy = random_split(rng, [policy, SITES[level % 20]])
    [record], _ = convert(["everywhere"], policy)
    check_list(record["primary"], old_shares(policy, set()))


def check_many_regions():
    regions = names("r", 60_000)
    pairs = [rng.sample(SITES, 2) for _ in regions]
    rules = [([region], failover(pair)) for region, pair in zip(regions, pairs)]
    records, _ = convert(regions, by_region(rules))

    expected = {}
    for region, pair in zip(regions, pairs):
        expected.setdefault(tuple(pair), []).append(region)
    assert records == [{"regions": sharing,
                        "primary": [{"site": first, "weight": 1}],
                        "backup": [{"site": second, "weight": 1}]}
                       for (first, second), sharing in expected.items()]


def check_regions_that_share_a_policy():
    policy = rising_split(SITES[:100])
    regions = names("r", 40_000)
    [alone], _ = convert(regions[:1], policy, "--max-weight", "255")
    records, _ = convert(regions, policy, "--max-weight", "255")
    assert records == [alone | {"regions": regions}]

    # With a higher limit, the shares fit exactly.
    _, report = convert(regions[:2000], policy, "--max-weight", "1000", sites=SITES[:100])
    weights = sorted((SITES[n], 101 + 2 * n) for n in range(100))
    listed = ", ".join(regions[:2000])
    assert report.splitlines() == [
        "Records",
        f"  {listed}",
        "    primary  " + " ".join(f"{site}={weight}" for site, weight in weights),
        "    backup   (empty)",
        "",
        "Normal conditions (old -> new)",
        f"  {listed}: 0% moves",
        *(f"    {site:3}  {share}  ->  {share}" for site, weight in weights
          for share in [percent_text(Fraction(weight, 20_000))]),
        "",
        "Single-site outages (a region that isn't named is served as it is normally)",
        "  down  regions           moves  largest changes (old -> new)",
        *(f"  {site:4}  r0 and 1999 more     0%  none" for site in SITES[:100]),
        "  The models agree in every outage listed.",
    ]


def check_choice_for_each_region():
    regions = names("r", 40_000)
    rules = [([region], SITES[n % 2]) for n, region in enumerate(regions)]
    choices = [by_region([rule]) for rule in rules]
    assert (convert(regions, failover(choices + [SITES[2]]))
            == convert(regions, failover([by_region(rules), SITES[2]])))


check_large_network()
check_choice_for_each_region()
check_many_regions()
check_regions_that_share_a_policy()
check_deepest_policy()
