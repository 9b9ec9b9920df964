#!/usr/bin/env python3
"""Runs the built program with --loads, on many small networks and on large ones, and checks the
sections on loads, the exit code and what's saved against an exact model."""
import math
import random
import sys
from collections import Counter

sys.dont_write_bytecode = True
from exact import new_shares, old_shares
from policies import by_region, failover, names, random_split, shared_rules
from program import RECORDS, run, saved_records, write_loads, write_policy

rng = random.Random(1)
MAX_AMOUNT = 10**12


def table(rows, alignments):
    widths = [max(len(str(cell)) for cell in column) for column in zip(*rows)]
    return "".join("  " + "  ".join(f"{cell:{side}{width}}" for cell, side, width
                                    in zip(row, alignments, widths)).rstrip() + "\n" for row in rows)


class Situation:
    def __init__(self, down, policies, lists, traffic):
        self.name = f"{down[0]} down" if down else "normally"
        self.old, self.new, self.unanswered = Counter(), Counter(), 0
        self.growth = {}
        for region, amount in traffic.items():
            old, new = old_shares(policies[region], down), new_shares(lists[region], down)
            self.old.update({site: amount * share for site, share in old.items()})
            self.new.update({site: amount * share for site, share in new.items()})
            self.unanswered += 0 if old or new else amount
            for site, share in new.items():
                self.growth.setdefault(site, {})[region] = amount * (share - old.get(site, 0))
        for loads in (self.old, self.new):
            assert sum(loads.values()) + self.unanswered == sum(traffic.values())


def loads_section(situations, capacity):
    rows = [["site", "capacity", "old normal", "new normal", "old peak", "new peak", "when"]]
    for site, limit in capacity.items():
        peak = max(situations, key=lambda it: it.new[site])
        figures = (situations[0].old[site], situations[0].new[site],
                   max(it.old[site] for it in situations), peak.new[site])
        rows.append([site, limit, *map(math.ceil, figures), peak.name])
    return "\nSite loads\n" + table(rows, "<>>>>><")


def unanswered_section(situations):
    rows = [[it.name, it.unanswered] for it in situations if it.unanswered]
    return "\nTraffic with no answer in either model\n" + table(rows, "<>") if rows else ""


def overloads_section(situations, capacity):
    normal, rows, count = situations[0], [], 0
    for it in situations:
        for site, limit in capacity.items():
            old, new = it.old[site], it.new[site]
            is_repeat = it is not normal and (old, new) == (normal.old[site], normal.new[site])
            if max(old, new) <= limit or is_repeat:
                continue
            change = ("new" if old <= limit else "cured" if new <= limit
                      else "worse" if new > old else "no worse")
            cause = "-"
            if change in ("new", "worse"):
                cause = max(it.growth[site], key=it.growth[site].get)
                count += 1
            rows.append([it.name, site, limit, math.ceil(old), math.ceil(new), change, cause])
    heading = [["when", "site", "capacity", "old", "new", "change", "most added by"]] if rows else []
    verdict = {0: "no overload", 1: "or worsen 1 overload"}.get(count, f"or worsen {count} overloads")
    return f"\nOverloads\n{table(heading + rows, '<<>>><<')}  The new records add {verdict}.\n"


def check(policies, traffic, sites, *options):
    """Returns whether it was refused. Each capacity is at or next to one of the site's own loads."""
    write_policy(sites, traffic, by_region(shared_rules(policies)))
    plain = run(*options)
    saved = RECORDS.read_text()
    lists = {region: it for it in saved_records() for region in it["regions"]}
    situations = [Situation(down, policies, lists, traffic) for down in [[]] + [[it] for it in sites]]

    capacity = {}
    for site in sites:
        loads = [model[site] for it in situations for model in (it.old, it.new)]
        load = rng.choice([rng.choice(loads), max(loads)])
        capacity[site] = min(rng.choice([math.floor, math.ceil])(load), MAX_AMOUNT)
    write_loads(traffic, capacity)
    report = (plain.report + loads_section(situations, capacity) + unanswered_section(situations)
              + overloads_section(situations, capacity))
    is_harmful = any(it.new[site] > max(it.old[site], capacity[site])
                     for it in situations for site in sites)

    RECORDS.write_text("old")
    checked = run("--loads", "loads.json", *options, exit_code=4 if is_harmful else 0)
    assert checked.report == report, (policies, traffic, capacity, checked, report)
    assert RECORDS.read_text() == ("old" if is_harmful else saved)
    allowed = run("--loads", "loads.json", "--allow-overload", *options)
    assert (allowed.report, RECORDS.read_text()) == (report, saved)
    return is_harmful


def random_policy(sites, depth):
    if depth == 0 or rng.random() < 0.2:
        return rng.choice(sites)
    parts = [random_policy(sites, depth - 1) for _ in range(rng.randint(1, 3))]
    return rng.choice([failover(parts), random_split(rng, parts), random_split(rng, parts, 250_000)])


def check_small_networks():
    refused = Counter()
    for _ in range(300):
        sites = rng.sample(["a", "b", "c", "d", "far-away"], rng.randint(1, 5))
        regions = rng.sample(["p", "q", "r", "s", "t", "u"], rng.randint(1, 6))
        choices = [random_policy(sites, 3) for _ in range(3)]
        # One policy has another's shares by a different path, so regions tie across groups.
        choices.append(failover([choices[0]]))
        amounts = rng.choice([[0, 1, 2], [600], range(1000), [1, MAX_AMOUNT]])
        refused[check({region: rng.choice(choices) for region in regions},
                      {region: rng.choice(amounts) for region in regions},
                      sites, "--max-weight", rng.choice(["1", "3", "20"]))] += 1
    assert min(refused[True], refused[False]) > 50, refused


SITES = names("s", 100)
REGIONS = names("r", 250)


def check_large_network():
    policies = {region: random_split(rng, [random_policy(SITES, 2) for _ in range(3)])
                for region in REGIONS}
    check(policies, {region: rng.randint(0, MAX_AMOUNT // 10) for region in REGIONS}, SITES)


def check_every_region_using_every_site():
    """The model would take minutes, so this checks the time and the old normal loads."""
    policies = {region: random_split(rng, SITES) for region in REGIONS}
    traffic = {region: rng.randint(0, MAX_AMOUNT) for region in REGIONS}
    write_policy(SITES, REGIONS, by_region(shared_rules(policies)))
    write_loads(traffic, dict.fromkeys(SITES, 0))
    report = run("--loads", "loads.json", exit_code=4).report
    loads = Counter()
    for region, policy in policies.items():
        loads.update({site: traffic[region] * it for site, it in old_shares(policy, []).items()})
    rows = report.split("\nSite loads\n")[1].splitlines()[1:len(SITES) + 1]
    assert [int(row.split()[2]) for row in rows] == [math.ceil(loads[site]) for site in SITES]


def check_huge_total():
    regions = names("r", 100_000)
    write_policy(["a"], regions, "a")
    write_loads(dict.fromkeys(regions, MAX_AMOUNT), {"a": MAX_AMOUNT})
    assert f"\n  a down  {100_000 * MAX_AMOUNT}\n" in run("--loads", "loads.json").report


def check_merged_records():
    """The model's loads come from the saved file, so they're those of the merged records."""
    sites, refused = ["a", "b", "c", "d"], Counter()
    for _ in range(100):
        policies = {region: failover([random_split(rng, sites[:rng.choice([1, 3])]),
                                      random_split(rng, sites[2:])])
                    for region in rng.sample(["p", "q", "r", "s", "t", "u"], 6)}
        refused[check(policies, {region: rng.randrange(1000) for region in policies},
                      sites, "--merge-within", rng.choice(["10", "30", "100"]))] += 1
    assert min(refused[True], refused[False]) > 10, refused


check_small_networks()
check_large_network()
check_every_region_using_every_site()
check_huge_total()
check_merged_records()
