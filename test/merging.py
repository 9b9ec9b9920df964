#!/usr/bin/env python3
"""Runs the built program with --merge-within, on many small networks and on large ones, and checks
the saved records and the report against an exact model."""
import json
import math
import os
import random
import re
import subprocess
import sys
from collections import Counter
from fractions import Fraction
from pathlib import Path

sys.dont_write_bytecode = True
from exact import moved, new_shares, normalized, old_shares, percent_text

rng = random.Random(1)
MAX_SECONDS = 60
LISTS = ("primary", "backup")
BACKUP_TITLE = ".\n\nBackup lists that differ (with every primary site down, old -> new)\n"


def write_policy(policies, sites):
    """The rules are in another order than the regions."""
    rules = [{"regions": [region], "to": policies[region]} for region in sorted(policies)]
    Path("policy.json").write_text(
        json.dumps({"sites": sites, "regions": list(policies), "policy": {"by_region": rules}}))


def run(*options):
    command = [os.environ["PROGRAM"], "policy.json", "--out", "records.json", *options]
    report = subprocess.run(command, check=True, stdout=subprocess.PIPE, text=True,
                            timeout=MAX_SECONDS).stdout
    return json.loads(Path("records.json").read_text())["records"], report


def distance(a, b):
    """The most that moves in either list."""
    def shares(entries):
        return normalized({it["site"]: it["weight"] for it in entries})
    return max(moved(shares(a[name]), shares(b[name])) for name in LISTS)


def sites_of(record):
    return [{it["site"] for it in record[name]} for name in LISTS]


def merged(separate, regions, percent):
    kept = []
    for record in separate:
        for earlier in kept:
            if sites_of(earlier) == sites_of(record) and 100 * distance(record, earlier) <= percent:
                earlier["regions"] = sorted(earlier["regions"] + record["regions"], key=regions.index)
                break
        else:
            kept.append(dict(record))
    return kept


def records_section(records, count_before):
    def text(entries):
        return " ".join(f"{it['site']}={it['weight']}" for it in entries) or "(empty)"
    blocks = "".join(f"  {', '.join(it['regions'])}\n    primary  {text(it['primary'])}\n"
                     f"    backup   {text(it['backup'])}\n" for it in records)
    return f"Records\n{blocks}  Records before merging: {count_before}. After: {len(records)}.\n\n"


def check_report(report, records, policies):
    """Each region has a rule of its own, so it's a group of its own."""
    normal, outages, backups = [], [], []
    for record in records:
        for region in record["regions"]:
            def moves(down):
                return percent_text(moved(old_shares(policies[region], down), new_shares(record, down)))
            normal.append((region, moves([])))
            outages += [(it["site"], region, moves([it["site"]])) for it in record["primary"]]
            if (figure := moves(sites_of(record)[0])) != "0%":
                backups.append((region, figure))
    for section, expected in zip(report.partition(BACKUP_TITLE)[::2], (normal, backups)):
        assert re.findall(r"^  (r\d+): (\S+) moves", section, re.MULTILINE) == expected
    assert (BACKUP_TITLE in report) == bool(backups)
    assert sorted(re.findall(r"^  (s\d+) +(r\d+) +(\S+%)", report, re.MULTILINE)) == sorted(outages)


def check_verdict(report, records, policies):
    """`max` keeps the first of a tie, so the table's rows are listed before normal conditions."""
    groups = [(region, record) for record in records for region in record["regions"]]
    rows = [(region, record, [site]) for site in SITES for region, record in groups
            if site in sites_of(record)[0]]
    most, region, down = max(
        ((moved(old_shares(policies[region], down), new_shares(record, down)), region, down)
         for region, record, down in rows + [(*group, []) for group in groups]),
        key=lambda candidate: candidate[0])
    when = f"{down[0]} down" if down else "every site healthy"
    verdict = (f"At worst, {percent_text(most)} moves, for {region} with {when}." if most
               else "The models agree in every outage listed.")
    assert f"  {verdict}\n" in report, (verdict, report)


def check(policies, separate, millionths, *options):
    percent = f"{millionths // 10_000}.{millionths % 10_000:04}"
    records, report = run("--merge-within", percent, *options)
    assert records == merged(separate, list(policies), Fraction(percent)), (policies, percent, options)
    assert report.startswith(records_section(records, len(separate)))
    check_report(report, records, policies)
    check_verdict(report, records, policies)
    return len(records)


def split(sites, step=1):
    cuts = [0] + sorted(rng.sample(range(step, 10**6, step), len(sites) - 1)) + [10**6]
    return {"split": [{"percent": (high - low) / 10_000, "to": site}
                      for low, high, site in zip(cuts, cuts[1:], rng.sample(sites, len(sites)))]}


SITES = [f"s{n}" for n in range(100)]


def check_small_networks():
    """The tolerance is often at or next to the distance between two of the records."""
    outcomes = Counter()
    for _ in range(300):
        shapes = [[rng.sample(SITES[:5], rng.randint(1, 3)) for _ in range(rng.randint(1, 3))]
                  for _ in range(rng.randint(1, 3))]
        step = rng.choice([1, 50_000, 250_000])
        policies = {f"r{n}": {"failover": [split(tier, step) for tier in rng.choice(shapes)]}
                    for n in rng.sample(range(12), rng.randint(2, 12))}
        options = ("--max-weight", rng.choice(["3", "20", "1000"]))
        write_policy(policies, SITES[:5])
        separate, _ = run(*options)
        edge = 10**6 * distance(rng.choice(separate), rng.choice(separate))
        millionths = rng.choice([0, 10**6, math.ceil(edge), max(math.ceil(edge) - 1, 0), 200_000])
        outcomes[check(policies, separate, millionths, *options) < len(separate)] += 1
    assert min(outcomes[True], outcomes[False]) > 50, outcomes


def check_large_network():
    pools = [rng.sample(SITES, 10) for _ in range(10)]
    policies = {f"r{n}": {"failover": [split(pools[n % 10][:8]), split(pools[n % 10][8:])]}
                for n in range(250)}
    write_policy(policies, SITES)
    separate, _ = run()
    assert 50 < check(policies, separate, 300_000) < 200


def check_every_region_using_every_site():
    """Every pair has to be compared. The model would take minutes, so this checks the time."""
    write_policy({f"r{n}": split(SITES) for n in range(250)}, SITES)
    records, _ = run("--merge-within", "5")
    assert len(records) == 250


check_small_networks()
check_large_network()
check_every_region_using_every_site()
