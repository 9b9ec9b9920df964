#!/usr/bin/env python3
"""Runs the built program with --merge-within, on many small networks and on large ones, and checks
the saved records and the report against an exact model."""
import math
import random
import re
import sys
from collections import Counter
from fractions import Fraction

sys.dont_write_bytecode = True
from exact import moved, new_shares, normalized, old_shares, percent_text
from policies import by_region, failover, names, own_rules, random_percentages, split
from program import run, saved_records, write_policy

rng = random.Random(1)
LISTS = ("primary", "backup")
BACKUP_TITLE = ".\n\nBackup lists that differ (with every primary site down, old -> new)\n"


def write_network(policies, sites):
    """The rules are in another order than the regions."""
    write_policy(sites, policies, by_region(sorted(own_rules(policies))))


def distance(a, b):
    """The most that moves in either list."""
    def shares(entries):
        return normalized({it["site"]: it["weight"] for it in entries})
    return max(moved(shares(a[name]), shares(b[name])) for name in LISTS)


def sites_of(record):
    return [{it["site"] for it in record[name]} for name in LISTS]


def merged(separate, regions, percent):
    kept = []
    for record in separate:
        for earlier in kept:
            if sites_of(earlier) == sites_of(record) and 100 * distance(record, earlier) <= percent:
                earlier["regions"] = sorted(earlier["regions"] + record["regions"], key=regions.index)
                break
        else:
            kept.append(dict(record))
    return kept


def records_section(records, count_before):
    def text(entries):
        return " ".join(f"{it['site']}={it['weight']}" for it in entries) or "(empty)"
    blocks = "".join(f"  {', '.join(it['regions'])}\n    primary  {text(it['primary'])}\n"
                     f"    backup   {text(it['backup'])}\n" for it in records)
    return f"Records\n{blocks}  Records before merging: {count_before}. After: {len(records)}.\n\n"


def check_report(report, records, policies):
    """Each region has a rule of its own, so it's a group of its own."""
    normal, outages, backups = [], [], []
    for record in records:
        for region in record["regions"]:
            def moves(down):
                return percent_text(moved(old_shares(policies[region], down), new_shares(record, down)))
            normal.append((region, moves([])))
            outages += [(it["site"], region, moves([it["site"]])) for it in record["primary"]]
            if (figure := moves(sites_of(record)[0])) != "0%":
                backups.append((region, figure))
    for section, expected in zip(report.partition(BACKUP_TITLE)[::2], (normal, backups)):
        assert re.findall(r"^  (r\d+): (\S+) moves", section, re.MULTILINE) == expected
    assert (BACKUP_TITLE in report) == bool(backups)
    assert sorted(re.findall(r"^  (s\d+) +(r\d+) +(\S+%)", report, re.MULTILINE)) == sorted(outages)


def check_verdict(report, records, policies):
    """`max` keeps the first of a tie, so the table's rows are listed before normal conditions."""
    groups = [(region, record) for record in records for region in record["regions"]]
    rows = [(region, record, [site]) for site in SITES for region, record in groups
            if site in sites_of(record)[0]]
    most, region, down = max(
        ((moved(old_shares(policies[region], down), new_shares(record, down)), region, down)
         for region, record, down in rows + [(*group, []) for group in groups]),
        key=lambda candidate: candidate[0])
    when = f"{down[0]} down" if down else "every site healthy"
    verdict = (f"At worst, {percent_text(most)} moves, for {region} with {when}." if most
               else "The models agree in every outage listed.")
    assert f"  {verdict}\n" in report, (verdict, report)


def check(policies, separate, millionths, *options):
    percent = f"{millionths // 10_000}.{millionths % 10_000:04}"
    report = run("--merge-within", percent, *options).report
    records = saved_records()
    assert records == merged(separate, list(policies), Fraction(percent)), (policies, percent, options)
    assert report.startswith(records_section(records, len(separate)))
    check_report(report, records, policies)
    check_verdict(report, records, policies)
    return len(records)


def shuffled_split(sites, step=1):
    return split(random_percentages(rng, len(sites), step), rng.sample(sites, len(sites)))


SITES = names("s", 100)


def check_small_networks():
    """The tolerance is often at or next to the distance between two of the records."""
    outcomes = Counter()
    for _ in range(300):
        shapes = [[rng.sample(SITES[:5], rng.randint(1, 3)) for _ in range(rng.randint(1, 3))]
                  for _ in range(rng.randint(1, 3))]
        step = rng.choice([1, 50_000, 250_000])
        policies = {f"r{n}": failover(shuffled_split(tier, step) for tier in rng.choice(shapes))
                    for n in rng.sample(range(12), rng.randint(2, 12))}
        options = ("--max-weight", rng.choice(["3", "20", "1000"]))
        write_network(policies, SITES[:5])
        run(*options)
        separate = saved_records()
        edge = 10**6 * distance(rng.choice(separate), rng.choice(separate))
        millionths = rng.choice([0, 10**6, math.ceil(edge), max(math.ceil(edge) - 1, 0), 200_000])
        outcomes[check(policies, separate, millionths, *options) < len(separate)] += 1
    assert min(outcomes[True], outcomes[False]) > 50, outcomes


def check_large_network():
    pools = [rng.sample(SITES, 10) for _ in range(10)]
    policies = {f"r{n}": failover(map(shuffled_split, [pools[n % 10][:8], pools[n % 10][8:]]))
                for n in range(250)}
    write_network(policies, SITES)
    run()
    assert 50 < check(policies, saved_records(), 300_000) < 200


def check_every_region_using_every_site():
    """Every pair has to be compared. The model would take minutes, so this checks the time."""
    write_network({region: shuffled_split(SITES) for region in names("r", 250)}, SITES)
    run("--merge-within", "5")
    assert len(saved_records()) == 250


check_small_networks()
check_large_network()
check_every_region_using_every_site()
