#!/usr/bin/env python3
"""Runs the built program with --merge-within, on many small networks and on large ones, and checks
the saved records and the report's section on them against an exact model."""
import sys
from collections import Counter
from fractions import Fraction

sys.dont_write_bytecode = True
from exact import distance, sites_of
from merge_trials import SITES, large_trial, run_merged, shuffled_split, small_trial, write_network
from policies import names
from program import run, saved_records


def merged(separate, regions, percent):
    kept = []
    for record in separate:
        for earlier in kept:
            if sites_of(earlier) == sites_of(record) and 100 * distance(record, earlier) <= percent:
                earlier["regions"] = sorted(earlier["regions"] + record["regions"], key=regions.index)
                break
        else:
            kept.append(dict(record))
    return kept


def records_section(records, count_before):
    def text(entries):
        return " ".join(f"{it['site']}={it['weight']}" for it in entries) or "(empty)"
    blocks = "".join(f"  {', '.join(it['regions'])}\n    primary  {text(it['primary'])}\n"
                     f"    backup   {text(it['backup'])}\n" for it in records)
    return f"Records\n{blocks}  Records before merging: {count_before}. After: {len(records)}.\n\n"


def check(trial):
    """Returns the number of records that are left."""
    records, report = run_merged(trial)
    assert records == merged(trial.separate, list(trial.policies), Fraction(trial.percent)), trial
    assert report.startswith(records_section(records, len(trial.separate)))
    return len(records)


def check_small_networks():
    outcomes = Counter()
    for _ in range(300):
        trial = small_trial()
        outcomes[check(trial) < len(trial.separate)] += 1
    assert min(outcomes[True], outcomes[False]) > 50, outcomes


def check_large_network():
    assert 50 < check(large_trial()) < 200


def check_every_region_using_every_site():
    """Every pair has to be compared. The model would take minutes, so this checks the time."""
    write_network({region: shuffled_split(SITES) for region in names("r", 250)}, SITES)
    run("--merge-within", "5")
    assert len(saved_records()) == 250


check_small_networks()
check_large_network()
check_every_region_using_every_site()
