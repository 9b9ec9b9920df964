#!/usr/bin/env python3
"""Checks the built program's comparison of the two models against exact fractions: what moves
normally and in each outage, the verdict with its ties, and the backup lists that differ. It uses
merged records, since those often differ from the old policy."""
import re
import sys

sys.dont_write_bytecode = True
from exact import moved, new_shares, old_shares, percent_text, sites_of
from merge_trials import SITES, large_trial, run_merged, small_trial

BACKUP_TITLE = ".\n\nBackup lists that differ (with every primary site down, old -> new)\n"


def check_moves(report, records, policies):
    """Each region has a rule of its own, so it's a group of its own."""
    normal, outages, backups = [], [], []
    for record in records:
        for region in record["regions"]:
            def moves(down):
                return percent_text(moved(old_shares(policies[region], down), new_shares(record, down)))
            normal.append((region, moves([])))
            outages += [(it["site"], region, moves([it["site"]])) for it in record["primary"]]
            if (figure := moves(sites_of(record)[0])) != "0%":
                backups.append((region, figure))
    for section, expected in zip(report.partition(BACKUP_TITLE)[::2], (normal, backups)):
        assert re.findall(r"^  (r\d+): (\S+) moves", section, re.MULTILINE) == expected
    assert (BACKUP_TITLE in report) == bool(backups)
    assert sorted(re.findall(r"^  (s\d+) +(r\d+) +(\S+%)", report, re.MULTILINE)) == sorted(outages)


def check_verdict(report, records, policies):
    """`max` keeps the first of a tie, so the table's rows are listed before normal conditions."""
    groups = [(region, record) for record in records for region in record["regions"]]
    rows = [(region, record, [site]) for site in SITES for region, record in groups
            if site in sites_of(record)[0]]
    most, region, down = max(
        ((moved(old_shares(policies[region], down), new_shares(record, down)), region, down)
         for region, record, down in rows + [(*group, []) for group in groups]),
        key=lambda candidate: candidate[0])
    when = f"{down[0]} down" if down else "every site healthy"
    verdict = (f"At worst, {percent_text(most)} moves, for {region} with {when}." if most
               else "The models agree in every outage listed.")
    assert f"  {verdict}\n" in report, (verdict, report)


def check(trial):
    records, report = run_merged(trial)
    check_moves(report, records, trial.policies)
    check_verdict(report, records, trial.policies)


for _ in range(300):
    check(small_trial())
check(large_trial())
