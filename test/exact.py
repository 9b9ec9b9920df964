"""The two models in exact fractions, for the scripts beside this file."""
import math
from fractions import Fraction

LISTS = ("primary", "backup")


def normalized(amounts):
    total = sum(amounts.values())
    return {site: Fraction(amount) / total for site, amount in amounts.items()}


def old_shares(policy, down):
    if isinstance(policy, str):
        return {} if policy in down else {policy: 1}
    if "failover" in policy:
        return next(filter(None, (old_shares(it, down) for it in policy["failover"])), {})
    amounts = {}
    for branch in policy["split"]:
        percent = Fraction(str(branch["percent"]))
        for site, share in old_shares(branch["to"], down).items():
            amounts[site] = amounts.get(site, 0) + percent * share
    return normalized(amounts)


def new_shares(record, down):
    def healthy(entries):
        return {it["site"]: it["weight"] for it in entries if it["site"] not in down}
    return normalized(healthy(record["primary"]) or healthy(record["backup"]))


def moved(old, new):
    if not old and not new:
        return 0
    return 1 - sum(min(share, new.get(site, 0)) for site, share in old.items())


def distance(a, b):
    """The most that moves in either list of two records."""
    def shares(entries):
        return normalized({it["site"]: it["weight"] for it in entries})
    return max(moved(shares(a[name]), shares(b[name])) for name in LISTS)


def sites_of(record):
    return [{it["site"] for it in record[name]} for name in LISTS]


def percent_text(portion):
    if portion in (0, 1):
        return f"{100 * portion}%"
    hundredths = math.floor(portion * 10_000 + Fraction(1, 2))
    usual = f"{hundredths // 100}.{hundredths % 100:02}%"
    return {0: "<0.01%", 10_000: ">99.99%"}.get(hundredths, usual)
