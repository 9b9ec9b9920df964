"""The two models in exact fractions, for the scripts beside this file."""
from fractions import Fraction


def normalized(amounts):
    total = sum(amounts.values())
    return {site: Fraction(amount) / total for site, amount in amounts.items()}


def old_shares(policy, down):
    if isinstance(policy, str):
        return {} if policy in down else {policy: 1}
    if "failover" in policy:
        return next(filter(None, (old_shares(it, down) for it in policy["failover"])), {})
    amounts = {}
    for branch in policy["split"]:
        percent = Fraction(str(branch["percent"]))
        for site, share in old_shares(branch["to"], down).items():
            amounts[site] = amounts.get(site, 0) + percent * share
    return normalized(amounts)


def new_shares(record, down):
    def healthy(entries):
        return {it["site"]: it["weight"] for it in entries if it["site"] not in down}
    return normalized(healthy(record["primary"]) or healthy(record["backup"]))
