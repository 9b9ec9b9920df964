"""Short ways to write policies, for the scripts beside this file."""
import json


def names(prefix, count):
    return [f"{prefix}{n}" for n in range(count)]


def failover(policies):
    return {"failover": list(policies)}


def split(percentages, policies):
    return {"split": [{"percent": percent, "to": policy}
                      for percent, policy in zip(percentages, policies)]}


def even_split(policies):
    return split([100 / len(policies)] * len(policies), policies)


def rising_split(policies):
    """Divides the traffic among 100 policies in the ratio 101 : 103 : 105 and so on."""
    return split([(505 + 10 * n) / 1000 for n in range(100)], policies)


def random_percentages(rng, count, step=1):
    """They add up to 100, and each is a positive multiple of `step` millionths."""
    cuts = [0] + sorted(rng.sample(range(step, 10**6, step), count - 1)) + [10**6]
    return [(high - low) / 10_000 for low, high in zip(cuts, cuts[1:])]


def random_split(rng, policies, step=1):
    return split(random_percentages(rng, len(policies), step), policies)


def by_region(rules, otherwise=None):
    """Each rule is a list of regions and their policy."""
    choice = {"by_region": [{"regions": regions, "to": policy} for regions, policy in rules]}
    return choice | {"otherwise": otherwise} if otherwise else choice


def own_rules(policies):
    """Gives each region in the dictionary a rule of its own, so it's a group of its own."""
    return [([region], policy) for region, policy in policies.items()]


def shared_rules(policies):
    """Gives one rule to all of the regions in the dictionary whose policies are equal."""
    rules = {}
    for region, policy in policies.items():
        rules.setdefault(json.dumps(policy), ([], policy))[0].append(region)
    return list(rules.values())
