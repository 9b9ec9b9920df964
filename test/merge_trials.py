"""Random networks whose records may be merged, for merging.py and comparison.py."""
import math
import random
from collections import namedtuple

from exact import distance
from policies import by_region, failover, names, own_rules, random_percentages, split
from program import run, saved_records, write_policy

rng = random.Random(1)
SITES = names("s", 100)

# A trial's policy file is written by the time that it's returned. `policies` has each region's own,
# `separate` is the records before merging, and `percent` is the value for --merge-within.
Trial = namedtuple("Trial", "policies separate percent options")


def shuffled_split(sites, step=1):
    return split(random_percentages(rng, len(sites), step), rng.sample(sites, len(sites)))


def write_network(policies, sites):
    """The rules are in another order than the regions."""
    write_policy(sites, policies, by_region(sorted(own_rules(policies))))


def small_trial():
    """The tolerance is often at or next to the distance between two of the records."""
    shapes = [[rng.sample(SITES[:5], rng.randint(1, 3)) for _ in range(rng.randint(1, 3))]
              for _ in range(rng.randint(1, 3))]
    step = rng.choice([1, 50_000, 250_000])
    policies = {f"r{n}": failover(shuffled_split(tier, step) for tier in rng.choice(shapes))
                for n in rng.sample(range(12), rng.randint(2, 12))}
    options = ("--max-weight", rng.choice(["3", "20", "1000"]))
    write_network(policies, SITES[:5])
    run(*options)
    separate = saved_records()
    edge = 10**6 * distance(rng.choice(separate), rng.choice(separate))
    millionths = rng.choice([0, 10**6, math.ceil(edge), max(math.ceil(edge) - 1, 0), 200_000])
    return Trial(policies, separate, f"{millionths // 10_000}.{millionths % 10_000:04}", options)


def large_trial():
    pools = [rng.sample(SITES, 10) for _ in range(10)]
    policies = {f"r{n}": failover(map(shuffled_split, [pools[n % 10][:8], pools[n % 10][8:]]))
                for n in range(250)}
    write_network(policies, SITES)
    run()
    return Trial(policies, saved_records(), "30.0000", ())


def run_merged(trial):
    """Returns the merged records and their report."""
    report = run("--merge-within", trial.percent, *trial.options).report
    return saved_records(), report
