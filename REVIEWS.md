# Reviews

## 2027-01-08, at 353dbe0
I found no wrong answer, lost data or panic, and one bug in time and memory.

### What I tried
- 6,000 random nested policies with odd names, ties, 0% branches, loads at the edge of capacity and tolerances from 0 to 100, against a separate model in exact fractions. The saved records, each outage's shares, the verdict's figure, the sections on loads and the exit code all agreed.
- The edges of each option and of the numbers in both files, repeated keys, nulls, bad UTF-8, a file cut short, the deepest nesting, and the records fed back in as a policy.
- `--out` as the policy or the loads, and as a symbolic link, a hard link, a folder, a device or standard output. Inputs from pipes, a full or closed standard output, and a save that's cut off.
- Nine shapes of policy for 250 regions over 100 sites, and networks of up to 40,000 regions or 4,000 sites.

### Bug: a failover with a `by_region` for each region takes minutes and gigabytes
**Input.** Each region has its own entry in one failover, and a last site catches the rest. The file is 2.6 MB, and no option is needed.

    python3 -c 'import json; R = [f"r{i}" for i in range(40000)]
    own = [{"by_region": [{"regions": [r], "to": ["ams", "fra"][i % 2]}]} for i, r in enumerate(R)]
    print(json.dumps({"sites": ["ams", "fra", "lon"], "regions": R, "policy": {"failover": own + ["lon"]}}))' > policy.json
    tmp/main policy.json > report.txt

**The right answer** is two records in a few seconds. README.md says that 40,000 regions take a few seconds, and that time grows in proportion to the regions. With the same rules in a single `by_region`, they take 0.3 s and 77 MB.

**What it did.** It took 149 s and 6.1 GB. Both grow with the square of the regions, so a few hundred aren't affected. At 5,000 I checked that the two ways of writing the policy give the same report.

| Regions | Seconds | Memory |
|-|-|-|
| 5,000 | 1.8 | 0.1 GB |
| 10,000 | 8.9 | 0.4 GB |
| 20,000 | 35 | 1.6 GB |
| 40,000 | 149 | 6.1 GB |

### Known gaps, for the owner to decide
README.md or NOTES.md allows each of these, but each could hurt. All of the examples exit with 0.
1. **A backup list may never be compared or checked for overload.** With two or more primary sites, no single outage brings it into use. Take a failover from a 50/50 split to a split of c at 99.9% and d at 0.1%, with traffic of 1,000 and a capacity of 5 for d. The backup is `c=20 d=1`, so losing both primary sites would put 48 on d and not 1. The report says that the models agree and that no overload is added. Should it also try the outage of all of a region's primary sites?
2. **`--merge-within` doesn't limit what moves in an outage.** With `--max-weight 100 --merge-within 8`, 90/1/9 joins 90/9/1. With the first site down, 80% of that region's traffic then moves, where none would without the option. The report shows it. Should outages count too?
3. **Without `--loads`, no difference is large enough to stop a save.** One site at 98% and twenty at 0.1% become 50% and 2.5% each. A 50/50 split of the failovers a-then-c and b-then-d sends everything to b when a is down, and nothing to c. The report shows both, but a script sees only the exit code. Should there be a limit on what moves?
4. **Records whose sites differ never merge,** even at 100, though the ticket only asks that they be close. That's the open question in NOTES.md.
5. **The weights aren't always the closest.** 88/7/4/1 becomes 18, 1, 1, 1, which moves 4.52%, where 20, 1, 1, 1 would move 3.70%. That was the worst of 400 random splits among four sites.
6. **Some slow cases that README.md warns of are slower than its figures suggest.**
   - 40,000 regions with their own percentages for the same five sites take 10 s with `--max-weight 100`, and 177 s if `--merge-within 0` is added.
   - 250 regions, each with 99 nested splits over 100 sites, take 39 s, or 83 s with loads. The other eight shapes took at most 6 s, or 13 s with loads.

## 2027-01-08, second review, at 17cce10
The code is as it was for the review above, so its bug and its gaps stand. I looked elsewhere, and found no wrong answer, lost data or panic, and one more bug in time.

### What I tried
- About 2,900 random policies against a separate model in exact fractions, for the printed text: `--details`, "largest changes", the group and site that the verdict names, and the standbys left out. A hundred of them had 20 to 160 nested splits with extreme percentages, to strain the unproved greatest common divisor. All agreed.
- 6,000 damaged copies of the example policy and loads. None caused a panic, and none that was refused changed the saved file.
- 400 runs sent a kill signal at random times, 40 runs saving to one file at once, and the policy replaced during a run. The saved file was always whole.
- `--out` as a dangling or looping link, a private file, a stream appended to a log, and other spellings of the policy's path. Repeated and mistyped options, a byte-order mark, UTF-16, and wide or invisible characters in names.
- Large networks with loads or a high `--max-weight`, a failover of 2,000 sites, and 400,000 regions.

### Bug: many regions that share one policy take minutes
**Input.** 40,000 regions all use one split over 100 sites. The file is 0.4 MB.

    python3 -c 'import json; S = [f"s{i}" for i in range(100)]
    split = [{"percent": (505 + 10 * i) / 1000, "to": s} for i, s in enumerate(S)]
    print(json.dumps({"sites": S, "regions": [f"r{i}" for i in range(40000)], "policy": {"split": split}}))' > policy.json
    tmp/main policy.json --max-weight 255 > report.txt

**The right answer** is one record in about a second. The regions are one group, with no `by_region` to tell them apart. One region gets the same weights in 0.01 s, and 40,000 that all go to one site take under 0.1 s.

**What it did.** It gave the right record after 112 s. It takes 45 s with `--max-weight 100`, and 10 s by default. 250 regions take under a second, so only large networks are affected.

README.md does say that time grows with the regions. But it also says that the deepest policy, of 333 nested splits, takes "about 5 seconds for each group of regions". With no options, one group took 4 s with one region in it, and 127 s with 10,000.

### More gaps, for the owner to decide
1. **A second `--loads` silently replaces the first.** Take a split of 99% to the failover nyc-then-iad and 1% to sea, where sea's capacity is 200 and the others' are ample. With traffic of 2,200 in peak.json, `--loads peak.json` exits with 4. With traffic of 100 in night.json, `--loads peak.json --loads night.json` says that no overload is added, saves and exits with 0. Nothing says that peak.json wasn't read. It isn't protected from `--out` either, which overwrote the first of two loads files. Should a repeated option be refused?
2. **The verdict can say that the models agree when they differ normally.** README.md names this gap. A split of 99.9/0.1 with `--max-weight 1` becomes 50/50, and the report's last line is "The models agree in every outage listed." That's true, and the section on normal conditions shows that 49.90% moves, but someone who reads only the end would miss it. Should the verdict cover normal conditions too?
3. **A name may have invisible characters.** `a` and `a\u200b` are accepted as two sites that look alike in the report, as are the two ways of writing `é`. A name of just `\u200b` is printed as nothing. A name pasted with such a character throughout the policy would reach the records unnoticed. Should they be refused?
