# Notes

## Open questions
None.

## Rules that must always hold
1. No region is ever sent to a site that its old policy couldn't reach.
2. A site with a positive normal share keeps a weight of at least one, and no weight is above the limit.
3. A standby site never receives traffic while all primary sites are healthy.
4. A region's backup sites are just those that its old policy uses once every primary site is down. So when one site goes down, each site that the old policy would then use is in one of the lists, and a region that it would still answer still gets an answer, and not from the lost site.
5. Every region is in exactly one record. Regions whose own lists are identical share a record, and others only do if `--merge-within` merges their records. Loads never change a list, a weight or which regions share a record.
6. Neither of a region's saved lists is ever more than `--merge-within` away from the one that it would get without the option.
7. The comparison never hides a difference between the two models, however small. Its verdict never understates what moves, normally or with one site down, and a backup list that differs from the old policy is always shown.
8. The report and the overload check describe the very records that are saved.
9. With `--loads` and without `--allow-overload`, records are never saved if, normally or in any single outage, they put a site above both its capacity and its old load, however slightly.
10. In each situation and model, the sites' loads and the unanswered traffic add up to exactly the total traffic.
11. The records never replace the policy file or the loads file.
12. No option is silently ignored in favor of another.

## Other rules
### The input files
- A branch of 0% gets nothing, even if no other branch has a healthy site.
- Only a failover falls back. A region whose own rule in a `by_region` is down doesn't use `otherwise`.
- A region that has no answer even with every site healthy is a mistake in the policy, and nothing is written.
- Names are compared exactly, so `ams` and `AMS` differ. A name can't be empty or listed twice, or have spaces, commas, control characters or half of a character, such as a lone `\ud800`.
- An unknown key, an unlisted name, an empty list and a region that's twice in one `by_region` are refused.
- The policy's JSON may be nested 1,000 levels deep, which is 333 splits or 499 failovers.
- The entries of the loads file may be in any order. `900.0` and `9e2` are whole numbers, and `"900"` isn't. A message about this file begins with `--loads:` and names the entry, though it cuts a name of over 100 bytes or so short.
- Both files are read, and compared with `--out`, before either is parsed. A mistake in the policy's text is reported before one in the loads file.

### The records
- Unless a record is merged, equal shares get equal weights, even where other weights would move less traffic. If two lists of weights are equally close, the smaller weights win.
- A list is never cut, and is sorted by site name. Records and regions keep the order of the file's `regions`.
- A record that was merged away can't be joined. The one that's kept keeps its place.

### The report
- With `--merge-within`, the `Records` section ends with the number of records before and after, even if none was merged.
- The situations are `normally`, and then each site down in the policy's order.
- The verdict compares what moves exactly. It says `with every site healthy` if more moves normally than in every row of the table. A tie goes to the first row of the table, and otherwise to the first group under `Normal conditions`.
- `Backup lists that differ` has the order and layout of `Normal conditions`, and covers a group even if it has only one primary site.
- Percentages are rounded to two places, but only nothing is `0%` and only everything is `100%`. What would round to those is `<0.01%` or `>99.99%`.
- `Site loads` has each model's own peak, and names the first situation that gives the new one. `Traffic with no answer in either model` is left out if there's none.
- `Overloads` has a row wherever either model overloads a site, except in an outage that leaves both of its loads exactly as they are normally.
- "Most added by" is the single region whose traffic to the site grows most. A tie goes to the first in the file's `regions`.

### The command line
- An option or a flag other than `--help` that's given more than once is refused before any file is read, however it's spelled and even with the same value. The message has its long name.
- `--allow-overload` needs `--loads`, and doesn't change the report.
- Like a percentage in the policy, `--merge-within` goes by its value, so `5.00000` and `5e0` are 5. `5%` and `5.00001` exit with 2.
- If the disk can't say whether `--out` is one of the input files, nothing is saved and the exit code is 3.
- The records are saved before the report is printed. If standard output is redirected to the file that `--out` names, that file ends up with just the records.
- A report that can't be written gives the exit code 3 or 141, even if the records add an overload.
