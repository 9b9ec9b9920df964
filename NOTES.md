# Notes

## Open questions
None.

## Rules that must always hold
1. No region is ever sent to a site that its old policy couldn't reach.
2. A site with a positive normal share keeps a weight of at least one, and no weight is above the limit.
3. A standby site never receives traffic while all primary sites are healthy.
4. When one site goes down, a region that the old policy would still have answered still gets an answer, and not from that site.
5. Every region is in exactly one record. Regions whose own lists are identical share a record, and others only do if `--merge-within` merges their records.
6. The comparison never hides a difference between the two models, however small.
7. A region's backup sites are just those that its old policy uses once every primary site is down, so no site that a single outage would bring into use is left out.
8. The records never replace the policy file or the loads file.
9. With `--loads` and without `--allow-overload`, records are never saved if, normally or in any single outage, they put a site above both its capacity and its old load, however slightly.
10. In each situation and model, the sites' loads and the unanswered traffic add up to exactly the total traffic.
11. Loads never change a list, a weight or which regions share a record.
12. Neither of a region's saved lists is ever more than `--merge-within` away from the one that it would get without the option.
13. The report and the overload check describe the very records that are saved.
14. No option is silently ignored in favor of another.
15. The verdict never understates what moves, normally or with one site down.
16. A backup list that differs from the old policy is always shown.

## Other rules
- The new service uses a backup list only once every primary site is down.
- Weights go up to 20 unless `--max-weight` says otherwise. They follow the shares, so equal shares get equal weights, even where other weights would move less traffic. A region that's merged into another record takes that record's weights, which may not follow its own shares.
- A list is never cut, and names each site once.
- When a branch of a split has no healthy site, the other branches divide its traffic in proportion to their percentages. A branch of 0% gets nothing even then.
- Only a failover falls back. A region whose own choice is down doesn't use the choice for all other regions.
- A region that has no answer even with every site healthy is a mistake in the policy, and nothing is written.
- Names are compared exactly, so `ams` and `AMS` differ. A name can't be empty or listed twice, or have spaces, commas, control characters or half of a character, such as a lone `\ud800`.
- An unknown key, an unlisted name, an empty list and a region that's twice in one `by_region` are refused.
- The JSON may be nested 1,000 levels deep, which is 333 splits or 499 failovers.
- If two lists of weights are equally close, the smaller weights win.
- A list is sorted by site name. Records and regions keep the order of the file's `regions`.
- The report groups regions that take the same path through the old policy, so it may show one record's regions in several groups.
- The verdict below the outage table gives the most that moves for any group, normally or in any single-site outage, compared exactly. It says `with every site healthy` if more moves normally than in every row of the table. A tie goes to the first row of the table, and otherwise to the first group under `Normal conditions`. It only says that the models agree if they agree normally too.
- `Backup lists that differ` comes straight after the verdict, with the order and layout of `Normal conditions`. It has each group whose shares differ at all when its primary sites, and no others, are down, even if there's only one. It's left out if there's no such group.
- Percentages are rounded to two places, but only nothing is `0%` and only everything is `100%`. What would round to those is `<0.01%` or `>99.99%`.
- An option or a flag that's given more than once exits with 2 before any file is read, however it's spelled and even with the same value. The message has its long name. `--help` just prints the help, however often it's given.
- `--out` can't be the policy file or the loads file, and if the disk can't say whether it is, nothing is saved and the exit code is 3. The records are saved before the report is printed, and unless an overload is refused, the exit code is 0 however much the models differ.
- If standard output is redirected to the file that `--out` names, that file ends up with just the records.
- The loads file gives every region's traffic and every site's capacity exactly once, in any order, as whole numbers from 0 to 1,000,000,000,000. `900.0` and `9e2` are whole numbers, and `"900"` isn't. A message about this file begins with `--loads:` and names the entry, though it cuts a name of over 100 bytes or so short.
- Both files are read, and compared with `--out`, before either is parsed. A mistake in the policy's text is reported before one in the loads file.
- The situations are `normally`, and then each site down in the policy's order. A site's load is the exact sum over all regions of traffic times share, and it's overloaded when that's above its capacity.
- Loads are compared exactly and printed rounded up, so a row can be `worse` although its two figures look the same.
- The overloads table has a row wherever either model overloads a site, except in an outage that leaves both of its loads exactly as they are normally.
- "Most added by" is the single region whose traffic to the site grows most, and a tie goes to the first in the file's `regions`.
- If any overload is `new` or `worse`, the whole report is printed, nothing is saved and the exit code is 4, with or without `--out`. If that report can't be written, the exit code is 3 or 141 as usual. `--allow-overload` saves anyway, and needs `--loads`.
- `--merge-within` is from 0 to 100 with up to four decimal places. Like a percentage in the policy, it goes by its value, so `5.00000` and `5e0` are 5. `5%` and `5.00001` exit with 2.
- Two records can be merged if they have the same primary sites and the same backup sites, and at most that percentage moves between their primary lists, and between their backup lists. It's worked out exactly from the weights with every site healthy, so a region may be further than that from its old policy, or in an outage.
- Records whose sites differ stay apart, even at 100, since merging them would break rules 1 to 4 and 7.
- Each record in turn joins the first earlier one that it can and that wasn't itself merged away. That one keeps its place and its weights.
- With `--merge-within`, the report's `Records` section ends with the number of records before and after, even if none was merged.
