# Notes

## Open questions
- **When does the new service use its backup list?** The spec says only that it doesn't while all primary sites are healthy. We assume that it waits until every primary site is down. If it switches as soon as one is down, the outage figures are wrong and rule 4 may not hold. A plain split has an empty backup list, for example, so its region would lose its answer while its other sites were healthy.
- **How small is a small weight?** We assume at most 20, which is enough for any split in steps of 5%. `--max-weight` changes that.
- **Should weights follow the shares, or move the least traffic?** We round every share by the same scale, so equal shares get equal weights. Other weights can move less: 40/28/18/9/4/1 becomes 20/14/9/5/2/1 and moves 1.76%, where 20/14/9/4/2/1 would move 1%. With a limit of 3, 50/21/21/5/2/1 moves 29.5% where 22% is possible. Always moving the least would sometimes give equal shares different weights.
- **How short is a short list?** A site with any normal share has to keep a weight, so a list is never cut. It names each site once.
- **What does an old split do when a branch has no healthy site?** We assume that the other branches divide its traffic in proportion to their percentages, and that a branch of 0% gets nothing even then.
- **Does a region whose own choice is down fall back to the choice for all other regions?** We assume not. Only a failover falls back.

## Rules that must always hold
1. No region is ever sent to a site that its old policy couldn't reach.
2. A site with a positive normal share keeps a weight of at least one, and no weight is above the limit.
3. A standby site never receives traffic while all primary sites are healthy.
4. When one site goes down, a region that the old policy would still have answered still gets an answer, and not from that site.
5. Every region is in exactly one record, and regions share a record just when their lists are identical.
6. The comparison never hides a difference between the two models, however small.
7. A region's backup sites are just those that its old policy uses once every primary site is down, so no site that a single outage would bring into use is left out.
8. The records never replace the policy file.

## Other rules
- A region that has no answer even with every site healthy is a mistake in the policy, and nothing is written.
- Names are compared exactly, so `ams` and `AMS` differ. A name can't be empty or listed twice, or have spaces, commas, control characters or half of a character, such as a lone `\ud800`.
- An unknown key, an unlisted name, an empty list and a region that's twice in one `by_region` are refused.
- The JSON may be nested 1,000 levels deep, which is 333 splits or 499 failovers.
- If two lists of weights are equally close, the smaller weights win.
- A list is sorted by site name. Records and regions keep the order of the file's `regions`.
- The report groups regions that take the same path through the old policy, so it may show one record's regions in several groups.
- The verdict below the outage table covers every region in every single-site outage, including a region that doesn't use the lost site and whose shares differ normally. A tie goes to the first row of the table.
- Percentages are rounded to two places, but only nothing is `0%` and only everything is `100%`. What would round to those is `<0.01%` or `>99.99%`.
- `--out` can't be the policy file, and if the disk can't say whether it is, nothing is saved and the exit code is 3. The records are saved before the report is printed, and the exit code is 0 however much the models differ.
- If standard output is redirected to the file that `--out` names, that file ends up with just the records.
