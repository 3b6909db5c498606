# Notes

## Rules that must always hold
1. No pack is lost or invented. Every pack received is in exactly one place, or was dispensed or discarded.
2. Going back into a cold fridge never takes any exposure away.
3. Once packs of one batch share a place, any pack taken from there carries the worst of their histories.
4. Packs are charged for all the warm, frozen and unmonitored time of the places that they were in, while they were there, and for no other. A missing log never counts as cold.
5. Every portion that's over one of its own limits is listed for review, and no other is. Those are its product's limits, unless a release has raised them.
6. A record that can't be read, or can't be true, stops the run. It's never skipped to give an all-clear.
7. Adding another probe's readings never lowers any pack's warm, hot or frozen time.
8. A reading for a place that no scan names is never dropped without the report naming that place.
9. An account, with any that it refers back to, shows the most extreme reading of each kind that any of its packs may have met. A dispensing's account, with just the part that it refers back to, shows the same extreme readings, mixes and releases as if it were the only one listed.
10. A release never lowers any total, or changes any count of packs.
11. A release covers only the packs that were there, for the time that it allows. Mixing never lets through packs that would be held had they been kept apart.
12. An alias never changes where any packs are, or how many are there.

## Other rules that a user would notice
### Exposure
- Packs arrive from the supplier with no exposure.
- A place passes on no history, and no raised limit, once it's empty of that batch.
- Mixed packs may be held for two reasons that no single pack had together, since each kind's total is taken by itself.
- Unmonitored time doesn't use up the warm allowance. To assume the worst, make the two limits add up to the maker's allowance.
- A temperature between `frozen_at` and `warm_above` is no exposure. To count chilling below 2 °C, raise `frozen_at`.
- If a probe has several readings at one time, both the warmest and the coldest count.
- The time just before a warm or frozen reading that ends a long gap counts as unmonitored too.
- If a logger is relabeled during a spell, that spell may count for up to `max_gap` longer, since two labels are two loggers even with the same `probe`.
- Packs that aren't held can be released too. They count as within limits until a total passes the product's limit.
- With `--at`, later scans change no count, total or limit, but an impossible one stops the run, since it may point to an earlier move that nobody scanned. Each probe's first later reading still counts back if it's out of range.

### The report
- Discarded packs aren't listed, whatever their exposure.
- After a mix, an account shows the spells of the packs that had the larger total, or of those that were there first if the totals were equal. The mix isn't shown under a kind that neither side had any time of, unless it lowered that kind's limit.
- Only a dispensing refers back, and it does so for a release as for a spell or a mix. It names the account that printed the last row that it shares, even if a later one has just the same history as its own. If all that it shares came before any spell, that reads `the first 0m is as for scan line 4, above, as far as its row 1`.
- The report names the places that have no readings at all, and then those that have a temperature but are in no scan, whatever `--at` says. Those are in the order that they first appear in the logs, as first spelled, even if that row's temperature is blank. One that first appears under an alias is spelled as in the `place` on that alias's row.

### Reading the files
- Names of places, probes, products and batches are compared without regard to case or to spaces at either end. That's still so once a batch code's invisible characters and leading zeros are dropped, so `00 417` is a second spelling of `417`, and `000` of `0`.
- The same batch code under two products is two batches.
- The lengths in `allows` may be in any case, as in `WARM 2H`, except that one such as `PT2H` needs its capitals. A comma with nothing after it is refused.
- A blank temperature is a missed reading, and leaves a gap. One below absolute zero, such as a logger's -999, is refused.
- A header that has a needed column, or `probe`, twice is refused. `by` and `allows` are only needed by a release, so a header that lacks one, or has it twice, is refused at the first release's line.
- A lone CR inside a cell counts as a line break.
- A scans file with no scans is refused, as is a scan of a product that has no limits.
- An alias that's also in the `place` column is refused at the alias's own line, even if that's the same row.
- If a file has several faults, a last line with no line break is reported before any row. In the scans, a bad row or a batch's second spelling comes next, wherever it is, then a tie in a newest-first file, and an impossible scan last. In the aliases, one that's also in the `place` column comes last.
