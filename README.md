# Time Out of the Fridge

`fridgetime` tells a pharmacy chain which packs of refrigerated medicine to hold for review. It joins the chain's transfer scans with its temperature logs, and follows each batch as it's split and mixed. It adds up the time that the packs spent warm, frozen or unmonitored, and lists those that are over the pharmacist's limits, with where they are and how they got that way.

## An ordinary run
A run needs three kinds of CSV file. The lines below are from the ones in example/.

**The limits** say, for each product, which temperatures are out of range and how much time is allowed. This insulin may spend two hours above 8 °C, and none above 25 °C or frozen. It may be unmonitored for an hour, which counts once its place has gone 30 minutes without a reading. The numbers are made up, and aren't advice about any medicine.

    product,warm_above,never_above,frozen_at,max_warm,max_frozen,max_unmonitored,max_gap
    Insulin,8,25,0,2h,0m,1h,30m

**The scans** say when packs were received, moved, dispensed or discarded, and where.

    time,action,product,batch,packs,from,to
    2027-01-04T08:00:00Z,receive,Insulin,N41,100,,Depot
    2027-01-04T08:30:00Z,move,Insulin,N41,30,Depot,Tote 1

**The logs** give the temperatures in those places. There can be as many files as you like.

    time,place,celsius
    2027-01-04T09:00:00Z,Tote 1,7.4
    2027-01-04T09:30:00Z,Tote 1,11.2

From the top of this project, build the program and run it on the example:

    stet release -o out/fridgetime
    cd example
    ../out/fridgetime --limits limits.csv --scans scans.csv fridges.csv totes.csv

It prints [example/report.txt](example/report.txt), which begins:

    Stock at 2027-01-04 13:00 UTC: hold 23 packs for review.
    146 packs received = 23 to hold + 122 within limits + 1 dispensed + 0 discarded

    HOLD FOR REVIEW
    Place        Product  Batch  Packs  Over the limit
    Mill Road    Vaccine  V7     9      warm 1h30m
    Quay Street  Insulin  N41    14     warm 2h30m

Each row is a *portion*, which is the packs of one batch in one place. Then come any packs that were already over a limit when they were dispensed. Last, each row has an *account*, which shows every spell and mix behind its totals.

The run exits with 0 if no packs are over a limit, and with 1, as here, if some are to be held or were dispensed over one. It exits with 2, and no report, for input that can't be read or can't be true, such as a scan of more packs than a place has. It exits with 3 if the report couldn't be written.

- `--at 2027-01-04T09:45:00Z` reports as of that time. Otherwise it's the latest time in the files.
- `--all` also shows the portions that are within their product's limits.

**In a daily run, pass the present time to `--at`,** as in `--at "$(date -u +%Y-%m-%dT%H:%M:%SZ)"`. Otherwise, if every export stops, the old files go on giving an all-clear. With it, the silence counts as unmonitored.

Before you rely on a report, read the [cautions](#cautions), and [what's proved and what's only tested](#whats-proved-and-whats-tested).

## The files in detail
Every file is UTF-8 CSV with a header. Rows and columns may be in any order, except that a batch's scans with the same time are applied in the file's order, so list those as they happened (see below). Case and spaces at either end of a heading don't matter, even no-break spaces. Other columns are ignored. Times need a zone, as in `2027-01-04T08:30:00Z` or `2027-07-04T09:30:00+01:00`, and are reported in UTC.

A file is refused if its last line doesn't end with a line break, since it may have been cut off. So is one with a line break inside any cell, even in an ignored column, since stray quotes may have swallowed rows. Windows line endings and quoted commas are fine. A file that was cut off exactly between two lines can't be told from a whole one.

### Limits
This file has a row for each product. Temperatures are in °C, and lengths of time look like `0m`, `1h30m` or `3d`. Packs are held when a total is more than its limit, unless a release has raised that.

| Column | Meaning |
|-|-|
| `product` | the name that the scans use |
| `warm_above` | a reading above this is warm |
| `never_above` | a reading above this is also *hot*, and the product's limit for hot time is `0m`. Leave it blank for no ceiling |
| `frozen_at` | a reading at or below this is frozen |
| `max_warm`, `max_frozen`, `max_unmonitored` | the total time allowed of each kind |
| `max_gap` | a place is unmonitored once its latest reading is older than this, and before its first |

### Scans
This file has the columns `time`, `action`, `product`, `batch`, `packs`, `from` and `to`. The action is `receive` (from a supplier, with `to`), `move` (with both), `dispense` or `discard` (with `from`), or [`release`](#releasing-held-packs). A place is a fridge, a tote or anywhere else that packs wait. Packs of one batch in one place count as mixed, so give a quarantine shelf its own name and its own readings.

**Spell each batch in one way,** or its packs wouldn't count as mixed. Two batches of one product are refused if their codes would match once the invisible characters U+200B to U+200D, U+2060 and U+FEFF are dropped, and then any leading zeros, as `00417` and `417` would. The refusal names the first line with the second spelling, and the line that first had the other, even if those scans are after `--at`. **This can't catch** any other difference, such as `N041` for `N41`, `O` for `0`, a spreadsheet's `4.17E+11`, a hyphen or another invisible character. Those still make two batches.

**List the scans as they happened.** A file is *newest first* if no row's time is later than the one above, and its first is later than its last. Such a file is refused at the first row that has the same batch and time as a row above it, since those two may be backwards. Without such a row, it's accepted. Scans after `--at` count for all of this. **This can't catch** tied scans that are backwards in any other file, such as one that joins several newest-first exports with the oldest on top, one that was sorted by time after it was exported, or one whose times are all the same. So reverse such an export's rows, and don't just sort them.

### Logs
Each log has the columns `time`, `place` and `celsius`. A reading that's out of range counts from the reading before it to the one after it, up to `max_gap` each way. Readings for a place that no scan names aren't used, so spell each place as the scans do, or list its label as an [alias](#using-the-loggers-own-names). The report names such places after its summary. That doesn't change the exit code, since a fridge may be idle.

**If a place has several probes, name them in a `probe` column.** Under one label, whether that's the place's name or an alias, probes are only told apart by this column, and not by the file that they're in. A label's rows with a blank probe, or from files without the column, are together one more probe, so a cold reading in one of them ends a warm spell in another. The rules for readings apply to each probe by itself, across all the files. A place is warm, hot or frozen while any of its probes says so, and unmonitored only while all of them are. Time counts once for each kind, and spells of one kind that touch or overlap are shown as one, with the most extreme reading.

A log with no `probe` column is refused if one of its headings contains "probe" in any case, as `Probe ID` does. Rename that column to `probe` if it names the probes, and otherwise to something without that word. **This can't catch** probes under a heading such as `Sensor`, `Channel` or `prboe`, probes that no column names, or a second column beside one that's called `probe`.

## Reading an account
A mix shows what the other packs had, as in `mixed with packs that had 1h20m, up to 24 °C`. That's the most extreme reading of that kind behind them, including through their own earlier mixes. A dispensing that shares its history with an earlier one refers back to it, and shows only what's new. If its packs share all that the earlier account has under that kind, that reads `the first 30m is as for scan line 4, above`. If they share less, it reads:

    the first 30m, up to 9 °C, is as for scan line 4, above, as far as its row 1

That row is the last that they share, in whole or in part. Count that account's rows under that kind from 1, leaving out its own line that refers back. The temperature, if there is one, is the most extreme in all the shared history, including its mixes and what it refers back to. **Quote that one,** since the row may show a reading from after these packs had left.

## Using the loggers' own names
If your loggers export labels that the scans don't use, list them once in a file with the columns `alias` and `place`, such as [example/aliases.csv](example/aliases.csv):

    alias,place
    MR-FRIDGE-01,Mill Road
    TL-0042,Tote 1
    TL-0057,Tote 2

Pass that file to `--aliases`. A log row whose `place` is an alias then counts as a reading for that alias's place. So in example/, this gives the same report as the ordinary run, with places spelled as the scans do:

    ../out/fridgetime --limits limits.csv --scans scans.csv --aliases aliases.csv fridges.csv totes_as_exported.csv

- Case and spaces at either end don't matter, and a header with no rows is fine.
- A place may have several aliases, and readings under its own name too. **Each label counts as a separate logger, with its own probes,** so a cold reading under one never ends a warm spell under another.
- One list can serve the whole chain. An alias that's in no log changes nothing. If an alias has readings, but its place is in no scan, the report names that place.
- Aliases are only for logs. The run exits with 2, and names the line, if an alias is also a place in any scan, even one after `--at`, or in this file's `place` column. It does the same if an alias is listed twice, or if a row's `alias` or `place` is blank.

## Releasing held packs
Once the pharmacist has passed some packs, add a scan with the action `release`. It needs two more columns, `by` and `allows`, which other actions ignore. [example/scans_with_release.csv](example/scans_with_release.csv) has this one:

    time,action,product,batch,packs,from,to,by,allows
    2027-01-04T13:00:00Z,release,Insulin,N41,14,Quay Street,,duty pharmacist,"warm 3h, unmonitored 2h"

- `from` is the place, and `to` is blank. `packs` has to be all of that batch in that place at that time.
- `by` says who decided.
- `allows` gives new limits for one or more of warm, hot, frozen and unmonitored, in any order or case. Put it in quotes if it has a comma. You can paste in a held row's "Over the limit" cell, which leaves the packs no more time of those kinds.

With that file as `--scans`, the summary has `9 to hold + 14 released + 122 within limits`, and this table follows the held and dispensed ones:

    RELEASED
    Place        Product  Batch  Packs  Time left
    Quay Street  Insulin  N41    14     warm 30m

It lists the stock that's over a limit of its product, but within all its own. Those packs don't make the exit code 1, and their accounts are only shown with `--all`. An account shows each release, as in `released up to 3h by duty pharmacist`, and the limit, as in `within the limit of 3h, raised from 2h`.

**A length limits the whole total, and isn't extra time.** It replaces any earlier limit of that kind, but never goes below the product's. Other kinds keep theirs. The packs are held whenever a total passes its limit, whether through a new spell, a log that comes in late or a release that allowed too little. A dispensing is judged by the limits that its packs had then, so a later release doesn't take it off the list.

**Limits travel with the packs,** and both parts of a split keep them. For each kind, mixed packs get the larger total and the smaller time left, and their limit is the sum of those. Say the product allows 1h, and packs with 3h are released up to 5h. If packs with 20m join them, the mix's row ends with `limit now 3h40m`. If held packs with 2h join them instead, the limit becomes 2h, and all are held.

## Cautions
- A release limits time, and not temperature, so a late log with a worse reading may hold nothing.
- A late log can turn a release's unmonitored allowance into spare time, which a later outage may then use.
- Aliases have no dates, so editing the list changes the past too.
- A dead logger isn't noticed while another in its place still reads.
- A repeated scan counts twice, and packs that are dispensed and received again lose their exposure. So move packs that may come back to a named place.
- A dispensing over a limit makes every later run exit with 1, while its scan is in the file.

## What's proved, and what's tested
In short, it's proved that no pack is lost or invented, that each portion's totals are right, and that just the packs over a limit are listed for review. Reading the files and printing the report are only tested.

The proofs start from the limits, the batches' scans and the places' readings, once those have been read. They end at the lists and counts that the report is printed from, and at the exit code. They're about runs that finish, and don't rule out a crash. Every rule here relies on the jobs under "Only tested", below.

A *stay* is a portion's time in its place. The *kinds* of exposure are warm, hot, frozen and unmonitored.

**Proved of a place's log:**
- Putting a probe's readings in order loses none and invents none.
- The spells of a stay cover exactly the time in it that was warm, hot or frozen by any probe, or unmonitored by all of them. They're in order, don't overlap, and lie within the stay.
- A place with no log is unmonitored throughout.
- Cutting a stay in two, as a scan does, leaves its totals the same.

**Proved of each scan:**
- It moves exactly its own packs, so the packs received equal those in stock, dispensed and discarded.
- No scan and no wait lowers any portion's exposure, and both parts of a split keep all of it.
- When packs are mixed, all of them get the larger total and the smaller time left of each kind.
- A release sets just the limits that it names, never below the product's. Both parts of a split keep their limits.

**Proved of the steps that build an account,** though it's only tested that each scan takes these steps:
- Mixing keeps the most extreme reading of both sides. It adds a row under each kind that either side has time of, or whose limit it lowers.
- Releasing adds a row under each kind that it names.

**Proved of the whole review,** against src/ledger.stet, which defines each place's count, exposure and limits straight from the scans and the logs:
- Every scan up to the report's time is applied, in order of time, and those with the same time keep their order.
- Once the files have been accepted, the review is refused exactly when a scan, even a later one, takes packs that aren't there, brings in too many to count, or releases other than all the packs in its place.
- Every portion that's over one of its own limits is held, and no other is. Each one that's listed as released is over a limit of its product, and none that's listed as within limits is. Each one that's listed has the right count, totals and limits.
- Every scan that dispensed packs over a limit that they had then is listed, and no other is.
- Every count and every total is the same as if the releases had never been scanned.
- Mixing never lets a pack through. If it would be held had it been kept apart, with only its own exposure and the releases that it was there for, then its portion is held.
- Adding another probe never lowers any pack's warm, hot or frozen total at a given time.
- The packs received, dispensed and discarded are those of the scans, and add up with those held, released and within limits.
- Every place that has readings but is in no scan, even a later one, is listed, and no other is.
- A run that reports exits with 0 exactly when no packs are over one of their own limits and none were dispensed over one, and otherwise with 1. A file that can't be read, or is refused, never leads to 0 or 1.

**Proved of aliases:**
- They change no scan, so they never change where packs are at a given time, or how many are there. That each place keeps its name in the report is only tested.
- In a list that's accepted, no alias is also a place in that list, or one of the places that were found in the scans. Finding those is only tested.

**Only tested:**
- Reading the files is only tested. That covers parsing, which includes `allows` and pasted cells, refusing bad headers, bad rows and damaged files, matching names, finding a batch's second spelling or a tie in a newest-first file, and giving each row to its batch, or to its place and probe. It also covers accepting a sound list of aliases, giving an alias's readings to its place, and keeping each label's probes apart.
- So is giving each kind the right one of its product's limits: `max_warm`, `max_frozen`, `max_unmonitored`, or `0m` for hot.
- So are choosing the report's time, finding each spell's extreme reading, and carrying that through the scans to the account.
- Printing the report is only tested. That includes its tables, the places that have no readings, the line about those that have no scans, and the spells, temperatures, mixes, releases and references back that are shown under each total.
- It's only tested that damaged input causes no crash.

src/model.tests runs the command on generated records, and compares its summary, tables, totals, limits, spells, mixes, releases, extreme readings, references back, refusals and exit code with a separate model, in src/model/, that follows every pack for every minute. The records have several batches, probes, aliases and logs, scans out of order and impossible scans.

To check it all, run `stet prove --thorough` and then `stet test --thorough --scripts`. A rule's tests are in the file that's named for it, such as src/probes.tests, and src/command.tests has the helpers that run the command.

## Speed
A year of records for 200 branches, with 10 million readings and 2 million scans, takes about 30 seconds and 630 MB, with or without aliases. test/year.py makes those records. With a million releases too, it takes 900 MB. With a new probe in every place each week, it takes twice as long. Fridges with thousands of spells take much more, since each portion's spells are kept and listed.
