# Time Out of the Fridge

`fridgetime` joins a pharmacy chain's transfer scans with its temperature logs. It follows each batch as it's split and mixed, adds up the time that each portion spent warm, frozen or unmonitored, and lists the packs that are over the pharmacist's limits: where they are, and how they got that way.

Build it with `stet release -o out/fridgetime`, and try it on the example:

    cd example
    ../out/fridgetime --limits limits.csv --scans scans.csv fridges.csv totes.csv

It prints [example/report.txt](example/report.txt), which begins:

    Stock at 2027-01-04 13:00 UTC: hold 23 packs for review.
    146 packs received = 23 to hold + 122 within limits + 1 dispensed + 0 discarded

    HOLD FOR REVIEW
    Place        Product  Batch  Packs  Over the limit
    Mill Road    Vaccine  V7     9      warm 1h30m
    Quay Street  Insulin  N41    14     warm 2h30m

Then come any packs that were already over a limit when they were dispensed, and every spell and mix behind each total. A mix shows what the other packs had, as in `mixed with packs that had 1h20m, up to 24 °C`. That's the most extreme reading of that kind behind them, including through their own earlier mixes. A dispensing that shares its history with an earlier one refers back to it, and shows only what's new.

- `--at 2027-01-04T09:45:00Z` reports as of that time. Otherwise it's the latest time in the files.
- `--all` also shows the portions that are within their limits.

**In a daily run, pass the present time to `--at`,** as in `--at "$(date -u +%Y-%m-%dT%H:%M:%SZ)"`. Otherwise, if every export stops, the old files go on giving an all-clear. With it, the silence counts as unmonitored.

It exits with 0 if no packs are over a limit, and 1 if some are to be held or were dispensed over one. It exits with 2, and no report, for input that can't be read or can't be true, such as a scan of more packs than a place has. 3 means that the report couldn't be written.

## The files
All are UTF-8 CSV with a header. Rows and columns may be in any order, except that a batch's scans with the same time are applied in the file's order, so list those as they happened. Other columns are ignored. Times need a zone, as in `2027-01-04T08:30:00Z` or `2027-07-04T09:30:00+01:00`, and are reported in UTC.

A file is refused if its last line doesn't end with a line break, since it may have been cut off. So is one with a line break inside any cell, even in an ignored column, since stray quotes may have swallowed rows. Windows line endings and quoted commas are fine. A file that was cut off exactly between two lines can't be told from a whole one.

**Limits** has a row for each product. Temperatures are in °C, and lengths of time look like `0m`, `1h30m` or `3d`. Packs are held when a total is more than its limit. The example's numbers are made up, and aren't advice about any medicine.

| Column | Meaning |
|-|-|
| `product` | the name that the scans use |
| `warm_above` | a reading above this is warm |
| `never_above` | a reading above this is also *hot*, and any hot time holds the packs. Leave it blank for no ceiling |
| `frozen_at` | a reading at or below this is frozen |
| `max_warm`, `max_frozen`, `max_unmonitored` | the total time allowed of each kind |
| `max_gap` | a place is unmonitored once its latest reading is older than this, and before its first |

**Scans** has the columns `time`, `action`, `product`, `batch`, `packs`, `from` and `to`. The action is `receive` (from a supplier, with `to`), `move` (with both), `dispense` or `discard` (with `from`). A place is a fridge, a tote or anywhere else that packs wait. Packs of one batch in one place count as mixed, so give a quarantine shelf its own name and its own readings.

**Logs,** as many files as you like, have the columns `time`, `place` and `celsius`. A reading that's out of range counts from the reading before it to the one after it, up to `max_gap` each way. Readings for a place that no scan names aren't used, so spell each place as the scans do. The report names such places after its summary. That doesn't change the exit code, since a fridge may be idle.

**If a place has several probes, name them in a `probe` column.** Probes are only told apart by this column, and not by the file that they're in. A place's rows with a blank probe, or from files without the column, are together one more probe, so a cold reading in one of them ends a warm spell in another. The rules for readings apply to each probe by itself, across all the files. A place is warm, hot or frozen while any of its probes says so, and unmonitored only while all of them are. Time counts once for each kind, and spells of one kind that touch or overlap are shown as one, with the most extreme reading.

## What's proved, and what's tested
The proofs start from the limits, the batches' scans and the places' readings, once those have been read. They end at the lists and counts that the report is printed from, and at the exit code. They're about runs that finish, and don't rule out a crash.

**Proved of a place's log:**
- Putting a probe's readings in order loses none and invents none.
- The spells of a stay cover exactly the time in it that was warm, hot or frozen by any probe, or unmonitored by all of them. They're in order, don't overlap, and lie within the stay.
- A place with no log is unmonitored throughout.
- Cutting a stay in two, as a scan does, leaves its totals the same.

**Proved of each scan:**
- It moves exactly its own packs, so the packs received equal those in stock, dispensed and discarded.
- No scan and no wait lowers any portion's exposure, and both parts of a split keep all of it.
- When packs are mixed, all of them get the larger total of each kind, and the mix is recorded for each kind that they have.
- The spells and mixes that a history keeps still hold the most extreme reading of both sides of a mix. Finding each spell's extreme reading, and carrying it from the log to the printed account, is only tested.

**Proved of the whole review,** against src/ledger.stet, which defines each place's count and exposure straight from the scans and the logs:
- Every scan up to the report's time is applied, in order of time, and those with the same time keep their order.
- The review is refused exactly when a scan, even a later one, takes packs that aren't there or brings in too many to count.
- Every portion that's over a limit is held, and no other is. Each one that's listed has the right count and totals.
- Every scan that dispensed packs over a limit is listed, and no other is.
- Adding another probe never lowers any pack's warm, hot or frozen total at a given time.
- The packs received, dispensed and discarded are those of the scans, and add up with those held and within limits.
- Every place that has readings but is in no scan, even a later one, is listed, and no other is.
- A run that reports exits with 0 exactly when no packs are over a limit and none were dispensed over one, and otherwise with 1. A file that can't be read, or is refused, never leads to 0 or 1.

**Only tested:**
- Reading the files: parsing, refusing bad rows and damaged files, matching names, and giving each row to its batch, or to its place and probe.
- Choosing the report's time.
- Printing the report. That includes its tables, the places that have no readings, the line about those that have no scans, and the spells, temperatures, mixes and references back that are shown under each total.
- That damaged input causes no crash.

src/model.tests runs the command on generated records, and compares its summary, tables, totals, spells, mixes, extreme readings, refusals and exit code with a separate model that follows every pack for every minute. The records have several batches, probes and logs, scans out of order and impossible scans.

A year of records for 200 branches, with 10 million readings and 2 million scans, takes about 30 seconds and 600 MB. test/year.py makes those records. With a new probe in every place each week, it takes twice as long. Fridges with thousands of spells take much more, since each portion's spells are kept and listed.
