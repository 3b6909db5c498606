# Reviews

## 2027-01-07, of commit 166ab55

### Bugs
Both use these limits, and are run as `fridgetime --limits limits.csv --scans scans.csv log.csv`.

    product,warm_above,never_above,frozen_at,max_warm,max_frozen,max_unmonitored,max_gap
    P,8,25,0,20m,0m,1h,30m

**1. A no-break space after the heading `probe` gives a false all-clear.** It's rare, but can come from pasting into a spreadsheet, where it can't be seen. The scans:

    time,action,product,batch,packs,from,to
    2027-01-04T08:00:00Z,receive,P,B,10,,A

The log, with U+00A0 (the bytes C2 A0) in place of `<NBSP>`:

    time,place,celsius,probe<NBSP>
    2027-01-04T08:00:00Z,A,15,top
    2027-01-04T08:01:00Z,A,4,low
    2027-01-04T08:29:00Z,A,4,low
    2027-01-04T08:30:00Z,A,15,top

- Right answer: hold 10 packs for `warm 30m` and exit with 1, or else refuse the file. A place is warm while any of its probes says so (README.md, and rule 7 in NOTES.md). The packs are held if the heading ends in a plain space, and a no-break space after a place's name is ignored.
- What it did: "nothing to hold", exit 0 and no warning. `--all` shows `warm for 2m`.

**2. A dispensing that refers back can show a temperature that its packs never met, and omit the one that they did.** The totals and the lists are right, and I only saw it overstate. The scans, and then the log:

    time,action,product,batch,packs,from,to
    2027-01-04T08:00:00Z,receive,P,B,2,,A
    2027-01-04T08:30:00Z,move,P,B,1,A,B
    2027-01-04T09:00:00Z,dispense,P,B,1,A,
    2027-01-04T09:00:00Z,dispense,P,B,1,B,

    time,place,celsius
    2027-01-04T08:00:00Z,A,9
    2027-01-04T08:30:00Z,A,9
    2027-01-04T08:45:00Z,A,9
    2027-01-04T09:00:00Z,A,24
    2027-01-04T08:30:00Z,B,4
    2027-01-04T09:00:00Z,B,4

- Right answer: the pack of scan line 5 had `30m, up to 9 °C`, since it left A before A got warmer. By rule 9, its account, with any that it refers back to, shows that reading. The report does show it if the last two scans are swapped.
- What it did: that account has only `the first 30m is as for scan line 4, above`, and line 4's has one row, `1h, up to 24 °C`. 9 °C is nowhere in the report, so a pharmacist would quote 24 °C to the maker. It happened to 154 of some 17,000 references back in random records.

### For the owner to decide
I saw each of these. They follow from the rules as written, so they aren't counted as bugs, but could hurt a user.

These give an all-clear, with exit 0:
1. **An alias has no dates.** If two totes swap loggers and the list is edited to match, their past readings swap too. Packs that were held for 2h at 15 °C were cleared, with no warning. Should an alias have a start and an end?
2. **A late log can turn a release into spare time.** Packs were released for `unmonitored 5h` while a log was missing. Once it came in, a new outage of 4h30m left them released.
3. **A release limits time, and not temperature.** Packs that were released for 2h10m at 26 °C stayed released when a second logger showed 60 °C for the same time. Without `--all`, the 60 °C isn't printed.
4. **Two probes under one label are one, unless the column is called `probe`.** Two hours at 15 °C beside a probe at 4 °C were cleared, with no warning, both from two files and from a column called `Probe ID`.
5. **A misspelled `place` in the aliases only gets the "no scans" line,** if the real place has a second logger. Two hours at 30 °C went uncounted. With one list for the whole chain, that line may be routine.
6. **A logger that dies isn't noticed while another in its place goes on,** even if its last reading was warm.
7. **Missing or misdated records look sound.** That's so for a scans file that's cut between two lines, and for old files without `--at`. With `--at`, a last move that's mistyped as next year is ignored without a word.
8. **Packs that are dispensed and received again lose their exposure.** Two spells of 50m passed a limit of 1h.

Others:

9. **Frequent small spells take a lot of memory.** With four warm readings a day in each fridge, as from defrosting, the 200-branch year took 7.5 GB to print a two-line all-clear. Without them it took 630 MB.
10. **The first line says "nothing to hold" even if packs were dispensed over a limit.** Only the table below and the exit code tell of them.
11. **Without `--at`, one log row dated 2037 holds the stock as unmonitored,** even if its temperature is blank and its place is in no scan.
12. **Relabeling a logger as a spell ends can hold good stock** (the open question in NOTES.md). A spell of 50m went over a limit of 1h.

### What else I tried, and found sound
- 4,000 random sets of records against a model of my own, with aliases, probes, tied and blank readings, overlapping logs, time zones, mixes, releases and `--at`. Counts, totals, limits and exit codes all agreed, and so did extreme readings apart from bug 2.
- Aliases that are blank, repeated, chained, their own place or a scanned place, and files with a byte-order mark, CR LF or no last line break.
- Odd temperatures, times and lengths of time.
- A log given twice, logs joined into one, the wrong kind of file, UTF-16, a folder, a link, slow pipes, the report piped back in, and a full disk.
- One portion with a million spells (1 s), and 2,000 batches that wait a year under four probes that read every minute (14 s).
