# Reviews

## 2027-01-07, of commit 166ab55

### Bugs
Both use these limits, and are run as `fridgetime --limits limits.csv --scans scans.csv log.csv`.

    product,warm_above,never_above,frozen_at,max_warm,max_frozen,max_unmonitored,max_gap
    P,8,25,0,20m,0m,1h,30m

**1. A no-break space after the heading `probe` gives a false all-clear.** It's rare, but can come from pasting into a spreadsheet, where it can't be seen. The scans:

    time,action,product,batch,packs,from,to
    2027-01-04T08:00:00Z,receive,P,B,10,,A

The log, with U+00A0 (the bytes C2 A0) in place of `<NBSP>`:

    time,place,celsius,probe<NBSP>
    2027-01-04T08:00:00Z,A,15,top
    2027-01-04T08:01:00Z,A,4,low
    2027-01-04T08:29:00Z,A,4,low
    2027-01-04T08:30:00Z,A,15,top

- Right answer: hold 10 packs for `warm 30m` and exit with 1, or else refuse the file. A place is warm while any of its probes says so (README.md, and rule 7 in NOTES.md). The packs are held if the heading ends in a plain space, and a no-break space after a place's name is ignored.
- What it did: "nothing to hold", exit 0 and no warning. `--all` shows `warm for 2m`.

**2. A dispensing that refers back can show a temperature that its packs never met, and omit the one that they did.** The totals and the lists are right, and I only saw it overstate. The scans, and then the log:

    time,action,product,batch,packs,from,to
    2027-01-04T08:00:00Z,receive,P,B,2,,A
    2027-01-04T08:30:00Z,move,P,B,1,A,B
    2027-01-04T09:00:00Z,dispense,P,B,1,A,
    2027-01-04T09:00:00Z,dispense,P,B,1,B,

    time,place,celsius
    2027-01-04T08:00:00Z,A,9
    2027-01-04T08:30:00Z,A,9
    2027-01-04T08:45:00Z,A,9
    2027-01-04T09:00:00Z,A,24
    2027-01-04T08:30:00Z,B,4
    2027-01-04T09:00:00Z,B,4

- Right answer: the pack of scan line 5 had `30m, up to 9 °C`, since it left A before A got warmer. By rule 9, its account, with any that it refers back to, shows that reading. The report does show it if the last two scans are swapped.
- What it did: that account has only `the first 30m is as for scan line 4, above`, and line 4's has one row, `1h, up to 24 °C`. 9 °C is nowhere in the report, so a pharmacist would quote 24 °C to the maker. It happened to 154 of some 17,000 references back in random records.

### For the owner to decide
I saw each of these. They follow from the rules as written, so they aren't counted as bugs, but could hurt a user.

These give an all-clear, with exit 0:
1. **An alias has no dates.** If two totes swap loggers and the list is edited to match, their past readings swap too. Packs that were held for 2h at 15 °C were cleared, with no warning. Should an alias have a start and an end?
2. **A late log can turn a release into spare time.** Packs were released for `unmonitored 5h` while a log was missing. Once it came in, a new outage of 4h30m left them released.
3. **A release limits time, and not temperature.** Packs that were released for 2h10m at 26 °C stayed released when a second logger showed 60 °C for the same time. Without `--all`, the 60 °C isn't printed.
4. **Two probes under one label are one, unless the column is called `probe`.** Two hours at 15 °C beside a probe at 4 °C were cleared, with no warning, both from two files and from a column called `Probe ID`.
5. **A misspelled `place` in the aliases only gets the "no scans" line,** if the real place has a second logger. Two hours at 30 °C went uncounted. With one list for the whole chain, that line may be routine.
6. **A logger that dies isn't noticed while another in its place goes on,** even if its last reading was warm.
7. **Missing or misdated records look sound.** That's so for a scans file that's cut between two lines, and for old files without `--at`. With `--at`, a last move that's mistyped as next year is ignored without a word.
8. **Packs that are dispensed and received again lose their exposure.** Two spells of 50m passed a limit of 1h.

Others:

9. **Frequent small spells take a lot of memory.** With four warm readings a day in each fridge, as from defrosting, the 200-branch year took 7.5 GB to print a two-line all-clear. Without them it took 630 MB.
10. **The first line says "nothing to hold" even if packs were dispensed over a limit.** Only the table below and the exit code tell of them.
11. **Without `--at`, one log row dated 2037 holds the stock as unmonitored,** even if its temperature is blank and its place is in no scan.
12. **Relabeling a logger as a spell ends can hold good stock** (the open question in NOTES.md). A spell of 50m went over a limit of 1h.

### What else I tried, and found sound
- 4,000 random sets of records against a model of my own, with aliases, probes, tied and blank readings, overlapping logs, time zones, mixes, releases and `--at`. Counts, totals, limits and exit codes all agreed, and so did extreme readings apart from bug 2.
- Aliases that are blank, repeated, chained, their own place or a scanned place, and files with a byte-order mark, CR LF or no last line break.
- Odd temperatures, times and lengths of time.
- A log given twice, logs joined into one, the wrong kind of file, UTF-16, a folder, a link, slow pipes, the report piped back in, and a full disk.
- One portion with a million spells (1 s), and 2,000 batches that wait a year under four probes that read every minute (14 s).

## 2027-01-07, a second review, of commit 3f2322e
The code is as it was for the review above, so those findings stand. This one looked elsewhere, and its numbers go on from there.

### Bugs
Neither changes a total or lets a pack through. Both use the limits and the command above, and this log:

    time,place,celsius
    2027-01-04T08:00:00Z,A,9
    2027-01-04T08:30:00Z,A,4
    2027-01-04T08:30:00Z,B,4
    2027-01-04T08:30:00Z,T,24

**3. A dispensing that refers back can be given a mix or a release that its packs had no part in.** It's akin to bug 2, but here every spell that's shared is right. The scans:

    time,action,product,batch,packs,from,to
    2027-01-04T08:00:00Z,receive,P,B,2,,A
    2027-01-04T08:30:00Z,receive,P,B,1,,T
    2027-01-04T08:35:00Z,move,P,B,1,A,B
    2027-01-04T08:40:00Z,move,P,B,1,T,A
    2027-01-04T08:50:00Z,dispense,P,B,2,A,
    2027-01-04T08:55:00Z,dispense,P,B,1,B,

- Right answer: the pack of scan line 7 had `30m, up to 9 °C` and no mix, since it left A before the pack from T came. Had it left at 08:45, it might be the pack that met 24 °C. The report has to say how the exposure accumulated (SPEC.md), and the most extreme reading that the packs may have met (rule 9), so the two have to differ.
- What it did: **the reports for 08:35 and 08:45 are the same, byte for byte.** Line 7's account is `the first 30m is as for scan line 6, above`. Line 6's has two rows that end in `total 30m`, and the second is `mixed with packs that had 10m, up to 24 °C`. A pharmacist who includes that row overstates one case, and one who stops before it understates the other.
- Likewise, a pack that left A before a release there is referred to an account with `released up to 25m by Ana`. Of 16,234 references back in random records, 2,159 took in a mix or a release that wasn't theirs.

**4. `allows` refuses one form of length in lower case.** It's trivial, and the refusal is clear. The scans:

    time,action,product,batch,packs,from,to,by,allows
    2027-01-04T08:00:00Z,receive,P,B,2,,A,,
    2027-01-04T08:30:00Z,release,P,B,2,A,,Ana,warm pt2h

- Right answer: 2 packs released and exit 0, as for `warm PT2H`. NOTES.md says that the lengths may be in any case.
- What it did: exit 2, with `allows should be lengths for warm, hot, frozen or unmonitored`.

### For the owner to decide
I saw each of these, mostly with 1h allowed for warm and 1h for unmonitored. They follow from the rules as written.

These let packs through, with no warning:

13. **One batch that's spelled in two ways never mixes.** Packs of `00417` with 1h30m warm joined packs of `417`, as a spreadsheet would save it. Only 5 of the 9 were held, and a dispensing from among them wasn't listed. A zero-width space after the code does the same, and can't be seen. Unlike a misspelled place, this gets no line in the report.
14. **An export that has its newest scans first can clear a dispensing.** Warm packs arrived and some were dispensed in the same minute. Oldest first, that exited with 1. The same rows in reverse exited with 0.
15. **A repeated scan can make held packs vanish.** With 10 held, a discard of 5 that appears twice, as from overlapping exports, gave "nothing to hold" and exit 0.
16. **A gap between two warm readings isn't all warm.** A tote read 24 °C at each end of a 1h30m trip, with nothing between. That counted as 1h warm and 1h unmonitored, so the packs passed both limits.
17. **A release of packs that aren't held can leave no trace.** After `warm 30d, hot 30d`, the account under `--all` read only `no exposure`. Those packs then had 8h at 40 °C and were dispensed, and no line of the report told of the release or the heat.
18. **Ten hours at 0.1 °C is no exposure** with the example's `frozen_at` of 0, and neither is a stay in a warm tote whose two scans have the same time.

Others:

19. **One dispensing over a limit makes every later run exit with 1,** even three years on, for as long as its scan is in the file. Nothing marks it as dealt with, so a daily run's exit code stops telling of new holds.
20. **An account can omit the very spell that holds its packs.** Released packs with 3h were joined by held ones with 2h from a tote. The account listed the spell that had already been passed, and neither the tote nor the times of its spell were in the report.
21. **One impossible scan withholds the whole chain's report,** including the holds of other batches.
22. **An `--at` before the first scan, as from a mistyped year, exits with 0** and "nothing to hold". Only the date and `0 packs received` hint at it.
23. **Two kinds of records are slow.** With a new logger in the tote every three hours (2,912 aliases), the 200-branch year took 75 s in place of 22 s. And if a depot's log is left out while one batch goes from it to many named places, the time grows with their square: 0.7 s for 20,000 places, 32 s for 100,000 and 121 s for 200,000, against 0.8 s with the log. I doubt that a chain has so many, so I don't count that as a bug.

### What else I tried, and found sound
- 2,000 random sets of records, with times down to the microsecond on a leap day, and readings at each threshold:
  - Every account's rows added up to its totals, and each spell's times matched its length.
  - Each dispensing had the same totals and limits when it was the only one. With those that it referred back to, it lacked none of its mixes or releases.
  - Shuffling the rows, with tied scans kept in order, changed no count and no account of stock.
  - `--at` gave the same tables and accounts as removing the later scans.
  - Pasting each "Over the limit" cell into a release, 4,152 in all, left nothing to hold.
- Names in German, Greek and Persian, and with combining accents. `KADIKÖY` doesn't match `Kadıköy`, nor does a no-break space inside a name match a plain one, but the report names both places and holds the packs.
- A `max_gap` from 1ns to 290,000 years, a mix of two releases of 30,000 years, and an `--at` that's blank, has no time or is in the year 9999. None crashed.
- 73,000 log files in one run (0.4 s), a file name that isn't UTF-8, a repeated option, and a closed standard output (exit 3).
- The 200-branch year with `--all` (29 s), and with every branch's log left out (11 s, 1.7 GB of memory and a report of 1 GB).
