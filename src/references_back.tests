// Tests how a dispensing's account refers back to an earlier one.
import server/scenarios { CommandResult, run_command, write_file }
import ./command { example, log_file, run_on, steady, with_example }
import ./helpers { releases_header, scans_header }

test "a dispensing refers back for what an earlier one told, and shows only what's new"
    with scenarios {
  with_example(() => {
    write_file(
      "scans.csv",
      scans_header + """
        2027-01-04T09:00:00Z,receive,Vaccine,V7,1,,Tote 1
        2027-01-04T10:15:00Z,receive,Vaccine,V7,1,,Tote 1
        2027-01-04T10:15:00Z,dispense,Vaccine,V7,1,Tote 1,
        2027-01-04T10:15:00Z,receive,Vaccine,V7,1,,Tote 1
        2027-01-04T10:30:00Z,dispense,Vaccine,V7,2,Tote 1,

        """,
    )

    expect run_command(example).stdout.cut_text("BUILT UP\n\n").1 == """
      1 pack of Vaccine, batch V7, dispensed at 2027-01-04 10:15 (scan line 4) from Tote 1
        warm for 1h15m, OVER the limit of 1h
          2027-01-04 09:00 to 2027-01-04 10:15  Tote 1  1h15m, up to 14.5 °C          total 1h15m
          2027-01-04 10:15                      Tote 1  mixed with packs that had 0m  total 1h15m

      2 packs of Vaccine, batch V7, dispensed at 2027-01-04 10:30 (scan line 6) from Tote 1
        warm for 1h30m, OVER the limit of 1h
          the first 1h15m is as for scan line 4, above
          2027-01-04 10:15                      Tote 1  mixed with packs that had 0m  total 1h15m
          2027-01-04 10:15 to 2027-01-04 10:30  Tote 1  15m, up to 14.5 °C            total 1h30m

      """
  })
}

test "a dispensing that shares part of a spell refers back with its own temperature"
    with scenarios {
  scans = scans_header + """
    2027-01-04T08:00:00Z,receive,Insulin,N41,2,,Depot
    2027-01-04T08:30:00Z,move,Insulin,N41,1,Depot,Quay
    2027-01-04T09:00:00Z,dispense,Insulin,N41,1,Depot,
    2027-01-04T09:00:00Z,dispense,Insulin,N41,1,Quay,

    """
  log = """
    time,place,celsius
    2027-01-04T08:00:00Z,Depot,9
    2027-01-04T08:30:00Z,Depot,9
    2027-01-04T08:45:00Z,Depot,9
    2027-01-04T09:00:00Z,Depot,24
    2027-01-04T08:30:00Z,Quay,4
    2027-01-04T09:00:00Z,Quay,4

    """

  expect run_on(scans, [log], max_warm: "20m") == CommandResult {
    exit_code: 1,
    stdout: """
      Stock at 2027-01-04 09:00 UTC: nothing to hold.
      2 packs received = 0 to hold + 0 within limits + 2 dispensed + 0 discarded

      DISPENSED WHILE OVER A LIMIT
      Time              Scan line  Place  Product  Batch  Packs  Over the limit
      2027-01-04 09:00  4          Depot  Insulin  N41    1      warm 1h
      2027-01-04 09:00  5          Quay   Insulin  N41    1      warm 30m

      HOW THE EXPOSURE BUILT UP

      1 pack of Insulin, batch N41, dispensed at 2027-01-04 09:00 (scan line 4) from Depot
        warm for 1h, OVER the limit of 20m
          2027-01-04 08:00 to 2027-01-04 09:00  Depot  1h, up to 24 °C  total 1h

      1 pack of Insulin, batch N41, dispensed at 2027-01-04 09:00 (scan line 5) from Quay
        warm for 30m, OVER the limit of 20m
          the first 30m, up to 9 °C, is as for scan line 4, above, as far as its row 1

      """,
  }
}

test "a dispensing refers back for a mix only if its packs were in it" with scenarios {
  scans = scans_header + """
    2027-01-04T08:00:00Z,receive,Insulin,N41,3,,Depot
    2027-01-04T08:30:00Z,receive,Insulin,N41,1,,Tote
    2027-01-04T08:35:00Z,move,Insulin,N41,1,Depot,Quay
    2027-01-04T08:40:00Z,move,Insulin,N41,1,Tote,Depot
    2027-01-04T08:50:00Z,dispense,Insulin,N41,2,Depot,
    2027-01-04T08:55:00Z,dispense,Insulin,N41,1,Quay,
    2027-01-04T08:55:00Z,dispense,Insulin,N41,1,Depot,

    """
  log = """
    time,place,celsius
    2027-01-04T08:00:00Z,Depot,9
    2027-01-04T08:30:00Z,Depot,4
    2027-01-04T08:30:00Z,Quay,4
    2027-01-04T08:30:00Z,Tote,24

    """

  expect run_on(scans, [log], max_warm: "20m") == CommandResult {
    exit_code: 1,
    stdout: """
      Stock at 2027-01-04 08:55 UTC: nothing to hold.
      4 packs received = 0 to hold + 0 within limits + 4 dispensed + 0 discarded

      DISPENSED WHILE OVER A LIMIT
      Time              Scan line  Place  Product  Batch  Packs  Over the limit
      2027-01-04 08:50  6          Depot  Insulin  N41    2      warm 30m
      2027-01-04 08:55  7          Quay   Insulin  N41    1      warm 30m
      2027-01-04 08:55  8          Depot  Insulin  N41    1      warm 30m

      HOW THE EXPOSURE BUILT UP

      2 packs of Insulin, batch N41, dispensed at 2027-01-04 08:50 (scan line 6) from Depot
        warm for 30m, OVER the limit of 20m
          2027-01-04 08:00 to 2027-01-04 08:30  Depot  30m, up to 9 °C                             total 30m
          2027-01-04 08:40                      Depot  mixed with packs that had 10m, up to 24 °C  total 30m

      1 pack of Insulin, batch N41, dispensed at 2027-01-04 08:55 (scan line 7) from Quay
        warm for 30m, OVER the limit of 20m
          the first 30m, up to 9 °C, is as for scan line 6, above, as far as its row 1

      1 pack of Insulin, batch N41, dispensed at 2027-01-04 08:55 (scan line 8) from Depot
        warm for 30m, OVER the limit of 20m
          the first 30m is as for scan line 6, above

      """,
  }
}

test "a reference back counts an account's own rows, but takes its temperature from all before them"
    with scenarios {
  scans = scans_header + """
    2027-01-04T08:00:00Z,receive,Insulin,N41,2,,Ice
    2027-01-04T08:05:00Z,receive,Insulin,N41,1,,Tote
    2027-01-04T08:10:00Z,move,Insulin,N41,1,Tote,Ice
    2027-01-04T08:10:00Z,dispense,Insulin,N41,1,Ice,
    2027-01-04T08:20:00Z,receive,Insulin,N41,1,,Ice
    2027-01-04T08:25:00Z,discard,Insulin,N41,1,Ice,
    2027-01-04T08:30:00Z,move,Insulin,N41,1,Ice,Depot
    2027-01-04T08:40:00Z,dispense,Insulin,N41,1,Ice,
    2027-01-04T08:40:00Z,dispense,Insulin,N41,1,Depot,

    """
  log = log_file([
    steady("Depot", 5, from: 0, to: 90),
    steady("Ice", -1, from: 0, to: 90),
    steady("Tote", -7, from: 0, to: 90),
  ])

  expect run_on(scans, [log]).stdout.lines().filter(line => line.contains("the first")) == [
    "    the first 10m is as for scan line 5, above",
    "    the first 30m, down to -7 °C, is as for scan line 9, above, as far as its row 3",
  ]
}

test "a dispensing never refers back to another batch's account" with scenarios {
  with_example(() => {
    other = each("Vaccine,V8", "Insulin,V7")
    write_file(
      "scans.csv",
      scans_header + """
        2027-01-04T09:00:00Z,receive,Vaccine,V7,1,,Bench
        2027-01-04T09:00:00Z,receive,{other},1,,Bench
        2027-01-04T11:00:00Z,dispense,Vaccine,V7,1,Bench,
        2027-01-04T11:00:00Z,dispense,{other},1,Bench,

        """,
    )

    expect run_command(example).stdout.count("09:00 to 2027-01-04 11:00  Bench  2h") == 2
  })
}

test "a dispensing refers back for a release, even one that came before any spell" with scenarios {
  scans = releases_header + """
    2027-01-04T08:00:00Z,receive,Insulin,N41,2,,Depot,,
    2027-01-04T08:00:00Z,release,Insulin,N41,2,Depot,,Ana,"warm 90m, frozen 1h"
    2027-01-04T08:00:00Z,move,Insulin,N41,1,Depot,Quay,,
    2027-01-04T10:00:00Z,dispense,Insulin,N41,1,Depot,,,
    2027-01-04T10:00:00Z,dispense,Insulin,N41,1,Quay,,,

    """
  log = log_file([steady("Depot", 12, from: 0, to: 120), steady("Quay", 9, from: 0, to: 120)])

  expect run_on(scans, [log]).stdout.cut_text("BUILT UP\n\n").1 == """
    1 pack of Insulin, batch N41, dispensed at 2027-01-04 10:00 (scan line 5) from Depot
      warm for 2h, OVER the limit of 1h30m, raised from 1h
        2027-01-04 08:00                      Depot  released up to 1h30m by Ana  total 0m
        2027-01-04 08:00 to 2027-01-04 10:00  Depot  2h, up to 12 °C              total 2h

    1 pack of Insulin, batch N41, dispensed at 2027-01-04 10:00 (scan line 6) from Quay
      warm for 2h, OVER the limit of 1h30m, raised from 1h
        the first 0m is as for scan line 5, above, as far as its row 1
        2027-01-04 08:00 to 2027-01-04 10:00  Quay  2h, up to 9 °C  total 2h

    """
}

test "a dispensing doesn't refer back for a release that came after its packs left" with scenarios {
  scans = releases_header + """
    2027-01-04T08:00:00Z,receive,Insulin,N41,2,,Bench,,
    2027-01-04T10:00:00Z,move,Insulin,N41,1,Bench,Quay,,
    2027-01-04T10:00:00Z,release,Insulin,N41,1,Bench,,Ana,unmonitored 90m
    2027-01-04T10:00:00Z,dispense,Insulin,N41,1,Bench,,,
    2027-01-04T10:00:00Z,dispense,Insulin,N41,1,Quay,,,

    """

  expect run_on(scans, [log_file([])]).stdout.cut_text("BUILT UP\n\n").1 == """
    1 pack of Insulin, batch N41, dispensed at 2027-01-04 10:00 (scan line 5) from Bench
      unmonitored for 2h, OVER the limit of 1h30m, raised from 1h
        2027-01-04 08:00 to 2027-01-04 10:00  Bench  2h                           total 2h
        2027-01-04 10:00                      Bench  released up to 1h30m by Ana  total 2h

    1 pack of Insulin, batch N41, dispensed at 2027-01-04 10:00 (scan line 6) from Quay
      unmonitored for 2h, OVER the limit of 1h
        the first 2h is as for scan line 5, above, as far as its row 1

    """
}

test "a reference back counts a spell that a scan cut in two as one row" with scenarios {
  scans = scans_header + """
    2027-01-04T08:00:00Z,receive,Insulin,N41,4,,Ice
    2027-01-04T08:10:00Z,dispense,Insulin,N41,1,Ice,
    2027-01-04T08:15:00Z,receive,Insulin,N41,1,,Tote
    2027-01-04T08:20:00Z,move,Insulin,N41,1,Tote,Ice
    2027-01-04T08:25:00Z,discard,Insulin,N41,1,Ice,
    2027-01-04T08:30:00Z,move,Insulin,N41,1,Ice,Depot
    2027-01-04T08:40:00Z,dispense,Insulin,N41,2,Ice,
    2027-01-04T08:40:00Z,dispense,Insulin,N41,1,Depot,

    """
  log = """
    time,place,celsius
    2027-01-04T08:00:00Z,Ice,-1
    2027-01-04T08:30:00Z,Ice,-1
    2027-01-04T08:15:00Z,Tote,-7
    2027-01-04T08:30:00Z,Depot,5

    """

  expect run_on(scans, [log], max_warm: "20m") == CommandResult {
    exit_code: 1,
    stdout: """
      Stock at 2027-01-04 08:40 UTC: nothing to hold.
      5 packs received = 0 to hold + 0 within limits + 4 dispensed + 1 discarded

      DISPENSED WHILE OVER A LIMIT
      Time              Scan line  Place  Product  Batch  Packs  Over the limit
      2027-01-04 08:10  3          Ice    Insulin  N41    1      frozen 10m
      2027-01-04 08:40  8          Ice    Insulin  N41    2      frozen 40m
      2027-01-04 08:40  9          Depot  Insulin  N41    1      frozen 30m

      HOW THE EXPOSURE BUILT UP

      1 pack of Insulin, batch N41, dispensed at 2027-01-04 08:10 (scan line 3) from Ice
        frozen for 10m, OVER the limit of 0m
          2027-01-04 08:00 to 2027-01-04 08:10  Ice  10m, down to -1 °C  total 10m

      2 packs of Insulin, batch N41, dispensed at 2027-01-04 08:40 (scan line 8) from Ice
        frozen for 40m, OVER the limit of 0m
          the first 10m is as for scan line 3, above
          2027-01-04 08:10 to 2027-01-04 08:20  Ice  10m, down to -1 °C                           total 20m
          2027-01-04 08:20                      Ice  mixed with packs that had 5m, down to -7 °C  total 20m
          2027-01-04 08:20 to 2027-01-04 08:40  Ice  20m, down to -1 °C                           total 40m

      1 pack of Insulin, batch N41, dispensed at 2027-01-04 08:40 (scan line 9) from Depot
        frozen for 30m, OVER the limit of 0m
          the first 30m, down to -7 °C, is as for scan line 8, above, as far as its row 3

      """,
  }
}

test "packs that share only a release refer back for 0m, and are judged by its limit"
    with scenarios {
  scans = releases_header + """
    2027-01-04T08:00:00Z,receive,Insulin,N41,2,,Depot,,
    2027-01-04T08:00:00Z,release,Insulin,N41,2,Depot,,duty pharmacist,warm PT25M
    2027-01-04T08:00:00Z,move,Insulin,N41,1,Depot,Quay,,
    2027-01-04T08:30:00Z,dispense,Insulin,N41,1,Depot,,,
    2027-01-04T08:30:00Z,dispense,Insulin,N41,1,Quay,,,

    """
  log = """
    time,place,celsius
    2027-01-04T08:00:00Z,Depot,12
    2027-01-04T08:00:00Z,Quay,9

    """

  expect run_on(scans, [log], max_warm: "20m") == CommandResult {
    exit_code: 1,
    stdout: """
      Stock at 2027-01-04 08:30 UTC: nothing to hold.
      2 packs received = 0 to hold + 0 within limits + 2 dispensed + 0 discarded

      DISPENSED WHILE OVER A LIMIT
      Time              Scan line  Place  Product  Batch  Packs  Over the limit
      2027-01-04 08:30  5          Depot  Insulin  N41    1      warm 30m
      2027-01-04 08:30  6          Quay   Insulin  N41    1      warm 30m

      HOW THE EXPOSURE BUILT UP

      1 pack of Insulin, batch N41, dispensed at 2027-01-04 08:30 (scan line 5) from Depot
        warm for 30m, OVER the limit of 25m, raised from 20m
          2027-01-04 08:00                      Depot  released up to 25m by duty pharmacist  total 0m
          2027-01-04 08:00 to 2027-01-04 08:30  Depot  30m, up to 12 °C                       total 30m

      1 pack of Insulin, batch N41, dispensed at 2027-01-04 08:30 (scan line 6) from Quay
        warm for 30m, OVER the limit of 25m, raised from 20m
          the first 0m is as for scan line 5, above, as far as its row 1
          2027-01-04 08:00 to 2027-01-04 08:30  Quay  30m, up to 9 °C  total 30m

      """,
  }
}
