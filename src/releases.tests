// These tests run the real main on records that have releases.
import server/scenarios { CommandResult }
import ./command { log_file, refusal, run_on, steady }
import ./helpers { releases_header }

test "held packs that join released ones get them all held" with scenarios {
  scans = releases_header + """
    2027-01-04T08:00:00Z,receive,Insulin,N41,10,,Tote 1,,
    2027-01-04T11:00:00Z,move,Insulin,N41,10,Tote 1,Depot,,
    2027-01-04T11:30:00Z,release,Insulin,N41,10,Depot,,duty pharmacist,warm 5h
    2027-01-04T10:00:00Z,receive,Insulin,N41,5,,Tote 2,,
    2027-01-04T12:00:00Z,move,Insulin,N41,5,Tote 2,Depot,,

    """
  log = log_file([
    steady("Tote 1", 12, from: 0, to: 180),
    steady("Depot", 5, from: 180, to: 240),
    steady("Tote 2", 10, from: 120, to: 240),
  ])

  expect run_on(scans, [log]) == CommandResult {
    exit_code: 1,
    stdout: """
      Stock at 2027-01-04 12:00 UTC: hold 15 packs for review.
      15 packs received = 15 to hold + 0 within limits + 0 dispensed + 0 discarded

      HOLD FOR REVIEW
      Place  Product  Batch  Packs  Over the limit
      Depot  Insulin  N41    15     warm 3h

      HOW THE EXPOSURE BUILT UP

      15 packs of Insulin, batch N41, in Depot
        warm for 3h, OVER the limit of 2h, raised from 1h
          2027-01-04 08:00 to 2027-01-04 11:00  Tote 1  3h, up to 12 °C                                          total 3h
          2027-01-04 11:30                      Depot   released up to 5h by duty pharmacist                     total 3h
          2027-01-04 12:00                      Depot   mixed with packs that had 2h, up to 10 °C, limit now 2h  total 3h

      """,
  }
}

test "a release leaves the kinds that it doesn't name" with scenarios {
  scans = releases_header + """
    2027-01-04T08:00:00Z,receive,Insulin,N41,10,,Tote 1,,
    2027-01-04T09:30:00Z,move,Insulin,N41,10,Tote 1,Depot,,
    2027-01-04T10:00:00Z,release,Insulin,N41,10,Depot,,duty pharmacist,"Unmonitored 2h, warm 1h30m"

    """
  log = log_file([
    steady("Tote 1", 12, from: 0, to: 60),
    steady("Tote 1", 27, from: 90, to: 90),
    steady("Depot", 5, from: 90, to: 120),
  ])

  expect run_on(scans, [log]) == CommandResult {
    exit_code: 1,
    stdout: """
      Stock at 2027-01-04 10:00 UTC: hold 10 packs for review.
      10 packs received = 10 to hold + 0 within limits + 0 dispensed + 0 discarded

      HOLD FOR REVIEW
      Place  Product  Batch  Packs  Over the limit
      Depot  Insulin  N41    10     hot 30m

      HOW THE EXPOSURE BUILT UP

      10 packs of Insulin, batch N41, in Depot
        warm for 1h30m, within the limit of 1h30m, raised from 1h
          2027-01-04 08:00 to 2027-01-04 09:30  Tote 1  1h30m, up to 27 °C                       total 1h30m
          2027-01-04 10:00                      Depot   released up to 1h30m by duty pharmacist  total 1h30m
        hot for 30m, OVER the limit of 0m
          2027-01-04 09:00 to 2027-01-04 09:30  Tote 1  30m, up to 27 °C  total 30m

      """,
  }
}

test "a release replaces an earlier one, and one after --at changes nothing" with scenarios {
  scans = releases_header + """
    2027-01-04T08:00:00Z,receive,Insulin,N41,10,,Tote 1,,
    2027-01-04T09:30:00Z,move,Insulin,N41,10,Tote 1,Depot,,
    2027-01-04T10:00:00Z,release,Insulin,N41,10,Depot,,duty pharmacist,warm 5h
    2027-01-04T10:30:00Z,release,Insulin,N41,10,Depot,,duty pharmacist,warm 1h15m
    2027-01-04T11:00:00Z,release,Insulin,N41,10,Depot,,duty pharmacist,warm 1d

    """
  log = log_file([steady("Tote 1", 12, from: 0, to: 90), steady("Depot", 5, from: 90, to: 180)])

  expect run_on(scans, [log], "--at 2027-01-04T10:45:00Z") == CommandResult {
    exit_code: 1,
    stdout: """
      Stock at 2027-01-04 10:45 UTC: hold 10 packs for review.
      10 packs received = 10 to hold + 0 within limits + 0 dispensed + 0 discarded

      HOLD FOR REVIEW
      Place  Product  Batch  Packs  Over the limit
      Depot  Insulin  N41    10     warm 1h30m

      HOW THE EXPOSURE BUILT UP

      10 packs of Insulin, batch N41, in Depot
        warm for 1h30m, OVER the limit of 1h15m, raised from 1h
          2027-01-04 08:00 to 2027-01-04 09:30  Tote 1  1h30m, up to 12 °C                       total 1h30m
          2027-01-04 10:00                      Depot   released up to 5h by duty pharmacist     total 1h30m
          2027-01-04 10:30                      Depot   released up to 1h15m by duty pharmacist  total 1h30m

      """,
  }
}

test "a release of only some of the packs is refused, whatever --at says" with scenarios {
  scans = releases_header + """
    2027-01-04T08:00:00Z,receive,Insulin,N41,10,,Tote 1,,
    2027-01-04T09:30:00Z,move,Insulin,N41,10,Tote 1,Depot,,
    2027-01-04T10:00:00Z,release,Insulin,N41,6,Depot,,duty pharmacist,warm 2h

    """
  log = log_file([steady("Tote 1", 12, from: 0, to: 90), steady("Depot", 5, from: 90, to: 120)])

  expect run_on(scans, [log], each("", "--at 2027-01-04T09:00:00Z")) == refusal(
    "scans.csv:4: this releases 6 packs of Insulin, batch N41, "
      + "but has to be for all those in Depot, which has 10 at that time"
  )
}

test "released packs are counted apart, and can be dispensed" with scenarios {
  scans = releases_header + """
    2027-01-04T08:00:00Z,receive,Insulin,N41,10,,Tote 1,,
    2027-01-04T09:30:00Z,move,Insulin,N41,10,Tote 1,Depot,,
    2027-01-04T10:00:00Z,release,Insulin,N41,10,Depot,,duty pharmacist,warm 2h
    2027-01-04T10:30:00Z,dispense,Insulin,N41,1,Depot,,,
    2027-01-04T10:30:00Z,receive,Insulin,N41,5,,Quay,,

    """
  log = log_file([
    steady("Tote 1", 12, from: 0, to: 90),
    steady("Depot", 5, from: 90, to: 180),
    steady("Quay", 5, from: 150, to: 180),
  ])

  expect run_on(scans, [log]) == CommandResult {
    stdout: """
      Stock at 2027-01-04 11:00 UTC: nothing to hold.
      15 packs received = 0 to hold + 9 released + 5 within limits + 1 dispensed + 0 discarded

      RELEASED
      Place  Product  Batch  Packs  Time left
      Depot  Insulin  N41    9      warm 30m

      """,
  }
}

test "both parts of a split keep a limit, and are held again once they pass it" with scenarios {
  scans = releases_header + """
    2027-01-04T08:00:00Z,receive,Insulin,N41,10,,Tote 1,,
    2027-01-04T09:30:00Z,move,Insulin,N41,10,Tote 1,Depot,,
    2027-01-04T10:00:00Z,release,Insulin,N41,10,Depot,,duty pharmacist,warm 2h
    2027-01-04T10:30:00Z,move,Insulin,N41,7,Depot,Tote 2,,
    2027-01-04T11:00:00Z,move,Insulin,N41,3,Tote 2,Quay,,

    """
  log = log_file([
    steady("Tote 1", 12, from: 0, to: 90),
    steady("Depot", 5, from: 90, to: 210),
    steady("Tote 2", 10, from: 150, to: 210),
    steady("Quay", 5, from: 180, to: 210),
  ])

  expect run_on(scans, [log]) == CommandResult {
    exit_code: 1,
    stdout: """
      Stock at 2027-01-04 11:30 UTC: hold 4 packs for review.
      10 packs received = 4 to hold + 6 released + 0 within limits + 0 dispensed + 0 discarded

      HOLD FOR REVIEW
      Place   Product  Batch  Packs  Over the limit
      Tote 2  Insulin  N41    4      warm 2h30m

      RELEASED
      Place  Product  Batch  Packs  Time left
      Depot  Insulin  N41    3      warm 30m
      Quay   Insulin  N41    3      warm 0m

      HOW THE EXPOSURE BUILT UP

      4 packs of Insulin, batch N41, in Tote 2
        warm for 2h30m, OVER the limit of 2h, raised from 1h
          2027-01-04 08:00 to 2027-01-04 09:30  Tote 1  1h30m, up to 12 °C                    total 1h30m
          2027-01-04 10:00                      Depot   released up to 2h by duty pharmacist  total 1h30m
          2027-01-04 10:30 to 2027-01-04 11:30  Tote 2  1h, up to 10 °C                       total 2h30m

      """,
  }
}

test "packs that join released ones lower their limit" with scenarios {
  scans = releases_header + """
    2027-01-04T08:00:00Z,receive,Insulin,N41,10,,Tote 1,,
    2027-01-04T11:00:00Z,move,Insulin,N41,10,Tote 1,Depot,,
    2027-01-04T11:30:00Z,release,Insulin,N41,10,Depot,,duty pharmacist,warm 5h
    2027-01-04T11:40:00Z,receive,Insulin,N41,5,,Tote 2,,
    2027-01-04T12:00:00Z,move,Insulin,N41,5,Tote 2,Depot,,
    2027-01-04T12:00:00Z,receive,Insulin,N41,3,,Annex,,

    """
  log = log_file([
    steady("Tote 1", 12, from: 0, to: 180),
    steady("Depot", 5, from: 180, to: 240),
    steady("Tote 2", 10, from: 210, to: 240),
    steady("Annex", 5, from: 240, to: 240),
  ])

  expect run_on(scans, [log], "--all") == CommandResult {
    stdout: """
      Stock at 2027-01-04 12:00 UTC: nothing to hold.
      18 packs received = 0 to hold + 15 released + 3 within limits + 0 dispensed + 0 discarded

      RELEASED
      Place  Product  Batch  Packs  Time left
      Depot  Insulin  N41    15     warm 40m

      WITHIN LIMITS
      Place  Product  Batch  Packs  Over the limit
      Annex  Insulin  N41    3      no

      HOW THE EXPOSURE BUILT UP

      15 packs of Insulin, batch N41, in Depot
        warm for 3h, within the limit of 3h40m, raised from 1h
          2027-01-04 08:00 to 2027-01-04 11:00  Tote 1  3h, up to 12 °C                                              total 3h
          2027-01-04 11:30                      Depot   released up to 5h by duty pharmacist                         total 3h
          2027-01-04 12:00                      Depot   mixed with packs that had 20m, up to 10 °C, limit now 3h40m  total 3h

      3 packs of Insulin, batch N41, in Annex
        no exposure

      """,
  }
}

test "a later release doesn't take a dispensing off the list" with scenarios {
  scans = releases_header + """
    2027-01-04T08:00:00Z,receive,Insulin,N41,10,,Tote 1,,
    2027-01-04T09:30:00Z,move,Insulin,N41,10,Tote 1,Depot,,
    2027-01-04T10:00:00Z,dispense,Insulin,N41,2,Depot,,,
    2027-01-04T10:00:00Z,release,Insulin,N41,8,Depot,,duty pharmacist,warm 1h30m
    2027-01-04T10:00:00Z,dispense,Insulin,N41,3,Depot,,,

    """
  log = log_file([steady("Tote 1", 12, from: 0, to: 90), steady("Depot", 5, from: 90, to: 120)])

  expect run_on(scans, [log]) == CommandResult {
    exit_code: 1,
    stdout: """
      Stock at 2027-01-04 10:00 UTC: nothing to hold.
      10 packs received = 0 to hold + 5 released + 0 within limits + 5 dispensed + 0 discarded

      DISPENSED WHILE OVER A LIMIT
      Time              Scan line  Place  Product  Batch  Packs  Over the limit
      2027-01-04 10:00  4          Depot  Insulin  N41    2      warm 1h30m

      RELEASED
      Place  Product  Batch  Packs  Time left
      Depot  Insulin  N41    5      warm 0m

      HOW THE EXPOSURE BUILT UP

      2 packs of Insulin, batch N41, dispensed at 2027-01-04 10:00 (scan line 4) from Depot
        warm for 1h30m, OVER the limit of 1h
          2027-01-04 08:00 to 2027-01-04 09:30  Tote 1  1h30m, up to 12 °C  total 1h30m

      """,
  }
}

test "a held row's cell can be pasted in, and then leaves no time" with scenarios {
  scans = releases_header + """
    2027-01-04T07:59:59.999999Z,receive,Insulin,N41,10,,Tote 1,,
    2027-01-04T13:00:00Z,move,Insulin,N41,10,Tote 1,Depot,,

    """
  log = log_file([
    steady("Tote 1", 27, from: 90, to: 150),
    steady("Tote 1", -1, from: 180, to: 300),
    steady("Depot", 5, from: 300, to: 330),
  ])
  cell = "warm 2h, hot 2h, frozen 2h30m, unmonitored 1h30m0.000001s"
  expect run_on(scans, [log]).stdout.lines()[5] == "Depot  Insulin  N41    10     {cell}"

  result =
    run_on("{scans}2027-01-04T13:30:00Z,release,Insulin,N41,10,Depot,,Ana,\"{cell}\"\n", [log])
  expect result.exit_code == 0
  expect result.stdout.lines()[5]
    == "Depot  Insulin  N41    10     warm 0m, hot 0m, frozen 0m, unmonitored 0m"
}

test "a log that comes in late holds released packs again" with scenarios {
  scans = releases_header + """
    2027-01-04T08:00:00Z,receive,Insulin,N41,10,,Depot,,
    2027-01-04T10:00:00Z,release,Insulin,N41,10,Depot,,Ana,unmonitored 2h

    """
  expect run_on(scans, [log_file([])]).exit_code == 0

  result = run_on(scans, [log_file([steady("Depot", 12, from: 0, to: 120)])])
  expect result.exit_code == 1
  expect result.stdout.lines()[5] == "Depot  Insulin  N41    10     warm 2h"
}
