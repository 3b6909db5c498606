// Tests what an account shows of packs that were mixed.
import server/scenarios { CommandResult, run_command, write_file }
import ./command { example, log_file, run_on, steady, with_example }
import ./helpers { scans_header }

test "an account shows how cold a frozen spell got, and what the other packs in a mix had"
    with scenarios {
  with_example(() => {
    write_file(
      "ice.csv",
      """
        time,place,celsius
        2027-01-04T08:00:00Z,Ice,-1
        2027-01-04T08:10:00Z,Ice,-2.5
        2027-01-04T08:20:00Z,Ice,-1

        """,
    )
    write_file(
      "scans.csv",
      scans_header + """
        2027-01-04T08:00:00Z,receive,Insulin,N41,2,,Ice
        2027-01-04T08:05:00Z,move,Insulin,N41,1,Ice,Depot
        2027-01-04T08:20:00Z,move,Insulin,N41,1,Ice,Depot

        """,
    )

    expect run_command("{example} ice.csv").stdout.cut_text("BUILT UP\n\n").1 == """
      2 packs of Insulin, batch N41, in Depot
        frozen for 20m, OVER the limit of 0m
          2027-01-04 08:00 to 2027-01-04 08:20  Ice    20m, down to -2.5 °C                           total 20m
          2027-01-04 08:20                      Depot  mixed with packs that had 5m, down to -2.5 °C  total 20m

      """
  })
}

test "an account shows a mix of packs that were warm for equally long" with scenarios {
  with_example(() => {
    write_file(
      "scans.csv",
      scans_header + """
        2027-01-04T09:30:00Z,receive,Vaccine,V7,1,,Tote 1
        2027-01-04T10:00:00Z,move,Vaccine,V7,1,Tote 1,Depot
        2027-01-04T12:00:00Z,receive,Vaccine,V7,1,,Tote 2
        2027-01-04T12:30:00Z,move,Vaccine,V7,1,Tote 2,Depot

        """,
    )

    expect run_command("{example} --all").stdout.cut_text("BUILT UP\n\n").1 == """
      2 packs of Vaccine, batch V7, in Depot
        warm for 30m, within the limit of 1h
          2027-01-04 09:30 to 2027-01-04 10:00  Tote 1  30m, up to 14.5 °C                            total 30m
          2027-01-04 12:30                      Depot   mixed with packs that had 30m, up to 10.3 °C  total 30m

      """
  })
}

test "a mix shows how hot the other packs got" with scenarios {
  scans = scans_header + """
    2027-01-04T08:00:00Z,receive,Insulin,N41,10,,Tote 1
    2027-01-04T08:10:00Z,receive,Insulin,N41,5,,Tote 2
    2027-01-04T09:30:00Z,move,Insulin,N41,10,Tote 1,Depot
    2027-01-04T09:30:00Z,move,Insulin,N41,5,Tote 2,Depot

    """
  log = log_file([
    steady("Depot", 5, from: 0, to: 90),
    steady("Tote 1", 9, from: 0, to: 90),
    steady("Tote 2", 24, from: 0, to: 90),
  ])

  expect run_on(scans, [log]) == CommandResult {
    exit_code: 1,
    stdout: """
      Stock at 2027-01-04 09:30 UTC: hold 15 packs for review.
      15 packs received = 15 to hold + 0 within limits + 0 dispensed + 0 discarded

      HOLD FOR REVIEW
      Place  Product  Batch  Packs  Over the limit
      Depot  Insulin  N41    15     warm 1h30m

      HOW THE EXPOSURE BUILT UP

      15 packs of Insulin, batch N41, in Depot
        warm for 1h30m, OVER the limit of 1h
          2027-01-04 08:00 to 2027-01-04 09:30  Tote 1  1h30m, up to 9 °C                             total 1h30m
          2027-01-04 09:30                      Depot   mixed with packs that had 1h20m, up to 24 °C  total 1h30m

      """,
  }
}

test "a mix shows how cold the other packs got, even through their own earlier mix" with scenarios {
  scans = scans_header + """
    2027-01-04T08:00:00Z,receive,Insulin,N41,10,,Tote 1
    2027-01-04T08:30:00Z,receive,Insulin,N41,5,,Tote 2
    2027-01-04T08:40:00Z,receive,Insulin,N41,2,,Tote 3
    2027-01-04T09:00:00Z,move,Insulin,N41,2,Tote 3,Tote 2
    2027-01-04T09:30:00Z,move,Insulin,N41,10,Tote 1,Depot
    2027-01-04T09:30:00Z,move,Insulin,N41,7,Tote 2,Depot

    """
  log = log_file([
    steady("Depot", 5, from: 0, to: 90),
    steady("Tote 1", -1, from: 0, to: 90),
    steady("Tote 2", -2, from: 0, to: 90),
    steady("Tote 3", -7, from: 0, to: 90),
  ])

  expect run_on(scans, [log]) == CommandResult {
    exit_code: 1,
    stdout: """
      Stock at 2027-01-04 09:30 UTC: hold 17 packs for review.
      17 packs received = 17 to hold + 0 within limits + 0 dispensed + 0 discarded

      HOLD FOR REVIEW
      Place  Product  Batch  Packs  Over the limit
      Depot  Insulin  N41    17     frozen 1h30m

      HOW THE EXPOSURE BUILT UP

      17 packs of Insulin, batch N41, in Depot
        frozen for 1h30m, OVER the limit of 0m
          2027-01-04 08:00 to 2027-01-04 09:30  Tote 1  1h30m, down to -1 °C                         total 1h30m
          2027-01-04 09:30                      Depot   mixed with packs that had 1h, down to -7 °C  total 1h30m

      """,
  }
}

test "a repeated scan counts twice, and the place that it empties passes on no history"
    with scenarios {
  scans = scans_header + """
    2027-01-04T08:00:00Z,receive,Insulin,N41,10,,Tote
    2027-01-04T08:30:00Z,move,Insulin,N41,10,Tote,Depot
    2027-01-04T08:35:00Z,discard,Insulin,N41,5,Depot,
    2027-01-04T08:35:00Z,discard,Insulin,N41,5,Depot,
    2027-01-04T08:40:00Z,receive,Insulin,N41,4,,Depot

    """
  log = """
    time,place,celsius
    2027-01-04T08:00:00Z,Tote,15
    2027-01-04T08:30:00Z,Tote,15
    2027-01-04T08:30:00Z,Depot,4

    """

  expect run_on(scans, [log], "--all", max_warm: "20m") == CommandResult {
    stdout: """
      Stock at 2027-01-04 08:40 UTC: nothing to hold.
      14 packs received = 0 to hold + 4 within limits + 0 dispensed + 10 discarded

      WITHIN LIMITS
      Place  Product  Batch  Packs  Over the limit
      Depot  Insulin  N41    4      no

      HOW THE EXPOSURE BUILT UP

      4 packs of Insulin, batch N41, in Depot
        no exposure

      """,
  }
}
