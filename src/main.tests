// Tests the example, the options and the exit codes. A rule's tests are in the file named for it.
import server/scenarios { CommandResult, run_command, start_command, write_file }
import ./command { every_input, example, example_report, refusal, run_on, with_example }
import ./helpers { scans_header }

test "the example's report" with scenarios {
  with_example(() => {
    expect run_command(example)
      == CommandResult { exit_code: 1, stdout: example_report.utf8_lossy() }
  })
}

test "stock that stayed cold is all clear" with scenarios {
  with_example(() => {
    write_file("scans.csv", scans_header + "2027-01-04T08:00:00Z,receive,Insulin,N41,1,,Depot\n")
    expect run_command(example) == CommandResult {
      stdout: "Stock at 2027-01-04 13:00 UTC: nothing to hold.\n"
        + "1 pack received = 0 to hold + 1 within limits + 0 dispensed + 0 discarded\n"
        + "There are no scans for Mill Road, Quay Street, Tote 1, Tote 2, "
        + "so the readings there aren't used.\n",
    }
  })
}

test "leaving out a log gives no all-clear" with scenarios {
  with_example(() => {
    result = run_command("--limits limits.csv --scans scans.csv fridges.csv")
    expect result.exit_code == 1 and result.stdout.contains("unmonitored for 3h30m, OVER the limit")
    expect result.stdout.lines()[2]
      == "There are no readings for Tote 1, Tote 2, so all time there is unmonitored."
  })
}

test "a second over a limit holds packs, and a product with no ceiling is never hot"
    with scenarios {
  scans = scans_header + """
    2027-01-04T09:00:00+01:00,receive,Insulin,N41,10,,Tote
    2027-01-04T08:20:00Z,move,Insulin,N41,6,Tote,Quay
    2027-01-04T08:20:01Z,move,Insulin,N41,4,Tote,Depot

    """
  log = """
    time,place,celsius
    2027-01-04T08:00:00Z,Tote,30
    2027-01-04T08:30:00Z,Tote,30
    2027-01-04T08:20:00Z,Depot,5
    2027-01-04T08:20:00Z,Quay,5

    """

  expect run_on(scans, [log], max_warm: "20m", never_above: "") == CommandResult {
    exit_code: 1,
    stdout: """
      Stock at 2027-01-04 08:30 UTC: hold 4 packs for review.
      10 packs received = 4 to hold + 6 within limits + 0 dispensed + 0 discarded

      HOLD FOR REVIEW
      Place  Product  Batch  Packs  Over the limit
      Depot  Insulin  N41    4      warm 20m1s

      HOW THE EXPOSURE BUILT UP

      4 packs of Insulin, batch N41, in Depot
        warm for 20m1s, OVER the limit of 20m
          2027-01-04 08:00 to 2027-01-04 08:20:01  Tote  20m1s, up to 30 °C  total 20m1s

      """,
  }
}

test "--at looks back, and --all shows what isn't held" with scenarios {
  with_example(() => {
    expect run_command("{example} --all --at 2027-01-04T10:45:00+01:00").stdout == """
      Stock at 2027-01-04 09:45 UTC: nothing to hold.
      146 packs received = 0 to hold + 146 within limits + 0 dispensed + 0 discarded

      WITHIN LIMITS
      Place        Product  Batch  Packs  Over the limit
      Depot        Insulin  N41    70     no
      Depot        Vaccine  V7     30     no
      Quay Street  Insulin  N41    6      no
      Tote 1       Insulin  N41    30     no
      Tote 1       Vaccine  V7     10     no

      HOW THE EXPOSURE BUILT UP

      70 packs of Insulin, batch N41, in Depot
        no exposure

      30 packs of Vaccine, batch V7, in Depot
        no exposure

      6 packs of Insulin, batch N41, in Quay Street
        no exposure

      30 packs of Insulin, batch N41, in Tote 1
        warm for 45m, within the limit of 2h
          2027-01-04 09:00 to 2027-01-04 09:45  Tote 1  45m, up to 14.5 °C  total 45m

      10 packs of Vaccine, batch V7, in Tote 1
        warm for 45m, within the limit of 1h
          2027-01-04 09:00 to 2027-01-04 09:45  Tote 1  45m, up to 14.5 °C  total 45m

      """
  })
}

test "time after the logs end is unmonitored, however far ahead" with scenarios {
  with_example(() => {
    result = run_command("{example} --at {each("2027-01-04T14:31:00Z", "9999-12-31T23:59:59Z")}")
    expect result.exit_code == 1 and result.stdout.contains("145 to hold + 0 within limits")
  })
}

test "bad input names its file and line, and gives no report" with scenarios {
  with_example(() => {
    expect run_command("{example} lost.csv") == refusal(`"lost.csv": no such file or folder`)
    expect run_command("{example} scans.csv")
      == refusal("scans.csv:1: the header has no column named place")

    write_file("empty.csv", "")
    expect run_command("{example} empty.csv")
      == refusal("empty.csv:1: the header has no column named time")

    write_file("wide.csv", [u8(0xff), 0xfe, 't', 0, '\n', 0])
    expect run_command("{example} wide.csv") == refusal(`"wide.csv": it isn't UTF-8 text`)

    write_file("scans.csv", scans_header)
    expect run_command(example) == refusal("scans.csv:1: there are no scans")

    write_file("scans.csv", scans_header + "2027-01-04T08:00:00Z,discard,Insulin,N41,1,Depot,\n")
    expect run_command(example) == refusal(
      "scans.csv:2: this takes 1 pack of Insulin, batch N41, from Depot, which has 0 at that time"
    )
  })
}

test "a look back is refused if a later scan shows that a move was never scanned" with scenarios {
  with_example(() => {
    // The packs must have been in the warm tote at some time before they were taken out of it.
    write_file(
      "scans.csv",
      scans_header + """
        2027-01-04T08:00:00Z,receive,Vaccine,V7,10,,Depot
        2027-01-04T10:30:00Z,move,Vaccine,V7,10,Tote 1,Mill Road

        """,
    )

    expect run_command("{example} --at 2027-01-04T10:15:00Z") == refusal(
      "scans.csv:3: this takes 10 packs of Vaccine, batch V7, from Tote 1, which has 0 at that time"
    )
  })
}

test "a look back is refused if a later scan takes from an empty place" with scenarios {
  scans = scans_header + """
    2027-01-04T08:00:00Z,receive,Insulin,N41,10,,Depot
    2027-01-04T08:30:00Z,move,Insulin,N41,1,Tote,Quay

    """
  log = """
    time,place,celsius
    2027-01-04T08:00:00Z,Tote,15
    2027-01-04T08:30:00Z,Tote,15
    2027-01-04T08:30:00Z,Depot,4

    """

  expect run_on(scans, [log], "--at 2027-01-04T08:15:00Z", max_warm: "20m") == refusal(
    "scans.csv:3: this takes 1 pack of Insulin, batch N41, from Tote, which has 0 at that time"
  )
}

test "a wrong command line is refused" with scenarios {
  with_example(() => {
    expect run_command("--limits limits.csv --scans scans.csv").exit_code == 2
    expect run_command("--scans other.csv {example}").exit_code == 2
    expect run_command("{every_input} --aliases aliases.csv").exit_code == 2
    expect run_command("{example} --at 2027-01-04").exit_code == 2
    expect run_command("--help").stdout.contains("usage")
  })
}

test "a reader that goes away ends the tool with 141" with scenarios {
  with_example(() => {
    process = start_command(example)
    process.close_output()
    expect process.wait_for_exit(1m) == 141
  })
}
