// Tests that the command tells the probes in one place apart.
import unicode
import server/scenarios { CommandResult }
import ./command { after_eight, refusal, run_on, ten_in_depot }

test "a cold probe doesn't hide a warm one" with scenarios {
  var log = "time,place,probe,celsius\n"
  for minutes in 0..=120 by 5 {
    log.add("{after_eight(minutes)},Depot,back,4\n")
    if minutes % 30 == 0 { log.add("{after_eight(minutes)},Depot,door,15\n") }
  }

  expect run_on(ten_in_depot, [log]) == CommandResult {
    exit_code: 1,
    stdout: """
      Stock at 2027-01-04 10:00 UTC: hold 10 packs for review.
      10 packs received = 10 to hold + 0 within limits + 0 dispensed + 0 discarded

      HOLD FOR REVIEW
      Place  Product  Batch  Packs  Over the limit
      Depot  Insulin  N41    10     warm 2h

      HOW THE EXPOSURE BUILT UP

      10 packs of Insulin, batch N41, in Depot
        warm for 2h, OVER the limit of 1h
          2027-01-04 08:00 to 2027-01-04 10:00  Depot  2h, up to 15 °C  total 2h

      """,
  }
}

test "rows that name no probe are one more probe, and spells that overlap are shown as one"
    with scenarios {
  with_column = """
    time,place,probe,celsius
    2027-01-04T08:00:00Z,Depot,Top,5
    2027-01-04T08:20:00Z,Depot,Top,10
    2027-01-04T08:40:00Z,Depot, top ,5
    2027-01-04T09:10:00Z,Depot,,5

    """
  without_column = """
    time,place,celsius
    2027-01-04T08:10:00Z,Depot,5
    2027-01-04T08:30:00Z,Depot,5
    2027-01-04T08:50:00Z,Depot,12
    2027-01-04T10:00:00Z,Depot,5

    """

  expect run_on(ten_in_depot, [with_column, without_column]) == CommandResult {
    exit_code: 1,
    stdout: """
      Stock at 2027-01-04 10:00 UTC: hold 10 packs for review.
      10 packs received = 10 to hold + 0 within limits + 0 dispensed + 0 discarded

      HOLD FOR REVIEW
      Place  Product  Batch  Packs  Over the limit
      Depot  Insulin  N41    10     warm 1h10m

      HOW THE EXPOSURE BUILT UP

      10 packs of Insulin, batch N41, in Depot
        warm for 1h10m, OVER the limit of 1h
          2027-01-04 08:00 to 2027-01-04 09:10  Depot  1h10m, up to 12 °C  total 1h10m
        unmonitored for 20m, within the limit of 1h
          2027-01-04 09:40 to 2027-01-04 10:00  Depot  20m  total 20m

      """,
  }
}

test "both extremes of one time count, and blank readings leave a gap" with scenarios {
  log = """
    time,place,celsius
    2027-01-04T08:00:00Z,Depot,5
    2027-01-04T08:10:00Z,Depot,12
    2027-01-04T08:10:00Z,Depot,-1
    2027-01-04T08:20:00Z,Depot,5
    2027-01-04T08:50:00Z,Depot,
    2027-01-04T09:20:00Z,Depot,

    """

  expect run_on(ten_in_depot, [log], max_warm: "20m") == CommandResult {
    exit_code: 1,
    stdout: """
      Stock at 2027-01-04 09:20 UTC: hold 10 packs for review.
      10 packs received = 10 to hold + 0 within limits + 0 dispensed + 0 discarded

      HOLD FOR REVIEW
      Place  Product  Batch  Packs  Over the limit
      Depot  Insulin  N41    10     frozen 20m

      HOW THE EXPOSURE BUILT UP

      10 packs of Insulin, batch N41, in Depot
        warm for 20m, within the limit of 20m
          2027-01-04 08:00 to 2027-01-04 08:20  Depot  20m, up to 12 °C  total 20m
        frozen for 20m, OVER the limit of 0m
          2027-01-04 08:00 to 2027-01-04 08:20  Depot  20m, down to -1 °C  total 20m
        unmonitored for 30m, within the limit of 1h
          2027-01-04 08:50 to 2027-01-04 09:20  Depot  30m  total 30m

      """,
  }
}

// The top probe is warm for 30m. As one probe, they'd be warm for only 2m.
fn run_on_two_probes(heading: Str) -> CommandResult {
  log = """
    time,place,celsius,{heading}
    2027-01-04T08:00:00Z,Depot,15,top
    2027-01-04T08:01:00Z,Depot,4,low
    2027-01-04T08:29:00Z,Depot,4,low
    2027-01-04T08:30:00Z,Depot,15,top

    """
  run_on(ten_in_depot, [log], max_warm: "20m")
}

const top_probe_report: Str = """
  Stock at 2027-01-04 08:30 UTC: hold 10 packs for review.
  10 packs received = 10 to hold + 0 within limits + 0 dispensed + 0 discarded

  HOLD FOR REVIEW
  Place  Product  Batch  Packs  Over the limit
  Depot  Insulin  N41    10     warm 30m

  HOW THE EXPOSURE BUILT UP

  10 packs of Insulin, batch N41, in Depot
    warm for 30m, OVER the limit of 20m
      2027-01-04 08:00 to 2027-01-04 08:30  Depot  30m, up to 15 °C  total 30m

  """

fn nearly_probe(heading: Str) -> CommandResult {
  refusal(
    "log1.csv:1: the header has \"{heading}\" but no column named probe, so rename that column. "
      + "Call it probe if that's what it is, and otherwise leave that word out"
  )
}

test "a no-break space after the heading probe hides no warm probe" with scenarios {
  expect run_on_two_probes("probe\u{a0}")
    == CommandResult { exit_code: 1, stdout: top_probe_report }
}

test "a log whose probes are under the heading Probe ID is refused" with scenarios {
  expect run_on_two_probes("Probe ID") == nearly_probe("Probe ID")
}

// What may stand beside a word in a heading.
table Affix  | typed: Str | is_space: Bool {
  space      | " "        | true
  no_break   | "\u{a0}"   | true
  wide       | "\u{3000}" | true
  zero_width | "\u{200b}" | false
  underscore | "_"        | false
  plural     | "s"        | false
  word       | "Nº"       | false
}

test "however the probes' heading is written, they're told apart or the log is refused" (
  before: List<Affix>,
  capitals: [Bool; 5],
  after: List<Affix>,
) with scenarios {
  var heading = before.map(affix => affix.typed).join("")
  for at, is_capital in capitals {
    heading.add((if is_capital { "PROBE" } else { "probe" })[at..at + 1])
  }

  for affix in after { heading.add(affix.typed) }

  expected = if (before + after).all(affix => affix.is_space) {
    CommandResult { exit_code: 1, stdout: top_probe_report }
  } else {
    nearly_probe(unicode.trim(heading))
  }

  expect run_on_two_probes(heading) == expected
}
