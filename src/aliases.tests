import server/scenarios { CommandResult }
import ./command { after_eight, log_file, refusal, run_on, steady, ten_in_depot }
import ./helpers { problem_in, scans_header }

// The scans name only the depot.
fn read_rows(rows: Str) -> Aliases {
  var scanned = Places.new()
  _ = scanned.find_or_add("Dépôt")
  parse("alias,place\n{rows}", scanned)
}

fn problem_with(rows: Str) -> Text { problem_in(() => _ = read_rows(rows)) }

test "an alias is found whatever its case, and its place needn't be scanned" {
  known = read_rows(" KÜHL-1 ,Dépôt\n,\nTL-0042, Tote 1\n")
  expect known.find("kühl-1") == Alias { line: 2, name: "KÜHL-1", place: "Dépôt" }
  expect known.find("tl-0042") == Alias { line: 4, name: "TL-0042", place: "Tote 1" }
  expect known.find("Tote 1") is none
}

test "the header needs both columns, but no rows" {
  expect read_rows("").find("TL-0042") is none
  expect problem_in(() => _ = parse("", Places.new())) == "1: the header has no column named alias"
  expect problem_in(() => _ = parse("alias\n", Places.new()))
    == "1: the header has no column named place"
}

test "both cells have to be names" {
  expect problem_with(" ,Tote 1\n") == "2: alias should be a name, but it's blank"
  expect problem_with("TL-0042,\n") == "2: place should be a name, but it's blank"
  expect problem_with("TL-0042,Tote\u{1b}[2J\n") == "2: place has a control character in it"
}

test "an alias can't be listed twice, even for the same place" {
  expect problem_with("TL-0042,Tote 1\ntl-0042,{each("Tote 1", "Tote 2")}\n")
    == "3: tl-0042 is already an alias, on line 2"
}

test "an alias can't be a scanned place" {
  expect problem_with("DÉPÔT,Tote 1\n")
    == "2: DÉPÔT is a place in the scans, so it can't be an alias"
}

test "an alias can't be the place of an earlier row, a later one or its own" {
  message = "van is a place in this file, so it can't be an alias"
  expect problem_with("TL-0042,Van\nvan,Tote 1\n") == "3: {message}"
  expect problem_with("van,Tote 1\nTL-0042,Van\n") == "2: {message}"
  expect problem_with("van,Van\n") == "2: {message}"
}

// The rest of these tests run the real main.

const ten_in_mill_road: Text =
  scans_header + "2027-01-04T08:00:00Z,receive,Insulin,N41,10,,Mill Road\n"

const one_alias: Str = "alias,place\nMR-FRIDGE-01,Mill Road\n"
const two_aliases: Str = "alias,place\nMR-FRIDGE-01,Mill Road\nMR-FRIDGE-02,Mill Road\n"

test "readings under an alias count for its place" with scenarios {
  scans = ten_in_mill_road + "2027-01-04T08:30:00Z,move,Insulin,N41,4,Mill Road,Tote 1\n"
  tote_log = """
    time,place,celsius
    2027-01-04T08:30:00Z,TL-0042,5
    2027-01-04T09:00:00Z,TL-0042,12
    2027-01-04T09:30:00Z,TL-0042,14
    2027-01-04T10:00:00Z,TL-0042,5

    """
  logs = [log_file([steady("MR-FRIDGE-01", 5, from: 0, to: 120)]), tote_log]
  expect run_on(scans, logs, aliases: one_alias + "TL-0042,Tote 1\n") == CommandResult {
    exit_code: 1,
    stdout: """
      Stock at 2027-01-04 10:00 UTC: hold 4 packs for review.
      10 packs received = 4 to hold + 6 within limits + 0 dispensed + 0 discarded

      HOLD FOR REVIEW
      Place   Product  Batch  Packs  Over the limit
      Tote 1  Insulin  N41    4      warm 1h30m

      HOW THE EXPOSURE BUILT UP

      4 packs of Insulin, batch N41, in Tote 1
        warm for 1h30m, OVER the limit of 1h
          2027-01-04 08:30 to 2027-01-04 10:00  Tote 1  1h30m, up to 14 °C  total 1h30m

      """,
  }
}

test "aliases match as other names do, and the report spells a place as the scans do"
    with scenarios {
  file = "place,note,alias\nMILL ROAD ,by the door, mr-fridge-01\nQuay Street,,QS-FRIDGE-01\n"
  logs = [log_file([steady("MR-Fridge-01", 5, from: 0, to: 120)])]
  expect run_on(ten_in_mill_road, logs, "--all", aliases: file) == CommandResult {
    stdout: """
      Stock at 2027-01-04 10:00 UTC: nothing to hold.
      10 packs received = 0 to hold + 10 within limits + 0 dispensed + 0 discarded

      WITHIN LIMITS
      Place      Product  Batch  Packs  Over the limit
      Mill Road  Insulin  N41    10     no

      HOW THE EXPOSURE BUILT UP

      10 packs of Insulin, batch N41, in Mill Road
        no exposure

      """,
  }
}

test "a place may have readings under several aliases and its own name" with scenarios {
  logs = [
    log_file([steady("MR-FRIDGE-01", 5, from: 0, to: 30)]),
    log_file([steady("Mill Road", 4, from: 60, to: 60)]),
    log_file([
      steady("MR-FRIDGE-02", 5, from: 180, to: 180),
      steady("MR-FRIDGE-02", 6, from: 210, to: 210),
    ]),
  ]
  expect run_on(ten_in_mill_road, logs, aliases: two_aliases) == CommandResult {
    exit_code: 1,
    stdout: """
      Stock at 2027-01-04 11:30 UTC: hold 10 packs for review.
      10 packs received = 10 to hold + 0 within limits + 0 dispensed + 0 discarded

      HOLD FOR REVIEW
      Place      Product  Batch  Packs  Over the limit
      Mill Road  Insulin  N41    10     unmonitored 1h30m

      HOW THE EXPOSURE BUILT UP

      10 packs of Insulin, batch N41, in Mill Road
        unmonitored for 1h30m, OVER the limit of 1h
          2027-01-04 09:30 to 2027-01-04 11:00  Mill Road  1h30m  total 1h30m

      """,
  }
}

test "a label that isn't listed is still unused, and named" with scenarios {
  logs = [log_file([steady("MR-FRIDGE-01", 5, from: 0, to: 120)])]
  expect run_on(ten_in_mill_road, logs, aliases: "alias,place\n") == CommandResult {
    exit_code: 1,
    stdout: """
      Stock at 2027-01-04 10:00 UTC: hold 10 packs for review.
      10 packs received = 10 to hold + 0 within limits + 0 dispensed + 0 discarded
      There are no readings for Mill Road, so all time there is unmonitored.
      There are no scans for MR-FRIDGE-01, so the readings there aren't used.

      HOLD FOR REVIEW
      Place      Product  Batch  Packs  Over the limit
      Mill Road  Insulin  N41    10     unmonitored 2h

      HOW THE EXPOSURE BUILT UP

      10 packs of Insulin, batch N41, in Mill Road
        unmonitored for 2h, OVER the limit of 1h
          2027-01-04 08:00 to 2027-01-04 10:00  Mill Road  2h  total 2h

      """,
  }
}

test "a bad row names the aliases file and its line, and gives no report" with scenarios {
  logs = [log_file([steady("MR-FRIDGE-01", 5, from: 0, to: 60)])]
  expect run_on(ten_in_mill_road, logs, aliases: one_alias + "TL-0042, \n")
    == refusal("aliases.csv:3: place should be a name, but it's blank")
  expect run_on(
    ten_in_mill_road,
    logs,
    aliases: one_alias + "TL-0042,Tote 1\nmr-fridge-01,Mill Road\n",
  ) == refusal("aliases.csv:4: mr-fridge-01 is already an alias, on line 2")
  expect run_on(
    ten_in_mill_road,
    logs,
    aliases: "alias,place\nFridge 1,Mill Road\nMR-FRIDGE-01,Fridge 1\n",
  ) == refusal("aliases.csv:2: Fridge 1 is a place in this file, so it can't be an alias")
}

test "a place that's only scanned after --at can't be an alias" with scenarios {
  scans = ten_in_mill_road + "2027-01-04T09:00:00Z,move,Insulin,N41,4,Mill Road,Tote 1\n"
  logs = [log_file([steady("MR-FRIDGE-01", 5, from: 0, to: 60)])]
  expect run_on(scans, logs, "--at 2027-01-04T08:30:00Z", aliases: one_alias + "tote 1,Mill Road\n")
    == refusal("aliases.csv:3: tote 1 is a place in the scans, so it can't be an alias")
}

test "a cold logger doesn't hide a warm one that has another label" with scenarios {
  (warm, cold) = each(
    ("MR-FRIDGE-01", "MR-FRIDGE-02"),
    ("MR-FRIDGE-01", "Mill Road"),
    ("Mill Road", "MR-FRIDGE-01"),
  )
  probe: Str? = each(none, "1")
  logs = [
    log_file([steady(warm, 15, from: 0, to: 120)], probe),
    log_file([steady(cold, 4, from: 5, to: 95)], probe),
    log_file([steady(cold, 4, from: 25, to: 115)], probe),
  ]

  result = run_on(ten_in_mill_road, logs, aliases: two_aliases)
  expect result.exit_code == 1 and result.stdout.contains("warm for 2h, OVER the limit of 1h")
}

test "two aliases are two loggers, even if their probes have the same name" with scenarios {
  log = """
    time,place,celsius,probe
    2027-01-04T08:00:00Z,D-01,15,1
    2027-01-04T08:01:00Z,D-02,4,1
    2027-01-04T08:29:00Z,D-02,4,1
    2027-01-04T08:30:00Z,D-01,15,1
    2027-01-04T08:30:00Z,Q-01,5,1

    """
  file = "alias,place\nD-01,Depot\nD-02,Depot\nQ-01,Quay\n"

  expect run_on(ten_in_depot, [log], aliases: file, max_warm: "20m") == CommandResult {
    exit_code: 1,
    stdout: """
      Stock at 2027-01-04 08:30 UTC: hold 10 packs for review.
      10 packs received = 10 to hold + 0 within limits + 0 dispensed + 0 discarded
      There are no scans for Quay, so the readings there aren't used.

      HOLD FOR REVIEW
      Place  Product  Batch  Packs  Over the limit
      Depot  Insulin  N41    10     warm 30m

      HOW THE EXPOSURE BUILT UP

      10 packs of Insulin, batch N41, in Depot
        warm for 30m, OVER the limit of 20m
          2027-01-04 08:00 to 2027-01-04 08:30  Depot  30m, up to 15 °C  total 30m

      """,
  }
}

test "one alias is one probe, however it's spelled and whichever file it's in" with scenarios {
  logs = [
    log_file([steady("MR-FRIDGE-01", 15, from: 0, to: 0)]),
    log_file([steady("mr-fridge-01", 4, from: 5, to: 35)]),
  ]
  expect run_on(ten_in_mill_road, logs, "--all", aliases: one_alias).stdout
    .contains("warm for 5m, within")
}

test "an alias's place is named if it has readings but no scans" with scenarios {
  file = one_alias + "QS-00,QUAY STREET\nQS-01,Quay Street\nQS-02,quay street\nTL-0042,Tote 1\n"
  logs = ["MR-FRIDGE-01", "Annex", "QS-01", "QS-02"].map(label => log_file([
    steady(label, 5, from: 0, to: 0),
  ]))
  expect run_on(ten_in_mill_road, logs, aliases: file) == CommandResult {
    stdout: """
      Stock at 2027-01-04 08:00 UTC: nothing to hold.
      10 packs received = 0 to hold + 10 within limits + 0 dispensed + 0 discarded
      There are no scans for Annex, Quay Street, so the readings there aren't used.

      """,
  }
}

type Site = depot | tote | annex
type Tag = t1 | t2 | t3 | t4
type Minute = Int where 0 <= it <= 180
type Degrees = Int where -1 <= it <= 27

data Logged { minute: Minute, tag: Tag, celsius: Degrees }

// Each trip takes a new pack from the depot to the tote, and no scan names the annex. `sites` has
// the place of each tag that's an alias.
fn run_trips(trips: [Minute], sites: [Site?; 4], rows: [Logged]) -> CommandResult {
  var scans = copy ten_in_depot, file = "alias,place\n"
  for minute in trips {
    scans.add("{after_eight(minute)},receive,Insulin,N41,1,,Depot\n")
    scans.add("{after_eight(minute)},move,Insulin,N41,1,Depot,Tote\n")
  }

  for tag in Tag.all {
    site = sites[Int(tag)] else continue
    file.add("{tag},{if tag is :t1 { site.name.upper_ascii() } else { site.name }}\n")
  }

  lines = rows.map(row => "{after_eight(row.minute)},{row.tag},{row.celsius}\n")
  run_on(scans, ["time,place,celsius\n{lines.join("")}"], "--all", aliases: file)
}

test "an alias never changes where packs are, or how many are there" (
  trips: List<Minute>,
  sites: [Site?; 4],
  rows: List<Logged>,
) with scenarios {
  var expected: List<Text> = ["10 packs of Insulin, batch N41, in Depot"]
  if not trips.is_empty() {
    expected.push("{trips.size.with_noun("pack", "packs")} of Insulin, batch N41, in Tote")
  }

  report = run_trips(trips, sites, rows).stdout
  portions = report.lines().filter(line => line.contains(" of Insulin"))
  expect portions.sorted().join("\n") == expected.sorted().join("\n")
}

test "a row whose alias is in no log changes nothing" (
  trips: List<Minute>,
  sites: [Site?; 4],
  rows: List<Logged>,
  unused: Tag,
  site: Site,
) with scenarios {
  others = rows.filter(row => row.tag != unused)
  var listed = sites, unlisted = sites
  (listed[Int(unused)], unlisted[Int(unused)]) = (site, none)

  result = run_trips(trips, listed, others)
  expect result.exit_code <= 1 and result == run_trips(trips, unlisted, others)
}
