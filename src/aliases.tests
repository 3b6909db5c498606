import server/scenarios { CommandResult, run_command, write_file }
import ./helpers { problem_in }
import ./main

// The scans name only the depot.
fn read_rows(rows: Str) -> Aliases {
  var scanned = Places.new()
  _ = scanned.find_or_add("Dépôt")
  parse("alias,place\n{rows}", scanned)
}

fn problem_with(rows: Str) -> Text { problem_in(() => _ = read_rows(rows)) }

test "an alias is found whatever its case, and its place needn't be scanned" {
  known = read_rows(" KÜHL-1 ,Dépôt\n,\nTL-0042, Tote 1\n")
  expect known.find("kühl-1") == Alias { line: 2, name: "KÜHL-1", place: "Dépôt" }
  expect known.find("tl-0042") == Alias { line: 4, name: "TL-0042", place: "Tote 1" }
  expect known.find("Tote 1") is none
}

test "the header needs both columns, but no rows" {
  expect read_rows("").find("TL-0042") is none
  expect problem_in(() => _ = parse("", Places.new())) == "1: the header has no column named alias"
  expect problem_in(() => _ = parse("alias\n", Places.new()))
    == "1: the header has no column named place"
}

test "both cells have to be names" {
  expect problem_with(" ,Tote 1\n") == "2: alias should be a name, but it's blank"
  expect problem_with("TL-0042,\n") == "2: place should be a name, but it's blank"
  expect problem_with("TL-0042,Tote\u{1b}[2J\n") == "2: place has a control character in it"
}

test "an alias can't be listed twice, even for the same place" {
  expect problem_with("TL-0042,Tote 1\ntl-0042,{each("Tote 1", "Tote 2")}\n")
    == "3: tl-0042 is already an alias, on line 2"
}

test "an alias can't be a scanned place" {
  expect problem_with("DÉPÔT,Tote 1\n")
    == "2: DÉPÔT is a place in the scans, so it can't be an alias"
}

test "an alias can't be the place of an earlier row, a later one or its own" {
  message = "van is a place in this file, so it can't be an alias"
  expect problem_with("TL-0042,Van\nvan,Tote 1\n") == "3: {message}"
  expect problem_with("van,Tote 1\nTL-0042,Van\n") == "2: {message}"
  expect problem_with("van,Van\n") == "2: {message}"
}

// The rest of these tests run the real main.

const ten_in_mill_road: Str = "2027-01-04T08:00:00Z,receive,Insulin,N41,10,,Mill Road\n"
const one_alias: Str = "alias,place\nMR-FRIDGE-01,Mill Road\n"
const two_aliases: Str = "alias,place\nMR-FRIDGE-01,Mill Road\nMR-FRIDGE-02,Mill Road\n"

// Insulin may be warm for 1h, and unmonitored for 1h.
fn run_on(scans: Str, aliases_file: Str, logs: [Text], options: Str = "") -> CommandResult {
  limits = "product,warm_above,never_above,frozen_at,max_warm,max_frozen,max_unmonitored,max_gap\n"
    + "Insulin,8,25,0,1h,0m,1h,30m\n"
  with_header = "time,action,product,batch,packs,from,to\n{scans}"
  files: [(Str, [u8])] = [
    ("limits.csv", limits),
    ("scans.csv", with_header),
    ("aliases.csv", aliases_file),
  ]

  var result = CommandResult {}
  scenarios.run(main.main, autostart: false, files: files, () => {
    var command = "--limits limits.csv --scans scans.csv --aliases aliases.csv {options}"
    for index, log in logs {
      write_file("log{index}.csv", log)
      command.add(" log{index}.csv")
    }

    result = run_command(command)
  })

  result
}

fn after_eight(minutes: Int) -> Text {
  "2027-01-04T{(8 + minutes / 60).zero_pad(2)}:{(minutes % 60).zero_pad(2)}:00Z"
}

// A reading every half hour, from `first` minutes after 08:00.
fn log_of(label: Str, first: Int, temperatures: [Int], probe: Str? = none) -> Text {
  (heading, cell) = if probe is some(name) { (",probe", ",{name}") } else { ("", "") }
  var log = "time,place,celsius{heading}\n"
  for index, celsius in temperatures {
    log.add("{after_eight(first + 30 * index)},{label},{celsius}{cell}\n")
  }

  log
}

test "readings under an alias count for its place" with scenarios {
  scans = ten_in_mill_road + "2027-01-04T08:30:00Z,move,Insulin,N41,4,Mill Road,Tote 1\n"
  logs = [log_of("MR-FRIDGE-01", 0, [5; 5]), log_of("TL-0042", 30, [5, 12, 14, 5])]
  expect run_on(scans, one_alias + "TL-0042,Tote 1\n", logs) == CommandResult {
    exit_code: 1,
    stdout: """
      Stock at 2027-01-04 10:00 UTC: hold 4 packs for review.
      10 packs received = 4 to hold + 6 within limits + 0 dispensed + 0 discarded

      HOLD FOR REVIEW
      Place   Product  Batch  Packs  Over the limit
      Tote 1  Insulin  N41    4      warm 1h30m

      HOW THE EXPOSURE BUILT UP

      4 packs of Insulin, batch N41, in Tote 1
        warm for 1h30m, OVER the limit of 1h
          2027-01-04 08:30 to 2027-01-04 10:00  Tote 1  1h30m, up to 14 °C  total 1h30m

      """,
  }
}

test "aliases match as other names do, and the report spells a place as the scans do"
    with scenarios {
  file = "place,note,alias\nMILL ROAD ,by the door, mr-fridge-01\nQuay Street,,QS-FRIDGE-01\n"
  logs = [log_of("MR-Fridge-01", 0, [5; 5])]
  expect run_on(ten_in_mill_road, file, logs, "--all") == CommandResult {
    stdout: """
      Stock at 2027-01-04 10:00 UTC: nothing to hold.
      10 packs received = 0 to hold + 10 within limits + 0 dispensed + 0 discarded

      WITHIN LIMITS
      Place      Product  Batch  Packs  Over the limit
      Mill Road  Insulin  N41    10     no

      HOW THE EXPOSURE BUILT UP

      10 packs of Insulin, batch N41, in Mill Road
        no exposure

      """,
  }
}

test "a place may have readings under several aliases and its own name" with scenarios {
  logs = [
    log_of("MR-FRIDGE-01", 0, [5, 5]),
    log_of("Mill Road", 60, [4]),
    log_of("MR-FRIDGE-02", 180, [5, 6]),
  ]
  expect run_on(ten_in_mill_road, two_aliases, logs) == CommandResult {
    exit_code: 1,
    stdout: """
      Stock at 2027-01-04 11:30 UTC: hold 10 packs for review.
      10 packs received = 10 to hold + 0 within limits + 0 dispensed + 0 discarded

      HOLD FOR REVIEW
      Place      Product  Batch  Packs  Over the limit
      Mill Road  Insulin  N41    10     unmonitored 1h30m

      HOW THE EXPOSURE BUILT UP

      10 packs of Insulin, batch N41, in Mill Road
        unmonitored for 1h30m, OVER the limit of 1h
          2027-01-04 09:30 to 2027-01-04 11:00  Mill Road  1h30m  total 1h30m

      """,
  }
}

test "a label that isn't listed is still unused, and named" with scenarios {
  logs = [log_of("MR-FRIDGE-01", 0, [5; 5])]
  expect run_on(ten_in_mill_road, "alias,place\n", logs) == CommandResult {
    exit_code: 1,
    stdout: """
      Stock at 2027-01-04 10:00 UTC: hold 10 packs for review.
      10 packs received = 10 to hold + 0 within limits + 0 dispensed + 0 discarded
      There are no readings for Mill Road, so all time there is unmonitored.
      There are no scans for MR-FRIDGE-01, so the readings there aren't used.

      HOLD FOR REVIEW
      Place      Product  Batch  Packs  Over the limit
      Mill Road  Insulin  N41    10     unmonitored 2h

      HOW THE EXPOSURE BUILT UP

      10 packs of Insulin, batch N41, in Mill Road
        unmonitored for 2h, OVER the limit of 1h
          2027-01-04 08:00 to 2027-01-04 10:00  Mill Road  2h  total 2h

      """,
  }
}

fn refusal(message: Str) -> CommandResult {
  CommandResult { exit_code: 2, stderr: "fridgetime: aliases.csv:{message}\n" }
}

test "a bad row names the aliases file and its line, and gives no report" with scenarios {
  logs = [log_of("MR-FRIDGE-01", 0, [5; 3])]
  expect run_on(ten_in_mill_road, one_alias + "TL-0042, \n", logs)
    == refusal("3: place should be a name, but it's blank")
  expect run_on(ten_in_mill_road, one_alias + "TL-0042,Tote 1\nmr-fridge-01,Mill Road\n", logs)
    == refusal("4: mr-fridge-01 is already an alias, on line 2")
  expect run_on(ten_in_mill_road, "alias,place\nFridge 1,Mill Road\nMR-FRIDGE-01,Fridge 1\n", logs)
    == refusal("2: Fridge 1 is a place in this file, so it can't be an alias")
}

test "a place that's only scanned after --at can't be an alias" with scenarios {
  scans = ten_in_mill_road + "2027-01-04T09:00:00Z,move,Insulin,N41,4,Mill Road,Tote 1\n"
  logs = [log_of("MR-FRIDGE-01", 0, [5; 3])]
  expect run_on(scans, one_alias + "tote 1,Mill Road\n", logs, "--at 2027-01-04T08:30:00Z")
    == refusal("3: tote 1 is a place in the scans, so it can't be an alias")
}

test "a cold logger doesn't hide a warm one that has another label" with scenarios {
  (warm, cold) = each(
    ("MR-FRIDGE-01", "MR-FRIDGE-02"),
    ("MR-FRIDGE-01", "Mill Road"),
    ("Mill Road", "MR-FRIDGE-01"),
  )
  probe: Str? = each(none, "1")
  logs = [
    log_of(warm, 0, [15; 5], probe),
    log_of(cold, 5, [4; 4], probe),
    log_of(cold, 25, [4; 4], probe),
  ]

  result = run_on(ten_in_mill_road, two_aliases, logs)
  expect result.exit_code == 1 and result.stdout.contains("warm for 2h, OVER the limit of 1h")
}

test "one alias is one probe, however it's spelled and whichever file it's in" with scenarios {
  logs = [log_of("MR-FRIDGE-01", 0, [15]), log_of("mr-fridge-01", 5, [4, 4])]
  expect run_on(ten_in_mill_road, one_alias, logs, "--all").stdout.contains("warm for 5m, within")
}

test "an alias's place is named if it has readings but no scans" with scenarios {
  file = one_alias + "QS-00,QUAY STREET\nQS-01,Quay Street\nQS-02,quay street\nTL-0042,Tote 1\n"
  logs = ["MR-FRIDGE-01", "Annex", "QS-01", "QS-02"].map(label => log_of(label, 0, [5]))
  expect run_on(ten_in_mill_road, file, logs) == CommandResult {
    stdout: """
      Stock at 2027-01-04 08:00 UTC: nothing to hold.
      10 packs received = 0 to hold + 10 within limits + 0 dispensed + 0 discarded
      There are no scans for Annex, Quay Street, so the readings there aren't used.

      """,
  }
}

type Site = depot | tote | annex
type Tag = t1 | t2 | t3 | t4
type Minute = Int where 0 <= it <= 180
type Degrees = Int where -1 <= it <= 27

data Logged { minute: Minute, tag: Tag, celsius: Degrees }

// Each trip takes a new pack from the depot to the tote, and no scan names the annex. `sites` has
// the place of each tag that's an alias.
fn run_trips(trips: [Minute], sites: [Site?; 4], rows: [Logged]) -> CommandResult {
  var scans = "2027-01-04T08:00:00Z,receive,Insulin,N41,10,,Depot\n", file = "alias,place\n"
  for minute in trips {
    scans.add("{after_eight(minute)},receive,Insulin,N41,1,,Depot\n")
    scans.add("{after_eight(minute)},move,Insulin,N41,1,Depot,Tote\n")
  }

  for tag in Tag.all {
    site = sites[Int(tag)] else continue
    file.add("{tag},{if tag is :t1 { site.name.upper_ascii() } else { site.name }}\n")
  }

  lines = rows.map(row => "{after_eight(row.minute)},{row.tag},{row.celsius}\n")
  run_on(scans, file, ["time,place,celsius\n{lines.join("")}"], "--all")
}

test "an alias never changes where packs are, or how many are there" (
  trips: List<Minute>,
  sites: [Site?; 4],
  rows: List<Logged>,
) with scenarios {
  var expected: List<Text> = ["10 packs of Insulin, batch N41, in Depot"]
  if not trips.is_empty() {
    expected.push("{trips.size.with_noun("pack", "packs")} of Insulin, batch N41, in Tote")
  }

  report = run_trips(trips, sites, rows).stdout
  portions = report.lines().filter(line => line.contains(" of Insulin"))
  expect portions.sorted().join("\n") == expected.sorted().join("\n")
}

test "a row whose alias is in no log changes nothing" (
  trips: List<Minute>,
  sites: [Site?; 4],
  rows: List<Logged>,
  unused: Tag,
  site: Site,
) with scenarios {
  others = rows.filter(row => row.tag != unused)
  var listed = sites, unlisted = sites
  (listed[Int(unused)], unlisted[Int(unused)]) = (site, none)

  result = run_trips(trips, listed, others)
  expect result.exit_code <= 1 and result == run_trips(trips, unlisted, others)
}
