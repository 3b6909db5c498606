// Tests that the report names the places that have readings but no scans.
import server/scenarios { CommandResult }
import ./command { after_eight, run_on, ten_in_depot }

test "a misspelled place in a log is named" with scenarios {
  log = "time,place,celsius,note\r\n"
    + "2027-01-04T08:00:00Z,Depot,5,\"checked, fine\"\r\n"
    + "2027-01-04T08:15:00Z,Depto,30,\r\n"
    + "2027-01-04T08:30:00Z,Depot,5,\r\n"

  expect run_on(ten_in_depot, [log]) == CommandResult {
    stdout: """
      Stock at 2027-01-04 08:30 UTC: nothing to hold.
      10 packs received = 0 to hold + 10 within limits + 0 dispensed + 0 discarded
      There are no scans for Depto, so the readings there aren't used.

      """,
  }
}

test "places without scans come after those without readings, whatever --at says" with scenarios {
  scans = ten_in_depot + """
    2027-01-04T08:10:00Z,move,Insulin,N41,2,Depot,Bench
    2027-01-04T09:00:00Z,move,Insulin,N41,3,Depot,Tote 1

    """
  log = """
    time,place,celsius
    2027-01-04T08:00:00Z,Depot,5
    2027-01-04T08:00:00Z,Spare,4
    2027-01-04T08:00:00Z,Tote 1,5
    2027-01-04T08:15:00Z,SPARE,4
    2027-01-04T08:30:00Z,Depot,5
    2027-01-04T08:45:00Z,Annex,6

    """

  expect run_on(scans, [log], "--at 2027-01-04T08:30:00Z") == CommandResult {
    stdout: """
      Stock at 2027-01-04 08:30 UTC: nothing to hold.
      10 packs received = 0 to hold + 10 within limits + 0 dispensed + 0 discarded
      There are no readings for Bench, so all time there is unmonitored.
      There are no scans for Spare, Annex, so the readings there aren't used.

      """,
  }
}

type Site = depot | tote | spare | annex | van
type Minute = Int where 0 <= it <= 60

// A row of a log. A missed reading leaves the temperature blank.
data Logged { minute: Minute, site: Site, is_upper: Bool, is_missed: Bool }

fn Logged.spelling(self) -> Text {
  if @is_upper { @site.name.upper_ascii() } else { @site.name }
}

fn Logged.line(self) -> Text {
  "{after_eight(@minute)},{@spelling()},{if @is_missed { "" } else { "5" }}\n"
}

test "no reading is dropped unless the report names its place" (
  deliveries: List<(Minute, Site)>,
  first_log: List<Logged>,
  second_log: List<Logged>,
  at: Minute,
) with scenarios {
  scans =
    deliveries.map(((minute, site)) => "{after_eight(minute)},receive,Insulin,N41,1,,{site}\n")
  rows = first_log + second_log
  var names = List<Text>(), known = [Site.depot] + deliveries.map(((_, site)) => site)
  for row in rows {
    if known.has(row.site) { continue }
    known.push(row.site)
    if rows.any(it => it.site == row.site and not it.is_missed) { names.push(row.spelling()) }
  }

  logs =
    [first_log, second_log].map(log => "time,place,celsius\n" + log.map(row => row.line()).join(""))
  result = run_on(ten_in_depot + scans.join(""), logs, "--at {after_eight(at)}")
  expect result.exit_code == 0
  expect result.stdout.lines().filter(line => line.contains("no scans")).join("\n")
    == if names.is_empty() {
      ""
    } else {
      "There are no scans for {names.join(", ")}, so the readings there aren't used."
    }
}
