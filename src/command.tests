// Runs the real main on a simulated machine. A test with records of its own calls `run_on`. One
// that starts from the example's files calls `run_command` inside `with_example`.
import server/scenarios { CommandResult, run_command }
import ./helpers { limits_header, scans_header }
import ./main

const example_files: [(Str, [u8])] = embed "../example/"
pub const example_report: [u8] = embed "../example/report.txt"
pub const example: Str = "--limits limits.csv --scans scans.csv fridges.csv totes.csv"
pub const every_input: Text = "{example} --aliases aliases.csv"

pub fn with_example(scene: fn()) {
  scenarios.run(main.main, autostart: false, files: example_files, scene)
}

// Takes whole files, which it names scans.csv, aliases.csv, and log1.csv onward. The products are
// Insulin and Vaccine, which have the same limits.
pub fn run_on(
  scans: Str,
  logs: [Text],
  options: Str = "",
  aliases: Str? = none,
  max_warm: Str = "1h",
  never_above: Str = "25",
) -> CommandResult {
  var limits: Text = limits_header
  for product in ["Insulin", "Vaccine"] {
    limits.add("{product},8,{never_above},0,{max_warm},0m,1h,30m\n")
  }

  var files: List<(Text, Str)> = [("limits.csv", limits), ("scans.csv", scans)]
  var command = "--limits limits.csv --scans scans.csv {options}"
  if aliases is some(file) {
    files.push(("aliases.csv", file))
    command.add(" --aliases aliases.csv")
  }

  for index, log in logs {
    files.push(("log{index + 1}.csv", log))
    command.add(" log{index + 1}.csv")
  }

  var result = CommandResult {}
  disk = files.map(file => (file.0[..], file.1.bytes))
  scenarios.run(main.main, autostart: false, files: disk, () => { result = run_command(command) })
  result
}

pub fn refusal(message: Str) -> CommandResult {
  CommandResult { exit_code: 2, stderr: "fridgetime: {message}\n" }
}

// A file of scans, to which a test may add more.
pub const ten_in_depot: Text = scans_header + "2027-01-04T08:00:00Z,receive,Insulin,N41,10,,Depot\n"

pub const warm_tote_log: Str = """
  time,place,celsius
  2027-01-04T08:00:00Z,Tote,15
  2027-01-04T08:30:00Z,Tote,15
  2027-01-04T08:00:00Z,Depot,4
  2027-01-04T08:30:00Z,Depot,4

  """

pub fn after_eight(minutes: Int) -> Text {
  "2027-01-04T{(8 + minutes / 60).zero_pad(2)}:{(minutes % 60).zero_pad(2)}:00Z"
}

// The same reading every half hour, from `first` to `last`, which are in minutes after 08:00.
pub data Stretch { place: Text, celsius: Int, first: Int, last: Int }

pub fn steady(place: Str, celsius: Int, from: Int, to: Int) -> Stretch {
  Stretch { place, celsius, first: from, last: to }
}

// The file has a probe column only if it's given a `probe`.
pub fn log_file(stretches: [Stretch], probe: Str? = none) -> Text {
  (heading, cell) = if probe is some(name) { (",probe", ",{name}") } else { ("", "") }
  var log = "time,place,celsius{heading}\n"
  for Stretch { place, celsius, first, last } in stretches {
    for minutes in first..=last by 30 {
      log.add("{after_eight(minutes)},{place},{celsius}{cell}\n")
    }
  }

  log
}
