import time
import ./helpers { log_of, minute, problem_in, usual_limits }
import ./limits { Kind }

fn read_files(files: [Str]) -> Readings {
  var places = Places.new(), readings = Readings.new()
  for rows in files {
    readings.add_file("time,place,celsius\n{rows}", Aliases.new(), edit places)
  }

  readings
}

test "a place's readings are gathered from every file" {
  logs = read_files([
    "1970-01-01T00:10:00Z,Tote,-0.0625\n1970-01-01T00:10:00Z,Depot,4",
    "1970-01-01T00:00:00Z,tote,5.5",
  ]).into_logs()

  expect logs.of(Place(0)) == log_of([(0, 5.5), (10, -0.0625)])
  expect logs.of(Place(1)) == log_of([(10, 4)])
  expect logs.of(Place(2)) == log_of([])
}

test "a missed reading is a gap, but shows that time has passed" {
  readings = read_files(["1970-01-01T00:50:00Z,Tote,\n1970-01-01T00:00:00Z,Tote,5"])
  expect readings.latest == minute(50)
  expect readings.into_logs().of(Place(0)) == log_of([(0, 5)])
}

test "other columns are ignored, even if they share a name" {
  var places = Places.new(), readings = Readings.new()
  text = "time,place,celsius,unit,humidity,unit\n1970-01-01T00:00:00Z,Tote,5,C,40,%\n"
  readings.add_file(text, Aliases.new(), edit places)
  expect readings.into_logs().of(Place(0)) == log_of([(0, 5)])
}

test "a log with two probe columns is refused" {
  var places = Places.new(), readings = Readings.new()
  expect problem_in(
    () => readings.add_file("time,place,probe,celsius,Probe\n", Aliases.new(), edit places)
  ) == "1: two columns have the same name"
}

test "a heading that only contains probe is refused, unless the log has a probe column" {
  var places = Places.new(), readings = Readings.new()
  header = "time,place,celsius,Probe type"
  expect readings.add_file("{header},probe\n", Aliases.new(), edit places) succeeds
  expect problem_in(() => readings.add_file("\n{header}\n", Aliases.new(), edit places))
    .starts_with(`2: the header has "Probe type" but no column named probe`)
}

test "a reading that isn't a temperature is refused" {
  expect problem_in(() => _ = read_files(["1970-01-01T00:00:00Z,Tote,-999"]))
    == `2: celsius should be above absolute zero, but it's "-999"`
  expect problem_in(() => _ = read_files(["1970-01-01T00:00:00Z,Tote,{each("NaN", "ERR", "41F")}"]))
    .starts_with("2: celsius should be a number")
}

type Minute = Int where 0 <= it <= 60
type Degrees = Int where -1 <= it <= 27
type Name = door | back

// The time that packs are charged for an hour in the depot, given these rows of its log. Its
// aliases are D1 and D2.
fn charged(kind: Kind, rows: [Text]) -> Duration {
  var places = Places.new(), readings = Readings.new()
  labels = aliases.parse("alias,place\nD1,Depot\nD2,Depot\n", places)
  readings.add_file("time,place,probe,celsius\n{rows.join("")}", labels, edit places)
  spells = readings.into_logs().of(Place(0)).spells(kind, usual_limits, minute(0), minute(60))
  spells.sum(spell => spell.length().seconds()) * 1s
}

fn row(at: Int, probe: Str, degrees: Int, label: Str = "Depot") -> Text {
  "{time.format(minute(at))},{label},{probe},{degrees}\n"
}

test "another probe's readings never lower the warm, hot or frozen time" (
  known: List<(Minute, Name?, Degrees)>,
  added: List<(Minute, Degrees)>,
) {
  before = known.map(((at, name, degrees)) => row(at, name?.name else "", degrees))
  after = before + added.map(((at, degrees)) => row(at, "new", degrees))
  for kind in [Kind.warm, :hot, :frozen] { expect charged(kind, after) >= charged(kind, before) }
}

test "another label's readings never lower the warm, hot or frozen time" (
  known: List<(Minute, Name?, Degrees)>,
  added: List<(Minute, Name?, Degrees)>,
) {
  (first, second) = each(("Depot", "D1"), ("D1", "Depot"), ("D1", "D2"))
  before = known.map(((at, name, degrees)) => row(at, name?.name else "", degrees, first))
  after = before + added.map(((at, name, degrees)) => row(at, name?.name else "", degrees, second))
  for kind in [Kind.warm, :hot, :frozen] { expect charged(kind, after) >= charged(kind, before) }
}
