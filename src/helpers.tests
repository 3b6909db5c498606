// Short ways to write headers, times, limits and logs in tests. command.tests has the helpers for
// running the whole command.
import ./limits { Allowance, Celsius, Kind, Limits, Release }
import ./sheet { BadLine }
import ./temperatures { Log, Probe, Reading, Spell }

pub const limits_header: Str =
  "product,warm_above,never_above,frozen_at,max_warm,max_frozen,max_unmonitored,max_gap\n"

pub const scans_header: Str = "time,action,product,batch,packs,from,to\n"
pub const releases_header: Str = "time,action,product,batch,packs,from,to,by,allows\n"

pub fn minute(n: Int) -> Moment { Moment.epoch() + n * 1m }

pub fn spell(start: Int, end: Int, extreme: Celsius? = none) -> Spell {
  Spell { start: minute(start), end: minute(end), extreme }
}

pub const usual_limits = Limits {
  warm_above: 8,
  never_above: 25,
  frozen_at: 0,
  max_warm: 1h,
  max_frozen: 0s,
  max_unmonitored: 2h,
  max_gap: 15m,
}

pub fn release_of(lengths: [(Kind, Allowance)]) -> Release {
  var release = Release { by: "Ana", allows: [none; Kind.all.size] }
  for (kind, length) in lengths { release.allows[Int(kind)] = length }
  release
}

// Each reading is a minute and a temperature.
pub fn probe_of(readings: [(Int, Celsius)]) -> Probe {
  Probe.new(readings.map(((at, celsius)) => Reading { time: minute(at), celsius }))
}

// The log of a place with one probe, or with none if there are no readings.
pub fn log_of(readings: [(Int, Celsius)]) -> Log {
  Log { probes: if readings.is_empty() { [] } else { [probe_of(readings)] } }
}

// Returns the line and the message with which `parse` refuses its input.
pub fn problem_in(parse: fn() fails BadLine) -> Text {
  parse() catch e { return "{e.line}: {e.message}" }
  "nothing was refused"
}
