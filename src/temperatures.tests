import ./helpers { log_of, minute, probe_of, spell, usual_limits }

fn Log.between(self, kind: Kind, start: Int, end: Int) -> List<Spell> {
  @spells(kind, usual_limits, minute(start), minute(end))
}

test "a warm spell runs from the last cold reading to the next, and keeps its peak" {
  log = log_of([(0, 5), (10, 5), (20, 9), (30, 14.5), (40, 10), (50, 5), (60, 5)])
  expect log.between(:warm, 0, 60) == [spell(10, 50, 14.5)]
  expect log.between(:frozen, 0, 60) == [] and log.between(:unmonitored, 0, 60) == []
}

test "only the part of a spell within the stay counts" {
  log = log_of([(0, 5), (10, 20), (20, 9), (30, 9), (40, 5)])
  expect log.between(:warm, 22, 35) == [spell(22, 35, 9)]
  expect log.between(:warm, 40, 50) == [] and log.between(:warm, 15, 15) == []
}

test "the top of the range isn't warm, and the freezing point is frozen" {
  log = log_of([(0, 8), (10, 0.1), (20, 0), (30, -2), (40, 8)])
  expect log.between(:warm, 0, 40) == []
  expect log.between(:frozen, 0, 40) == [spell(10, 40, -2)]
}

test "time above the ceiling is hot as well as warm, if there is a ceiling" {
  log = log_of([(0, 5), (10, 25), (20, 40), (30, 5)])
  expect log.between(:hot, 0, 30) == [spell(10, 30, 40)]
  expect log.between(:warm, 0, 30) == [spell(0, 30, 40)]
  expect log.spells(:hot, Limits { ..usual_limits, never_above: none }, minute(0), minute(30)) == []
}

test "time is unmonitored before the log, in its gaps and after it" {
  log = log_of([(10, 5), (25, 5), (60, 5)])
  expect log.between(:unmonitored, 0, 100) == [spell(0, 10), spell(40, 60), spell(75, 100)]
  expect log_of([]).between(:unmonitored, 0, 100) == [spell(0, 100)]
}

test "a lone reading that's out of range still counts, even at the end of the stay" {
  expect log_of([(50, -4)]).between(:frozen, 0, 100) == [spell(35, 65, -4)]
  expect log_of([(0, 5), (10, -4)]).between(:frozen, 0, 10) == [spell(0, 10, -4)]
}

test "readings may be out of order, and a tie hides neither extreme" {
  log = log_of([(20, 5), (10, 5), (10, 12), (10, -1), (10, 5), (0, 5)])
  expect log.between(:warm, 0, 20) == [spell(0, 20, 12)]
  expect log.between(:frozen, 0, 20) == [spell(0, 20, -1)]
}

test "several probes' spells are one if they touch or overlap, with the most extreme reading" {
  log = Log {
    probes: [
      probe_of([(30, 5), (35, 9), (40, 5), (50, 5), (55, 10), (60, 5)]),
      probe_of([(0, 5), (15, 12), (30, 5)]),
      probe_of([(5, 5), (10, 20), (15, 5)]),
    ],
  }

  expect log.between(:warm, 0, 60) == [spell(0, 40, 20), spell(50, 60, 10)]
  expect log.between(:warm, 15, 60) == [spell(15, 40, 12), spell(50, 60, 10)]
}

test "a place is unmonitored only while all its probes are" {
  log = Log { probes: [probe_of([(10, 5), (60, 5)]), probe_of([(20, 5), (75, 5)])] }
  expect log.between(:unmonitored, 0, 100) == [spell(0, 10), spell(35, 60), spell(90, 100)]
}

type Minute = Int where 0 <= it <= 120
type Degrees = Int where -1 <= it <= 27

// The readings that speak for one minute, found with no sorting or searching.
fn nearby(readings: [(Minute, Degrees)], now: Int) -> List<(Minute, Degrees)> {
  latest = readings.map(((at, _)) => at).filter(at => at <= now).max()
  next = readings.map(((at, _)) => at).filter(at => at > now).min()
  readings.filter(((at, _)) => {
    (at == latest and now - at < 15) or (at == next and at - now <= 15)
  })
}

fn is_exposed(readings: [(Minute, Degrees)], kind: Kind, now: Int) -> Bool {
  near = nearby(readings, now)
  match kind {
    :warm => near.any(((_, degrees)) => degrees > 8)
    :hot => near.any(((_, degrees)) => degrees > 25)
    :frozen => near.any(((_, degrees)) => degrees <= 0)
    :unmonitored => not readings.any(((at, _)) => now - 15 < at <= now)
  }
}

type Probes = List<List<(Minute, Degrees)>> where it.size <= 3

fn celsius(degrees: Int) -> Celsius { Celsius.units(degrees * 1_000_000) }

test "spells match a minute-by-minute model" (probes: Probes, kind: Kind, a: Minute, b: Minute) {
  log = Log {
    probes: probes.map(it => probe_of(it.map(((at, degrees)) => (Int(at), celsius(degrees))))),
  }

  (start, end) = (min(a, b), max(a, b))
  spells = log.between(kind, start, end)
  for now in -20..140 {
    exposed = probes.count(readings => is_exposed(readings, kind, now))
    expect spells.any(found => found.start <= minute(now) < found.end)
      == (start <= now < end
        and if kind is :unmonitored { exposed == probes.size } else { exposed > 0 })
  }

  for at in 1..spells.size { expect spells[at - 1].end < spells[at].start }

  for found in spells {
    var seen = List<Celsius>()
    for now in start..end {
      if not (found.start <= minute(now) < found.end) { continue }
      for (_, degrees) in probes.flat_map(it => nearby(it, now)) { seen.push(celsius(degrees)) }
    }

    expect found.extreme == match kind {
      :warm | :hot => seen.max()
      :frozen => seen.min()
      :unmonitored => none
    }
  }
}
