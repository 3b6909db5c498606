// Lemmas about logs and spells.
part of temperatures

// A run of samples says the same as all of them, at any time that it reaches past on both sides.
proof fn only_neighbors_matter(
  samples: [Sample],
  from: Int,
  to: Int,
  kind: Kind,
  limits: Limits,
  now: Moment,
) {
  require in_order(samples), 0 <= from <= to <= samples.size
  require from == 0 or (from < to and samples[from].time <= now)
  require to == samples.size or (from < to and now < samples[to - 1].time)

  claim shows(samples[from..to], kind, limits, now) == shows(samples, kind, limits, now)
}

// A stretch that's exposed throughout counts in full, and one that never is counts for nothing.
proof fn steady(
  log: Log,
  kind: Kind,
  limits: Limits,
  start: Moment,
  end: Moment,
  is_exposed: Bool,
) {
  require start <= end
  require every now: Moment {
    if start <= now < end { log.is_exposed(kind, limits, now) == is_exposed }
  }

  decreases end.micros() - start.micros()

  claim log.exposure(kind, limits, start, end) == if is_exposed { end - start } else { 0s }

  if start < end { steady(log, kind, limits, start, end - 1us, is_exposed) }
}

proof fn lengths_add_up(
  log: Log,
  kind: Kind,
  limits: Limits,
  spells: [Spell],
  start: Moment,
  end: Moment,
) {
  require are_apart(spells, start, end)
  require every now: Moment {
    if start <= now < end { covers(spells, now) == log.is_exposed(kind, limits, now) }
  }

  claim length_of(spells) == log.exposure(kind, limits, start, end)

  if spells.last() is some(last) {
    earlier = spells[..spells.size - 1]
    lengths_add_up(log, kind, limits, earlier, start, last.start)
    steady(log, kind, limits, last.start, last.end, true)
    steady(log, kind, limits, last.end, end, false)
    cut_changes_nothing(log, kind, limits, start, last.start, last.end)
    cut_changes_nothing(log, kind, limits, start, last.end, end)
  } else if start <= end {
    steady(log, kind, limits, start, end, false)
  }
}

pub spec fn Log.has_probes_of(self, other: Log) -> Bool {
  every probe in other.probes { @probes.has(probe) }
}

// Whatever a place's other probes read, they take no warm, hot or frozen time from a stay.
pub proof fn more_probes_hide_nothing(
  log: Log,
  more: Log,
  kind: Kind,
  limits: Limits,
  start: Moment,
  end: Moment,
) {
  require kind is not :unmonitored and more.has_probes_of(log)
  decreases end.micros() - start.micros()

  claim more.exposure(kind, limits, start, end) >= log.exposure(kind, limits, start, end)

  if start < end {
    more_probes_hide_nothing(log, more, kind, limits, start, end - 1us)
  }
}
