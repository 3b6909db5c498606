// Lemmas about logs and spells.
part of temperatures

// A run of samples says the same as all of them, at any time that it reaches past on both sides.
proof fn only_neighbors_matter(
  samples: [Sample],
  from: Int,
  to: Int,
  kind: Kind,
  limits: Limits,
  now: Moment,
) {
  require in_order(samples), 0 <= from <= to <= samples.size
  require from == 0 or (from < to and samples[from].time <= now)
  require to == samples.size or (from < to and now < samples[to - 1].time)

  claim shows(samples[from..to], kind, limits, now) == shows(samples, kind, limits, now)

  part = samples[from..to]
  prove every at in 0..samples.size {
    speaks_for(samples, at, limits.max_gap, now) == speaks_for(part, at - from, limits.max_gap, now)
  }

  prove every at in 0..part.size {
    speaks_for(samples, at + from, limits.max_gap, now) == speaks_for(part, at, limits.max_gap, now)
  }

  prove is_monitored(part, limits.max_gap, now) == is_monitored(samples, limits.max_gap, now)
}
