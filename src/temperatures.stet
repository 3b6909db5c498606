// Finds the warm, frozen and unmonitored spells in a place's temperature log.
part proofs/temperatures

import ./limits { Celsius, Gap, Kind, Limits }
import ./places { Place }

pub data Reading { time: Moment, celsius: Celsius }

// An unbroken stretch of one kind of exposure, from `start` up to but not including `end`.
// `extreme` is the reading that was furthest out of range, and an unmonitored spell has none.
pub data Spell { start: Moment, end: Moment, extreme: Celsius? = none } where start < end

pub fn Spell.length(self) -> Duration { @end - @start }

// Returns the one spell that covers both this and `next`, or none if there's a break between them.
pub fn Spell.joined(self, next: Spell, kind: Kind) -> Spell? {
  if next.start > @end { return none }
  extreme = more_extreme(@extreme, next.extreme, kind)
  Spell { start: @start, end: max(@end, next.end), extreme }
}

pub fn more_extreme(first: Celsius?, second: Celsius?, kind: Kind) -> Celsius? {
  // It's one of the two, and neither goes beyond it.
  claim result == first or result == second
  claim every reading in [first, second] {
    if reading is some(celsius) {
      result is some(extreme)
        and if kind is :frozen { extreme <= celsius } else { extreme >= celsius }
    }
  }

  (some(a), some(b)) = (first, second) else return first else second
  if kind is :frozen { min(a, b) } else { max(a, b) }
}

// All that a probe read at one time. There can be several readings, as when downloads overlap, and
// neither the warmest nor the coldest may be lost.
data Sample { time: Moment, lowest: Celsius, highest: Celsius }

fn Sample.above(self, line: Celsius) -> Celsius? {
  if @highest > line { @highest } else { none }
}

fn Sample.down_to(self, line: Celsius) -> Celsius? {
  if @lowest <= line { @lowest } else { none }
}

pub type Probe { samples: List<Sample> }
  claim in_order(@samples)

// The samples are in order of time, and no two have the same time.
spec fn in_order(samples: [Sample]) -> Bool {
  every j in 0..samples.size {
    every i in 0..j { samples[i].time < samples[j].time }
  }
}

spec fn Sample.includes(self, reading: Reading) -> Bool {
  @time == reading.time and @lowest <= reading.celsius <= @highest
}

spec fn was_read(readings: [Reading], time: Moment, celsius: Celsius) -> Bool {
  any reading in readings { reading.time == time and reading.celsius == celsius }
}

pub fn Probe.new(take readings: List<Reading>) -> Probe {
  // No reading is lost, whatever their order and however many share a time, and none is invented.
  claim every reading in old readings {
    any sample in result.samples { sample.includes(reading) }
  }

  claim every sample in result.samples {
    was_read(old readings, sample.time, sample.lowest)
      and was_read(old readings, sample.time, sample.highest)
  }

  readings.sort_by(reading => reading.time)
  var samples = List<Sample>()
  for at, Reading { time, celsius } in readings {
    invariant if samples.last() is some(last) { at > 0 and last.time == readings[at - 1].time }

    if edit samples.last() is some(last) and last.time == time {
      last.lowest = min(last.lowest, celsius)
      last.highest = max(last.highest, celsius)
    } else {
      samples.push(Sample { time, lowest: celsius, highest: celsius })
    }
  }

  Probe { samples }
}

// A place's probes are kept apart, so that a cold reading from one can't end another's warm spell.
pub data Log { probes: List<Probe> = [] }

pub data Logs { by_place: Map<Place, Log> }

const no_readings = Log {}

// A place that has no log is unmonitored throughout.
pub fn Logs.of(self, place: Place) -> read Log {
  claim if @by_place.get(place) is some(log) { result == log } else { result.probes.is_empty() }

  @by_place.get(place) else no_readings
}

// A missing log never counts as cold.
pub proof fn missing_log_is_unmonitored(
  logs: Logs,
  place: Place,
  limits: Limits,
  start: Moment,
  end: Moment,
) {
  require not logs.by_place.has(place), start <= end

  claim logs.of(place).exposure(:unmonitored, limits, start, end) == end - start
}

// Whether the place is warm, hot, frozen or unmonitored at one instant. This is the rule that
// README.md gives, and it shares no code with the search for spells.
pub spec fn Log.is_exposed(self, kind: Kind, limits: Limits, now: Moment) -> Bool {
  if kind is :unmonitored {
    every probe in @probes { shows(probe.samples, kind, limits, now) }
  } else {
    any probe in @probes { shows(probe.samples, kind, limits, now) }
  }
}

// The exposed time from `start` to `end`, counted a microsecond at a time.
pub spec fn Log.exposure(self, kind: Kind, limits: Limits, start: Moment, end: Moment) -> Duration {
  decreases end.micros() - start.micros()
  claim 0s <= result <= max(end - start, 0s)

  if end <= start { return 0s }
  last = end - 1us
  @exposure(kind, limits, start, last) + (if @is_exposed(kind, limits, last) { 1us } else { 0s })
}

// Cutting a stay in two, as a scan does, leaves its totals the same.
pub proof fn cut_changes_nothing(
  log: Log,
  kind: Kind,
  limits: Limits,
  start: Moment,
  cut: Moment,
  end: Moment,
) {
  require start <= cut <= end
  decreases end.micros() - cut.micros()

  claim log.exposure(kind, limits, start, cut) + log.exposure(kind, limits, cut, end)
    == log.exposure(kind, limits, start, end)

  if cut < end {
    cut_changes_nothing(log, kind, limits, start, cut, end - 1us)
  }
}

// What one probe's samples say of an instant.
spec fn shows(samples: [Sample], kind: Kind, limits: Limits, now: Moment) -> Bool {
  if kind is :unmonitored { return not is_monitored(samples, limits.max_gap, now) }
  any at in 0..samples.size {
    samples[at].is_out_of_range(kind, limits) and speaks_for(samples, at, limits.max_gap, now)
  }
}

spec fn is_monitored(samples: [Sample], max_gap: Duration, now: Moment) -> Bool {
  any sample in samples { 0s <= now - sample.time < max_gap }
}

spec fn Sample.is_out_of_range(self, kind: Kind, limits: Limits) -> Bool {
  match kind {
    :warm => @highest > limits.warm_above
    :hot => limits.never_above is some(ceiling) and @highest > ceiling
    :frozen => @lowest <= limits.frozen_at
    :unmonitored => false
  }
}

// A sample speaks for the time from the one before it to the one after it, up to `max_gap` each
// way.
spec fn speaks_for(samples: [Sample], at: Int, max_gap: Duration, now: Moment) -> Bool {
  0 <= at < samples.size
    and -max_gap <= now - samples[at].time < max_gap
    and (at == 0 or samples[at - 1].time <= now)
    and (at == samples.size - 1 or now < samples[at + 1].time)
}

pub spec fn covers(spells: [Spell], now: Moment) -> Bool {
  any spell in spells { spell.start <= now < spell.end }
}

pub spec fn length_of(spells: [Spell]) -> Duration {
  claim result >= 0s

  last = spells.last() else return 0s
  length_of(spells[..spells.size - 1]) + (last.end - last.start)
}

// The spells lie between the two times, in order, with a break between each and the next.
spec fn are_apart(spells: [Spell], start: Moment, end: Moment) -> Bool {
  (every spell in spells { start <= spell.start and spell.end <= end })
    and every j in 0..spells.size {
      every i in 0..j { spells[i].end < spells[j].start }
    }
}

// Returns the spells of one kind, in order, that packs go through if they stay from `start` to
// `end`.
pub fn Log.spells(self, kind: Kind, limits: Limits, start: Moment, end: Moment) -> List<Spell> {
  claim are_apart(result, start, end)

  // They cover every instant of the stay at which the place was exposed, and no other.
  claim every now: Moment {
    covers(result, now) == (start <= now < end and @is_exposed(kind, limits, now))
  }

  claim length_of(result) == @exposure(kind, limits, start, end) by {
    lengths_add_up(self, kind, limits, result, start, end)
  }

  // Packs that are there when a reading is out of range never go uncharged.
  claim every probe in @probes {
    every sample in probe.samples {
      if start <= sample.time < end and sample.is_out_of_range(kind, limits) {
        covers(result, sample.time)
      }
    }
  }

  // Most places have one probe, and then there's nothing to combine.
  if @probes is [only] { return only.spells(kind, limits, start, end) }

  found = if kind is :unmonitored {
    @shared_gaps(limits, start, end)
  } else {
    @probes.flat_map(probe => {
      if probe.is_away(limits.max_gap, start, end) {
        []
      } else {
        probe.spells(kind, limits, start, end)
      }
    })
  }

  united(found, kind, start, end)
}

// Puts a stay's spells in order, and makes one of any that touch or overlap.
fn united(take spells: List<Spell>, kind: Kind, start: Moment, end: Moment) -> List<Spell> {
  claim are_apart(result, start, end)
  claim every now: Moment {
    covers(result, now) == (start <= now < end and covers(old spells, now))
  }

  spells.sort_by(spell => spell.start)
  var stay = Stay { kind, start, end }
  for at, spell in spells {
    invariant every now: Moment {
      covers(stay.spells, now) == (start <= now < end and covers(spells[..at], now))
    }

    stay.add(spell.start, spell.end, spell.extreme)
  }

  stay.spells
}

// Returns the parts of a stay that no probe monitored. Each probe narrows what the others left.
fn Log.shared_gaps(self, limits: Limits, start: Moment, end: Moment) -> List<Spell> {
  claim every now: Moment {
    covers(result, now) == (start <= now < end and @is_exposed(:unmonitored, limits, now))
  }

  if start >= end { return [] }

  var gaps: List<Spell> = [Spell { start, end }]
  for at, probe in @probes {
    invariant every now: Moment {
      covers(gaps, now)
        == (start <= now < end
          and every done in @probes[..at] { shows(done.samples, :unmonitored, limits, now) })
    }

    if probe.is_away(limits.max_gap, start, end) { continue }
    gaps = gaps.flat_map(gap => probe.spells(:unmonitored, limits, gap.start, gap.end))
  }

  gaps
}

// Whether all the probe's readings are too early or too late to speak for a stay. A tote may get a
// new logger for each trip, and this passes over the others without a search.
fn Probe.is_away(self, max_gap: Gap, start: Moment, end: Moment) -> Bool {
  claim every kind: Kind, limits: Limits, now: Moment {
    if result and limits.max_gap == max_gap and start <= now < end {
      shows(@samples, kind, limits, now) == (kind is :unmonitored)
    }
  }

  (some(first), some(last)) = (@samples.first(), @samples.last()) else return true
  last.time + max_gap <= start or end <= first.time - max_gap
}

// Returns the spells that a stay would have if this were the place's only probe.
fn Probe.spells(self, kind: Kind, limits: Limits, start: Moment, end: Moment) -> List<Spell> {
  claim are_apart(result, start, end)
  claim every now: Moment {
    covers(result, now) == (start <= now < end and shows(@samples, kind, limits, now))
  }

  var stay = Stay { kind, start, end }
  samples = @samples_around(start, end)
  match kind {
    :warm => stay.add_excursions(samples, limits, sample => sample.above(limits.warm_above))
    :hot => if limits.never_above is some(ceiling) {
      stay.add_excursions(samples, limits, sample => sample.above(ceiling))
    }
    :frozen => stay.add_excursions(samples, limits, sample => sample.down_to(limits.frozen_at))
    :unmonitored => stay.add_gaps(samples, limits.max_gap)
  }

  stay.spells
}

// Returns the samples between the two times, with the nearest one on each side.
fn Probe.samples_around(self, start: Moment, end: Moment) -> [Sample] {
  claim in_order(result)

  // The samples that are left out make no difference to that time.
  claim every kind: Kind, limits: Limits, now: Moment {
    if start <= now < end {
      shows(result, kind, limits, now) == shows(@samples, kind, limits, now)
    }
  }

  first = max(@samples.partition_point(sample => sample.time <= start) - 1, 0)
  later = @samples[first..]
  around = later.first_items(later.partition_point(sample => sample.time < end) + 1)
  prove every kind: Kind, limits: Limits, now: Moment {
    if start <= now < end {
      shows(around, kind, limits, now) == shows(@samples, kind, limits, now)
    }
  } by {
    only_neighbors_matter(@samples, first, first + around.size, kind, limits, now)
  }

  around
}

// The spells that have been found so far in one stay.
type Stay { kind: Kind, start: Moment, end: Moment, spells: List<Spell> = [] }
  claim are_apart(@spells, @start, @end)

spec fn Stay.is_ready_for(self, from: Moment) -> Bool {
  every spell in @spells { spell.start <= max(from, @start) }
}

// Nobody knows when the temperature crossed the line, so a reading that's out of range counts from
// the one before it to the one after it, but for no more than `max_gap` each way.
fn Stay.add_excursions(
  edit self,
  samples: [Sample],
  limits: Limits,
  out_of_range: fn(Sample) -> Celsius?,
) {
  proved require @spells.is_empty() and in_order(samples) and @kind is not :unmonitored
  proved require every sample in samples {
    (out_of_range(sample) is not none) == sample.is_out_of_range(@kind, limits)
  }

  claim every now: Moment {
    covers(@spells, now) == (@start <= now < @end and shows(samples, @kind, limits, now))
  }

  for at, sample in samples {
    invariant if at == 0 { @spells.is_empty() } else { @is_ready_for(samples[at - 1].time) }
    invariant every now: Moment {
      covers(@spells, now)
        == (@start <= now < @end and any i in 0..at {
          samples[i].is_out_of_range(@kind, limits) and speaks_for(samples, i, limits.max_gap, now)
        })
    }

    celsius = out_of_range(sample) else continue
    var start = sample.time - limits.max_gap, end = sample.time + limits.max_gap
    if samples.get(at - 1) is some(previous) { start = max(start, previous.time) }
    if samples.get(at + 1) is some(next) { end = min(end, next.time) }
    @add(start, end, celsius)
  }
}

// A place is unmonitored before its first reading, and whenever its latest one is too old.
fn Stay.add_gaps(edit self, samples: [Sample], max_gap: Gap) {
  proved require @spells.is_empty() and in_order(samples)
  claim every now: Moment {
    covers(@spells, now) == (@start <= now < @end and not is_monitored(samples, max_gap, now))
  }

  var monitored_until = @start
  for at, sample in samples {
    invariant monitored_until == if at == 0 { @start } else { samples[at - 1].time + max_gap }
    invariant every now: Moment {
      covers(@spells, now)
        == (@start <= now < @end
          and now < monitored_until
          and not is_monitored(samples, max_gap, now))
    }

    @add(monitored_until, sample.time, none)
    monitored_until = sample.time + max_gap
  }

  @add(monitored_until, @end, none)
}

// Adds whatever part of a spell falls within the stay. Spells have to come in order of their start.
fn Stay.add(edit self, from: Moment, to: Moment, extreme: Celsius?) {
  proved require @is_ready_for(from)
  claim @is_ready_for(from)
  claim every now: Moment {
    covers(@spells, now) == (covers(old @spells, now) or max(from, @start) <= now < min(to, @end))
  }

  start = max(from, @start)
  end = min(to, @end)
  if start >= end { return }

  spell = Spell { start, end, extreme }
  if edit @spells.last() is some(last) and last.joined(spell, @kind) is some(longer) {
    last = longer
  } else {
    @spells.push(spell)
  }
}
