// Finds the warm, frozen and unmonitored spells in a place's temperature log.
import ./limits { Celsius, Kind, Limits }
import ./places { Place }

pub data Reading { time: Moment, celsius: Celsius }

// An unbroken stretch of one kind of exposure, from `start` up to but not including `end`.
// `extreme` is the reading that was furthest out of range, and an unmonitored spell has none.
pub data Spell { start: Moment, end: Moment, extreme: Celsius? = none } where start < end

pub fn Spell.length(self) -> Duration { @end - @start }

// Returns the one spell that covers both this and `next`, or none if there's a break between them.
pub fn Spell.joined(self, next: Spell, kind: Kind) -> Spell? {
  if next.start > @end { return none }
  extreme = match (@extreme, next.extreme) {
    (some(a), some(b)) => some(if kind is :frozen { min(a, b) } else { max(a, b) })
    else => none
  }

  Spell { start: @start, end: max(@end, next.end), extreme }
}

// All that was read at one time. There can be several readings, from two probes or from downloads
// that overlap, and neither the warmest nor the coldest may be lost.
data Sample { time: Moment, lowest: Celsius, highest: Celsius }

fn Sample.above(self, line: Celsius) -> Celsius? {
  if @highest > line { @highest } else { none }
}

fn Sample.down_to(self, line: Celsius) -> Celsius? {
  if @lowest <= line { @lowest } else { none }
}

pub type Log { samples: List<Sample> = [] }
  claim in_order(@samples)

// The samples are in order of time, and no two have the same time.
spec fn in_order(samples: [Sample]) -> Bool {
  every j in 0..samples.size {
    every i in 0..j { samples[i].time < samples[j].time }
  }
}

spec fn Sample.includes(self, reading: Reading) -> Bool {
  @time == reading.time and @lowest <= reading.celsius <= @highest
}

spec fn was_read(readings: [Reading], time: Moment, celsius: Celsius) -> Bool {
  any reading in readings { reading.time == time and reading.celsius == celsius }
}

pub fn Log.new(take readings: List<Reading>) -> Log {
  // No reading is lost, whatever their order and however many share a time, and none is invented.
  claim every reading in old readings {
    any sample in result.samples { sample.includes(reading) }
  }

  claim every sample in result.samples {
    was_read(old readings, sample.time, sample.lowest)
      and was_read(old readings, sample.time, sample.highest)
  }

  readings.sort_by(reading => reading.time)
  var samples = List<Sample>()
  for at, Reading { time, celsius } in readings {
    invariant in_order(samples)
    invariant if samples.last() is some(last) { at > 0 and last.time == readings[at - 1].time }
    invariant every reading in readings[..at] {
      any sample in samples { sample.includes(reading) }
    }

    invariant every sample in samples {
      was_read(readings, sample.time, sample.lowest)
        and was_read(readings, sample.time, sample.highest)
    }

    if edit samples.last() is some(last) and last.time == time {
      last.lowest = min(last.lowest, celsius)
      last.highest = max(last.highest, celsius)
    } else {
      samples.push(Sample { time, lowest: celsius, highest: celsius })
    }
  }

  Log { samples }
}

pub data Logs { by_place: Map<Place, Log> }

const no_readings = Log {}

// A place that has no log is unmonitored throughout.
pub fn Logs.of(self, place: Place) -> read Log { @by_place.get(place) else no_readings }

// Returns the spells of one kind, in order, that packs go through if they stay from `start` to
// `end`.
pub fn Log.spells(self, kind: Kind, limits: Limits, start: Moment, end: Moment) -> List<Spell> {
  var stay = Stay { kind, start, end }
  samples = @samples_around(start, end)
  match kind {
    :warm => stay.add_excursions(samples, limits.max_gap, sample => sample.above(limits.warm_above))
    :hot => if limits.never_above is some(ceiling) {
      stay.add_excursions(samples, limits.max_gap, sample => sample.above(ceiling))
    }
    :frozen =>
      stay.add_excursions(samples, limits.max_gap, sample => sample.down_to(limits.frozen_at))
    :unmonitored => stay.add_gaps(samples, limits.max_gap)
  }

  stay.spells
}

// Returns the samples between the two times, with the nearest one on each side.
fn Log.samples_around(self, start: Moment, end: Moment) -> [Sample] {
  first = max(@samples.partition_point(sample => sample.time <= start) - 1, 0)
  later = @samples[first..]
  later.first_items(later.partition_point(sample => sample.time < end) + 1)
}

// The spells that have been found so far in one stay.
type Stay { kind: Kind, start: Moment, end: Moment, spells: List<Spell> = [] }

// Nobody knows when the temperature crossed the line, so a reading that's out of range counts from
// the one before it to the one after it, but for no more than `max_gap` each way.
fn Stay.add_excursions(
  edit self,
  samples: [Sample],
  max_gap: Duration,
  out_of_range: fn(Sample) -> Celsius?,
) {
  for at, sample in samples {
    celsius = out_of_range(sample) else continue
    var start = sample.time - max_gap, end = sample.time + max_gap
    if samples.get(at - 1) is some(previous) { start = max(start, previous.time) }
    if samples.get(at + 1) is some(next) { end = min(end, next.time) }
    @add(start, end, celsius)
  }
}

// A place is unmonitored before its first reading, and whenever its latest one is too old.
fn Stay.add_gaps(edit self, samples: [Sample], max_gap: Duration) {
  var monitored_until = @start
  for sample in samples {
    @add(monitored_until, sample.time, none)
    monitored_until = sample.time + max_gap
  }

  @add(monitored_until, @end, none)
}

// Adds whatever part of a spell falls within the stay. Spells have to come in order of their start.
fn Stay.add(edit self, from: Moment, to: Moment, extreme: Celsius?) {
  start = max(from, @start)
  end = min(to, @end)
  if start >= end { return }

  spell = Spell { start, end, extreme }
  if edit @spells.last() is some(last) and last.joined(spell, @kind) is some(longer) {
    last = longer
  } else {
    @spells.push(spell)
  }
}
