// Follows every pack for every minute.
import ./terms { ByKind, Drug, Grant, Kind, Lot, Reading, Scan, Shelf, counted, hours, shown_time }

// One minute of one kind, which packs spent on a shelf.
pub data Tick { kind: Kind, shelf: Shelf, minute: Int }

// A temperature during one kind of exposure.
pub data Heat { kind: Kind, degrees: Int }

// A mix or a release, as an account should tell of it under one kind.
pub data Note { kind: Kind, words: Text }

pub const no_minutes: ByKind<Int> = ByKind { warm: 0, hot: 0, frozen: 0, unmonitored: 0 }

pub data Pack {
  lot: Lot,
  shelf: Shelf,
  minutes: ByKind<Int> = no_minutes,  // a total for each kind
  allowed: ByKind<Int>,               // its limit for each
  allowed_if_apart: ByKind<Int>,      // its limits and totals, had it never been mixed
  minutes_if_apart: ByKind<Int> = no_minutes,
  ticks: List<Tick> = [],  // the minutes that explain its totals
  notes: List<Note> = [],  // the mixes and releases among those minutes
  met: List<Heat> = [],    // all that this pack, or any that it can't be told from, has met
}

pub fn extreme(heats: [Heat], kind: Kind) -> Int? {
  degrees = heats.filter(heat => heat.kind == kind).map(heat => heat.degrees)
  match kind {
    :warm | :hot => degrees.max()
    :frozen => degrees.min()
    :unmonitored => none
  }
}

pub fn how_extreme(heats: [Heat], kind: Kind) -> Text {
  degrees = extreme(heats, kind) else return ""
  ", {if kind is :frozen { "down" } else { "up" }} to {degrees} °C"
}

// Packs that were dispensed while over a limit.
pub data Alert { minute: Int, line: Int, packs: List<Pack> }

pub data World {
  readings: List<Reading>,
  now: Int = 0,
  packs: List<Pack> = [],
  alerts: List<Alert> = [],
  named: List<Shelf>,    // in the order that the files first name them
  scanned: List<Shelf>,  // by any scan, at any time
  received: Int = 0,
  dispensed: Int = 0,
  discarded: Int = 0,
}

data Impossible { message: Text }

// The readings that speak for one minute on a shelf. Each probe of each label has its own.
pub fn nearby(readings: [Reading], drug: Drug, shelf: Shelf, now: Int) -> List<Reading> {
  on_shelf = readings.filter(reading => reading.shelf == shelf)
  on_shelf.group_by(reading => (reading.label, reading.probe)).values().flat_map(own => {
    latest = own.map(reading => reading.minute).filter(minute => minute <= now).max()
    next = own.map(reading => reading.minute).filter(minute => minute > now).min()
    own.filter(reading => {
      (reading.minute == latest or reading.minute == next)
        and now - drug.gap < reading.minute <= now + drug.gap
    })
  })
}

pub fn is_exposed(near: [Reading], drug: Drug, kind: Kind, now: Int) -> Bool {
  match kind {
    :warm => near.any(reading => reading.degrees > drug.warm_above)
    :hot => near.any(reading => drug is :y and reading.degrees > 9)
    :frozen => near.any(reading => reading.degrees <= drug.frozen_at)
    :unmonitored => not near.any(reading => reading.minute <= now)
  }
}

fn World.wait_a_minute(edit self) {
  for edit pack in @packs {
    near = nearby(@readings, pack.lot.drug, pack.shelf, @now)
    for kind in Kind.all {
      if not is_exposed(near, pack.lot.drug, kind, @now) { continue }
      pack.minutes.of(kind) += 1
      pack.minutes_if_apart.of(kind) += 1
      pack.ticks.push(Tick { kind, shelf: pack.shelf, minute: @now })
      for reading in near {
        pack.met.push_unique(Heat { kind, degrees: reading.degrees })
      }
    }
  }

  @now += 1
}

fn World.pick(edit self, scan: Scan, line: Int, shelf: Shelf) -> List<Pack> {
  var picked = List<Pack>()
  while picked.size < scan.packs {
    at = @packs.find_where(pack => pack.lot == scan.lot and pack.shelf == shelf)
      else fail Impossible {
        message: "scans:{line}: this takes {counted(scan.packs)} of {scan.lot.drug}, "
          + "batch {scan.lot.code}, from {shelf}, which has {picked.size} at that time",
      }

    picked.push(@packs.remove(at))
  }

  picked
}

fn Pack.left(self, kind: Kind) -> Int { @allowed.of(kind) - @minutes.of(kind) }

// The mixes and releases that packs have been through, once `arrival` has joined `resident`.
fn notes_of(resident: Pack, arrival: Pack, now: Int) -> List<Note> {
  var notes = List<Note>()
  for kind in Kind.all {
    is_worse = arrival.minutes.of(kind) > resident.minutes.of(kind)
    (shown, other) = if is_worse { (arrival, resident) } else { (resident, arrival) }
    notes.extend(shown.notes.filter(note => note.kind == kind))
    is_lowered = other.left(kind) < shown.left(kind)
    if shown.minutes.of(kind) == 0 and not is_lowered { continue }

    var words =
      "{shown_time(now)}|{resident.shelf}|mixed with packs that had {hours(other.minutes.of(kind))}"
    words.add(how_extreme(other.met, kind))
    if is_lowered {
      words.add(", limit now {hours(shown.minutes.of(kind) + other.left(kind))}")
    }

    notes.push(Note { kind, words })
  }

  notes
}

fn World.put(edit self, packs: [Pack], shelf: Shelf) {
  arrival = packs[0]
  present = copy @packs.first_where(it => it.lot == arrival.lot and it.shelf == shelf)
  resident = present else arrival
  ticks = arrival.ticks.filter(it => arrival.minutes.of(it.kind) > resident.minutes.of(it.kind))
    + resident.ticks.filter(it => arrival.minutes.of(it.kind) <= resident.minutes.of(it.kind))
  notes = if present is none { copy arrival.notes } else { notes_of(resident, arrival, @now) }
  met = Set.of(resident.met + arrival.met).keys()

  for pack in packs { @packs.push(Pack { ..pack, shelf }) }
  for edit pack in @packs {
    if pack.lot == arrival.lot and pack.shelf == shelf {
      (pack.ticks, pack.notes, pack.met) = (ticks, notes, met)
    }
  }

  for other in copy @packs {
    for edit pack in @packs {
      if pack.lot != other.lot or pack.shelf != other.shelf { continue }
      for kind in Kind.all {
        left = min(pack.left(kind), other.left(kind))
        pack.minutes.of(kind) = max(pack.minutes.of(kind), other.minutes.of(kind))
        pack.allowed.of(kind) = pack.minutes.of(kind) + left
      }
    }
  }
}

fn World.release(edit self, scan: Scan, line: Int, shelf: Shelf, grant: Grant) {
  present = @packs.count(pack => pack.lot == scan.lot and pack.shelf == shelf)
  if present != scan.packs {
    fail Impossible {
      message: "scans:{line}: this releases {counted(scan.packs)} of {scan.lot.drug}, batch "
        + "{scan.lot.code}, but has to be for all those in {shelf}, which has {present} at that time",
    }
  }

  for edit pack in @packs {
    if pack.lot != scan.lot or pack.shelf != shelf { continue }
    for (kind, minutes) in grant.lengths() {
      pack.allowed.of(kind) = max(minutes, pack.lot.drug.allowed().of(kind))
      pack.allowed_if_apart.of(kind) = pack.allowed.of(kind)
      words = "{shown_time(@now)}|{shelf}|released up to {hours(minutes)} by Ana"
      pack.notes.push(Note { kind, words })
    }
  }
}

fn World.apply(edit self, scan: Scan, line: Int) {
  if scan.deed is :release(shelf, grant) { return @release(scan, line, shelf, grant) }

  (_, from, to) = scan.deed.columns()
  allowed = scan.lot.drug.allowed()
  packs = match from {
    some(shelf) => @pick(scan, line, shelf)
    none =>
      List.filled(scan.packs, Pack { lot: scan.lot, shelf: :a, allowed, allowed_if_apart: allowed })
  }

  if to is some(shelf) { @put(packs, shelf) }
  match scan.deed {
    :receive(_) => @received += packs.size
    :move(_, _) | :release(_, _) => {}
    :dispense(_) => @dispensed += packs.size
    :discard(_) => @discarded += packs.size
  }

  for pack in packs { pack.check_mixes_let_nothing_through() }
  if scan.deed is :dispense(_) and is_over(packs[0]) {
    @alerts.push(Alert { minute: @now, line, packs })
  }
}

// Looks through the whole file each minute, so it needs no sorting.
pub fn World.run(edit self, scans: [Scan], until: Int) {
  loop {
    for index, scan in scans {
      if scan.minute == @now { @apply(scan, index + 2) }
    }

    if @now == until { return }
    @wait_a_minute()
  }
}

pub fn is_over(pack: Pack) -> Bool {
  Kind.all.any(kind => pack.minutes.of(kind) > pack.allowed.of(kind))
}

pub type Standing = held | released | cleared

pub fn Pack.standing(self) -> Standing {
  if is_over(self) { return :held }
  is_past_usual = Kind.all.any(kind => @minutes.of(kind) > @lot.drug.allowed().of(kind))
  if is_past_usual { :released } else { :cleared }
}

pub fn Pack.check_mixes_let_nothing_through(self) {
  for kind in Kind.all {
    expect @left(kind) <= @allowed_if_apart.of(kind) - @minutes_if_apart.of(kind)
  }
}

pub fn World.portions(self, standing: Standing) -> List<List<Pack>> {
  @packs
    .filter(pack => pack.standing() == standing)
    .sorted_by(pack => "{pack.shelf}{pack.lot.drug}{pack.lot.code}")
    .group_by(pack => (pack.shelf, pack.lot))
    .values()
}

// The portions whose accounts come last.
pub fn World.not_held(self, shows_all: Bool) -> List<List<Pack>> {
  if shows_all { @portions(:released) + @portions(:cleared) } else { [] }
}

// Whether scans are possible depends on neither the logs nor the report's time.
pub fn refusal_of(scans: [Scan], until: Int) -> Text? {
  minutes = scans.map(scan => scan.minute)
  if minutes.reversed().is_sorted() and minutes.first() != minutes.last() {
    for index, scan in scans {
      above = scans[..index].find_where(it => it.lot == scan.lot and it.minute == scan.minute)
        else continue
      return "scans:{index + 2}: the newest scans come first, and this one has the same batch and time "
        + "as line {above + 2}, so their order is in doubt. Please list the scans as they happened"
    }
  }

  var world = World { readings: [], named: [], scanned: [] }
  world.run(scans, until) catch e { return e.message }
  none
}
