// The exposure that packs have built up, and how they came by it.
import ./limits { Allowance, Celsius, Kind, Limits, Release }
import ./places { Place }
import ./temperatures { Spell, more_extreme }

// A mix has the total and the most extreme reading of the other packs, whose entries aren't kept.
// It has a `new_limit` if it lowered the limit of the packs whose entries are.
pub type Event =
  | spell(Spell)
  | mixed(time: Moment, line: Int, lesser_total: Duration, extreme: Celsius?, new_limit: Allowance?)
  | released(time: Moment, line: Int, length: Allowance, by: Text)

// One event, with the running total of its kind of exposure. A place has one portion of a batch at
// a time, and a mix or a release has its scan's line, so histories of a batch that share an entry
// share its past.
pub data Entry { place: Place, event: Event, total: Duration } where total >= 0s

// Entries are linked from the newest back, so that a split shares them and copies none.
type Link { entry: Entry, earlier: Frozen<Link>? }
  // Each total is the one before it plus the new spell, so the spells account for all of it.
  claim @entry.total == (@earlier?.entry.total else 0s) + @entry.event.length()

// The record of one kind of exposure, the most extreme reading in any of its entries, and the total
// that these packs may have.
type Trail { newest: Frozen<Link>? = none, extreme: Celsius? = none, limit: Allowance }

// Each kind has its own trail, since after a mix the warmest history needn't be the most frozen.
pub type History { trails: [Trail; Kind.all.size] }
  claim every kind: Kind { @trails[Int(kind)].is_sound(kind) }

// The most extreme reading that these entries show, in a spell or in a mix.
spec fn shown_extreme(newest: Frozen<Link>?, kind: Kind) -> Celsius? {
  link = newest else return none
  more_extreme(shown_extreme(link.earlier, kind), link.entry.event.extreme(), kind)
}

// An account leaves out a kind that has no time, so such a trail can't have a reading to show.
spec fn Trail.is_sound(self, kind: Kind) -> Bool {
  @extreme == shown_extreme(@newest, kind) and (@total() > 0s or @extreme is none)
}

pub fn Event.length(self) -> Duration {
  match self {
    :spell(spell) => spell.length()
    :mixed(_, _, _, _, _) | :released(_, _, _, _) => 0s
  }
}

pub fn Event.extreme(self) -> Celsius? {
  match self {
    :spell(spell) => spell.extreme
    :mixed(_, _, _, extreme, _) => extreme
    :released(_, _, _, _) => none
  }
}

fn Trail.total(self) -> Duration { @newest?.entry.total else 0s }

// This is negative for packs that are over their limit.
fn Trail.time_left(self) -> Duration { @limit - @total() }

fn Trail.add(edit self, kind: Kind, place: Place, event: Event) {
  entry = Entry { place, event, total: @total() + event.length() }
  @newest = Frozen.of(Link { entry, earlier: @newest })
  @extreme = more_extreme(@extreme, event.extreme(), kind)
}

fn Trail.mixed_with(
  self,
  other: Trail,
  kind: Kind,
  place: Place,
  time: Moment,
  line: Int,
) -> Trail {
  var kept = self, lesser = other
  if lesser.total() > kept.total() { swap(edit kept, edit lesser) }

  // A mix that lowers a limit is recorded even before there's any time to count against it.
  limit = kept.total() + min(kept.time_left(), lesser.time_left())
  new_limit: Allowance? = if limit < kept.limit { limit } else { none }
  kept.limit = limit
  if kept.total() > 0s or new_limit is not none {
    kept.add(kind, place, :mixed(time, line, lesser.total(), lesser.extreme, new_limit))
  }

  kept
}

// Packs start with no exposure, and with their product's limits.
pub fn History.new(limits: Limits) -> History {
  claim every kind: Kind { result.total(kind) == 0s }
  claim every kind: Kind { result.limit(kind) == limits.allowance(kind) }

  var trails = [Trail { limit: 0s }; Kind.all.size]
  for at, kind in Kind.all { trails[at].limit = limits.allowance(kind) }
  History { trails }
}

pub fn History.total(self, kind: Kind) -> Duration {
  claim result >= 0s

  @trails[Int(kind)].total()
}

pub fn History.limit(self, kind: Kind) -> Allowance { @trails[Int(kind)].limit }

pub fn History.time_left(self, kind: Kind) -> Duration { @trails[Int(kind)].time_left() }

spec fn History.extreme(self, kind: Kind) -> Celsius? {
  shown_extreme(@trails[Int(kind)].newest, kind)
}

pub fn History.add(edit self, kind: Kind, place: Place, spell: Spell) {
  claim @total(kind) == (old self).total(kind) + spell.length()
  claim every other: Kind { other == kind or @total(other) == (old self).total(other) }
  claim @extreme(kind) == more_extreme((old self).extreme(kind), spell.extreme, kind)
  claim every other: Kind {
    other == kind or @extreme(other) == (old self).extreme(other)
  }

  claim every other: Kind { @limit(other) == (old self).limit(other) }

  @trails[Int(kind)].add(kind, place, :spell(spell))
}

spec fn History.ends_with(self, kind: Kind, place: Place, event: Event) -> Bool {
  @trails[Int(kind)].newest is some(link)
    and link.entry.place == place
    and link.entry.event == event
}

// `limits` are the product's.
pub fn History.release(
  edit self,
  release: Release,
  limits: Limits,
  place: Place,
  time: Moment,
  line: Int,
) {
  claim every kind: Kind {
    @total(kind) == (old self).total(kind) and @extreme(kind) == (old self).extreme(kind)
  }

  // Each length replaces its kind's limit, but never goes below the product's, and is recorded.
  claim every kind: Kind {
    if release.length(kind) is some(length) {
      @limit(kind) == max(length, limits.allowance(kind))
        and @ends_with(kind, place, :released(time, line, length, release.by))
    } else {
      @limit(kind) == (old self).limit(kind)
    }
  }

  for at, kind in Kind.all {
    length = release.length(kind) else continue
    @trails[at].limit = max(length, limits.allowance(kind))
    @trails[at].add(kind, place, :released(time, line, length, release.by))
  }
}

// Returns the history of packs that can no longer be told apart.
pub fn History.mixed_with(self, other: History, place: Place, time: Moment, line: Int) -> History {
  claim every kind: Kind { result.total(kind) == max(@total(kind), other.total(kind)) }
  claim every kind: Kind {
    result.time_left(kind) == min(@time_left(kind), other.time_left(kind))
  }

  // A mix hides no extreme reading, whichever packs met it.
  claim every kind: Kind {
    result.extreme(kind) == more_extreme(@extreme(kind), other.extreme(kind), kind)
  }

  // Only one trail of each kind is kept, so it has to say that some packs came another way, and
  // whether they lowered its limit.
  claim every kind: Kind {
    kept = if other.total(kind) > @total(kind) { other } else { self }
    lesser = if other.total(kind) > @total(kind) { self } else { other }
    new_limit: Allowance? = if result.limit(kind) < kept.limit(kind) {
      result.limit(kind)
    } else {
      none
    }

    mix = Event.mixed(time, line, lesser.total(kind), lesser.extreme(kind), new_limit)
    (result.total(kind) == 0s and new_limit is none) or result.ends_with(kind, place, mix)
  }

  var trails = [Trail { limit: 0s }; Kind.all.size]
  for at, kind in Kind.all {
    trails[at] = @trails[at].mixed_with(other.trails[at], kind, place, time, line)
  }

  History { trails }
}

pub fn History.exceeds(self, kind: Kind) -> Bool { @total(kind) > @limit(kind) }

pub fn History.needs_review(self) -> Bool {
  claim result
    == (@total(:warm) > @limit(:warm)
      or @total(:hot) > @limit(:hot)
      or @total(:frozen) > @limit(:frozen)
      or @total(:unmonitored) > @limit(:unmonitored))

  Kind.all.any(kind => @exceeds(kind))
}

// The kinds that are over the product's `limits`, whatever a release has allowed since.
pub fn History.kinds_over(self, limits: Limits) -> List<Kind> {
  claim every kind: Kind { result.has(kind) == (@total(kind) > limits.allowance(kind)) }

  Kind.all.filter(kind => @total(kind) > limits.allowance(kind))
}

// Goes back through the entries of one kind, so a caller that stops early pays for no older ones.
pub fn History.newest_first(self, kind: Kind) -> Entries {
  Entries { rest: @trails[Int(kind)].newest?.value }
}

pub type Entries { rest: read Link? }

pub Entries is Iterator {
  fn next(edit self) -> read Entry? {
    link = try @rest
    @rest = link.earlier?.value
    link.entry
  }
}
