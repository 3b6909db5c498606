// The packs of one batch that are in one place, and so share a history.
import ./history { History }
import ./limits { Kind, Limits }
import ./places { Place }
import ./scans { Packs }
import ./temperatures { Log, Spell, length_of }

// `history` is complete up to `counted_to`.
pub data Portion { packs: Packs, history: History, counted_to: Moment }

// Returns the history as it stands at `now`, if the packs have stayed in the place that `log` is
// for.
pub fn Portion.history_at(self, now: Moment, place: Place, log: Log, limits: Limits) -> History {
  require now >= @counted_to

  // Waiting never takes exposure away, however cold the place is.
  claim every kind: Kind { result.total(kind) >= @history.total(kind) }

  // The packs are charged for all the exposed time of their stay, and for no other.
  claim every kind: Kind {
    result.total(kind) == @history.total(kind) + log.exposure(kind, limits, @counted_to, now)
  }

  claim every kind: Kind { result.limit(kind) == @history.limit(kind) }

  var history = @history
  for kind in Kind.all {
    add_spells(edit history, kind, place, log.spells(kind, limits, @counted_to, now))
  }

  history
}

fn add_spells(edit history: History, kind: Kind, place: Place, spells: [Spell]) {
  claim history.total(kind) == (old history).total(kind) + length_of(spells)
  claim every other: Kind {
    other == kind or history.total(other) == (old history).total(other)
  }

  claim every other: Kind { history.limit(other) == (old history).limit(other) }

  for spell in spells { history.add(kind, place, spell) }
}
