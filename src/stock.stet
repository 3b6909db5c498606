// Follows one batch through its scans, splitting and mixing its portions.
part proofs/stock

import ./history { History }
import ./ledger
import ./limits { Kind, Limits, Release }
import ./places { Place }
import ./portion { Portion }
import ./scans { Scan, in_order }
import ./temperatures { Logs, cut_changes_nothing }

pub type Count = Int where it >= 0

// Packs of a batch that share a place can't be told apart, so each place has one portion.
pub type Stock {
  pub readonly limits: Limits,
  pub readonly portions: Map<Place, Portion> = Map(),
  pub readonly received: Count = 0,
  pub readonly dispensed: Count = 0,
  pub readonly discarded: Count = 0,
}
  // No pack is lost or invented.
  claim @received == @portions.values().sum(portion => portion.packs) + @dispensed + @discarded

pub type Refusal =
  | too_few(place: Place, packs: Count)
  | not_all(place: Place, packs: Count)
  | too_many_to_count

pub fn Stock.new(limits: Limits) -> Stock {
  claim result.received == 0 and result.portions.is_empty()

  Stock { limits }
}

pub fn Stock.packs_in(self, place: Place) -> Count { @portions.get(place)?.packs else 0 }

// Returns the history of the packs that are in `place`, as it stands at `now`. An empty place has
// none to pass on.
pub fn Stock.history_in(self, place: Place, now: Moment, logs: Logs) -> History {
  claim every kind: Kind { result.total(kind) >= @counted(place, kind) }
  claim every kind: Kind { @portions.has(place) or result.total(kind) == 0s }

  claim every kind: Kind { result.total(kind) == @exposure(place, kind, now, logs) }
  claim every kind: Kind { result.limit(kind) == @limit(place, kind) }

  portion = @portions.get(place) else return History.new(@limits)
  portion.history_at(now, place, logs.of(place), @limits)
}

// The exposure that has been counted so far for the packs in a place.
spec fn Stock.counted(self, place: Place, kind: Kind) -> Duration {
  if @portions.get(place) is some(portion) { portion.history.total(kind) } else { 0s }
}

// The packs are charged for their own place's exposure, since they were last counted.
pub spec fn Stock.exposure(self, place: Place, kind: Kind, now: Moment, logs: Logs) -> Duration {
  here = @portions.get(place) else return 0s
  here.history.total(kind) + logs.of(place).exposure(kind, @limits, here.counted_to, now)
}

// The total that the packs in a place may have.
pub spec fn Stock.limit(self, place: Place, kind: Kind) -> Duration {
  here = @portions.get(place) else return @limits.allowance(kind)
  here.history.limit(kind)
}

// This stock has the counts, the limits and the exposure that the ledger gives for these scans.
pub spec fn Stock.follows(self, scans: [Scan], logs: Logs) -> Bool {
  @received == ledger.received(scans)
    and @dispensed == ledger.dispensed(scans)
    and @discarded == ledger.discarded(scans)
    and (every place: Place { @packs_in(place) == ledger.packs_in(scans, place) })
    and (every place: Place, kind: Kind {
      @limit(place, kind) == ledger.limit(scans, logs, @limits, place, kind)
    })
    and if scans.last() is some(last) {
      (every _, portion in @portions { portion.counted_to <= last.time })
        and every place: Place, kind: Kind {
          @exposure(place, kind, last.time, logs)
            == ledger.exposure(scans, logs, @limits, place, kind, last.time)
        }
    }
}

// Applies the scan at `at`, to a stock that has had all those before it.
pub fn Stock.advance(edit self, scans: [Scan], at: Size, logs: Logs) -> History {
  proved require at < scans.size and in_order(scans) and @follows(scans[..at], logs)

  claim succeeds == ledger.can_follow(scans[..at], scans[at])
  claim @limits == old @limits
  claim if succeeds { @follows(scans[..at + 1], logs) }
  claim if succeeds and scans[at].action is :dispense(from) {
    every kind: Kind {
      result.total(kind) == ledger.exposure(scans[..at], logs, @limits, from, kind, scans[at].time)
        and result.limit(kind) == ledger.limit(scans[..at], logs, @limits, from, kind)
    }
  }

  scan = scans[at]
  prove every place: Place, kind: Kind {
    @exposure(place, kind, scan.time, logs)
      == ledger.exposure(scans[..at], logs, @limits, place, kind, scan.time)
  } by {
    agrees_later(self, scans[..at], logs, place, kind, scan.time)
  }

  history = @apply(scan, logs)
  prove scans[..at + 1] == scans[..at] + [scan]
  prove every place: Place { @packs_in(place) == ledger.packs_in(scans[..at + 1], place) }
  prove every _, portion in @portions { portion.counted_to <= scan.time }
  prove every place: Place, kind: Kind {
    @exposure(place, kind, scan.time, logs)
      == ledger.exposure(scans[..at + 1], logs, @limits, place, kind, scan.time)
  }

  prove every place: Place, kind: Kind {
    @limit(place, kind) == ledger.limit(scans[..at + 1], logs, @limits, place, kind)
  } by {
    cases scan.action
  }

  history
}

// Applies a scan, and returns the history that the scanned packs had when they were picked up,
// or once they were released. Scans have to come in order of time.
pub fn Stock.apply(edit self, scan: Scan, logs: Logs) -> History {
  spec source = scan.action.source()
  spec destination = scan.action.destination()
  spec is_release = scan.action is :release(_, _)

  // A scan is refused only if its packs aren't there, or if there are more than an Int can count.
  // A release is also refused if it leaves some out.
  claim fails
    == if scan.action is :release(from, _) {
      (old self).packs_in(from) != scan.packs
    } else if source is some(from) {
      (old self).packs_in(from) < scan.packs
    } else {
      old @received + scan.packs > Int.max_value()
    }

  claim if fails { identical(self, old self) }

  // Exactly the scanned packs leave one place and reach the other. A release moves none.
  claim if succeeds {
    every place: Place {
      @packs_in(place)
        == (old self).packs_in(place)
          - (if place == source and not is_release { scan.packs } else { 0 })
          + (if place == destination { scan.packs } else { 0 })
    }
  }

  claim if succeeds {
    @received == old @received + (if scan.action is :receive(_) { scan.packs } else { 0 })
      and @dispensed == old @dispensed + (if scan.action is :dispense(_) { scan.packs } else { 0 })
      and @discarded == old @discarded + (if scan.action is :discard(_) { scan.packs } else { 0 })
  }

  // Both parts of a split have all the exposure up to the time of the scan.
  claim if succeeds and source is some(from) {
    every kind: Kind {
      result.total(kind) == (old self).exposure(from, kind, scan.time, logs)
        and (@packs_in(from) == 0 or @counted(from, kind) == result.total(kind))
    }
  }

  claim if succeeds and source is none {
    every kind: Kind { result.total(kind) == 0s }
  }

  // Where they arrive, all the packs have the worse of the two histories, for each kind.
  claim if succeeds and destination is some(to) {
    every kind: Kind {
      @counted(to, kind) == max(result.total(kind), (old self).exposure(to, kind, scan.time, logs))
    }
  }

  // A release gives its packs the limits that it names. Otherwise both parts of a split keep
  // theirs.
  claim if succeeds and source is some(from) {
    every kind: Kind {
      limit = if scan.action is :release(_, release) and release.length(kind) is some(length) {
        max(length, @limits.allowance(kind))
      } else {
        (old self).limit(from, kind)
      }

      result.limit(kind) == limit and (@packs_in(from) == 0 or @limit(from, kind) == limit)
    }
  }

  claim if succeeds and source is none {
    every kind: Kind { result.limit(kind) == @limits.allowance(kind) }
  }

  // Packs bring their limits to an empty place, and otherwise all have the smaller time left.
  claim if succeeds and destination is some(to) {
    every kind: Kind {
      had_left = (old self).limit(to, kind) - (old self).exposure(to, kind, scan.time, logs)
      if (old self).packs_in(to) == 0 {
        @limit(to, kind) == result.limit(kind)
      } else {
        @limit(to, kind) == @counted(to, kind) + min(had_left, result.time_left(kind))
      }
    }
  }

  // Counting goes on from the time of the scan in those two places, and no other is touched.
  claim if succeeds {
    every place: Place {
      if place == source or place == destination {
        @packs_in(place) == 0 or @portions[place].counted_to == scan.time
      } else {
        identical(@portions.get(place), (old @portions).get(place))
      }
    }
  }

  claim @limits == old @limits

  // No pack has less exposure after a scan than it had before, whether it moved or stayed.
  claim every place: Place, kind: Kind {
    @packs_in(place) == 0 or @counted(place, kind) >= (old self).counted(place, kind)
  }

  claim if succeeds and scan.action is :move(from, to) {
    every kind: Kind { @counted(to, kind) >= (old self).counted(from, kind) }
  }

  match scan.action {
    :receive(to) => {
      if scan.packs > Int.max_value() - @received { fail Refusal.too_many_to_count }
      history = History.new(@limits)
      put_down(edit @portions, to, history, scan, logs, @limits)
      @received += scan.packs
      history
    }
    :move(from, to) => {
      history = pick_up(edit @portions, from, scan, logs, @limits)
      put_down(edit @portions, to, history, scan, logs, @limits)
      history
    }
    :dispense(from) => {
      history = pick_up(edit @portions, from, scan, logs, @limits)
      @dispensed += scan.packs
      history
    }
    :discard(from) => {
      history = pick_up(edit @portions, from, scan, logs, @limits)
      @discarded += scan.packs
      history
    }
    :release(place, release) => release_all(edit @portions, place, release, scan, logs, @limits)
  }
}

// The steps of a scan take just the portions, since a Stock's counts don't add up between them.

// Splits the scanned packs off from those in `place`, and returns the history that both parts have.
fn pick_up(
  edit portions: Map<Place, Portion>,
  place: Place,
  scan: Scan,
  logs: Logs,
  limits: Limits,
) -> History {
  here = portions.get(place) else fail Refusal.too_few(place, 0)
  left_behind = here.packs - scan.packs
  if left_behind < 0 { fail Refusal.too_few(place, here.packs) }

  history = here.history_at(scan.time, place, logs.of(place), limits)
  if left_behind == 0 {
    portions.swap_remove(place)
  } else {
    portions[place] = Portion { packs: left_behind, history, counted_to: scan.time }
  }

  history
}

// Puts the scanned packs in `place`, where they mix with any that are there.
fn put_down(
  edit portions: Map<Place, Portion>,
  place: Place,
  carried: History,
  scan: Scan,
  logs: Logs,
  limits: Limits,
) {
  portions[place] = match portions.get(place) {
    none => Portion { packs: scan.packs, history: carried, counted_to: scan.time }
    some(here) => {
      present = here.history_at(scan.time, place, logs.of(place), limits)
      history = present.mixed_with(carried, place, scan.time, scan.line)
      Portion { packs: here.packs + scan.packs, history, counted_to: scan.time }
    }
  }
}

// Gives the packs in `place` their new limits, and returns their history.
fn release_all(
  edit portions: Map<Place, Portion>,
  place: Place,
  release: Release,
  scan: Scan,
  logs: Logs,
  limits: Limits,
) -> History {
  here = portions.get(place) else fail Refusal.not_all(place, 0)
  if here.packs != scan.packs { fail Refusal.not_all(place, here.packs) }

  var history = here.history_at(scan.time, place, logs.of(place), limits)
  history.release(release, limits, place, scan.time, scan.line)
  portions[place] = Portion { packs: scan.packs, history, counted_to: scan.time }
  history
}
