// What the records say about a batch, worked out afresh from its scans and the logs. It's only for
// claims, and knows nothing of portions, histories or spells. Each function takes the scans so far.
part proofs/ledger

import ./limits { Kind, Limits }
import ./places { Place }
import ./scans { Scan, in_order }
import ./temperatures { Logs, cut_changes_nothing, more_probes_hide_nothing }

pub spec fn received(scans: [Scan]) -> Int {
  scans.sum(scan => if scan.action is :receive(_) { scan.packs } else { 0 })
}

pub spec fn dispensed(scans: [Scan]) -> Int {
  scans.sum(scan => if scan.action is :dispense(_) { scan.packs } else { 0 })
}

pub spec fn discarded(scans: [Scan]) -> Int {
  scans.sum(scan => if scan.action is :discard(_) { scan.packs } else { 0 })
}

pub spec fn packs_in(scans: [Scan], place: Place) -> Int {
  scans.sum(scan => match scan.action {
    :receive(to) | :move(_, to) if to == place => scan.packs
    :move(from, _) | :dispense(from) | :discard(from) if from == place => -scan.packs
    else => 0
  })
}

// A scan can't take packs that aren't there, or bring in more than an Int can count. A release
// has to be of all the packs in its place.
pub spec fn can_follow(scans: [Scan], next: Scan) -> Bool {
  match next.action {
    :receive(_) => received(scans) + next.packs <= Int.max_value()
    :move(from, _) | :dispense(from) | :discard(from) => next.packs <= packs_in(scans, from)
    :release(from, _) => next.packs == packs_in(scans, from)
  }
}

pub spec fn are_possible(scans: [Scan]) -> Bool {
  every at, scan in scans { can_follow(scans[..at], scan) }
}

// The total that the packs in a place have at `now`, which is no earlier than the last scan. It's
// the worst that any of them had at that scan, plus the place's exposure since.
pub spec fn exposure(
  scans: [Scan],
  logs: Logs,
  limits: Limits,
  place: Place,
  kind: Kind,
  now: Moment,
) -> Duration {
  claim result >= 0s

  last = scans.last() else return 0s
  if packs_in(scans, place) == 0 { return 0s }

  earlier = scans[..scans.size - 1]
  stayed = exposure(earlier, logs, limits, place, kind, last.time)
  arrived = match last.action {
    :move(from, to) if to == place => exposure(earlier, logs, limits, from, kind, last.time)
    else => 0s
  }

  max(stayed, arrived) + logs.of(place).exposure(kind, limits, last.time, now)
}

// The total that the packs in a place may have. A release replaces it, and it travels with the
// packs. In a mix, it's the larger total plus the smaller time left.
pub spec fn limit(scans: [Scan], logs: Logs, limits: Limits, place: Place, kind: Kind) -> Duration {
  claim result >= limits.allowance(kind)

  usual = limits.allowance(kind)
  last = scans.last() else return usual
  if packs_in(scans, place) == 0 { return usual }

  earlier = scans[..scans.size - 1]
  stayed_limit = limit(earlier, logs, limits, place, kind)
  if last.action is :release(from, release) and from == place {
    return if release.length(kind) is some(length) { max(length, usual) } else { stayed_limit }
  }

  if last.action.destination() != place { return stayed_limit }
  (arrived, arrived_limit) = match last.action {
    :move(from, _) => (
      exposure(earlier, logs, limits, from, kind, last.time),
      limit(earlier, logs, limits, from, kind),
    )
    else => (0s, usual)
  }

  if packs_in(earlier, place) == 0 { return arrived_limit }
  stayed = exposure(earlier, logs, limits, place, kind, last.time)
  max(stayed, arrived) + min(stayed_limit - stayed, arrived_limit - arrived)
}

pub spec fn is_over(scans: [Scan], logs: Logs, limits: Limits, place: Place, now: Moment) -> Bool {
  any kind: Kind {
    exposure(scans, logs, limits, place, kind, now) > limit(scans, logs, limits, place, kind)
  }
}

// The packs in a place are over a limit of their product, but within all their own.
pub spec fn is_released(
  scans: [Scan],
  logs: Logs,
  limits: Limits,
  place: Place,
  now: Moment,
) -> Bool {
  not is_over(scans, logs, limits, place, now) and any kind: Kind {
    exposure(scans, logs, limits, place, kind, now) > limits.allowance(kind)
  }
}
