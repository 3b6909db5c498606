// What the ledger's definitions mean for the packs.
part of ledger

// Adding another probe's readings never lowers any pack's warm, hot or frozen time.
pub proof fn more_probes_lower_no_total(
  scans: [Scan],
  logs: Logs,
  more: Logs,
  limits: Limits,
  place: Place,
  kind: Kind,
  now: Moment,
) {
  require kind is not :unmonitored
  require every other: Place { more.of(other).has_probes_of(logs.of(other)) }
  decreases scans.size

  claim exposure(scans, more, limits, place, kind, now)
    >= exposure(scans, logs, limits, place, kind, now)

  if scans.last() is some(last) {
    earlier = scans[..scans.size - 1]
    more_probes_lower_no_total(earlier, logs, more, limits, place, kind, last.time)
    if last.action is :move(from, _) {
      more_probes_lower_no_total(earlier, logs, more, limits, from, kind, last.time)
    }

    more_probes_hide_nothing(logs.of(place), more.of(place), kind, limits, last.time, now)
  }
}

spec fn without_releases(scans: [Scan]) -> [Scan] {
  last = scans.last() else return []
  earlier = without_releases(scans[..scans.size - 1])
  if last.action is :release(_, _) { earlier } else { earlier + [last] }
}

// Every count is the same as if the releases had never been scanned.
pub proof fn releases_change_no_count(scans: [Scan], place: Place) {
  decreases scans.size

  claim packs_in(scans, place) == packs_in(without_releases(scans), place)
  claim received(scans) == received(without_releases(scans))
  claim dispensed(scans) == dispensed(without_releases(scans))
  claim discarded(scans) == discarded(without_releases(scans))

  if scans.last() is some(last) {
    earlier = scans[..scans.size - 1]
    prove scans == earlier + [last]
    releases_change_no_count(earlier, place)
  }
}

// The scans are in order of time, and none is after `now`.
spec fn lead_up_to(scans: [Scan], now: Moment) -> Bool {
  in_order(scans) and every scan in scans { scan.time <= now }
}

// So is every total.
pub proof fn releases_change_no_total(
  scans: [Scan],
  logs: Logs,
  limits: Limits,
  place: Place,
  kind: Kind,
  now: Moment,
) {
  require lead_up_to(scans, now)
  decreases scans.size

  claim exposure(scans, logs, limits, place, kind, now)
    == exposure(without_releases(scans), logs, limits, place, kind, now)

  if scans.last() is some(last) {
    earlier = scans[..scans.size - 1]
    releases_change_no_count(scans, place)
    if last.action is :release(_, _) {
      releases_change_no_total(earlier, logs, limits, place, kind, now)
      if earlier.last() is some(before) {
        cut_changes_nothing(logs.of(place), kind, limits, before.time, last.time, now)
      }
    } else {
      kept = without_releases(earlier)
      prove (kept + [last])[..kept.size] == kept
      releases_change_no_total(earlier, logs, limits, place, kind, last.time)
      if last.action is :move(from, _) {
        releases_change_no_total(earlier, logs, limits, from, kind, last.time)
      }
    }
  }
}

// One pack may have been in these places, after the scan that received it and after each one since.
spec fn is_route(route: [Place], scans: [Scan]) -> Bool {
  (some(here), some(last)) = (route.last(), scans.last()) else return false
  if packs_in(scans, here) == 0 { return false }

  so_far = route[..route.size - 1]
  before = so_far.last() else return last.action is :receive(to) and to == here
  is_route(so_far, scans[..scans.size - 1])
    and (before == here or (last.action is :move(from, to) and from == before and to == here))
}

// The total that such a pack would have, had it been kept apart from all others.
spec fn total_apart(
  route: [Place],
  scans: [Scan],
  logs: Logs,
  limits: Limits,
  kind: Kind,
  now: Moment,
) -> Duration {
  claim result >= 0s

  (some(here), some(last)) = (route.last(), scans.last()) else return 0s
  total_apart(route[..route.size - 1], scans[..scans.size - 1], logs, limits, kind, last.time)
    + logs.of(here).exposure(kind, limits, last.time, now)
}

// Its limit would be the product's, or that of the latest release that it was there for.
spec fn limit_apart(route: [Place], scans: [Scan], limits: Limits, kind: Kind) -> Duration {
  claim result >= 0s

  (some(here), some(last)) = (route.last(), scans.last()) else return limits.allowance(kind)
  if last.action is :release(from, release)
      and from == here
      and release.length(kind) is some(length) {
    return max(length, limits.allowance(kind))
  }

  limit_apart(route[..route.size - 1], scans[..scans.size - 1], limits, kind)
}

// A release covers only the packs that were there, for the time that it allows. So if any pack in a
// place would be held had it been kept apart, they're all held.
pub proof fn mixing_lets_nothing_through(
  route: [Place],
  scans: [Scan],
  logs: Logs,
  limits: Limits,
  kind: Kind,
  now: Moment,
) {
  require is_route(route, scans) and lead_up_to(scans, now)
  require total_apart(route, scans, logs, limits, kind, now)
    > limit_apart(route, scans, limits, kind)

  claim route.last() is some(here) and is_over(scans, logs, limits, here, now)

  if route.last() is some(here) {
    no_time_is_gained(route, here, scans, logs, limits, kind, now)
  }
}

// A pack never has less exposure, or more time left, than it would have had apart.
proof fn no_time_is_gained(
  route: [Place],
  here: Place,
  scans: [Scan],
  logs: Logs,
  limits: Limits,
  kind: Kind,
  now: Moment,
) {
  require is_route(route, scans) and route.last() == here and lead_up_to(scans, now)
  decreases scans.size

  spec total = exposure(scans, logs, limits, here, kind, now)
  spec own_total = total_apart(route, scans, logs, limits, kind, now)

  claim total >= own_total
  claim limit(scans, logs, limits, here, kind) - total
    <= limit_apart(route, scans, limits, kind) - own_total

  if scans.last() is some(last) {
    (so_far, earlier) = (route[..route.size - 1], scans[..scans.size - 1])
    fits(earlier, logs, limits, here, kind, last.time)
    if last.action is :move(from, _) { fits(earlier, logs, limits, from, kind, last.time) }
    if so_far.last() is some(before) {
      no_time_is_gained(so_far, before, earlier, logs, limits, kind, last.time)
    }
  }
}

// Sums of lengths are clamped, but no total is longer than all of time so far, so none ever is.
proof fn fits(scans: [Scan], logs: Logs, limits: Limits, place: Place, kind: Kind, now: Moment) {
  require lead_up_to(scans, now)
  decreases scans.size

  claim exposure(scans, logs, limits, place, kind, now).micros() <= now.micros() + (1 << 59)

  if scans.last() is some(last) {
    earlier = scans[..scans.size - 1]
    fits(earlier, logs, limits, place, kind, last.time)
    if last.action is :move(from, _) { fits(earlier, logs, limits, from, kind, last.time) }
  }
}
