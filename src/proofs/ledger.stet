// What the ledger's definitions mean for the packs.
part of ledger

// Adding another probe's readings never lowers any pack's warm, hot or frozen time.
pub proof fn more_probes_lower_no_total(
  scans: [Scan],
  logs: Logs,
  more: Logs,
  limits: Limits,
  place: Place,
  kind: Kind,
  now: Moment,
) {
  require kind is not :unmonitored
  require every other: Place { more.of(other).has_probes_of(logs.of(other)) }
  decreases scans.size

  claim exposure(scans, more, limits, place, kind, now)
    >= exposure(scans, logs, limits, place, kind, now)

  if scans.last() is some(last) {
    earlier = scans[..scans.size - 1]
    more_probes_lower_no_total(earlier, logs, more, limits, place, kind, last.time)
    if last.action is :move(from, _) {
      more_probes_lower_no_total(earlier, logs, more, limits, from, kind, last.time)
    }

    more_probes_hide_nothing(logs.of(place), more.of(place), kind, limits, last.time, now)
  }
}

spec fn without_releases(scans: [Scan]) -> [Scan] {
  last = scans.last() else return []
  earlier = without_releases(scans[..scans.size - 1])
  if last.action is :release(_, _) { earlier } else { earlier + [last] }
}

// Every count is the same as if the releases had never been scanned.
pub proof fn releases_change_no_count(scans: [Scan], place: Place) {
  decreases scans.size

  claim packs_in(scans, place) == packs_in(without_releases(scans), place)
  claim received(scans) == received(without_releases(scans))
  claim dispensed(scans) == dispensed(without_releases(scans))
  claim discarded(scans) == discarded(without_releases(scans))

  if scans.last() is some(last) {
    earlier = scans[..scans.size - 1]
    prove scans == earlier + [last]
    releases_change_no_count(earlier, place)
  }
}

// The scans are in order of time, and none is after `now`.
spec fn lead_up_to(scans: [Scan], now: Moment) -> Bool {
  in_order(scans) and every scan in scans { scan.time <= now }
}

// So is every total.
pub proof fn releases_change_no_total(
  scans: [Scan],
  logs: Logs,
  limits: Limits,
  place: Place,
  kind: Kind,
  now: Moment,
) {
  require lead_up_to(scans, now)
  decreases scans.size

  claim exposure(scans, logs, limits, place, kind, now)
    == exposure(without_releases(scans), logs, limits, place, kind, now)

  if scans.last() is some(last) {
    earlier = scans[..scans.size - 1]
    prove scans == earlier + [last]
    releases_change_no_count(scans, place)
    if last.action is :release(_, _) {
      releases_change_no_total(earlier, logs, limits, place, kind, now)
      if earlier.last() is some(before) {
        cut_changes_nothing(logs.of(place), kind, limits, before.time, last.time, now)
      }
    } else {
      kept = without_releases(earlier)
      prove (kept + [last])[..kept.size] == kept
      releases_change_no_total(earlier, logs, limits, place, kind, last.time)
      if last.action is :move(from, _) {
        releases_change_no_total(earlier, logs, limits, from, kind, last.time)
      }
    }
  }
}
