// What the ledger's definitions mean for the packs.
part of ledger

// Adding another probe's readings never lowers any pack's warm, hot or frozen time.
pub proof fn more_probes_lower_no_total(
  scans: [Scan],
  logs: Logs,
  more: Logs,
  limits: Limits,
  place: Place,
  kind: Kind,
  now: Moment,
) {
  require kind is not :unmonitored
  require every other: Place { more.of(other).has_probes_of(logs.of(other)) }
  decreases scans.size

  claim exposure(scans, more, limits, place, kind, now)
    >= exposure(scans, logs, limits, place, kind, now)

  if scans.last() is some(last) {
    earlier = scans[..scans.size - 1]
    more_probes_lower_no_total(earlier, logs, more, limits, place, kind, last.time)
    if last.action is :move(from, _) {
      more_probes_lower_no_total(earlier, logs, more, limits, from, kind, last.time)
    }

    more_probes_hide_nothing(logs.of(place), more.of(place), kind, limits, last.time, now)
  }
}
