// Lemmas that tie a Stock to the ledger.
part of stock

// A stock that agrees with the ledger at its last scan goes on agreeing until the next.
pub proof fn agrees_later(
  stock: Stock,
  scans: [Scan],
  logs: Logs,
  place: Place,
  kind: Kind,
  now: Moment,
) {
  require stock.follows(scans, logs)
  require if scans.last() is some(last) { last.time <= now }

  claim stock.exposure(place, kind, now, logs)
    == ledger.exposure(scans, logs, stock.limits, place, kind, now)

  if scans.last() is some(last) and stock.portions.get(place) is some(here) {
    cut_changes_nothing(logs.of(place), kind, stock.limits, here.counted_to, last.time, now)
  }
}
