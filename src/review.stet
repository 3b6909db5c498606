// Replays every batch, and decides which packs a pharmacist has to look at.
part review_terms

import ./batch { Batch }
import ./history { History }
import ./ledger
import ./limits { Kind }
import ./places { Place, Places }
import ./scans { Packs, Scan }
import ./sheet { BadLine }
import ./stock { Refusal, Stock, agrees_later }
import ./temperatures { Logs }

// Some packs of a batch, where they are or were dispensed from, and what they've been through.
pub data Finding { batch: read Batch, place: Place, packs: Packs, history: History }

pub data Dispensing { finding: Finding, scan: Scan }

// Each batch's count fits in an Int, but their sum needn't.
pub data Totals { received: i128 = 0, dispensed: i128 = 0, discarded: i128 = 0 }

pub data Review {
  time: Moment,
  held: List<Finding> = [],
  released: List<Finding> = [],  // These are over a limit of their product, but within their own.
  cleared: List<Finding> = [],
  dispensed_over_limit: List<Dispensing> = [],
  totals: Totals = Totals {},
  without_readings: List<Place>,  // These often mean a forgotten log or a misspelled name.
  without_scans: List<Place>,     // Their readings aren't used. Each is idle, or misspelled.
}

pub fn Review.is_all_clear(self) -> Bool { @held.is_empty() and @dispensed_over_limit.is_empty() }

// Reviews the stock as it stood at `time`, after any scans at that very time.
pub fn review(batches: [Batch], logs: Logs, places: Places, time: Moment) -> Review {
  from batches

  // It's refused if any scan is impossible, even one after that time, and only then.
  claim succeeds == every batch in batches { ledger.are_possible(batch.scans) }

  claim if succeeds { result.time == time and result.adds_up(batches) }
  claim if succeeds { result.misses_nothing(batches, logs) }
  claim if succeeds { result.invents_nothing(batches, logs) }
  claim if succeeds {
    result.is_all_clear() == nothing_is_over(batches, logs, time)
  }

  // No reading goes unused unless its place is listed, whatever the time of the review.
  claim if succeeds {
    every place: Place {
      result.without_scans.has(place)
        == (logs.by_place.has(place) and not is_scanned(batches, place))
    }
  }

  without_readings = places.all().filter(place => not logs.by_place.has(place))
  var found = Review { time, without_readings, without_scans: unscanned(batches, logs) }
  for at, batch in batches {
    invariant every done in batches[..at] { ledger.are_possible(done.scans) }
    invariant found.time == time and found.adds_up(batches[..at])
    invariant found.misses_nothing(batches[..at], logs)
    invariant found.invents_nothing(batches[..at], logs)

    (stock, dispensed_over_limit) = replay(batch, logs, places, time)
    found.dispensed_over_limit.append(dispensed_over_limit)
    Assessment { held, released, cleared } = assess(batch, stock, logs, time)
    found.held.append(held)
    found.released.append(released)
    found.cleared.append(cleared)
    found.totals.received += stock.received
    found.totals.dispensed += stock.dispensed
    found.totals.discarded += stock.discarded
  }

  prove if found.held.first() is some(finding) { is_over(finding.batch, finding.place, logs, time) }
  prove if found.dispensed_over_limit.first() is some(listed) { listed.is_true(logs, time) }
  found
}

// Returns the places that have readings but no scans, in the order that they were first named.
fn unscanned(batches: [Batch], logs: Logs) -> List<Place> {
  claim every place: Place {
    result.has(place) == (logs.by_place.has(place) and not is_scanned(batches, place))
  }

  var scanned = Set<Place>()
  for at, batch in batches {
    invariant every place: Place { scanned.has(place) == is_scanned(batches[..at], place) }

    for done, scan in batch.scans {
      invariant every place: Place {
        scanned.has(place)
          == (is_scanned(batches[..at], place) or mention(batch.scans[..done], place))
      }

      if scan.action.source() is some(place) { scanned.add(place) }
      if scan.action.destination() is some(place) { scanned.add(place) }
    }
  }

  logs.by_place.keys().filter(place => not scanned.has(place)).sorted_by(place => Int(place))
}

// Applies a batch's scans up to `time`. Returns its stock, and the packs that were over a limit
// when they were dispensed.
fn replay(batch: Batch, logs: Logs, places: Places, time: Moment) -> (Stock, List<Dispensing>) {
  from batch
  spec scans = batch.scans_by(time)

  claim succeeds == ledger.are_possible(batch.scans)
  claim if succeeds {
    result.0.follows(scans, logs) and result.0.limits == batch.product.limits
  }

  claim if succeeds {
    every at in 0..scans.size {
      if is_over_when_dispensed(batch, at, logs) {
        any listed in result.1 { listed.scan == batch.scans[at] }
      }
    }
  }

  claim if succeeds {
    every listed in result.1 {
      identical(listed.finding.batch, batch) and any at in 0..scans.size {
        is_over_when_dispensed(batch, at, logs) and listed.tells_of(at, logs)
      }
    }
  }

  claim if succeeds {
    result.1.size == count_over_when_dispensed(batch, scans.size, logs)
  }

  var stock = Stock.new(batch.product.limits), over_limit = List<Dispensing>()
  for at, scan in batch.scans {
    invariant at <= scans.size and ledger.are_possible(batch.scans[..at])

    // The stock is as the ledger has it, after the scans so far.
    invariant stock.follows(batch.scans[..at], logs) and stock.limits == batch.product.limits

    invariant over_limit.size == count_over_when_dispensed(batch, at, logs)

    if scan.time > time {
      check_later_scans(stock, batch, at, logs, places)
      break
    }

    prove scans[..at] == batch.scans[..at] and scans[at] == scan
    history = stock.advance(batch.scans, at, logs) catch e { fail explain(e, scan, batch, places) }
    if scan.action is :dispense(place) and history.needs_review() {
      finding = Finding { batch, place, packs: scan.packs, history }
      over_limit.push(Dispensing { finding, scan })
    }
  }

  (stock, over_limit)
}

// Tries the scans from `first` on. An impossible one may mean that an earlier move was never
// scanned, so a report that looks back can't be trusted either.
fn check_later_scans(take stock: Stock, batch: Batch, first: Size, logs: Logs, places: Places) {
  proved require first <= batch.scans.size and ledger.are_possible(batch.scans[..first])
  proved require stock.follows(batch.scans[..first], logs)

  claim succeeds == ledger.are_possible(batch.scans)

  for at in first..batch.scans.size {
    _ = stock.advance(batch.scans, at, logs) catch e {
      fail explain(e, batch.scans[at], batch, places)
    }
  }
}

// A batch's portions, sorted as a Review lists them.
data Assessment {
  held: List<Finding> = [],
  released: List<Finding> = [],
  cleared: List<Finding> = [],
}

fn assess(batch: Batch, stock: Stock, logs: Logs, time: Moment) -> Assessment {
  from batch
  proved require stock.follows(batch.scans_by(time), logs) and stock.limits == batch.product.limits

  // Every pack in stock is in one of the lists.
  claim packs_in(result.all()) + stock.dispensed + stock.discarded == stock.received

  // A portion is held if it's over a limit, and only then.
  claim every place: Place {
    if is_over(batch, place, logs, time) {
      any finding in result.held { finding.place == place }
    }
  }

  claim every finding in result.held { is_over(batch, finding.place, logs, time) }
  claim every finding in result.released { is_released(batch, finding.place, logs, time) }
  claim every finding in result.cleared {
    not is_over(batch, finding.place, logs, time)
      and not is_released(batch, finding.place, logs, time)
  }

  claim every finding in result.all() {
    identical(finding.batch, batch) and finding.is_true(logs, time)
  }

  prove every place: Place, kind: Kind {
    stock.exposure(place, kind, time, logs)
      == ledger.exposure(batch.scans_by(time), logs, stock.limits, place, kind, time)
  } by {
    agrees_later(stock, batch.scans_by(time), logs, place, kind, time)
  }

  prove every place: Place {
    if is_over(batch, place, logs, time) { stock.portions.has(place) }
  }

  var sorted = Assessment {}
  portions = stock.portions.entry_list()
  for at, MapEntry { key: place, value: portion } in portions {
    invariant packs_in(sorted.all()) == portions[..at].sum(entry => entry.value.packs)
    invariant every entry in portions[..at] {
      if is_over(batch, entry.key, logs, time) {
        any finding in sorted.held { finding.place == entry.key }
      }
    }

    invariant every finding in sorted.all() {
      identical(finding.batch, batch) and finding.is_true(logs, time)
    }

    history = stock.history_in(place, time, logs)
    finding = Finding { batch, place, packs: portion.packs, history }
    prove finding.is_true(logs, time)
    if history.needs_review() {
      sorted.held.push(finding)
    } else if history.kinds_over(stock.limits).is_empty() {
      sorted.cleared.push(finding)
    } else {
      sorted.released.push(finding)
    }
  }

  sorted
}

fn explain(refusal: Refusal, scan: Scan, batch: Batch, places: Places) -> BadLine {
  stock = "{batch.product.name}, batch {batch.code}"
  message = match refusal {
    :too_few(place, packs) => "this takes {scan.packs.with_noun("pack", "packs")} of {stock}, "
      + "from {places.name(place)}, which has {packs} at that time"
    :not_all(place, packs) => "this releases {scan.packs.with_noun("pack", "packs")} of {stock}, "
      + "but has to be for all those in {places.name(place)}, which has {packs} at that time"
    :too_many_to_count => "too many packs of {stock}, have been received to count"
  }

  BadLine { line: scan.line, message }
}
