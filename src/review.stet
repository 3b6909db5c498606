// Replays every batch, and decides which packs a pharmacist has to look at.
import ./batches { Batch }
import ./history { History }
import ./limits { Kind }
import ./places { Place, Places }
import ./scans { Packs, Scan }
import ./sheet { BadLine }
import ./stock { Refusal, Stock }
import ./temperatures { Logs }

// Some packs of a batch, where they are or were dispensed from, and what they've been through.
pub data Finding { batch: read Batch, place: Place, packs: Packs, history: History }

pub data Dispensing { finding: Finding, scan: Scan }

// Each batch's count fits in an Int, but their sum needn't.
pub data Totals { received: i128 = 0, dispensed: i128 = 0, discarded: i128 = 0 }

pub data Review {
  time: Moment,
  held: List<Finding> = [],
  cleared: List<Finding> = [],
  dispensed_over_limit: List<Dispensing> = [],
  totals: Totals = Totals {},
  without_readings: List<Place>,  // These often mean a forgotten log or a misspelled name.
}

pub fn Review.is_all_clear(self) -> Bool { @held.is_empty() and @dispensed_over_limit.is_empty() }

// Reviews the stock as it stood at `time`, after any scans at that very time.
pub fn review(batches: [Batch], logs: Logs, places: Places, time: Moment) -> Review {
  from batches

  without_readings = places.all().filter(place => not logs.by_place.has(place))
  var found = Review { time, without_readings }
  for batch in batches {
    var stock = Stock.new(batch.product.limits)
    for scan in batch.scans {
      if scan.time > time { break }
      history = stock.apply(scan, logs) catch e { fail explain(e, scan, batch, places) }
      if scan.action is :dispense(place) and history.needs_review(stock.limits) {
        finding = Finding { batch, place, packs: scan.packs, history }
        found.dispensed_over_limit.push(Dispensing { finding, scan })
      }
    }

    (held, cleared) = assess(batch, stock, logs, time)
    found.held.append(held)
    found.cleared.append(cleared)
    found.totals.received += stock.received
    found.totals.dispensed += stock.dispensed
    found.totals.discarded += stock.discarded
  }

  found
}

// Sorts a batch's portions into those to hold and those within their limits.
fn assess(batch: Batch, stock: Stock, logs: Logs, time: Moment) -> (List<Finding>, List<Finding>) {
  from batch

  // Every pack in stock is in one list or the other.
  claim packs_in(result.0) + packs_in(result.1) + stock.dispensed + stock.discarded
    == stock.received

  // A portion is held if it's over a limit, and only then.
  claim every finding in result.0 { finding.history.needs_review(stock.limits) }
  claim every finding in result.1 { not finding.history.needs_review(stock.limits) }

  // A finding has the count and the exposure of the portion that's in its place at that time.
  claim every finding in result.0 + result.1 {
    finding.packs == stock.packs_in(finding.place) and every kind: Kind {
      finding.history.total(kind) == stock.history_in(finding.place, time, logs).total(kind)
    }
  }

  var held = List<Finding>(), cleared = List<Finding>()
  portions = stock.portions.entry_list()
  for at, MapEntry { key: place, value: portion } in portions {
    invariant packs_in(held) + packs_in(cleared) == portions[..at].sum(entry => entry.value.packs)

    history = stock.history_in(place, time, logs)
    finding = Finding { batch, place, packs: portion.packs, history }
    if history.needs_review(stock.limits) { held.push(finding) } else { cleared.push(finding) }
  }

  (held, cleared)
}

spec fn packs_in(findings: [Finding]) -> Int { findings.sum(finding => finding.packs) }

fn explain(refusal: Refusal, scan: Scan, batch: Batch, places: Places) -> BadLine {
  stock = "{batch.product.name}, batch {batch.code}"
  message = match refusal {
    :too_few(place, packs) => "this takes {scan.packs.with_noun("pack", "packs")} of {stock}, "
      + "from {places.name(place)}, which has {packs} at that time"
    :too_many_to_count => "too many packs of {stock}, have been received to count"
  }

  BadLine { line: scan.line, message }
}
