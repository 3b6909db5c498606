// The terms that review's claims use, to compare a review with the ledger.
part of review

// The batch has packs in this place that are over a limit.
spec fn is_over(batch: Batch, place: Place, logs: Logs, time: Moment) -> Bool {
  ledger.is_over(batch.scans_by(time), logs, batch.product.limits, place, time)
}

spec fn is_released(batch: Batch, place: Place, logs: Logs, time: Moment) -> Bool {
  ledger.is_released(batch.scans_by(time), logs, batch.product.limits, place, time)
}

spec fn is_scanned(batches: [Batch], place: Place) -> Bool {
  any batch in batches { mention(batch.scans, place) }
}

spec fn mention(scans: [Scan], place: Place) -> Bool {
  any scan in scans {
    scan.action.source() == place or scan.action.destination() == place
  }
}

spec fn count_over_when_dispensed(batch: Batch, scan_count: Int, logs: Logs) -> Int {
  range_list(0, scan_count).count(at => is_over_when_dispensed(batch, at, logs))
}

// The scan at `at` dispensed packs that were over a limit.
spec fn is_over_when_dispensed(batch: Batch, at: Int, logs: Logs) -> Bool {
  batch.scans.get(at) is some(scan)
    and scan.action is :dispense(place)
    and ledger.is_over(batch.scans[..at], logs, batch.product.limits, place, scan.time)
}

// This has the totals and the limits that the ledger gives for its place, after these scans.
spec fn Finding.has_totals(self, scans: [Scan], logs: Logs, time: Moment) -> Bool {
  every kind: Kind {
    @history.total(kind) == ledger.exposure(scans, logs, @batch.product.limits, @place, kind, time)
      and @history.limit(kind) == ledger.limit(scans, logs, @batch.product.limits, @place, kind)
  }
}

// This tells truly of the scan at `at` in its batch.
spec fn Dispensing.tells_of(self, at: Int, logs: Logs) -> Bool {
  @finding.batch.scans.get(at) == @scan
    and @scan.action == :dispense(@finding.place)
    and @finding.packs == @scan.packs
    and @finding.has_totals(@finding.batch.scans[..at], logs, @scan.time)
}

// This has the count, the totals and the limits that the ledger gives for its place at `time`.
spec fn Finding.is_true(self, logs: Logs, time: Moment) -> Bool {
  scans = @batch.scans_by(time)
  @packs == ledger.packs_in(scans, @place) and @has_totals(scans, logs, time)
}

// This tells truly of a scan, made by `time`, that dispensed packs over a limit.
spec fn Dispensing.is_true(self, logs: Logs, time: Moment) -> Bool {
  any at in 0..@finding.batch.scans_by(time).size {
    is_over_when_dispensed(@finding.batch, at, logs) and @tells_of(at, logs)
  }
}

spec fn Assessment.all(self) -> [Finding] { @held + @released + @cleared }

spec fn packs_in(findings: [Finding]) -> Int { findings.sum(finding => finding.packs) }

// The counts on the report's second line add up, and are those of the scans.
spec fn Review.adds_up(self, batches: [Batch]) -> Bool {
  @totals.received
      == packs_in(@held)
        + packs_in(@released)
        + packs_in(@cleared)
        + @totals.dispensed
        + @totals.discarded
    and @totals.received == batches.sum(batch => ledger.received(batch.scans_by(@time)))
    and @totals.dispensed == batches.sum(batch => ledger.dispensed(batch.scans_by(@time)))
    and @totals.discarded == batches.sum(batch => ledger.discarded(batch.scans_by(@time)))
}

// Every portion that's over a limit is held, and every scan that dispensed such packs is listed.
spec fn Review.misses_nothing(self, batches: [Batch], logs: Logs) -> Bool {
  every batch in batches {
    (every place: Place {
      if is_over(batch, place, logs, @time) {
        any finding in @held { finding.batch == batch and finding.place == place }
      }
    })
      and every at in 0..batch.scans_by(@time).size {
        if is_over_when_dispensed(batch, at, logs) {
          any listed in @dispensed_over_limit {
            listed.finding.batch == batch and listed.scan == batch.scans[at]
          }
        }
      }
  }
}

// Each finding is true, and is in the right list.
spec fn Review.invents_nothing(self, batches: [Batch], logs: Logs) -> Bool {
  (every finding in @held + @released + @cleared {
    batches.has(finding.batch) and finding.is_true(logs, @time)
  })
    and (every finding in @held { is_over(finding.batch, finding.place, logs, @time) })
    and (every finding in @released { is_released(finding.batch, finding.place, logs, @time) })
    and (every finding in @cleared {
      not is_over(finding.batch, finding.place, logs, @time)
        and not is_released(finding.batch, finding.place, logs, @time)
    })
    and (every listed in @dispensed_over_limit {
      batches.has(listed.finding.batch) and listed.is_true(logs, @time)
    })
    and @dispensed_over_limit.size
      == batches.sum(batch => count_over_when_dispensed(batch, batch.scans_by(@time).size, logs))
}

// No packs are over a limit at `time`, and none were when they were dispensed.
pub spec fn nothing_is_over(batches: [Batch], logs: Logs, time: Moment) -> Bool {
  every batch in batches {
    (every place: Place { not is_over(batch, place, logs, time) })
      and every at in 0..batch.scans_by(time).size { not is_over_when_dispensed(batch, at, logs) }
  }
}
