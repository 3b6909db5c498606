// Refuses a file of scans whose order is in doubt. A batch's scans with the same time are applied
// in the file's order, which may be backwards if the file is newest first.
import ./scans { Scan }
import ./sheet { BadLine }

// Which ways the times have gone, from each row to the next.
pub type ScanOrder { previous: Moment? = none, has_risen: Bool = false, has_fallen: Bool = false }

pub fn ScanOrder.new() -> ScanOrder { ScanOrder {} }

pub fn ScanOrder.add(edit self, time: Moment) {
  previous = @previous else time
  if time > previous { @has_risen = true }
  if time < previous { @has_fallen = true }
  @previous = time
}

fn ScanOrder.is_newest_first(self) -> Bool { @has_fallen and not @has_risen }

// Takes each batch's scans in the file's order, once every row has been added.
pub fn ScanOrder.check(self, batches: [[Scan]]) {
  if not @is_newest_first() { return }

  ties = batches.filter_map(scans => {
    scans.chunks_by(scan => scan.time).first_where(tied => tied.size > 1)
  })

  first = ties.min_by(tied => tied[1].line) else return
  fail BadLine {
    line: first[1].line,
    message: "the newest scans come first, and this one has the same batch and time as line "
      + "{first[0].line}, so their order is in doubt. Please list the scans as they happened",
  }
}
