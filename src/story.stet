// What an account has to say about one kind of exposure.
import ./history { Entry, Event, History }
import ./limits { Celsius, Kind }
import ./places { Place }

// The first part of a total, which the account of the scan at `line` has already explained.
pub data Recap {
  line: Int,
  total: Duration,
  extreme: Celsius?,  // in all of that part, including its mixes and what it refers back to
  last_row: Int?,     // the row that it ends in, from 1, or none if it's all of that account
}

// A scan cuts a spell in two even for the packs that stay behind. A row joins the parts again, so
// it may stand for several entries.
pub data Row { place: Place, event: Event, total: Duration }

pub data Story { recap: Recap? = none, rows: List<Row> }

// Tells all of a history, and refers back for nothing.
pub fn Story.whole(history: History, kind: Kind) -> Story {
  var rows = RowBuilder.new(kind)
  for entry in history.newest_first(kind) { rows.prepend(entry) }
  Story { rows: rows.finish() }
}

// Joins entries into rows on the way back through a history. Listing the entries first is much
// slower when thousands of them make one row.
pub type RowBuilder { kind: Kind, newest_first: List<Row> = [] }

pub fn RowBuilder.new(kind: Kind) -> RowBuilder { RowBuilder { kind } }

pub fn RowBuilder.count(self) -> Size { @newest_first.size }

// The entry either joins the top row, or becomes a new one above it.
pub fn RowBuilder.prepend(edit self, entry: Entry) {
  if edit @newest_first.last() is some(top) and joined(entry, top, @kind) is some(whole) {
    top = whole
  } else {
    @newest_first.push(Row { place: entry.place, event: entry.event, total: entry.total })
  }
}

// Returns the rows, oldest first.
pub fn RowBuilder.finish(take self) -> List<Row> {
  @newest_first.reverse()
  @newest_first
}

fn joined(earlier: Entry, later: Row, kind: Kind) -> Row? {
  if earlier.place != later.place { return none }
  (:spell(first), :spell(second)) = (earlier.event, later.event) else return none
  Row { ..later, event: :spell(try first.joined(second, kind)) }
}
