// Remembers what the accounts of one batch's dispensings have told. A batch may be dispensed
// thousands of times, so each account tells only what's new, and refers back for the rest.
import ./history { Entry, History }
import ./limits { Celsius, Kind }
import ./temperatures { more_extreme }

// The first part of a total, which the account of the scan at `line` has already explained.
pub data Recap {
  line: Int,
  total: Duration,
  extreme: Celsius?,  // in all of that part, including its mixes and what it refers back to
  last_row: Int?,     // the row that it ends in, from 1, or none if it's all of that account
}

// What an account has to say about one kind of exposure.
pub data Story { recap: Recap? = none, entries: List<Entry> }

// Each entry that has been told, with the recap for packs that share the history up to it.
pub type Told { recaps: Map<(Kind, Entry), Recap> = Map() }

pub fn Told.new() -> Told { Told {} }

// Returns the story of the packs that the scan at `line` dispensed, and counts it as told.
pub fn Told.tell(edit self, history: History, kind: Kind, line: Int) -> Story {
  var recap: Recap? = none, untold = List<Entry>()
  rows = history.entries_after(kind, entry => {
    recap = @recaps.get((kind, entry))
    if recap is none { untold.push(entry) }
    recap is not none
  })

  var row = 1, extreme = recap?.extreme
  while untold.pop() is some(entry) {
    total = entry.total
    extreme = more_extreme(extreme, entry.event.extreme(), kind)
    @recaps[(kind, entry)] = Recap {
      line,
      total,
      extreme,
      last_row: if untold.is_empty() { none } else { row },
    }

    // The parts of a spell that scans have cut make one row, which has the last part's total.
    if total == rows[row - 1].total { row += 1 }
  }

  Story { recap, entries: rows }
}
