// Remembers what the accounts of one batch's dispensings have told. A batch may be dispensed
// thousands of times, so each account tells only what's new, and refers back for the rest.
import ./history { Entry, History }
import ./limits { Kind }
import ./story { Recap, RowBuilder, Story }
import ./temperatures { more_extreme }

// Each entry that has been told, with the recap for packs that share the history up to it.
pub type Told { recaps: Map<(Kind, Entry), Recap> = Map() }

pub fn Told.new() -> Told { Told {} }

// An entry that no earlier account has, and how many rows come after the one that it's in.
data Untold { entry: read Entry, rows_below: Int }

// Returns the story of the packs that the scan at `line` dispensed, and counts it as told.
pub fn Told.tell(edit self, history: History, kind: Kind, line: Int) -> Story {
  var recap: Recap? = none, rows = RowBuilder.new(kind), untold = List<Untold>()
  for entry in history.newest_first(kind) {
    recap = @recaps.get((kind, entry))
    if recap is not none { break }
    rows.prepend(entry)
    untold.push(Untold { entry, rows_below: rows.count() - 1 })
  }

  var extreme = recap?.extreme
  while untold.pop() is some(Untold { entry, rows_below }) {
    extreme = more_extreme(extreme, entry.event.extreme(), kind)
    @recaps[(kind, entry)] = Recap {
      line,
      total: entry.total,
      extreme,
      last_row: if untold.is_empty() { none } else { rows.count() - rows_below },
    }
  }

  Story { recap, rows: rows.finish() }
}
