// Remembers what the accounts of one batch's dispensings have told. A batch may be dispensed
// thousands of times, so each account tells only what's new, and refers back for the rest.
import ./history { Entry, History }
import ./limits { Kind }

// The first part of a total, which the account of the scan at `line` has already explained.
pub data Recap { line: Int, total: Duration }

// What an account has to say about one kind of exposure.
pub data Story { recap: Recap? = none, entries: List<Entry> }

pub type Told { first_lines: Map<(Kind, Entry), Int> = Map() }

pub fn Told.new() -> Told { Told {} }

// Returns the story of the packs that the scan at `line` dispensed, and counts it as told.
pub fn Told.tell(edit self, history: History, kind: Kind, line: Int) -> Story {
  var recap: Recap? = none
  entries = history.entries_after(kind, entry => {
    first_line = @first_lines.get_or_insert((kind, entry), line)
    if first_line != line { recap = Recap { line: first_line, total: entry.total } }
    recap is not none
  })

  Story { recap, entries }
}
