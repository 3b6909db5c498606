// Reads the file of scans, and sorts them into batches.
import unicode
import ./batch { Batch }
import ./places { Places }
import ./products { Product, Products }
import ./scan_row
import ./scans { Scan }
import ./sheet { BadLine, Sheet }

// A batch whose scans are still in the file's order.
type Draft { product: Product, code: Text, scans: List<Scan> = [] }

const columns: [Str] = ["time", "action", "product", "batch", "packs", "from", "to"]

pub fn parse(text: Str, products: Products, edit places: Places) -> List<Batch> {
  // Two makers can use the same code, so the key has the product too.
  var rows = Sheet.new(text, columns), drafts = Map<(Text, Text), Draft>()
  var spellings = Spellings {}, trend = Trend {}
  while rows.next() {
    name = rows.name("product")
    product = products.find(name) else fail rows.problem("no limits were given for {name}")
    code = rows.name("batch")
    scan = scan_row.parse(rows, edit places)
    key = (copy product.name, unicode.name_key(code))
    if not drafts.has(key) { spellings.add(rows, product, code) }
    drafts.get_or_insert_by(key, () => Draft { product, code }).scans.push(scan)
    trend.add(scan.time)
  }

  if trend.is_newest_first() { refuse_ties(drafts) }
  drafts.map((_, draft) => Batch.new(draft.product, draft.code, draft.scans))
}

// Each batch's code and first line, by its product and its bare code.
type Spellings { by_key: Map<(Text, Text), (Text, Int)> = Map() }

// Takes the first row of a batch. If that's an earlier batch in another spelling, their packs would
// never count as mixed.
fn Spellings.add(edit self, row: Sheet, product: Product, code: Str) {
  key = (copy product.name, bare_code(code))
  if @by_key.get(key) is some((other, line)) {
    fail row.problem(
      "{product.name}, batch {code}, differs from batch {other} on line {line} "
        + "only by leading zeros or invisible characters. Spell each batch in one way"
    )
  }

  @by_key[key] = (code, row.line())
}

const invisible: [Str] = ["\u{200b}", "\u{200c}", "\u{200d}", "\u{2060}", "\u{feff}"]

// Pasting a code can add characters that nobody sees, and a spreadsheet drops its leading zeros.
fn bare_code(take code: Text) -> Text {
  for mark in invisible { code = code.replace(mark, "") }
  unicode.trim(unicode.name_key(code).trim_start_chars("0"))
}

// Which ways the times have gone, from each row to the next.
type Trend { previous: Moment? = none, has_risen: Bool = false, has_fallen: Bool = false }

fn Trend.add(edit self, time: Moment) {
  previous = @previous else time
  if time > previous { @has_risen = true }
  if time < previous { @has_fallen = true }
  @previous = time
}

fn Trend.is_newest_first(self) -> Bool { @has_fallen and not @has_risen }

// A batch's scans with the same time are applied in the file's order, which may be backwards if the
// file is newest first. In such a file, they're neighbors in their draft.
fn refuse_ties(drafts: Map<(Text, Text), Draft>) {
  ties = drafts.filter_map((_, draft) => {
    draft.scans.chunks_by(scan => scan.time).first_where(tied => tied.size > 1)
  })

  first = ties.min_by(tied => tied[1].line) else return
  fail BadLine {
    line: first[1].line,
    message: "the newest scans come first, and this one has the same batch and time as line "
      + "{first[0].line}, so their order is in doubt. Please list the scans as they happened",
  }
}
