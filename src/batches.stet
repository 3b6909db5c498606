// Reads the file of scans, and sorts them into batches.
import time
import unicode
import ./limits { Allowance, Kind, Release }
import ./places { Places }
import ./products { Product, Products }
import ./scans { Action, Packs, Scan, in_order }
import ./sheet { BadLine, Sheet }

pub type Batch {
  pub readonly product: Product,
  pub readonly code: Text,
  pub readonly scans: List<Scan>,
}
  claim in_order(@scans)

pub fn Batch.new(take product: Product, take code: Text, take scans: List<Scan>) -> Batch {
  claim result.product == old product and result.code == old code

  // No scan is lost or repeated, and those with the same time keep their order.
  claim is_permutation(result.scans, old scans)
  claim keeps_ties(result.scans, old scans, (a, b) => a.time < b.time)

  scans.sort_by(scan => scan.time)
  Batch { product, code, scans }
}

// The scans that have been made by `time`, including any at that very time.
pub spec fn Batch.scans_by(self, time: Moment) -> [Scan] {
  claim result.size <= @scans.size and result == @scans[..result.size]
  claim every at, scan in @scans { (at < result.size) == (scan.time <= time) }

  @scans[..@scans.find_where(scan => scan.time > time) else @scans.size]
}

// A batch whose scans are still in the file's order.
type Draft { product: Product, code: Text, scans: List<Scan> = [] }

const columns: [Str] = ["time", "action", "product", "batch", "packs", "from", "to"]

pub fn parse(text: Str, products: Products, edit places: Places) -> List<Batch> {
  // Two makers can use the same code, so the key has the product too.
  var rows = Sheet.new(text, columns), drafts = Map<(Text, Text), Draft>()
  var spellings = Spellings {}, trend = Trend {}
  while rows.next() {
    name = rows.name("product")
    product = products.find(name) else fail rows.problem("no limits were given for {name}")
    code = rows.name("batch")
    scan = parse_scan(rows, edit places)
    key = (copy product.name, unicode.name_key(code))
    if not drafts.has(key) { spellings.add(rows, product, code) }
    drafts.get_or_insert_by(key, () => Draft { product, code }).scans.push(scan)
    trend.add(scan.time)
  }

  if trend.is_newest_first() { refuse_ties(drafts) }
  drafts.map((_, draft) => Batch.new(draft.product, draft.code, draft.scans))
}

// Each batch's code and first line, by its product and its bare code.
type Spellings { by_key: Map<(Text, Text), (Text, Int)> = Map() }

// Takes the first row of a batch. If that's an earlier batch in another spelling, their packs would
// never count as mixed.
fn Spellings.add(edit self, row: Sheet, product: Product, code: Str) {
  key = (copy product.name, bare_code(code))
  if @by_key.get(key) is some((other, line)) {
    fail row.problem(
      "{product.name}, batch {code}, differs from batch {other} on line {line} "
        + "only by leading zeros or invisible characters. Spell each batch in one way"
    )
  }

  @by_key[key] = (code, row.line())
}

const invisible: [Str] = ["\u{200b}", "\u{200c}", "\u{200d}", "\u{2060}", "\u{feff}"]

// Pasting a code can add characters that nobody sees, and a spreadsheet drops its leading zeros.
fn bare_code(take code: Text) -> Text {
  for mark in invisible { code = code.replace(mark, "") }
  unicode.trim(unicode.name_key(code).trim_start_chars("0"))
}

// Which ways the times have gone, from each row to the next.
type Trend { previous: Moment? = none, has_risen: Bool = false, has_fallen: Bool = false }

fn Trend.add(edit self, time: Moment) {
  previous = @previous else time
  if time > previous { @has_risen = true }
  if time < previous { @has_fallen = true }
  @previous = time
}

fn Trend.is_newest_first(self) -> Bool { @has_fallen and not @has_risen }

// A batch's scans with the same time are applied in the file's order, which may be backwards if the
// file is newest first. In such a file, they're neighbors in their draft.
fn refuse_ties(drafts: Map<(Text, Text), Draft>) {
  ties = drafts.filter_map((_, draft) => {
    draft.scans.chunks_by(scan => scan.time).first_where(tied => tied.size > 1)
  })

  first = ties.min_by(tied => tied[1].line) else return
  fail BadLine {
    line: first[1].line,
    message: "the newest scans come first, and this one has the same batch and time as line "
      + "{first[0].line}, so their order is in doubt. Please list the scans as they happened",
  }
}

fn parse_scan(row: Sheet, edit places: Places) -> Scan {
  time = row.time("time")
  packs =
    parse_packs(row.cell("packs")) else fail row.expected("packs", "a whole number above zero")
  action = parse_action(row, edit places)
  if action.source() == action.destination() { fail row.problem("from and to are the same place") }

  // A place that the action doesn't use suggests that the wrong action was chosen.
  for (column, place) in [("from", action.source()), ("to", action.destination())] {
    if place is none and not row.cell(column).is_empty() {
      fail row.expected(column, "blank for this action")
    }
  }

  Scan { line: row.line(), time, packs, action }
}

fn parse_packs(cell: Str) -> Packs? { Packs.of(try cell.to_int()) }

fn parse_action(row: Sheet, edit places: Places) -> Action {
  match row.cell("action").lower_ascii() {
    "receive" => :receive(places.find_or_add(row.name("to")))
    "move" => :move(places.find_or_add(row.name("from")), places.find_or_add(row.name("to")))
    "dispense" => :dispense(places.find_or_add(row.name("from")))
    "discard" => :discard(places.find_or_add(row.name("from")))
    "release" => :release(places.find_or_add(row.name("from")), Frozen.of(parse_release(row)))
    else => fail row.expected("action", "receive, move, dispense, discard or release")
  }
}

// `allows` is written as the report's "Over the limit" cells are.
fn parse_release(row: Sheet) -> Release {
  for column in ["by", "allows"] { row.need(column) }

  var release = Release { by: row.name("by"), allows: [none; Kind.all.size] }
  for item in row.cell("allows").split(',') {
    (kind, length) = parse_allowance(item) else fail row.expected(
      "allows",
      "lengths for warm, hot, frozen or unmonitored, such as \"warm 2h30m, unmonitored 2h\"",
    )
    if release.length(kind) is not none { fail row.problem("allows has {kind.name} twice") }
    release.allows[Int(kind)] = length
  }

  release
}

fn parse_allowance(item: Str) -> (Kind, Allowance)? {
  (name, rest) = unicode.trim(item).cut(' ')
  kind = try Kind.from_name(name.lower_ascii())

  // Units such as 2h have to be in lower case to be parsed, but PT2H has to be in capitals.
  text = unicode.trim(try rest)
  length = time.parse_duration(text) else time.parse_duration(text.lower_ascii())
  (kind, try Allowance.of(try length))
}
