// Refuses a batch that's spelled in two ways, since its packs would never count as mixed.
import unicode
import ./products { Product }
import ./sheet { Sheet }

// What all the spellings of a batch have in common.
data BareKey { product: Text, bare_code: Text }

data FirstRow { code: Text, line: Int }

pub type Spellings { first_rows: Map<BareKey, FirstRow> = Map() }

pub fn Spellings.new() -> Spellings { Spellings {} }

// Takes the first row of a batch, and fails if that's an earlier batch in another spelling.
pub fn Spellings.add(edit self, row: Sheet, product: Product, code: Str) {
  key = BareKey { product: product.name, bare_code: bare_code(code) }
  if @first_rows.get(key) is some(other) {
    fail row.problem(
      "{product.name}, batch {code}, differs from batch {other.code} on line {other.line} "
        + "only by leading zeros or invisible characters. Spell each batch in one way"
    )
  }

  @first_rows[key] = FirstRow { code, line: row.line() }
}

const invisible: [Str] = ["\u{200b}", "\u{200c}", "\u{200d}", "\u{2060}", "\u{feff}"]

// Pasting a code can add characters that nobody sees, and a spreadsheet drops its leading zeros.
fn bare_code(take code: Text) -> Text {
  for mark in invisible { code = code.replace(mark, "") }
  unicode.trim(unicode.name_key(code).trim_start_chars("0"))
}
