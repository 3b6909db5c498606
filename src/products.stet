// Reads the pharmacist's file of limits, which has a row for each product.
import unicode
import ./limits { Gap, Limits }
import ./sheet { Sheet }

pub data Product { name: Text, limits: Limits }
pub type Products { by_key: Map<Text, Product> }

const columns: [Str] = [
  "product",
  "warm_above",
  "never_above",
  "frozen_at",
  "max_warm",
  "max_frozen",
  "max_unmonitored",
  "max_gap",
]

pub fn parse(text: Str) -> Products {
  var rows = Sheet.new(text, columns), by_key = Map<Text, Product>()
  while rows.next() {
    name = rows.name("product")
    key = unicode.name_key(name)
    if by_key.has(key) { fail rows.problem("{name} already has limits") }
    by_key[key] = Product { name, limits: parse_limits(rows) }
  }

  Products { by_key }
}

fn parse_limits(row: Sheet) -> Limits {
  limits = Limits {
    warm_above: row.celsius("warm_above"),
    never_above: if row.cell("never_above").is_empty() { none } else { row.celsius("never_above") },
    frozen_at: row.celsius("frozen_at"),
    max_warm: row.duration("max_warm"),
    max_frozen: row.duration("max_frozen"),
    max_unmonitored: row.duration("max_unmonitored"),
    max_gap: Gap.of(row.duration("max_gap")) else fail row.expected("max_gap", "more than zero"),
  }

  if limits.frozen_at >= limits.warm_above { fail row.expected("frozen_at", "below warm_above") }
  if limits.never_above is some(ceiling) and ceiling < limits.warm_above {
    fail row.expected("never_above", "at least warm_above")
  }

  limits
}

pub fn Products.find(self, name: Str) -> read Product? { @by_key.get(unicode.name_key(name)) }
