import ./helpers { problem_in }

type Heading = a | b | c | blank

// A column's heading, and how it's typed.
data Column { heading: Heading, is_upper: Bool, is_padded: Bool }

fn Column.typed(self) -> Text {
  name = if @heading is :blank { "" } else { @heading.name }
  "{if @is_padded { " " } else { "" }}{if @is_upper { name.upper_ascii() } else { copy name }}"
}

// Each cell holds its column's position.
fn sheet_of(columns: [Column]) -> Text {
  cells = List.filled_by(columns.size, at => "{at}")
  "{columns.map(column => column.typed()).join(",")}\n{cells.join(",")}\n"
}

test "a wanted column is found among any others, unless it's there twice" (
  before: List<Column>,
  wanted: Column,
  after: List<Column>,
  keeps_twins: Bool,
) {
  (left, right) = (
    before.filter(it => keeps_twins or it.heading != :a),
    after.filter(it => keeps_twins or it.heading != :a),
  )
  text = sheet_of(left + [Column { ..wanted, heading: :a }] + right)

  if (left + right).any(it => it.heading == :a) {
    expect problem_in(() => _ = Sheet.new(text, ["a"])) == "1: two columns have the same name"
  } else {
    var rows = Sheet.new(text, ["a"])
    expect rows.next() and rows.cell("a") == "{left.size}"
  }
}

// A decimal comma makes a row too long, and reading on would take 12,5 for 12 or for 5.
test "a row with too few cells or too many is refused" {
  var rows = Sheet.new("a,b\n{each("1", "1,2,3", "1,2,")}\n", ["a"])
  expect problem_in(() => _ = rows.next())
    == "2: a row has a different number of cells than the header"
}

fn problem_reading(text: Str) -> Text {
  problem_in(() => {
    var rows = Sheet.new(text, ["a"])
    while rows.next() {}
  })
}

test "a line break is refused in a row that looks blank, and in one that a later quote spoils" {
  expect problem_reading("a,b\n1,2\n\n{each(",\"\n\"", "1,\"door\n2,\n3,\"ok, shut\"")}\n")
    .starts_with("4: a cell has a line break in it")
}

test "a misplaced quote is named as such if its row has no line break" {
  expect problem_reading("a,b\n1,2\n\n3,\"ok\" now\n")
    == "4: there's text after a cell's closing quote"
  expect problem_reading("\n\n\"a\" b\n") == "3: there's text after a cell's closing quote"
}
