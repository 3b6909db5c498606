// Reads what one row of the scans says happened, apart from which batch it happened to.
import time
import unicode
import ./limits { Allowance, Kind, Release }
import ./places { Places }
import ./scans { Action, Packs, Scan }
import ./sheet { Sheet }

pub fn parse(row: Sheet, edit places: Places) -> Scan {
  time = row.time("time")
  packs =
    parse_packs(row.cell("packs")) else fail row.expected("packs", "a whole number above zero")
  action = parse_action(row, edit places)
  if action.source() == action.destination() { fail row.problem("from and to are the same place") }

  // A place that the action doesn't use suggests that the wrong action was chosen.
  for (column, place) in [("from", action.source()), ("to", action.destination())] {
    if place is none and not row.cell(column).is_empty() {
      fail row.expected(column, "blank for this action")
    }
  }

  Scan { line: row.line(), time, packs, action }
}

fn parse_packs(cell: Str) -> Packs? { Packs.of(try cell.to_int()) }

fn parse_action(row: Sheet, edit places: Places) -> Action {
  match row.cell("action").lower_ascii() {
    "receive" => :receive(places.find_or_add(row.name("to")))
    "move" => :move(places.find_or_add(row.name("from")), places.find_or_add(row.name("to")))
    "dispense" => :dispense(places.find_or_add(row.name("from")))
    "discard" => :discard(places.find_or_add(row.name("from")))
    "release" => :release(places.find_or_add(row.name("from")), Frozen.of(parse_release(row)))
    else => fail row.expected("action", "receive, move, dispense, discard or release")
  }
}

// `allows` is written as the report's "Over the limit" cells are.
fn parse_release(row: Sheet) -> Release {
  for column in ["by", "allows"] { row.need(column) }

  var release = Release { by: row.name("by"), allows: [none; Kind.all.size] }
  for item in row.cell("allows").split(',') {
    (kind, length) = parse_allowance(item) else fail row.expected(
      "allows",
      "lengths for warm, hot, frozen or unmonitored, such as \"warm 2h30m, unmonitored 2h\"",
    )
    if release.length(kind) is not none { fail row.problem("allows has {kind.name} twice") }
    release.allows[Int(kind)] = length
  }

  release
}

fn parse_allowance(item: Str) -> (Kind, Allowance)? {
  (name, rest) = unicode.trim(item).cut(' ')
  kind = try Kind.from_name(name.lower_ascii())

  // Units such as 2h have to be in lower case to be parsed, but PT2H has to be in capitals.
  text = unicode.trim(try rest)
  length = time.parse_duration(text) else time.parse_duration(text.lower_ascii())
  (kind, try Allowance.of(try length))
}
