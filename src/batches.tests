import time
import ./helpers { limits_header, minute, problem_in, release_of }
import ./limits { Allowance, Kind }
import ./places { Place }
import ./products
import ./scans { Action }
import ./wording

pub fn parse_rows(rows: [Str], more_columns: Str = "") -> List<Batch> {
  var places = Places.new()
  known = products.parse(
    limits_header + """
      Insulin,8,25,0,1h,0m,2h,15m
      Vaccine,8,25,0,1h,0m,2h,15m
      """
  )
  parse(
    "time,action,product,batch,packs,from,to{more_columns}\n{rows.join("\n")}",
    known,
    edit places,
  )
}

// spellings.tests and scan_order.tests draw their rows from these.
pub type Drug = insulin | vaccine
pub type Few = Int where 0 <= it <= 3

// These are different batches, though some differ only by a zero.
pub table Lot | code: Str {
  plain       | "417"
  trailing    | "4170"
  lettered    | "n41"
  inner       | "n041"
}

pub fn receipt(drug: Drug, code: Str, at: Int = 0) -> Text {
  "{time.format(minute(at))},receive,{drug},{code},1,,Depot"
}

fn problem(row: Str) -> Text {
  problem_in(() => _ = parse_rows(["1970-01-01T00:00:00Z,{row}"]))
}

test "scans are grouped by product and batch, and put in order of time" {
  batches = parse_rows([
    "1970-01-01T00:20:00Z,move,Insulin,B1,4,Depot,Tote",
    "1970-01-01T00:20:00Z,Dispense,insulin,b1,1,tote,",
    "1970-01-01T01:10:00+01:00,receive,Insulin,B1,10,,Depot",
    "1970-01-01T00:30:00Z,discard,Vaccine,B1,2,Depot,",
  ])

  (depot, tote) = (Place(0), Place(1))
  expect batches.map(batch => "{batch.product.name} {batch.code}") == ["Insulin B1", "Vaccine B1"]
  expect batches[0].scans == [
    Scan { line: 4, time: minute(10), packs: 10, action: :receive(depot) },
    Scan { line: 2, time: minute(20), packs: 4, action: :move(depot, tote) },
    Scan { line: 3, time: minute(20), packs: 1, action: :dispense(tote) },
  ]
  expect batches[1].scans == [Scan { line: 5, time: minute(30), packs: 2, action: :discard(depot) }]
}

test "a scan that makes no sense is refused" {
  expect problem("receive,Aspirin,B1,1,,Depot") == "2: no limits were given for Aspirin"
  expect problem("move,Insulin,B1,1,,Depot") == "2: from should be a name, but it's blank"
  expect problem("move,Insulin,B1,1,Depot,depot") == "2: from and to are the same place"
  expect problem("receive,Insulin,B1,1,Tote,Depot")
    == `2: from should be blank for this action, but it's "Tote"`
  expect problem("dispense,Insulin,B1,1,Depot,Tote")
    == `2: to should be blank for this action, but it's "Tote"`
  expect problem("sell,Insulin,B1,1,Depot,").starts_with("2: action should be receive, move")
  expect problem("receive,Insulin,B1,{each("0", "-1", "1.5", "", "99999999999999999999")},,Depot")
    .starts_with("2: packs should be a whole number above zero")
}

test "a time without a zone is refused, since it's ambiguous when the clocks change" {
  expect problem_in(() => _ = parse_rows(["2027-10-31T01:30:00,receive,Insulin,B1,1,,Depot"]))
    .starts_with("2: time should be a time with its zone")
}

const release_start: Str = "1970-01-01T00:00:00Z,release,Insulin,B1,1"

fn release_allowing(allows: Str) -> Action {
  parse_rows(["{release_start},Depot,, Ana ,\"{allows}\""], ",by,allows")[0].scans[0].action
}

fn release_problem(cells: Str, more_columns: Str = ",by,allows") -> Text {
  problem_in(() => _ = parse_rows(["{release_start},{cells}"], more_columns))
}

test "a release names its kinds in any order or case" {
  allows = each(
    "warm 2h30m, unmonitored 2h",
    "Unmonitored 2H,WARM 2H30M",
    " warm  2h 30m , unmonitored PT2H",
  )
  expect release_allowing(allows)
    == :release(Place(0), Frozen.of(release_of([(:warm, 150m), (:unmonitored, 2h)])))
}

test "any lengths that the report prints can be allowed" (
  first: (Kind, Allowance),
  others: List<(Kind, Allowance)>,
) {
  lengths = Map.of_pairs([first] + others).map((kind, length) => (kind, length))
  cell = lengths.map(((kind, length)) => "{kind.name} {wording.length(length)}").join(", ")
  expect release_allowing(cell) == :release(Place(0), Frozen.of(release_of(lengths)))
}

test "a release that makes no sense is refused" {
  expect release_problem(",,Ana,warm 2h") == "2: from should be a name, but it's blank"
  expect release_problem("Depot,Tote,Ana,warm 2h")
    == `2: to should be blank for this action, but it's "Tote"`
  expect release_problem("Depot,, ,warm 2h") == "2: by should be a name, but it's blank"
  expect release_problem("Depot,,A\tna,warm 2h") == "2: by has a control character in it"
  expect release_problem(`Depot,,Ana,"warm 2h, hot 1m, Warm 2h"`) == "2: allows has warm twice"

  allows =
    each("", "no", "2h", "cold 2h", "warm", "warm 2", "warm -2h", "warm 2h,", "warm 2h hot 1m")
  expect release_problem("Depot,,Ana,\"{allows}\"").starts_with("2: allows should be lengths for")
}

test "a release needs each of its columns once" {
  expect release_problem("Depot,,warm 2h", ",allows")
    == "2: this row needs a column named by, but the header has none"
  expect release_problem("Depot,,Ana", ",by")
    == "2: this row needs a column named allows, but the header has none"
  expect release_problem("Depot,,Ana,warm 2h,warm 9h", ",by,allows,Allows")
    == "2: this row needs the column allows, but the header has it twice"
}

test "other actions ignore by and allows, even if the header has them twice" {
  row = "1970-01-01T00:00:00Z,receive,Insulin,B1,1,,Depot"
  expect parse_rows(["{row},,warm 9h,A\tna,nonsense"], ",by,allows,by,allows") == parse_rows([row])
}
