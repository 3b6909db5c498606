import ./helpers { minute, problem_in }
import ./places { Place }
import ./products

fn parse_rows(rows: [Str]) -> List<Batch> {
  var places = Places.new()
  known = products.parse("""
    product,warm_above,never_above,frozen_at,max_warm,max_frozen,max_unmonitored,max_gap
    Insulin,8,25,0,1h,0m,2h,15m
    Vaccine,8,25,0,1h,0m,2h,15m
    """)
  parse("time,action,product,batch,packs,from,to\n{rows.join("\n")}", known, edit places)
}

fn problem(row: Str) -> Text {
  problem_in(() => _ = parse_rows(["1970-01-01T00:00:00Z,{row}"]))
}

test "scans are grouped by product and batch, and put in order of time" {
  batches = parse_rows([
    "1970-01-01T00:20:00Z,move,Insulin,B1,4,Depot,Tote",
    "1970-01-01T00:20:00Z,Dispense,insulin,b1,1,tote,",
    "1970-01-01T01:10:00+01:00,receive,Insulin,B1,10,,Depot",
    "1970-01-01T00:30:00Z,discard,Vaccine,B1,2,Depot,",
  ])

  (depot, tote) = (Place(0), Place(1))
  expect batches.map(batch => "{batch.product.name} {batch.code}") == ["Insulin B1", "Vaccine B1"]
  expect batches[0].scans == [
    Scan { line: 4, time: minute(10), packs: 10, action: :receive(depot) },
    Scan { line: 2, time: minute(20), packs: 4, action: :move(depot, tote) },
    Scan { line: 3, time: minute(20), packs: 1, action: :dispense(tote) },
  ]
  expect batches[1].scans == [Scan { line: 5, time: minute(30), packs: 2, action: :discard(depot) }]
}

test "a scan that makes no sense is refused" {
  expect problem("receive,Aspirin,B1,1,,Depot") == "2: no limits were given for Aspirin"
  expect problem("move,Insulin,B1,1,,Depot") == "2: from should be a name, but it's blank"
  expect problem("move,Insulin,B1,1,Depot,depot") == "2: from and to are the same place"
  expect problem("receive,Insulin,B1,1,Tote,Depot")
    == `2: from should be blank for this action, but it's "Tote"`
  expect problem("dispense,Insulin,B1,1,Depot,Tote")
    == `2: to should be blank for this action, but it's "Tote"`
  expect problem("sell,Insulin,B1,1,Depot,").starts_with("2: action should be receive, move")
  expect problem("receive,Insulin,B1,{each("0", "-1", "1.5", "", "99999999999999999999")},,Depot")
    .starts_with("2: packs should be a whole number above zero")
}

test "a time without a zone is refused, since it's ambiguous when the clocks change" {
  expect problem_in(() => _ = parse_rows(["2027-10-31T01:30:00,receive,Insulin,B1,1,,Depot"]))
    .starts_with("2: time should be a time with its zone")
}
