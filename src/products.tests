import ./helpers { limits_header, problem_in, usual_limits }

fn problem(rows: Str) -> Text { problem_in(() => _ = parse(limits_header + rows)) }

test "limits are read, and found whatever the case" {
  products = parse(limits_header + "Insulin,8,25,0,1h,0,2h,15m\nVaccine,8.5,,-0.5,3d,1h30m,0m,1h\n")
  expect products.find("INSULIN")?.limits == usual_limits
  expect products.find("vaccine") is some(vaccine)
    and vaccine.limits.never_above is none
    and vaccine.name == "Vaccine"
    and (vaccine.limits.frozen_at, vaccine.limits.max_warm) == (-0.5, 72h)
  expect products.find("Aspirin") is none
}

test "a file from a spreadsheet is read" {
  text = "\u{feff}Max_Gap, Product ,note,warm_above,never_above,frozen_at,max_warm,max_frozen,max_unmonitored\r\n"
    + "15m,\"Insulin, 3 ml\",see leaflet, 8 ,25,0,1h,0m,2h\r\n,,,,,,,,\r\n"
  expect parse(text).find("Insulin, 3 ml")?.limits == usual_limits
}

test "limits that make no sense are refused" {
  expect problem("A,8,25,0,1h,0m,2h,15m\na,8,25,0,9h,0m,2h,15m") == "3: a already has limits"
  expect problem("A,0,25,8,1h,0m,2h,15m") == `2: frozen_at should be below warm_above, but it's "8"`
  expect problem("A,8,25,0,1h,0m,2h,0m") == `2: max_gap should be more than zero, but it's "0m"`
  expect problem("A,8,7,0,1h,0m,2h,15m")
    == `2: never_above should be at least warm_above, but it's "7"`
  expect problem(",8,25,0,1h,0m,2h,15m") == "2: product should be a name, but it's blank"
  expect problem("A\u{1b}[2J,8,25,0,1h,0m,2h,15m") == "2: product has a control character in it"
  expect problem("A,8C,25,0,1h,0m,2h,15m").starts_with("2: warm_above should be a number")
  expect problem("A,8,25,0,{each("72", "-1h", "")},0m,2h,15m")
    .starts_with("2: max_warm should be a length of time")
}

test "a file of the wrong shape is refused" {
  expect problem_in(() => _ = parse("")) == "1: the header has no column named product"
  expect problem_in(() => _ = parse("product\nA")) == "1: the header has no column named warm_above"
  expect problem("A,8,25,0,1h,0m,2h,15m\nB,8,25,0").starts_with("3: ")
  expect problem("\"A,8,25,0,1h,0m,2h,15m\n") == "2: a quote isn't closed"
}
