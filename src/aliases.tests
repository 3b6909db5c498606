import ./helpers { problem_in }

// The scans name only the depot.
fn read_rows(rows: Str) -> Aliases {
  var scanned = Places.new()
  _ = scanned.find_or_add("Dépôt")
  parse("alias,place\n{rows}", scanned)
}

fn problem_with(rows: Str) -> Text { problem_in(() => _ = read_rows(rows)) }

test "an alias is found whatever its case, and its place needn't be scanned" {
  known = read_rows(" KÜHL-1 ,Dépôt\n,\nTL-0042, Tote 1\n")
  expect known.find("kühl-1") == Alias { line: 2, name: "KÜHL-1", place: "Dépôt" }
  expect known.find("tl-0042") == Alias { line: 4, name: "TL-0042", place: "Tote 1" }
  expect known.find("Tote 1") is none
}

test "the header needs both columns, but no rows" {
  expect read_rows("").find("TL-0042") is none
  expect problem_in(() => _ = parse("", Places.new())) == "1: the header has no column named alias"
  expect problem_in(() => _ = parse("alias\n", Places.new()))
    == "1: the header has no column named place"
}

test "both cells have to be names" {
  expect problem_with(" ,Tote 1\n") == "2: alias should be a name, but it's blank"
  expect problem_with("TL-0042,\n") == "2: place should be a name, but it's blank"
  expect problem_with("TL-0042,Tote\u{1b}[2J\n") == "2: place has a control character in it"
}

test "an alias can't be listed twice, even for the same place" {
  expect problem_with("TL-0042,Tote 1\ntl-0042,{each("Tote 1", "Tote 2")}\n")
    == "3: tl-0042 is already an alias, on line 2"
}

test "an alias can't be a scanned place" {
  expect problem_with("DÉPÔT,Tote 1\n")
    == "2: DÉPÔT is a place in the scans, so it can't be an alias"
}

test "an alias can't be the place of an earlier row, a later one or its own" {
  message = "van is a place in this file, so it can't be an alias"
  expect problem_with("TL-0042,Van\nvan,Tote 1\n") == "3: {message}"
  expect problem_with("van,Tote 1\nTL-0042,Van\n") == "2: {message}"
  expect problem_with("van,Van\n") == "2: {message}"
}
