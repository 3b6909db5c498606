// Tests that a batch that's spelled in two ways is refused.
import server/scenarios { CommandResult }
import ./batches { Drug, Few, Lot, parse_rows, receipt }
import ./command { refusal, run_on, warm_tote_log }
import ./helpers { problem_in, scans_header }

fn respelled(line: Int, code: Str, other_line: Int, other: Str) -> CommandResult {
  refusal(
    "scans.csv:{line}: Insulin, batch {code}, differs from batch {other} on line {other_line} "
      + "only by leading zeros or invisible characters. Spell each batch in one way"
  )
}

test "a batch that's spelled in two ways is refused, whatever --at says" with scenarios {
  code = each("417", "00417\u{200b}")
  scans = scans_header + """
    2027-01-04T08:00:00Z,receive,Insulin,00417,5,,Tote
    2027-01-04T08:00:00Z,receive,Insulin,{code},5,,Depot
    2027-01-04T08:30:00Z,move,Insulin,00417,5,Tote,Depot
    2027-01-04T08:40:00Z,dispense,Insulin,{code},1,Depot,

    """

  expect run_on(scans, [warm_tote_log], each("", "--at 2027-01-04T07:00:00Z"), max_warm: "20m")
    == respelled(3, code, 2, "00417")
}

test "a second spelling is reported before a tie in a newest-first file" with scenarios {
  scans = scans_header + """
    2027-01-04T08:30:00Z,dispense,Insulin,417,1,Depot,
    2027-01-04T08:30:00Z,move,Insulin,417,5,Tote,Depot
    2027-01-04T08:00:00Z,receive,Insulin,00417,5,,Tote

    """
  log = """
    time,place,celsius
    2027-01-04T08:00:00Z,Tote,15
    2027-01-04T08:30:00Z,Tote,15
    2027-01-04T08:30:00Z,Depot,4

    """

  expect run_on(scans, [log], max_warm: "20m") == respelled(4, "00417", 2, "417")
}

table Invisible | typed: Str {
  space         | "\u{200b}"
  non_joiner    | "\u{200c}"
  joiner        | "\u{200d}"
  word_joiner   | "\u{2060}"
  order_mark    | "\u{feff}"
}

// A batch, and how one row spells its code.
data Spelling { drug: Drug, lot: Lot, zeros: Few, hidden: (Few, Invisible)?, is_upper: Bool }

fn Spelling.typed(self) -> Text {
  var code = "0".repeat(@zeros) + @lot.code
  if @hidden is some((at, mark)) { code.insert(at, mark.typed) }
  if @is_upper { code.upper_ascii() } else { code }
}

test "a batch's rows are never read as two batches, and only its second spelling is refused" (
  spellings: List<Spelling>,
) {
  var rows = List<Text>(), firsts = Map<(Drug, Lot), (Int, Text)>()
  for spelling in spellings {
    (line, code) = (rows.size + 2, spelling.typed())
    (first_line, first) = copy firsts.get_or_insert((spelling.drug, spelling.lot), (line, code))
    row = receipt(spelling.drug, code)
    if code.equals_no_case_ascii(first) {
      rows.extend([row, receipt(spelling.drug, code.upper_ascii())])
    } else {
      found = problem_in(() => _ = parse_rows([rows.join("\n"), row, row]))
      expect found.starts_with("{line}: ")
      expect found.contains("batch {code}, differs from batch {first} on line {first_line} ")
    }
  }

  expect parse_rows([rows.join("\n")]).size == firsts.size
}

test "spaces and accents don't hide a second spelling" {
  (first, second) = each(
    ("417", "417 \u{200b}"),
    ("417", "\u{feff} 0417"),
    ("417", "00 417"),
    ("É1", "e\u{2060}\u{301}1"),
    ("0", "000"),
  )
  expect problem_in(() => _ = parse_rows([receipt(:insulin, first), receipt(:insulin, second)]))
    .starts_with("3: Insulin, batch {second}, differs from batch {first} on line 2 ")
}
