// Tests that a damaged file is refused, and that one that only looks odd is read.
import server/scenarios { CommandResult, read_file, read_file_bytes, run_command, write_file }
import ./command {
  every_input, example, example_report, refusal, run_on, ten_in_depot, with_example,
}

const cut_off: Str =
  "the last line doesn't end with a line break, so the file may be cut off. If it's whole, add one"

const broken_cell: Str =
  "a cell has a line break in it, so a stray quote may hide rows. Remove the quote or the break"

type Input = limits | scans | aliases | fridges | totes

// Returns a file of the example, with one more column, which the command ignores.
fn with_notes(input: Input, line_ending: Str) -> Text {
  text = read_file("{input}.csv") else panic("the example has that file")
  text.lines().map(line => "{line},\"2 °C, 8 °C\"{line_ending}").join("")
}

test "a log that's cut off in its last number is refused" with scenarios {
  log = "time,place,celsius\n2027-01-04T08:00:00Z,Depot,5\n2027-01-04T08:15:00Z,Depot,3"
  expect run_on(ten_in_depot, [log]) == refusal("log1.csv:3: {cut_off}")
}

test "a log that's cut off inside a character is refused in the same way" with scenarios {
  log = "time,celsius,place\n2027-01-04T08:00:00Z,5,Depot\né"
  with_example(() => {
    write_file("totes.csv", log.bytes[..log.size - 1])
    expect run_command(example) == refusal("totes.csv:3: {cut_off}")
  })
}

test "a log in which two stray quotes swallow a row is refused" with scenarios {
  log = """
    time,place,celsius,note
    2027-01-04T08:00:00Z,Depot,5,"door
    2027-01-04T08:15:00Z,Depot,30,
    2027-01-04T08:20:00Z,Depot,6,shut"
    2027-01-04T08:30:00Z,Depot,5,

    """

  expect run_on(ten_in_depot, [log]) == refusal("log1.csv:2: {broken_cell}")
}

test "Windows line endings and quoted commas are read" with scenarios {
  with_example(() => {
    for input in Input.all { write_file("{input}.csv", with_notes(input, "\r\n")) }
    expect run_command(every_input)
      == CommandResult { exit_code: 1, stdout: example_report.utf8_lossy() }
  })
}

test "any space around the headings of any file is ignored" with scenarios {
  spaces = List
    .filled_by(0x10000, code => u32(code))
    .filter_map(code => Char.of(code))
    .filter(it => it.is_space())
  with_example(() => {
    files = Input.all.map(input => read_file("{input}.csv") else panic("the example has that file"))
    for space in spaces {
      if space is '\n' | '\r' { continue }  // No cell may have a line break.
      for at, input in Input.all {
        (header, some(rows)) = files[at].cut('\n') else panic("the header is a whole line")
        padded = header.split(',').map(heading => "{space}{heading}{space}").join(",")
        write_file("{input}.csv", "{padded}\n{rows}")
      }

      expect run_command(every_input)
        == CommandResult { exit_code: 1, stdout: example_report.utf8_lossy() }
    }
  })
}

test "any file that's cut off within a line is refused at that line" (
  input: Input,
  position: u16,
  is_windows: Bool,
) with scenarios {
  with_example(() => {
    whole = with_notes(input, if is_windows { "\r\n" } else { "\n" })
    kept = whole.bytes[..Int(position) % whole.size + 1]
    if kept.ends_with("\n") { return }

    write_file("{input}.csv", kept)
    line = kept.count(byte => byte == '\n') + 1
    expect run_command(every_input) == refusal("{input}.csv:{line}: {cut_off}")
  })
}

test "a line break in any cell of any file is refused at the line where its row begins" (
  input: Input,
  row: u8,
  column: u8,
) with scenarios {
  with_example(() => {
    text = read_file("{input}.csv") else panic("the example has that file")
    var rows = text.lines().map(line => "{line},note".split(',').map(cell => copy cell))
    index = Int(row) % rows.size
    edit cell = rows[index][Int(column) % rows[index].size]
    cell = "\"{cell}{each("\n", "\r\n", "\r")}\""

    write_file("{input}.csv", rows.map(cells => "{cells.join(",")}\n").join(""))
    expect run_command(every_input) == refusal("{input}.csv:{index + 1}: {broken_cell}")
  })
}

// Changes one byte of a file, or cuts the file off there. A cut file gets no further than its last
// line, so it's also tried with that line ended.
test "damaged input gives a report or a refusal, and never a crash" (
  input: Input,
  position: u16,
  new_byte: u8?,
) with scenarios {
  with_example(() => {
    var bytes = read_file_bytes("{input}.csv") else panic("the example has that file")
    index = Int(position) % bytes.size
    if new_byte is some(byte) { bytes[index] = byte } else { bytes.truncate(index) }
    if new_byte is none and each(false, true) { bytes.push('\n') }
    write_file("{input}.csv", bytes)

    result = run_command(every_input)
    if result.exit_code == 2 {
      expect result.stdout.is_empty() and result.stderr.starts_with("fridgetime: ")
    } else {
      expect result.exit_code <= 1 and result.stdout.starts_with("Stock at ")
    }
  })
}
