// Compares the printed report with a model that follows every pack for every minute. The model
// calls none of the program's code.
import time
import server/scenarios { CommandResult, run_command }
import ./main
import ./model/draws { Step, Wait, scans_for, shuffled }
import ./model/records { Records, aliases_file, limits_file }
import ./model/terms {
  Drug, Grant, Kind, Logged, Lot, Minute, Reading, Scan, Shelf, counted, hours, shown_time, stamp,
}
import ./model/world {
  Heat, Note, Pack, Tick, World, extreme, how_extreme, is_exposed, is_over, nearby, no_minutes,
  refusal_of,
}

fn table_row(packs: [Pack]) -> Text {
  Pack { lot, shelf, minutes, allowed, .. } = packs[0]
  reasons = if packs[0].standing() is :released {
    Kind.all
      .filter(kind => minutes.of(kind) > lot.drug.allowed().of(kind))
      .map(kind => "{kind} {hours(allowed.of(kind) - minutes.of(kind))}")
  } else {
    Kind.all
      .filter(kind => minutes.of(kind) > allowed.of(kind))
      .map(kind => "{kind} {hours(minutes.of(kind))}")
  }

  verdict = if reasons.is_empty() { "no" } else { reasons.join(", ") }
  "{shelf}|{lot.drug}|{lot.code}|{packs.size}|{verdict}\n"
}

fn account(packs: [Pack], relation: Str) -> Text {
  pack = packs[0]
  var text = "{counted(packs.size)} of {pack.lot.drug}, batch {pack.lot.code}, "
    + "{relation} {pack.shelf}\n"
  if pack.minutes == no_minutes { text.add("  no exposure\n") }
  for kind in Kind.all {
    minutes = pack.minutes.of(kind)
    (allowed, usual) = (pack.allowed.of(kind), pack.lot.drug.allowed().of(kind))
    limit = if allowed == usual {
      hours(usual)
    } else {
      "{hours(allowed)}, raised from {hours(usual)}"
    }

    verdict = if minutes > allowed { "OVER" } else { "within" }
    if minutes > 0 {
      text.add("  {kind} for {hours(minutes)}, {verdict} the limit of {limit}\n")
    }
  }

  text
}

fn World.summary(self) -> Text {
  held = @packs.count(pack => is_over(pack))
  released = @packs.count(pack => pack.standing() is :released)
  verdict = if held == 0 { "nothing to hold" } else { "hold {counted(held)} for review" }
  var text = "Stock at {shown_time(@now)} UTC: {verdict}.\n"
    + "{counted(@received)} received = {held} to hold + "
    + (if released == 0 { "" } else { "{released} released + " })
    + "{@packs.size - held - released} within limits"
    + " + {@dispensed} dispensed + {@discarded} discarded\n"

  unread = @named.filter(shelf => not @readings.any(reading => reading.shelf == shelf))
  if not unread.is_empty() {
    names = unread.map(shelf => shelf.name).join(", ")
    text.add("There are no readings for {names}, so all time there is unmonitored.\n")
  }

  unused = @named.filter(shelf => not unread.has(shelf) and not @scanned.has(shelf))
  if not unused.is_empty() {
    names = unused.map(shelf => shelf.name).join(", ")
    text.add("There are no scans for {names}, so the readings there aren't used.\n")
  }

  text
}

fn section(heading: Str, rows: [Text]) -> Text {
  if rows.is_empty() { "" } else { "{heading}\n{rows.join("")}" }
}

// The report as `outline` should give it.
fn World.report(self, shows_all: Bool) -> Text {
  (held, released) = (@portions(:held), @portions(:released))
  cleared = @portions(:cleared).filter(_ => shows_all)
  alert_rows = @alerts.map(it => "{shown_time(it.minute)}|{it.line}|{table_row(it.packs)}")
  accounts = held.map(packs => account(packs, "in"))
    + @alerts.map(
      it => account(it.packs, "dispensed at {shown_time(it.minute)} (scan line {it.line}) from")
    )
    + @not_held(shows_all).map(packs => account(packs, "in"))

  columns = "Place|Product|Batch|Packs|Over the limit"
  @summary()
    + section("HOLD FOR REVIEW\n{columns}", held.map(packs => table_row(packs)))
    + section("DISPENSED WHILE OVER A LIMIT\nTime|Scan line|{columns}", alert_rows)
    + section(
      "RELEASED\nPlace|Product|Batch|Packs|Time left",
      released.map(packs => table_row(packs)),
    )
    + section("WITHIN LIMITS\n{columns}", cleared.map(packs => table_row(packs)))
    + section("HOW THE EXPOSURE BUILT UP", accounts)
}

fn cells(line: Str) -> List<Str> {
  line.split_text("  ").map(cell => cell.trim()).filter(cell => not cell.is_empty())
}

// Returns the report without its blank lines and its spells, and with bars between its columns.
fn outline(report: Str) -> Text {
  report.lines()
    .filter(line => not line.is_empty() and not line.starts_with("    "))
    .map(line => if line.starts_with("  ") { "{line}\n" } else { "{cells(line).join("|")}\n" })
    .join("")
}

// A row of an account: the running totals before and after it, and the number of mixes and releases
// that its kind has had by the end of it.
data Row { kind: Kind, from: Int, to: Int, notes: Int }

data Telling {
  shown: List<Tick> = [],     // the minutes that an account shows as spells
  referred: List<Tick> = [],  // those that it refers to an earlier account for
  referred_kinds: List<Kind> = [],
  rows: List<Row> = [],
  notes: List<Note> = [],   // the mixes and releases in it, and in the part that it refers to
  quoted: List<Heat> = [],  // likewise, the temperatures
}

fn Telling.notes_under(self, kind: Kind) -> List<Note> { @notes.filter(note => note.kind == kind) }

fn heat_in(line: Str, kind: Kind) -> Heat? {
  (before, some(_)) = line.cut_text(" °C") else return none
  Heat {
    kind,
    degrees: (before.cut_last(' ').1 else "").to_int() else panic("that's a temperature"),
  }
}

// Takes in just the part of an earlier account that `line` refers to, and returns its minutes.
fn Telling.follow(
  edit self,
  line: Str,
  kind: Kind,
  drug: Drug,
  readings: [Reading],
  above: Map<Text, Telling>,
) -> List<Tick> {
  words = line.words().map(word => word.trim_suffix(","))
  total = (time.parse_duration(words[2]) else panic("that's a length")) / 1m
  number = words[(words.find("line") else panic("it names a line")) + 1]
  earlier = above.get(number) else panic("that account came first")
  ticks = (earlier.referred + earlier.shown).filter(tick => tick.kind == kind)
  notes = earlier.notes_under(kind)
  @referred.extend(ticks[..total])
  @referred_kinds.push(kind)

  [.., "row", row_number] = words else {
    expect line == "    the first {hours(ticks.size)} is as for scan line {number}, above"
    @notes.extend(notes)
    @quoted.extend(earlier.quoted.filter(heat => heat.kind == kind))
    return ticks
  }

  rows = earlier.rows.filter(it => it.kind == kind)
  row = rows[(row_number.to_int() else panic("that's a number")) - 1]
  expect row.from < total < row.to or total == row.to
  expect total < ticks.size or row.notes < notes.size

  in_spells = ticks[..total]
    .flat_map(tick => nearby(readings, drug, tick.shelf, tick.minute))
    .map(reading => Heat { kind, degrees: reading.degrees })
  met = in_spells + notes[..row.notes].filter_map(note => heat_in(note.words, kind))
  expect line
    == "    the first {hours(total)}{how_extreme(met, kind)}"
      + "{if extreme(met, kind) is none { "" } else { "," }} is as for scan line {number}, above, "
      + "as far as its row {row_number}"

  @notes.extend(notes[..row.notes])
  if heat_in(line, kind) is some(heat) { @quoted.push(heat) }
  ticks[..total]
}

// Each spell really happened in its place, none overlaps the one before it, and they add up to
// their running totals and to the total above them. `above` has the earlier accounts, by scan line.
fn read_account(
  account: Str,
  drug: Drug,
  readings: [Reading],
  above: Map<Text, Telling>,
) -> Telling {
  var telling = Telling {}, kind = Kind.warm, stated = "0m", total = 0, told_to = 0
  for line in account.lines() {
    if not line.starts_with("    ") {
      expect hours(total) == stated
      (stated, total, told_to) = ("0m", 0, 0)
    }

    from = total
    match line.words().list() {
      [name, "for", length, ..] => {
        kind = Kind.from_name(name) else panic("that's a kind")
        stated = length.trim_suffix(",")
      }
      ["the", "first", ..] => {
        ticks = telling.follow(line, kind, drug, readings, above)
        total = ticks.size
        if ticks.last() is some(tick) { told_to = tick.minute + 1 }
        continue
      }
      [day, clock, "to", end_day, end_clock, place, length, ..] => {
        (start, end) = (minute_of(day, clock), minute_of(end_day, end_clock))
        shelf = Shelf.from_name(place) else panic("that's a place")
        expect told_to <= start and length.trim_suffix(",") == hours(end - start)
        for minute in start..end {
          expect is_exposed(nearby(readings, drug, shelf, minute), drug, kind, minute)
          telling.shown.push(Tick { kind, shelf, minute })
        }

        (total, told_to) = (total + end - start, end)
      }
      [_, _, _, "mixed" | "released", ..] =>
        telling.notes.push(Note { kind, words: cells(line)[..3].join("|") })
      else => {}
    }

    if heat_in(line, kind) is some(heat) { telling.quoted.push(heat) }
    if line.starts_with("    ") {
      expect line.ends_with("total {hours(total)}")
      telling.rows.push(Row { kind, from, to: total, notes: telling.notes_under(kind).size })
    }
  }

  expect hours(total) == stated
  telling
}

// An account, with just the part that it refers to, shows the most extreme reading that its packs
// may have met. That's so whether or not it stands alone.
fn Telling.check_extreme(self, pack: Pack, kind: Kind) {
  expect extreme(@quoted, kind) == extreme(pack.met, kind)
}

// Likewise, it shows their mixes and releases. A kind that has no time is left out, even if it was
// released.
fn Telling.check_notes(self, pack: Pack, kind: Kind) {
  expect @notes_under(kind)
    == pack.notes.filter(it => it.kind == kind and pack.minutes.of(kind) > 0)
}

// Each account tells of exactly the minutes that its own packs were exposed. The accounts of a
// batch's dispensings never show a minute twice, or the report would grow with their square.
fn World.check_accounts(self, report: Str, shows_all: Bool) {
  accounts = (report.cut_text("BUILT UP\n\n").1 else "").split_text("\n\n").list()
  held = @portions(:held)
  var shown_for_dispensings = Set<(Lot, Tick)>(), above = Map<Text, Telling>()
  for at, packs in held + @alerts.map(alert => alert.packs) + @not_held(shows_all) {
    pack = packs[0]
    telling = read_account(accounts[at], pack.lot.drug, @readings, above)
    for kind in Kind.all {
      telling.check_extreme(pack, kind)
      telling.check_notes(pack, kind)
    }

    Telling { shown, referred, .. } = telling
    expect (referred + shown).sorted_by(it => Int(it.kind))
      == pack.ticks.sorted_by(it => Int(it.kind))

    if @alerts.get(at - held.size) is some(alert) {
      for tick in shown { expect shown_for_dispensings.add((pack.lot, tick)) }
      above["{alert.line}"] = telling
    } else {
      expect telling.referred_kinds.is_empty()
    }
  }
}

fn minute_of(day: Str, clock: Str) -> Int {
  moment = time.parse("{day}T{clock}:00Z") else panic("that's a time")
  (moment - Moment.epoch()) / 1m
}

// Without `at`, the report is as of the latest time in the files.
fn check_against_model(
  scans: [Scan],
  logged: [Logged],
  at: Int?,
  shows_all: Bool,
  has_aliases: Bool = false,
) {
  records =
    Records.new(scans, logged.map(entry => if has_aliases { entry } else { entry.without_alias() }))
  var command = "--limits limits --scans scans depot branch plain"
  if at is some(minute) { command.add(" --at {stamp(minute)}") }
  if shows_all { command.add(" --all") }
  if has_aliases { command.add(" --aliases aliases") }

  files: [(Str, [u8])] = [
    ("limits", limits_file),
    ("aliases", aliases_file),
    ("scans", records.scans),
    ("depot", records.depot_log),
    ("branch", records.branch_log),
    ("plain", records.plain_log),
  ]
  scenarios.run(main.main, autostart: false, files: files, () => {
    result = run_command(command)
    var world = World { readings: records.readings, named: records.named, scanned: records.scanned }
    if refusal_of(scans, records.latest) is some(message) {
      expect result == CommandResult { exit_code: 2, stderr: "fridgetime: {message}\n" }
      return
    }

    world.run(scans, at else records.latest)
    is_all_clear = world.alerts.is_empty() and not world.packs.any(pack => is_over(pack))
    expect outline(result.stdout) == world.report(shows_all)
    expect result.exit_code == (if is_all_clear { 0 } else { 1 }) and result.stderr.is_empty()
    world.check_accounts(result.stdout, shows_all)
    for pack in world.packs { pack.check_mixes_let_nothing_through() }
  })
}

// `offset` puts the report's time that far after the last scan, or before it.
type Offset = Int where -30 <= it <= 12

test "the report matches a model of every pack and minute" (
  logged: List<Logged>,
  steps: List<Step>,
  seed: u64,
  offset: Offset?,
  shows_all: Bool,
) with scenarios {
  scans = scans_for(steps, none)
  at = offset.map(minutes => max(scans[scans.size - 1].minute + minutes, 0))
  check_against_model(shuffled(scans, seed), logged, at, shows_all)
}

test "the report matches the model when one batch is dispensed after every step" (
  logged: List<Logged>,
  lot: Lot,
  steps: List<Step>,
) with scenarios {
  set_time_limit(120s)
  busy = steps.flat_map(step => {
    sales = Shelf.all.map(shelf => Step { wait: 0, lot, packs: 1, deed: :dispense(shelf) })
    restock = Step { wait: step.wait, lot, packs: 3, deed: :receive(:a) }
    [restock, Step { ..step, lot }] + sales
  })

  check_against_model(scans_for(busy, none), logged, none, true)
}

test "the report matches the model when one batch is released before every step" (
  logged: List<Logged>,
  lot: Lot,
  steps: List<(Shelf, Grant, Step)>,
  shows_all: Bool,
) with scenarios {
  set_time_limit(120s)
  busy = steps.flat_map(((shelf, grant, step)) => {
    [Step { wait: 0, lot, packs: 1, deed: :release(shelf, grant) }, Step { ..step, lot }]
  })

  check_against_model(scans_for(busy, none), logged, none, shows_all)
}

test "the report matches the model when a pack is set aside, and dispensed after those that stayed" (
  logged: List<Logged>,
  lot: Lot,
  rounds: List<(Wait, Step, Wait)>,
) with scenarios {
  set_time_limit(120s)
  busy = rounds.flat_map(((before, step, after)) => {
    [
      Step { wait: before, lot, packs: 1, deed: :move(:a, :c) },
      Step { ..step, lot },
      Step { wait: after, lot, packs: 2, deed: :receive(:a) },
      Step { wait: 0, lot, packs: 1, deed: :dispense(:a) },
      Step { wait: 0, lot, packs: 4, deed: :dispense(:c) },
    ]
  })

  check_against_model(scans_for(busy, none), logged, none, false)
}

test "the report matches the model when the logs use aliases" (
  logged: List<Logged>,
  steps: List<Step>,
  at: Minute?,
) with scenarios {
  check_against_model(scans_for(steps, none), logged, at, true, has_aliases: true)
}

test "a scan of one pack too many stops the run, wherever it comes and whatever the report's time" (
  before: List<Step>,
  slip: Step,
  after: List<Step>,
  seed: u64,
  at: Minute?,
) with scenarios {
  scans = scans_for(before + [slip] + after, before.size)
  check_against_model(shuffled(scans, seed), [], at, false)
}

test "the outcome matches the model when the newest scans come first" (
  steps: List<Step>,
  at: Minute?,
) with scenarios {
  check_against_model(scans_for(steps, none).sorted_by(scan => -scan.minute), [], at, false)
}
