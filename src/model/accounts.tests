// Reads the rows of each printed account back, and checks them against the model's packs.
import time
import ./outline { cells }
import ./terms { Drug, Kind, Lot, Reading, Shelf, hours }
import ./world { Heat, Note, Pack, Tick, World, extreme, how_extreme, is_exposed, nearby }

// A row of an account: the running totals before and after it, and the number of mixes and releases
// that its kind has had by the end of it.
data Row { kind: Kind, from: Int, to: Int, notes: Int }

data Telling {
  shown: List<Tick> = [],     // the minutes that an account shows as spells
  referred: List<Tick> = [],  // those that it refers to an earlier account for
  referred_kinds: List<Kind> = [],
  rows: List<Row> = [],
  notes: List<Note> = [],   // the mixes and releases in it, and in the part that it refers to
  quoted: List<Heat> = [],  // likewise, the temperatures
}

fn Telling.notes_under(self, kind: Kind) -> List<Note> { @notes.filter(note => note.kind == kind) }

fn heat_in(line: Str, kind: Kind) -> Heat? {
  (before, some(_)) = line.cut_text(" °C") else return none
  Heat {
    kind,
    degrees: (before.cut_last(' ').1 else "").to_int() else panic("that's a temperature"),
  }
}

// Takes in just the part of an earlier account that `line` refers to, and returns its minutes.
fn Telling.follow(
  edit self,
  line: Str,
  kind: Kind,
  drug: Drug,
  readings: [Reading],
  above: Map<Text, Telling>,
) -> List<Tick> {
  words = line.words().map(word => word.trim_suffix(","))
  total = (time.parse_duration(words[2]) else panic("that's a length")) / 1m
  number = words[(words.find("line") else panic("it names a line")) + 1]
  earlier = above.get(number) else panic("that account came first")
  ticks = (earlier.referred + earlier.shown).filter(tick => tick.kind == kind)
  notes = earlier.notes_under(kind)
  @referred.extend(ticks[..total])
  @referred_kinds.push(kind)

  [.., "row", row_number] = words else {
    expect line == "    the first {hours(ticks.size)} is as for scan line {number}, above"
    @notes.extend(notes)
    @quoted.extend(earlier.quoted.filter(heat => heat.kind == kind))
    return ticks
  }

  rows = earlier.rows.filter(it => it.kind == kind)
  row = rows[(row_number.to_int() else panic("that's a number")) - 1]
  expect row.from < total < row.to or total == row.to
  expect total < ticks.size or row.notes < notes.size

  in_spells = ticks[..total]
    .flat_map(tick => nearby(readings, drug, tick.shelf, tick.minute))
    .map(reading => Heat { kind, degrees: reading.degrees })
  met = in_spells + notes[..row.notes].filter_map(note => heat_in(note.words, kind))
  expect line
    == "    the first {hours(total)}{how_extreme(met, kind)}"
      + "{if extreme(met, kind) is none { "" } else { "," }} is as for scan line {number}, above, "
      + "as far as its row {row_number}"

  @notes.extend(notes[..row.notes])
  if heat_in(line, kind) is some(heat) { @quoted.push(heat) }
  ticks[..total]
}

// Each spell really happened in its place, none overlaps the one before it, and they add up to
// their running totals and to the total above them. `above` has the earlier accounts, by scan line.
fn read_account(
  account: Str,
  drug: Drug,
  readings: [Reading],
  above: Map<Text, Telling>,
) -> Telling {
  var telling = Telling {}, kind = Kind.warm, stated = "0m", total = 0, told_to = 0
  for line in account.lines() {
    if not line.starts_with("    ") {
      expect hours(total) == stated
      (stated, total, told_to) = ("0m", 0, 0)
    }

    from = total
    match line.words().list() {
      [name, "for", length, ..] => {
        kind = Kind.from_name(name) else panic("that's a kind")
        stated = length.trim_suffix(",")
      }
      ["the", "first", ..] => {
        ticks = telling.follow(line, kind, drug, readings, above)
        total = ticks.size
        if ticks.last() is some(tick) { told_to = tick.minute + 1 }
        continue
      }
      [day, clock, "to", end_day, end_clock, place, length, ..] => {
        (start, end) = (minute_of(day, clock), minute_of(end_day, end_clock))
        shelf = Shelf.from_name(place) else panic("that's a place")
        expect told_to <= start and length.trim_suffix(",") == hours(end - start)
        for minute in start..end {
          expect is_exposed(nearby(readings, drug, shelf, minute), drug, kind, minute)
          telling.shown.push(Tick { kind, shelf, minute })
        }

        (total, told_to) = (total + end - start, end)
      }
      [_, _, _, "mixed" | "released", ..] =>
        telling.notes.push(Note { kind, words: cells(line)[..3].join("|") })
      else => {}
    }

    if heat_in(line, kind) is some(heat) { telling.quoted.push(heat) }
    if line.starts_with("    ") {
      expect line.ends_with("total {hours(total)}")
      telling.rows.push(Row { kind, from, to: total, notes: telling.notes_under(kind).size })
    }
  }

  expect hours(total) == stated
  telling
}

// An account, with just the part that it refers to, shows the most extreme reading that its packs
// may have met. That's so whether or not it stands alone.
fn Telling.check_extreme(self, pack: Pack, kind: Kind) {
  expect extreme(@quoted, kind) == extreme(pack.met, kind)
}

// Likewise, it shows their mixes and releases. A kind that has no time is left out, even if it was
// released.
fn Telling.check_notes(self, pack: Pack, kind: Kind) {
  expect @notes_under(kind)
    == pack.notes.filter(it => it.kind == kind and pack.minutes.of(kind) > 0)
}

// Each account tells of exactly the minutes that its own packs were exposed. The accounts of a
// batch's dispensings never show a minute twice, or the report would grow with their square.
pub fn check_accounts(world: World, report: Str, shows_all: Bool) {
  accounts = (report.cut_text("BUILT UP\n\n").1 else "").split_text("\n\n").list()
  held = world.portions(:held)
  var shown_for_dispensings = Set<(Lot, Tick)>(), above = Map<Text, Telling>()
  for at, packs in held + world.alerts.map(alert => alert.packs) + world.not_held(shows_all) {
    pack = packs[0]
    telling = read_account(accounts[at], pack.lot.drug, world.readings, above)
    for kind in Kind.all {
      telling.check_extreme(pack, kind)
      telling.check_notes(pack, kind)
    }

    Telling { shown, referred, .. } = telling
    expect (referred + shown).sorted_by(it => Int(it.kind))
      == pack.ticks.sorted_by(it => Int(it.kind))

    if world.alerts.get(at - held.size) is some(alert) {
      for tick in shown { expect shown_for_dispensings.add((pack.lot, tick)) }
      above["{alert.line}"] = telling
    } else {
      expect telling.referred_kinds.is_empty()
    }
  }
}

fn minute_of(day: Str, clock: Str) -> Int {
  moment = time.parse("{day}T{clock}:00Z") else panic("that's a time")
  (moment - Moment.epoch()) / 1m
}
