// Compares the printed report with a model that follows every pack for every minute. The model
// calls none of the program's code.
import time
import server/scenarios { run_command }
import ./main

type Shelf = a | b | c
type Code = k | m
type Minute = Int where 0 <= it <= 90
type Degrees = Int where -1 <= it <= 10
type Few = Int where 1 <= it <= 4
type Wait = Int where 0 <= it <= 12

type Deed = receive(Shelf) | move(Shelf, Shelf) | dispense(Shelf) | discard(Shelf)
data Lot { drug: Drug, code: Code }
data Step { wait: Wait, lot: Lot, packs: Few, deed: Deed }
data Probe { minute: Minute, shelf: Shelf, degrees: Degrees }

// The products differ in every limit, and share their batch codes.
const limits_file = """
  product,warm_above,never_above,frozen_at,max_warm,max_frozen,max_unmonitored,max_gap
  x,8,,0,10m,0m,20m,15m
  y,6,9,1,25m,5m,50m,10m
  """
const kinds: [Str] = ["warm", "hot", "frozen", "unmonitored"]

table Drug | warm_above: Int | frozen_at: Int | gap: Int | allowed: [Int; 4] {
  x        | 8               | 0              | 15       | [10, 0, 0, 20]
  y        | 6               | 1              | 10       | [25, 0, 5, 50]
}

// `minutes` has a total for each of `kinds`.
data Pack { lot: Lot, shelf: Shelf, minutes: [Int; 4] = [0; 4] }

// Packs that were dispensed while over a limit.
data Alert { minute: Int, line: Int, packs: List<Pack> }

type World {
  probes: List<Probe>,
  now: Int = 0,
  packs: List<Pack> = [],
  scans: Text = "time,action,product,batch,packs,from,to\n",
  alerts: List<Alert> = [],
  named: List<Shelf> = [],  // in the order that the files first name them
  received: Int = 0,
  dispensed: Int = 0,
  discarded: Int = 0,
}

fn stamp(minute: Int) -> Text { time.format(Moment.epoch() + minute * 1m) }

fn shown_time(minute: Int) -> Text { stamp(minute)[..16].replace("T", " ") }

fn exposure(probes: [Probe], drug: Drug, shelf: Shelf, now: Int) -> [Bool; 4] {
  here = probes.filter(probe => probe.shelf == shelf)
  latest = here.map(probe => probe.minute).filter(minute => minute <= now).max()
  next = here.map(probe => probe.minute).filter(minute => minute > now).min()
  near = here.filter(probe => {
    (probe.minute == latest or probe.minute == next)
      and now - drug.gap < probe.minute <= now + drug.gap
  })

  [
    near.any(probe => probe.degrees > drug.warm_above),
    near.any(probe => drug is :y and probe.degrees > 9),
    near.any(probe => probe.degrees <= drug.frozen_at),
    not near.any(probe => probe.minute <= now),
  ]
}

fn World.wait(edit self, minutes: Int) {
  for _ in 0..minutes {
    for edit pack in @packs {
      for kind, is_exposed in exposure(@probes, pack.lot.drug, pack.shelf, @now) {
        if is_exposed { pack.minutes[kind] += 1 }
      }
    }

    @now += 1
  }
}

// Takes as many of the packs as are there, so that the scans are always possible.
fn World.pick(edit self, step: Step, shelf: Shelf) -> List<Pack> {
  var picked = List<Pack>()
  while picked.size < step.packs {
    at = @packs.find_where(pack => pack.lot == step.lot and pack.shelf == shelf) else break
    picked.push(@packs.remove(at))
  }

  picked
}

fn World.put(edit self, packs: [Pack], shelf: Shelf) {
  for pack in packs { @packs.push(Pack { ..pack, shelf }) }
  for other in copy @packs {
    for edit pack in @packs {
      if pack.lot != other.lot or pack.shelf != other.shelf { continue }
      for kind in 0..4 {
        pack.minutes[kind] = max(pack.minutes[kind], other.minutes[kind])
      }
    }
  }
}

fn World.step(edit self, step: Step) {
  @wait(step.wait)
  (action, from, to): (Str, Shelf?, Shelf?) = match step.deed {
    :receive(shelf) => ("receive", none, shelf)
    :move(source, destination) => ("move", source, destination)
    :dispense(shelf) => ("dispense", shelf, none)
    :discard(shelf) => ("discard", shelf, none)
  }

  if from == to { return }

  packs = match from {
    some(shelf) => @pick(step, shelf)
    none => List.filled(step.packs, Pack { lot: step.lot, shelf: :a })
  }

  if packs.is_empty() { return }

  @scans.add("{stamp(@now)},{action},{step.lot.drug},{step.lot.code},{packs.size},")
  @scans.add("{from?.name else ""},{to?.name else ""}\n")
  for shelf in [from, to].filter_map(it => it) { @named.push_unique(shelf) }
  if to is some(shelf) { @put(packs, shelf) }
  match step.deed {
    :receive(_) => @received += packs.size
    :move(_, _) => {}
    :dispense(_) => @dispensed += packs.size
    :discard(_) => @discarded += packs.size
  }

  if step.deed is :dispense(_) and is_over(packs[0]) {
    @alerts.push(Alert { minute: @now, line: @scans.lines().size, packs })
  }
}

fn is_over(pack: Pack) -> Bool {
  [0, 1, 2, 3].any(kind => pack.minutes[kind] > pack.lot.drug.allowed[kind])
}

fn hours(minutes: Int) -> Text {
  if minutes < 60 { return "{minutes}m" }
  if minutes % 60 == 0 { "{minutes / 60}h" } else { "{minutes / 60}h{minutes % 60}m" }
}

fn counted(packs: Int) -> Text { "{packs} {if packs == 1 { "pack" } else { "packs" }}" }

fn table_row(packs: [Pack]) -> Text {
  Pack { lot, shelf, minutes } = packs[0]
  reasons = [0, 1, 2, 3]
    .filter(kind => minutes[kind] > lot.drug.allowed[kind])
    .map(kind => "{kinds[kind]} {hours(minutes[kind])}")
  verdict = if reasons.is_empty() { "no" } else { reasons.join(", ") }
  "{shelf}|{lot.drug}|{lot.code}|{packs.size}|{verdict}\n"
}

fn account(packs: [Pack], relation: Str) -> Text {
  pack = packs[0]
  var text = "{counted(packs.size)} of {pack.lot.drug}, batch {pack.lot.code}, "
    + "{relation} {pack.shelf}\n"
  if pack.minutes == [0; 4] { text.add("  no exposure\n") }
  for kind, minutes in pack.minutes {
    allowed = pack.lot.drug.allowed[kind]
    verdict = if minutes > allowed { "OVER" } else { "within" }
    if minutes > 0 {
      text.add("  {kinds[kind]} for {hours(minutes)}, {verdict} the limit of {hours(allowed)}\n")
    }
  }

  text
}

fn World.portions(self, are_over: Bool) -> List<List<Pack>> {
  @packs
    .filter(pack => is_over(pack) == are_over)
    .sorted_by(pack => "{pack.shelf}{pack.lot.drug}{pack.lot.code}")
    .group_by(pack => (pack.shelf, pack.lot))
    .values()
}

fn World.summary(self) -> Text {
  held = @packs.count(pack => is_over(pack))
  verdict = if held == 0 { "nothing to hold" } else { "hold {counted(held)} for review" }
  var text = "Stock at {shown_time(@now)} UTC: {verdict}.\n"
    + "{counted(@received)} received = {held} to hold + {@packs.size - held} within limits"
    + " + {@dispensed} dispensed + {@discarded} discarded\n"

  unread = @named.filter(shelf => not @probes.any(probe => probe.shelf == shelf))
  if not unread.is_empty() {
    names = unread.map(shelf => shelf.name).join(", ")
    text.add("There are no readings for {names}, so all time there is unmonitored.\n")
  }

  text
}

fn section(heading: Str, rows: [Text]) -> Text {
  if rows.is_empty() { "" } else { "{heading}\n{rows.join("")}" }
}

// The report as `outline` should give it.
fn World.report(self, shows_all: Bool) -> Text {
  held = @portions(true)
  cleared = @portions(false).filter(_ => shows_all)
  alert_rows = @alerts.map(it => "{shown_time(it.minute)}|{it.line}|{table_row(it.packs)}")
  accounts = held.map(packs => account(packs, "in"))
    + @alerts.map(it => account(it.packs, "dispensed at {shown_time(it.minute)} from"))
    + cleared.map(packs => account(packs, "in"))

  columns = "Place|Product|Batch|Packs|Over the limit"
  @summary()
    + section("HOLD FOR REVIEW\n{columns}", held.map(packs => table_row(packs)))
    + section("DISPENSED WHILE OVER A LIMIT\nTime|Scan line|{columns}", alert_rows)
    + section("WITHIN LIMITS\n{columns}", cleared.map(packs => table_row(packs)))
    + section("HOW THE EXPOSURE BUILT UP", accounts)
}

fn cells(line: Str) -> List<Str> {
  line.split_text("  ").map(cell => cell.trim()).filter(cell => not cell.is_empty())
}

// Returns the report without its blank lines and its spells, and with bars between its columns.
fn outline(report: Str) -> Text {
  report.lines()
    .filter(line => not line.is_empty() and not line.starts_with("    "))
    .map(line => if line.starts_with("  ") { "{line}\n" } else { "{cells(line).join("|")}\n" })
    .join("")
}

// Each spell that's shown really happened in its place, none overlaps the one before it, and they
// add up to their running totals and to the total that's given above them.
fn check_spells(report: Str, probes: [Probe]) {
  var drug = Drug.x, kind = 0, stated = "0m", total = 0, told_to = 0
  for line in (report.cut_text("BUILT UP\n").1 else "").lines() {
    if not line.starts_with("    ") {
      expect hours(total) == stated
      (stated, total, told_to) = ("0m", 0, 0)
    }

    match line.words().list() {
      [_, _, "of", name, ..] => drug = Drug.from_name(name[..1]) else panic("that's a product")
      [name, "for", length, ..] => {
        kind = kinds.find(name) else panic("that's a kind")
        stated = length.trim_suffix(",")
      }
      [day, clock, "to", end_day, end_clock, place, length, ..] => {
        (start, end) = (minute_of(day, clock), minute_of(end_day, end_clock))
        shelf = Shelf.from_name(place) else panic("that's a place")
        expect told_to <= start and length.trim_suffix(",") == hours(end - start)
        for now in start..end { expect exposure(probes, drug, shelf, now)[kind] }
        (total, told_to) = (total + end - start, end)
      }
      else => {}
    }

    if line.starts_with("    ") { expect line.ends_with("total {hours(total)}") }
  }

  expect hours(total) == stated
}

fn minute_of(day: Str, clock: Str) -> Int {
  moment = time.parse("{day}T{clock}:00Z") else panic("that's a time")
  (moment - Moment.epoch()) / 1m
}

test "the report matches a model of every pack and minute" (
  probes: List<Probe>,
  steps: List<Step>,
  last_wait: Wait,
  shows_all: Bool,
) with scenarios {
  var world = World { probes }
  for drug in Drug.all {
    for code in Code.all {
      world.step(Step { wait: 0, lot: Lot { drug, code }, packs: 4, deed: :receive(:a) })
    }
  }

  for step in steps { world.step(step) }
  world.wait(last_wait)

  log = "time,place,celsius\n"
    + probes.map(probe => "{stamp(probe.minute)},{probe.shelf},{probe.degrees}\n").join("")
  files: [(Str, [u8])] = [("limits", limits_file), ("scans", world.scans), ("log", log)]
  options = "--at {stamp(world.now)}{if shows_all { " --all" } else { "" }}"
  is_all_clear = world.alerts.is_empty() and not world.packs.any(pack => is_over(pack))
  scenarios.run(main.main, autostart: false, files: files, () => {
    result = run_command("--limits limits --scans scans log {options}")
    expect outline(result.stdout) == world.report(shows_all)
    expect result.exit_code == if is_all_clear { 0 } else { 1 }
    check_spells(result.stdout, probes)
  })
}
