// A report's outline is its summary, its tables and its accounts' totals, without the rows that
// explain them. This works out the model's, and takes the same from a printed report.
import ./terms { Kind, counted, hours, shown_time }
import ./world { Pack, World, is_over, no_minutes }

fn table_row(packs: [Pack]) -> Text {
  Pack { lot, shelf, minutes, allowed, .. } = packs[0]
  reasons = if packs[0].standing() is :released {
    Kind.all
      .filter(kind => minutes.of(kind) > lot.drug.allowed().of(kind))
      .map(kind => "{kind} {hours(allowed.of(kind) - minutes.of(kind))}")
  } else {
    Kind.all
      .filter(kind => minutes.of(kind) > allowed.of(kind))
      .map(kind => "{kind} {hours(minutes.of(kind))}")
  }

  verdict = if reasons.is_empty() { "no" } else { reasons.join(", ") }
  "{shelf}|{lot.drug}|{lot.code}|{packs.size}|{verdict}\n"
}

fn account(packs: [Pack], relation: Str) -> Text {
  pack = packs[0]
  var text = "{counted(packs.size)} of {pack.lot.drug}, batch {pack.lot.code}, "
    + "{relation} {pack.shelf}\n"
  if pack.minutes == no_minutes { text.add("  no exposure\n") }
  for kind in Kind.all {
    minutes = pack.minutes.of(kind)
    (allowed, usual) = (pack.allowed.of(kind), pack.lot.drug.allowed().of(kind))
    limit = if allowed == usual {
      hours(usual)
    } else {
      "{hours(allowed)}, raised from {hours(usual)}"
    }

    verdict = if minutes > allowed { "OVER" } else { "within" }
    if minutes > 0 {
      text.add("  {kind} for {hours(minutes)}, {verdict} the limit of {limit}\n")
    }
  }

  text
}

fn summary(world: World) -> Text {
  held = world.packs.count(pack => is_over(pack))
  released = world.packs.count(pack => pack.standing() is :released)
  verdict = if held == 0 { "nothing to hold" } else { "hold {counted(held)} for review" }
  var text = "Stock at {shown_time(world.now)} UTC: {verdict}.\n"
    + "{counted(world.received)} received = {held} to hold + "
    + (if released == 0 { "" } else { "{released} released + " })
    + "{world.packs.size - held - released} within limits"
    + " + {world.dispensed} dispensed + {world.discarded} discarded\n"

  unread = world.named.filter(shelf => not world.readings.any(reading => reading.shelf == shelf))
  if not unread.is_empty() {
    names = unread.map(shelf => shelf.name).join(", ")
    text.add("There are no readings for {names}, so all time there is unmonitored.\n")
  }

  unused = world.named.filter(shelf => not unread.has(shelf) and not world.scanned.has(shelf))
  if not unused.is_empty() {
    names = unused.map(shelf => shelf.name).join(", ")
    text.add("There are no scans for {names}, so the readings there aren't used.\n")
  }

  text
}

fn section(heading: Str, rows: [Text]) -> Text {
  if rows.is_empty() { "" } else { "{heading}\n{rows.join("")}" }
}

// The report as `outline_of` should give it.
pub fn expected_outline(world: World, shows_all: Bool) -> Text {
  (held, released) = (world.portions(:held), world.portions(:released))
  cleared = world.portions(:cleared).filter(_ => shows_all)
  alert_rows = world.alerts.map(it => "{shown_time(it.minute)}|{it.line}|{table_row(it.packs)}")
  accounts = held.map(packs => account(packs, "in"))
    + world.alerts.map(
      it => account(it.packs, "dispensed at {shown_time(it.minute)} (scan line {it.line}) from")
    )
    + world.not_held(shows_all).map(packs => account(packs, "in"))

  columns = "Place|Product|Batch|Packs|Over the limit"
  summary(world)
    + section("HOLD FOR REVIEW\n{columns}", held.map(packs => table_row(packs)))
    + section("DISPENSED WHILE OVER A LIMIT\nTime|Scan line|{columns}", alert_rows)
    + section(
      "RELEASED\nPlace|Product|Batch|Packs|Time left",
      released.map(packs => table_row(packs)),
    )
    + section("WITHIN LIMITS\n{columns}", cleared.map(packs => table_row(packs)))
    + section("HOW THE EXPOSURE BUILT UP", accounts)
}

pub fn cells(line: Str) -> List<Str> {
  line.split_text("  ").map(cell => cell.trim()).filter(cell => not cell.is_empty())
}

// Returns the report without its blank lines and its spells, and with bars between its columns.
pub fn outline_of(report: Str) -> Text {
  report.lines()
    .filter(line => not line.is_empty() and not line.starts_with("    "))
    .map(line => if line.starts_with("  ") { "{line}\n" } else { "{cells(line).join("|")}\n" })
    .join("")
}
