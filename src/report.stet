// Writes a review for the pharmacist: first the lists to act on, and then the reasons.
import unicode
import ./batch { BatchKey }
import ./limits { Celsius, Kind }
import ./places { Places }
import ./review { Dispensing, Finding, Review }
import ./story { Recap, Row, Story }
import ./told { Told }
import ./wording

// Passes the report to `add` a piece at a time.
pub fn write<E>(review: Review, places: Places, show_all: Bool, add: fn(Str) fails E) {
  held = by_place(review.held, places)
  released = by_place(review.released, places)
  cleared = by_place(if show_all { review.cleared[..] } else { [] }, places)
  dispensed = review.dispensed_over_limit.sorted_by(it => (it.scan.time, it.scan.line))

  add(summary(review))
  if not review.without_readings.is_empty() {
    names = review.without_readings.map(place => places.name(place))
    add("There are no readings for {names.join(", ")}, so all time there is unmonitored.\n")
  }

  if not review.without_scans.is_empty() {
    names = review.without_scans.map(place => places.name(place))
    add("There are no scans for {names.join(", ")}, so the readings there aren't used.\n")
  }

  if not held.is_empty() { add("\nHOLD FOR REVIEW\n{stock_table(held, places)}") }
  if not dispensed.is_empty() {
    add("\nDISPENSED WHILE OVER A LIMIT\n{dispensed_table(dispensed, places)}")
  }

  if not released.is_empty() { add("\nRELEASED\n{released_table(released, places)}") }
  if not cleared.is_empty() { add("\nWITHIN LIMITS\n{stock_table(cleared, places)}") }

  not_held = if show_all { released + cleared } else { [] }
  if held.size + dispensed.size + not_held.size > 0 { add("\nHOW THE EXPOSURE BUILT UP\n") }
  for finding in held { add(stock_account(finding, places)) }

  var told_by_batch = Map<BatchKey, Told>()
  for Dispensing { finding, scan } in dispensed {
    edit told = told_by_batch.get_or_insert(finding.batch.key(), Told.new())
    relation = "dispensed at {wording.moment(scan.time)} (scan line {scan.line}) from"
    add(account(finding, relation, places, kind => told.tell(finding.history, kind, scan.line)))
  }

  for finding in not_held { add(stock_account(finding, places)) }
}

// Staff clear one fridge at a time.
fn by_place(findings: [Finding], places: Places) -> List<Finding> {
  from findings, places

  findings.sorted_by(it => (places.name(it.place), it.batch.product.name[..], it.batch.code[..]))
}

fn summary(review: Review) -> Text {
  held = review.held.sum(finding => i128(finding.packs))
  released = review.released.sum(finding => i128(finding.packs))
  cleared = review.cleared.sum(finding => i128(finding.packs))
  verdict = if held == 0 { "nothing to hold" } else { "hold {wording.packs(held)} for review" }
  "Stock at {wording.moment(review.time)} UTC: {verdict}.\n"
    + "{wording.packs(review.totals.received)} received = {held} to hold"
    + (if released > 0 { " + {released} released" } else { "" })
    + " + {cleared} within limits + {review.totals.dispensed} dispensed + {review.totals.discarded} discarded\n"
}

fn stock_table(findings: [Finding], places: Places) -> Text {
  rows = findings.map(it => [copy places.name(it.place)] + cells(it, over_the_limit(it)))
  finding_table(["Place"], "Over the limit", rows)
}

fn released_table(findings: [Finding], places: Places) -> Text {
  rows = findings.map(it => [copy places.name(it.place)] + cells(it, time_left(it)))
  finding_table(["Place"], "Time left", rows)
}

fn dispensed_table(dispensed: [Dispensing], places: Places) -> Text {
  rows = dispensed.map(it => {
    [wording.moment(it.scan.time), "{it.scan.line}", copy places.name(it.finding.place)]
      + cells(it.finding, over_the_limit(it.finding))
  })

  finding_table(["Time", "Scan line", "Place"], "Over the limit", rows)
}

// Each row has the `leading` columns, and then a finding's `cells`, which end with the `last`.
fn finding_table(leading: [Text], last: Str, rows: [List<Text>]) -> Text {
  header = leading + ["Product", "Batch", "Packs", last]
  unicode.format_table([header] + rows, [])
}

fn cells(finding: Finding, take last: Text) -> List<Text> {
  [finding.batch.product.name, finding.batch.code, "{finding.packs}", last]
}

// A pharmacist may paste this into a release, so batches.parse has to be able to read it.
fn over_the_limit(finding: Finding) -> Text {
  kinds = Kind.all.filter(kind => finding.history.exceeds(kind))
  if kinds.is_empty() { "no" } else { lengths(kinds, kind => finding.history.total(kind)) }
}

fn time_left(finding: Finding) -> Text {
  Finding { batch, history, .. } = finding
  lengths(history.kinds_over(batch.product.limits), kind => history.time_left(kind))
}

// As in "warm 2h30m, unmonitored 2h".
fn lengths(kinds: [Kind], length_of: fn(Kind) -> Duration) -> Text {
  kinds.map(kind => "{kind.name} {wording.length(length_of(kind))}").join(", ")
}

// Packs in stock get their whole story, since the pharmacist decides on each portion by itself.
fn stock_account(finding: Finding, places: Places) -> Text {
  account(finding, "in", places, kind => Story.whole(finding.history, kind))
}

// Explains one finding's totals. `relation` is the words that go before its place.
fn account(finding: Finding, relation: Str, places: Places, story_of: fn(Kind) -> Story) -> Text {
  Finding { batch, place, packs, history } = finding
  var text = "\n{wording.packs(packs)} of {batch.product.name}, batch {batch.code}, "
    + "{relation} {places.name(place)}\n"
  if Kind.all.all(kind => history.total(kind) == 0s) { text.add("  no exposure\n") }

  for kind in Kind.all {
    if history.total(kind) == 0s { continue }
    verdict = if history.exceeds(kind) { "OVER" } else { "within" }
    text.add("  {kind.name} for {wording.length(history.total(kind))}, {verdict} the limit of ")
    (limit, usual) = (history.limit(kind), batch.product.limits.allowance(kind))
    raised = if limit > usual { ", raised from {wording.length(usual)}" } else { "" }
    text.add("{wording.length(limit)}{raised}\n")

    Story { recap, rows } = story_of(kind)
    if recap is some(it) { text.add("    {reference_back(it, kind)}\n") }

    table = unicode.format_table(rows.map(row => row_cells(row, kind, places)), [])
    for line in table.lines() { text.add("    {line}\n") }
  }

  text
}

fn reference_back(recap: Recap, kind: Kind) -> Text {
  Recap { line, total, extreme, last_row } = recap
  source = "is as for scan line {line}, above"
  row = last_row else return "the first {wording.length(total)} {source}"
  comma = if extreme is none { "" } else { "," }
  "the first {exposure(total, extreme, kind)}{comma} {source}, as far as its row {row}"
}

fn row_cells(row: Row, kind: Kind, places: Places) -> List<Text> {
  (period, what) = match row.event {
    :spell(spell) => (
      "{wording.moment(spell.start)} to {wording.moment(spell.end)}",
      exposure(spell.length(), spell.extreme, kind),
    )
    :mixed(time, _, lesser_total, extreme, new_limit) => (
      wording.moment(time),
      "mixed with packs that had {exposure(lesser_total, extreme, kind)}"
        + if new_limit is some(limit) { ", limit now {wording.length(limit)}" } else { "" },
    )
    :released(time, _, length, by) =>
      (wording.moment(time), "released up to {wording.length(length)} by {by}")
  }

  [period, places.name(row.place), what, "total {wording.length(row.total)}"]
}

// As in "1h20m, up to 24 °C".
fn exposure(length: Duration, extreme: Celsius?, kind: Kind) -> Text {
  celsius = extreme else return wording.length(length)
  direction = if kind is :frozen { "down" } else { "up" }
  "{wording.length(length)}, {direction} to {wording.temperature(celsius)}"
}
