import ./helpers { log_of, minute, problem_in, usual_limits }
import ./products { Product }
import ./scans { Action }

const fridge = Place(0)
const bench = Place(1)

const logs = Logs {
  by_place: Map.of_pairs([(fridge, log_of(List.filled_by(100, i => (i * 10, 5))))]),
}

fn batch_with(scans: [(Int, Packs, Action)]) -> Batch {
  var rows = List<Scan>()
  for index, (at, packs, action) in scans {
    rows.push(Scan { line: index + 2, time: minute(at), packs, action })
  }

  Batch.new(Product { name: "Insulin", limits: usual_limits }, "B1", rows)
}

fn review_at(batches: [Batch], at: Int) -> Review {
  var places = Places.new()
  for name in ["Fridge", "Bench"] { _ = places.find_or_add(name) }
  review(batches, logs, places, minute(at))
}

fn counts(findings: [Finding]) -> List<(Place, Int)> {
  findings.map(finding => (finding.place, Int(finding.packs)))
}

test "packs are held once they pass a limit, even with no further scan" {
  batches = [batch_with([(0, 10, :receive(fridge)), (10, 3, :move(fridge, bench))])]
  expect review_at(batches, 130).is_all_clear()

  found = review_at(batches, 131)
  expect counts(found.held) == [(bench, 3)] and counts(found.cleared) == [(fridge, 7)]
  expect not found.is_all_clear()
}

test "packs are reported if they were over a limit when dispensed, but not when discarded" {
  batches = [
    batch_with([
      (0, 6, :receive(bench)),
      (120, 1, :dispense(bench)),
      (121, 2, :dispense(bench)),
      (122, 3, :discard(bench)),
    ]),
  ]

  found = review_at(batches, 500)
  expect found.dispensed_over_limit.map(
    it => (it.scan.line, it.finding.history.total(:unmonitored))
  ) == [(4, 121m)]
  expect found.held.is_empty() and not found.is_all_clear()
  expect found.totals == Totals { received: 6, dispensed: 3, discarded: 3 }
}

test "a scan counts from its own time" {
  batches = [batch_with([(10, 2, :receive(fridge)), (20, 2, :move(fridge, bench))])]
  expect counts(review_at(batches, 9).cleared) == []
  expect counts(review_at(batches, 10).cleared) == [(fridge, 2)]
}

test "an impossible scan stops the review, even one of an earlier time" {
  batches = [batch_with([(10, 2, :receive(fridge)), (20, 3, :move(fridge, bench))])]
  expect problem_in(() => _ = review_at(batches, each(9, 10, 20)))
    == "3: this takes 3 packs of Insulin, batch B1, from Fridge, which has 2 at that time"
}

test "totals over several batches may be more than an Int can hold" {
  huge = batch_with([(0, Int.max_value(), :receive(fridge))])
  expect review_at([huge, huge], 0).totals.received == i128(Int.max_value()) * 2
}
