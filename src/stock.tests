import ./helpers { log_of, minute, release_of, usual_limits }
import ./limits { Celsius }
import ./scans { Action, Packs }
import ./temperatures { Log }

const depot = Place(0)
const branch = Place(1)
const warm_tote = Place(2)
const icy_tote = Place(3)
const bench = Place(4)

fn steady(celsius: Celsius) -> Log { log_of(List.filled_by(100, i => (i * 10, celsius))) }

const logs = Logs {
  by_place: Map.of_pairs([
    (depot, steady(5)),
    (branch, steady(5)),
    (warm_tote, steady(20)),
    (icy_tote, steady(-3)),
  ]),
}

fn stock_after(scans: [(Int, Packs, Action)]) -> Stock {
  var stock = Stock.new(usual_limits)
  for line, (at, packs, action) in scans {
    _ = stock.apply(Scan { line, time: minute(at), packs, action }, logs)
  }

  stock
}

// The packs in a place, and their warm, frozen and unmonitored totals at minute 900.
fn Stock.summary(self, place: Place) -> (Int, List<Duration>) {
  history = @history_in(place, minute(900), logs)
  (@packs_in(place), [Kind.warm, Kind.frozen, Kind.unmonitored].map(kind => history.total(kind)))
}

test "a split leaves the rest alone, and a cold fridge resets nothing" {
  stock = stock_after([
    (0, 10, :receive(depot)),
    (10, 4, :move(depot, warm_tote)),
    (40, 4, :move(warm_tote, branch)),
    (500, 1, :move(branch, warm_tote)),
    (520, 1, :move(warm_tote, bench)),
  ])

  expect stock.summary(depot) == (6, [0s, 0s, 0s])
  expect stock.summary(branch) == (3, [30m, 0s, 0s])
  expect stock.summary(bench) == (1, [50m, 0s, 380m])
  expect not stock.portions.has(warm_tote)
}

test "packs taken from a mix carry the worst of each kind" {
  stock = stock_after([
    (0, 10, :receive(depot)),
    (10, 1, :move(depot, warm_tote)),
    (10, 1, :move(depot, icy_tote)),
    (15, 1, :move(icy_tote, depot)),
    (40, 1, :move(warm_tote, depot)),
    (50, 2, :move(depot, branch)),
  ])

  expect stock.summary(depot) == (8, [30m, 5m, 0s])
  expect stock.summary(branch) == (2, [30m, 5m, 0s])
}

test "a new delivery doesn't dilute a history, and an emptied place doesn't keep one" {
  start: List<(Int, Packs, Action)> = [
    (0, 2, :receive(warm_tote)),
    (30, 2, :move(warm_tote, depot)),
  ]
  expect stock_after(start + [(40, 1, :discard(depot)), (50, 9, :receive(depot))]).summary(depot)
    == (10, [30m, 0s, 0s])
  expect stock_after(start + [(40, 2, :discard(depot)), (50, 9, :receive(depot))]).summary(depot)
    == (9, [0s, 0s, 0s])
}

test "a scan of packs that can't be there is refused" {
  expect stock_after([(0, 2, :receive(depot)), (1, 3, :dispense(depot))]) fails :too_few(_, 2)
  expect stock_after([(0, 1, :move(depot, branch))]) fails :too_few(_, 0)
  expect stock_after([
    (0, Int.max_value(), :receive(depot)),
    (1, 1, :receive(branch)),
  ]) fails :too_many_to_count
}

fn release_warm(place: Place, length: Duration) -> Action {
  :release(place, Frozen.of(release_of([(:warm, length)])))
}

fn Stock.warm_limit(self, place: Place) -> Duration {
  @history_in(place, minute(900), logs).limit(:warm)
}

test "a release covers the packs that were there, wherever they go, and no others" {
  stock = stock_after([
    (0, 10, :receive(warm_tote)),
    (90, 9, :move(warm_tote, depot)),
    (100, 9, release_warm(depot, 5h)),
    (110, 4, :move(depot, branch)),
    (120, 5, :move(depot, bench)),
    (130, 2, :receive(depot)),
  ])

  expect [branch, bench, warm_tote, depot].map(place => stock.warm_limit(place)) == [5h, 5h, 1h, 1h]
  expect stock.summary(branch) == (4, [90m, 0s, 0s])
}

test "a release has to be of all the packs in its place" {
  release = release_warm(depot, 2h)
  expect stock_after([(0, 2, :receive(depot)), (1, each(1, 3), release)]) fails :not_all(_, 2)
  expect stock_after([(0, 2, :receive(branch)), (1, 2, release)]) fails :not_all(_, 0)
}
