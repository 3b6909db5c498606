import ./helpers { minute, release_of, spell, usual_limits }
import ./story { Row, Story }

const fridge = Place(0)
const tote = Place(1)

fn history_of(spells: [(Kind, Place, Spell)]) -> History {
  var history = History.new(usual_limits)
  for (kind, place, found) in spells { history.add(kind, place, found) }
  history
}

fn History.rows(self, kind: Kind) -> List<Row> { Story.whole(self, kind).rows }

test "spells add up, and those that touch in one place are shown as one" {
  history = history_of([
    (:warm, tote, spell(0, 10, 12)),
    (:warm, tote, spell(10, 25, 9)),
    (:warm, fridge, spell(25, 30, 9)),
    (:warm, fridge, spell(40, 45, 10)),
  ])

  expect history.total(:warm) == 35m and history.total(:frozen) == 0s
  expect history.rows(:warm) == [
    Row { place: tote, event: :spell(spell(0, 25, 12)), total: 25m },
    Row { place: fridge, event: :spell(spell(25, 30, 9)), total: 30m },
    Row { place: fridge, event: :spell(spell(40, 45, 10)), total: 35m },
  ]
}

test "a mix keeps the worst of each kind, whichever packs were there first" {
  warmer = history_of([(:warm, tote, spell(0, 50, 12))])
  colder = history_of([(:warm, fridge, spell(0, 20, 9)), (:frozen, fridge, spell(30, 35, -1))])
  for (first, second) in [(warmer, colder), (colder, warmer)] {
    mixed = first.mixed_with(second, fridge, minute(60), 7)
    expect mixed.total(:warm) == 50m and mixed.total(:frozen) == 5m
    expect mixed.rows(:unmonitored) == []
    expect mixed.rows(:warm) == [
      Row { place: tote, event: :spell(spell(0, 50, 12)), total: 50m },
      Row { place: fridge, event: :mixed(minute(60), 7, 20m, 9, none), total: 50m },
    ]
  }
}

test "packs may use all of an allowance, but no more" {
  expect not History.new(usual_limits).needs_review()
  expect not history_of([(:warm, tote, spell(0, 60, 9))]).needs_review()
  expect history_of([(:warm, tote, spell(0, 61, 9))]).needs_review()
  expect history_of([(:hot, tote, spell(0, 1, 40))]).needs_review()
  expect history_of([(:frozen, tote, spell(0, 1, 0))]).needs_review()
  expect not history_of([(:unmonitored, tote, spell(0, 120))]).needs_review()
  expect history_of([(:unmonitored, tote, spell(0, 121))]).needs_review()
}

fn warm_for(minutes: Int) -> History { history_of([(:warm, tote, spell(0, minutes, 12))]) }

fn History.released(take self, lengths: [(Kind, Allowance)]) -> History {
  @release(release_of(lengths), usual_limits, fridge, minute(200), 5)
  self
}

test "a release replaces the limits that it names, but never goes below the product's" {
  history = warm_for(90).released([(:warm, 5h), (:hot, 10m)])
  expect Kind.all.map(kind => history.limit(kind)) == [5h, 10m, 0s, 2h]
  expect history.total(:warm) == 90m and not history.needs_review()

  lowered = history.released([(:warm, 20m)])
  expect Kind.all.map(kind => lowered.limit(kind)) == [1h, 10m, 0s, 2h] and lowered.needs_review()
  expect lowered.rows(:warm).last()?.event == :released(minute(200), 5, 20m, "Ana")
}

test "mixed packs get the smaller time left, whichever were there first" {
  released = warm_for(180).released([(:warm, 5h)])
  (minutes, limit) = each((20, 3h + 40m), (120, 2h), (180, 1h), (240, 1h))
  for (first, second) in [(released, warm_for(minutes)), (warm_for(minutes), released)] {
    expect first.mixed_with(second, fridge, minute(300), 7).limit(:warm) == limit
  }
}

test "a mix that lowers a limit is recorded, even if neither side has any time" {
  fresh = History.new(usual_limits)
  mixed = fresh.released([(:warm, 5h)]).mixed_with(fresh, fridge, minute(300), 7)
  expect mixed.rows(:warm).last()?.event == :mixed(minute(300), 7, 0s, none, 1h)
  expect mixed.rows(:frozen) == []
}
