import ./helpers { minute, spell, usual_limits }

const fridge = Place(0)
const tote = Place(1)

fn history_of(spells: [(Kind, Place, Spell)]) -> History {
  var history = History.new(usual_limits)
  for (kind, place, found) in spells { history.add(kind, place, found) }
  history
}

test "spells add up, and those that touch in one place are shown as one" {
  history = history_of([
    (:warm, tote, spell(0, 10, 12)),
    (:warm, tote, spell(10, 25, 9)),
    (:warm, fridge, spell(25, 30, 9)),
    (:warm, fridge, spell(40, 45, 10)),
  ])

  expect history.total(:warm) == 35m and history.total(:frozen) == 0s
  expect history.entries(:warm) == [
    Entry { place: tote, event: :spell(spell(0, 25, 12)), total: 25m },
    Entry { place: fridge, event: :spell(spell(25, 30, 9)), total: 30m },
    Entry { place: fridge, event: :spell(spell(40, 45, 10)), total: 35m },
  ]
}

test "a mix keeps the worst of each kind, whichever packs were there first" {
  warmer = history_of([(:warm, tote, spell(0, 50, 12))])
  colder = history_of([(:warm, fridge, spell(0, 20, 9)), (:frozen, fridge, spell(30, 35, -1))])
  for (first, second) in [(warmer, colder), (colder, warmer)] {
    mixed = first.mixed_with(second, fridge, minute(60), 7)
    expect mixed.total(:warm) == 50m and mixed.total(:frozen) == 5m
    expect mixed.entries(:unmonitored) == []
    expect mixed.entries(:warm) == [
      Entry { place: tote, event: :spell(spell(0, 50, 12)), total: 50m },
      Entry { place: fridge, event: :mixed(minute(60), 7, 20m, 9), total: 50m },
    ]
  }
}

test "packs may use all of an allowance, but no more" {
  expect not History.new(usual_limits).needs_review()
  expect not history_of([(:warm, tote, spell(0, 60, 9))]).needs_review()
  expect history_of([(:warm, tote, spell(0, 61, 9))]).needs_review()
  expect history_of([(:hot, tote, spell(0, 1, 40))]).needs_review()
  expect history_of([(:frozen, tote, spell(0, 1, 0))]).needs_review()
  expect not history_of([(:unmonitored, tote, spell(0, 120))]).needs_review()
  expect history_of([(:unmonitored, tote, spell(0, 121))]).needs_review()
}
