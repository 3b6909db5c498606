// Makes scans from the steps that a test has drawn.
import random
import ./terms { Code, Deed, Drug, Lot, Scan, Shelf }

pub type Few = Int where 1 <= it <= 4
pub type Wait = Int where 0 <= it <= 12

pub data Step { wait: Wait, lot: Lot, packs: Few, deed: Deed }

// Turns steps into scans, in order of time. Each takes no more packs than are there, and a release
// is of them all, except that the step at `slip` is of one too many.
pub fn scans_for(steps: [Step], slip: Int?) -> List<Scan> {
  var scans = List<Scan>(), counts = Map<(Lot, Shelf), Int>(), minute = 0
  for drug in Drug.all {
    for code in Code.all {
      lot = Lot { drug, code }
      for shelf in [Shelf.a, :b] {
        scans.push(Scan { minute, lot, packs: 4, deed: :receive(shelf) })
        counts[(lot, shelf)] = 4
      }
    }
  }

  for index, Step { wait, lot, packs: wanted, deed } in steps {
    minute += wait
    (_, from, to) = deed.columns()
    if from == to { continue }

    var packs = Int(wanted)
    if deed is :release(shelf, _) {
      packs = counts.get_or_insert((lot, shelf), 0) + (if index == slip { 1 } else { 0 })
    } else if from is some(shelf) {
      edit count = counts.get_or_insert((lot, shelf), 0)
      packs = if index == slip { count + 1 } else { min(packs, count) }
      count = max(count - packs, 0)
    }

    if to is some(shelf) { counts.get_or_insert((lot, shelf), 0) += packs }
    if packs > 0 { scans.push(Scan { minute, lot, packs, deed }) }
  }

  scans
}

// A batch's scans in one minute keep their order, since that order is part of what they say.
pub fn shuffled(scans: [Scan], seed: u64) -> List<Scan> {
  var groups = scans.group_by(scan => (scan.minute, scan.lot)).values(), rng = random.new(seed)
  rng.shuffle(edit groups)
  groups.flat_map(group => group)
}
