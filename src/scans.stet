// What a scan says happened to some packs of a batch.
import ./limits { Release }
import ./places { Place }

pub type Packs = Int where it >= 1

pub type Action =
  | receive(to: Place)
  | move(from: Place, to: Place)
  | dispense(from: Place)
  | discard(from: Place)
  | release(from: Place, release: Frozen<Release>)  // Few scans are, so it's kept out of line.

pub data Scan { line: Int, time: Moment, packs: Packs, action: Action }
  where action.source() != action.destination()

// Where the packs were when they were scanned. A release leaves them there.
pub fn Action.source(self) -> Place? {
  match self {
    :receive(_) => none
    :move(from, _) | :dispense(from) | :discard(from) | :release(from, _) => from
  }
}

pub fn Action.destination(self) -> Place? {
  match self {
    :receive(to) | :move(_, to) => to
    :dispense(_) | :discard(_) | :release(_, _) => none
  }
}

pub spec fn in_order(scans: [Scan]) -> Bool {
  every j in 0..scans.size {
    every i in 0..j { scans[i].time <= scans[j].time }
  }
}
