// What the model's records are made of, and how times and counts are written. These repeat the
// program's own types and wording on purpose.
import time

pub type Shelf = a | b | c
pub type Code = k | m
pub type Probe = unnamed | door | back

// A log names a shelf by its own name, or by one of two aliases.
pub type Label = own | first | second

pub type Minute = Int where 0 <= it <= 90
pub type Degrees = Int where -1 <= it <= 10

pub type Kind = warm | hot | frozen | unmonitored

pub data ByKind<T> { warm: T, hot: T, frozen: T, unmonitored: T }

pub fn ByKind.of(self, kind: Kind) -> edit T {
  match kind {
    :warm => @warm
    :hot => @hot
    :frozen => @frozen
    :unmonitored => @unmonitored
  }
}

// These are the limits in records.limits_file.
pub table Drug | warm_above: Int | frozen_at: Int | gap: Int {
  x            | 8               | 0              | 15
  y            | 6               | 1              | 10
}

pub fn Drug.allowed(self) -> ByKind<Int> {
  match self {
    :x => ByKind { warm: 10, hot: 0, frozen: 0, unmonitored: 20 }
    :y => ByKind { warm: 25, hot: 0, frozen: 5, unmonitored: 50 }
  }
}

// What a release allows for one kind, and for any of the others.
pub data Grant { kind: Kind, minutes: Minute, others: ByKind<Minute?> }

// Each kind that it names, with its minutes.
pub fn Grant.lengths(self) -> List<(Kind, Int)> {
  var lengths: List<(Kind, Int)> = [(@kind, @minutes)]
  for kind in Kind.all {
    if kind != @kind and @others.of(kind) is some(minutes) { lengths.push((kind, minutes)) }
  }

  lengths
}

pub type Deed =
  | receive(Shelf)
  | move(Shelf, Shelf)
  | dispense(Shelf)
  | discard(Shelf)
  | release(Shelf, Grant)

// The action, from and to of a scan.
pub fn Deed.columns(self) -> (Str, Shelf?, Shelf?) {
  match self {
    :receive(shelf) => ("receive", none, shelf)
    :move(source, destination) => ("move", source, destination)
    :dispense(shelf) => ("dispense", shelf, none)
    :discard(shelf) => ("discard", shelf, none)
    :release(shelf, _) => ("release", shelf, none)
  }
}

pub data Lot { drug: Drug, code: Code }

pub data Scan { minute: Int, lot: Lot, packs: Int, deed: Deed }
pub data Reading { minute: Minute, shelf: Shelf, label: Label, probe: Probe, degrees: Degrees }

// A row of a log. A missed reading leaves the temperature blank.
pub type Logged = depot_log(Reading) | branch_log(Reading) | missed(Minute, Shelf, Label, Probe)

pub fn Logged.without_alias(self) -> Logged {
  match self {
    :depot_log(reading) => :depot_log(Reading { ..reading, label: :own })
    :branch_log(reading) => :branch_log(Reading { ..reading, label: :own })
    :missed(minute, shelf, _, probe) => :missed(minute, shelf, :own, probe)
  }
}

pub fn stamp(minute: Int) -> Text { time.format(Moment.epoch() + minute * 1m) }

pub fn shown_time(minute: Int) -> Text { stamp(minute)[..16].replace("T", " ") }

pub fn hours(minutes: Int) -> Text {
  if minutes < 60 { return "{minutes}m" }
  if minutes % 60 == 0 { "{minutes / 60}h" } else { "{minutes / 60}h{minutes % 60}m" }
}

pub fn counted(packs: Int) -> Text { "{packs} {if packs == 1 { "pack" } else { "packs" }}" }
