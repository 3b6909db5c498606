// Writes the model's scans and readings as the files that the command reads.
import ./terms { Grant, Label, Logged, Probe, Reading, Scan, Shelf, stamp }

// The products differ in every limit, and share their batch codes.
pub const limits_file = """
  product,warm_above,never_above,frozen_at,max_warm,max_frozen,max_unmonitored,max_gap
  x,8,,0,10m,0m,20m,15m
  y,6,9,1,25m,5m,50m,10m

  """

// No scan or log names d, and some name no c.
pub const aliases_file = """
  alias,place
  FIRST-A,A
  FIRST-B,B
  FIRST-C,c
  FIRST-D,d
  second-a,a
  second-b,b
  second-c,c

  """

fn Grant.cell(self) -> Text {
  @lengths().map(((kind, minutes)) => "{kind} {minutes}m").join(", ")
}

fn Probe.cell(self) -> Str {
  if self is :unnamed { "" } else { @name }
}

fn Label.cell(self, shelf: Shelf) -> Text {
  if self is :own { "{shelf}" } else { "{self}-{shelf}" }
}

fn Reading.place(self) -> Text { @label.cell(@shelf) }

pub data Records {
  scans: Text = "time,action,product,batch,packs,from,to,by,allows\n",
  depot_log: Text = "time,place,probe,celsius\n",
  branch_log: Text = "celsius,Probe,place,time\n",
  plain_log: Text = "time,place,celsius\n",
  readings: List<Reading> = [],
  named: List<Shelf> = [],
  scanned: List<Shelf> = [],
  latest: Int = 0,
}

pub fn Records.new(scans: [Scan], logged: [Logged]) -> Records {
  var records = Records {}
  for Scan { minute, lot, packs, deed } in scans {
    (action, from, to) = deed.columns()
    records.scans.add("{stamp(minute)},{action},{lot.drug},{lot.code},{packs},")
    decision = if deed is :release(_, grant) { "Ana,\"{grant.cell()}\"" } else { "," }
    records.scans.add("{from?.name else ""},{to?.name else ""},{decision}\n")
    for shelf in [from, to].filter_map(it => it) { records.mention(minute, shelf) }
  }

  records.scanned = records.named
  for entry in logged {
    match entry {
      :depot_log(it) =>
        records.depot_log.add("{stamp(it.minute)},{it.place()},{it.probe.cell()},{it.degrees}\n")
      :branch_log(it) if it.probe is :unnamed =>
        records.plain_log.add("{stamp(it.minute)},{it.place()},{it.degrees}\n")
      :branch_log(it) => records.branch_log.add(
        "{it.degrees}, {it.probe.name.upper_ascii()},{it.place()},{stamp(it.minute)}\n"
      )
      :missed(minute, shelf, label, probe) => {
        records.depot_log.add("{stamp(minute)},{label.cell(shelf)},{probe.cell()},\n")
        records.mention(minute, shelf)
      }
    }

    if entry is :depot_log(reading) | :branch_log(reading) {
      records.readings.push(reading)
      records.mention(reading.minute, reading.shelf)
    }
  }

  records
}

fn Records.mention(edit self, minute: Int, shelf: Shelf) {
  @named.push_unique(shelf)
  @latest = max(@latest, minute)
}
