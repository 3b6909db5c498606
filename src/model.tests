// Compares the printed report with a model that follows every pack for every minute. The model
// calls none of the program's code.
import time
import server/scenarios { run_command }
import ./main

type Shelf = a | b | c
type Minute = Int where 0 <= it <= 90
type Degrees = Int where -1 <= it <= 10
type Few = Int where 1 <= it <= 4
type Wait = Int where 0 <= it <= 12

type Deed = receive(Shelf) | move(Shelf, Shelf) | dispense(Shelf) | discard(Shelf)
data Step { wait: Wait, drug: Drug, packs: Few, deed: Deed }
data Probe { minute: Minute, shelf: Shelf, degrees: Degrees }

// The products differ in every limit, and share a batch code.
const limits_file = """
  product,warm_above,never_above,frozen_at,max_warm,max_frozen,max_unmonitored,max_gap
  x,8,,0,10m,0m,20m,15m
  y,6,9,1,25m,5m,50m,10m
  """
const kinds: [Str] = ["warm", "hot", "frozen", "unmonitored"]

table Drug | warm_above: Int | frozen_at: Int | gap: Int | allowed: [Int; 4] {
  x        | 8               | 0              | 15       | [10, 0, 0, 20]
  y        | 6               | 1              | 10       | [25, 0, 5, 50]
}

// `minutes` has a total for each of `kinds`.
data Pack { drug: Drug, shelf: Shelf, minutes: [Int; 4] = [0; 4] }

type World {
  probes: List<Probe>,
  now: Int = 0,
  packs: List<Pack> = [],
  scans: Text = "time,action,product,batch,packs,from,to\n",
  alerts: List<Text> = [],  // the accounts of packs that were dispensed while over a limit
}

fn stamp(minute: Int) -> Text { time.format(Moment.epoch() + minute * 1m) }

fn exposure(probes: [Probe], pack: Pack, now: Int) -> [Bool; 4] {
  drug = pack.drug
  here = probes.filter(probe => probe.shelf == pack.shelf)
  latest = here.map(probe => probe.minute).filter(minute => minute <= now).max()
  next = here.map(probe => probe.minute).filter(minute => minute > now).min()
  near = here.filter(probe => {
    (probe.minute == latest or probe.minute == next)
      and now - drug.gap < probe.minute <= now + drug.gap
  })

  [
    near.any(probe => probe.degrees > drug.warm_above),
    near.any(probe => drug is :y and probe.degrees > 9),
    near.any(probe => probe.degrees <= drug.frozen_at),
    not near.any(probe => probe.minute <= now),
  ]
}

fn World.wait(edit self, minutes: Int) {
  for _ in 0..minutes {
    for edit pack in @packs {
      for kind, is_exposed in exposure(@probes, pack, @now) {
        if is_exposed { pack.minutes[kind] += 1 }
      }
    }

    @now += 1
  }
}

// Takes as many of the packs as are there, so that the scans are always possible.
fn World.pick(edit self, step: Step, shelf: Shelf) -> List<Pack> {
  var picked = List<Pack>()
  while picked.size < step.packs {
    at = @packs.find_where(pack => pack.drug == step.drug and pack.shelf == shelf) else break
    picked.push(@packs.remove(at))
  }

  picked
}

fn World.put(edit self, packs: [Pack], shelf: Shelf) {
  for pack in packs { @packs.push(Pack { ..pack, shelf }) }
  for other in copy @packs {
    for edit pack in @packs {
      if pack.drug != other.drug or pack.shelf != other.shelf { continue }
      for kind in 0..4 {
        pack.minutes[kind] = max(pack.minutes[kind], other.minutes[kind])
      }
    }
  }
}

fn World.step(edit self, step: Step) {
  @wait(step.wait)
  (action, from, to): (Str, Shelf?, Shelf?) = match step.deed {
    :receive(shelf) => ("receive", none, shelf)
    :move(source, destination) => ("move", source, destination)
    :dispense(shelf) => ("dispense", shelf, none)
    :discard(shelf) => ("discard", shelf, none)
  }

  if from == to { return }

  packs = match from {
    some(shelf) => @pick(step, shelf)
    none => List.filled(step.packs, Pack { drug: step.drug, shelf: :a })
  }

  if packs.is_empty() { return }

  @scans.add(
    "{stamp(@now)},{action},{step.drug},1,{packs.size},{from?.name else ""},{to?.name else ""}\n"
  )
  if to is some(shelf) { @put(packs, shelf) }
  if step.deed is :dispense(_) and is_over(packs[0]) {
    @alerts.push(account(packs, "dispensed at {stamp(@now)[..16].replace("T", " ")} from"))
  }
}

fn is_over(pack: Pack) -> Bool {
  [0, 1, 2, 3].any(kind => pack.minutes[kind] > pack.drug.allowed[kind])
}

fn hours(minutes: Int) -> Text {
  if minutes < 60 { return "{minutes}m" }
  if minutes % 60 == 0 { "{minutes / 60}h" } else { "{minutes / 60}h{minutes % 60}m" }
}

fn account(packs: [Pack], relation: Str) -> Text {
  pack = packs[0]
  var text =
    "{packs.size.with_noun("pack", "packs")} of {pack.drug}, batch 1, {relation} {pack.shelf}\n"
  if pack.minutes == [0; 4] { text.add("  no exposure\n") }
  for kind, minutes in pack.minutes {
    allowed = pack.drug.allowed[kind]
    verdict = if minutes > allowed { "OVER" } else { "within" }
    if minutes > 0 {
      text.add("  {kinds[kind]} for {hours(minutes)}, {verdict} the limit of {hours(allowed)}\n")
    }
  }

  text
}

fn World.accounts(self, are_over: Bool) -> Text {
  var text = ""
  for shelf in Shelf.all {
    for drug in Drug.all {
      packs = @packs.filter(pack => pack.shelf == shelf and pack.drug == drug)
      if packs.any(pack => is_over(pack) == are_over) { text.add(account(packs, "in")) }
    }
  }

  text
}

// Returns the report's accounts without their spells, after checking that each kind's spells add up
// to the total that's given above them.
fn checked_accounts(report: Str) -> Text {
  var text = "", unexplained = 0s
  for line in (report.cut_text("BUILT UP\n").1 else "").lines() {
    if line.starts_with("    ") {
      if line.words().list() is [day, start, "to", end_day, end, ..] {
        unexplained -= moment(end_day, end) - moment(day, start)
      }
    } else if not line.is_empty() {
      expect unexplained == 0s
      if line.words().list() is [_, "for", total, ..] {
        unexplained = time.parse_duration(total.trim_suffix(",")) else panic("that's a length")
      }

      text.add("{line}\n")
    }
  }

  expect unexplained == 0s
  text
}

fn moment(day: Str, clock: Str) -> Moment {
  time.parse("{day}T{clock}:00Z") else panic("that's a time")
}

test "the report matches a model of every pack and minute" (
  probes: List<Probe>,
  steps: List<Step>,
  last_wait: Wait,
) with scenarios {
  var world = World { probes }
  for drug in Drug.all {
    world.step(Step { wait: 0, drug, packs: 4, deed: :receive(:a) })
  }

  for step in steps { world.step(step) }
  world.wait(last_wait)

  log = "time,place,celsius\n"
    + probes.map(probe => "{stamp(probe.minute)},{probe.shelf},{probe.degrees}\n").join("")
  files: [(Str, [u8])] = [("limits", limits_file), ("scans", world.scans), ("log", log)]
  held = world.packs.count(pack => is_over(pack))
  scenarios.run(main.main, autostart: false, files: files, () => {
    result = run_command("--limits limits --scans scans log --all --at {stamp(world.now)}")
    expect checked_accounts(result.stdout)
      == world.accounts(true) + world.alerts.join("") + world.accounts(false)
    expect result.stdout.contains("= {held} to hold + {world.packs.size - held} within limits")
    expect result.exit_code == if held > 0 or not world.alerts.is_empty() { 1 } else { 0 }
  })
}
