// Compares the printed report with a model that follows every pack for every minute. The model
// is in model/, and calls none of the program's code.
import server/scenarios { CommandResult, run_command }
import ./main
import ./model/accounts { check_accounts }
import ./model/draws { Step, Wait, scans_for, shuffled }
import ./model/outline { expected_outline, outline_of }
import ./model/records { Records, aliases_file, limits_file }
import ./model/terms { Grant, Logged, Lot, Minute, Scan, Shelf, stamp }
import ./model/world { World, is_over, refusal_of }

// Without `at`, the report is as of the latest time in the files.
fn check_against_model(
  scans: [Scan],
  logged: [Logged],
  at: Int?,
  shows_all: Bool,
  has_aliases: Bool = false,
) {
  records =
    Records.new(scans, logged.map(entry => if has_aliases { entry } else { entry.without_alias() }))
  var command = "--limits limits --scans scans depot branch plain"
  if at is some(minute) { command.add(" --at {stamp(minute)}") }
  if shows_all { command.add(" --all") }
  if has_aliases { command.add(" --aliases aliases") }

  files: [(Str, [u8])] = [
    ("limits", limits_file),
    ("aliases", aliases_file),
    ("scans", records.scans),
    ("depot", records.depot_log),
    ("branch", records.branch_log),
    ("plain", records.plain_log),
  ]
  scenarios.run(main.main, autostart: false, files: files, () => {
    result = run_command(command)
    var world = World { readings: records.readings, named: records.named, scanned: records.scanned }
    if refusal_of(scans, records.latest) is some(message) {
      expect result == CommandResult { exit_code: 2, stderr: "fridgetime: {message}\n" }
      return
    }

    world.run(scans, at else records.latest)
    is_all_clear = world.alerts.is_empty() and not world.packs.any(pack => is_over(pack))
    expect outline_of(result.stdout) == expected_outline(world, shows_all)
    expect result.exit_code == (if is_all_clear { 0 } else { 1 }) and result.stderr.is_empty()
    check_accounts(world, result.stdout, shows_all)
    for pack in world.packs { pack.check_mixes_let_nothing_through() }
  })
}

// `offset` puts the report's time that far after the last scan, or before it.
type Offset = Int where -30 <= it <= 12

test "the report matches a model of every pack and minute" (
  logged: List<Logged>,
  steps: List<Step>,
  seed: u64,
  offset: Offset?,
  shows_all: Bool,
) with scenarios {
  scans = scans_for(steps, none)
  at = offset.map(minutes => max(scans[scans.size - 1].minute + minutes, 0))
  check_against_model(shuffled(scans, seed), logged, at, shows_all)
}

test "the report matches the model when one batch is dispensed after every step" (
  logged: List<Logged>,
  lot: Lot,
  steps: List<Step>,
) with scenarios {
  set_time_limit(120s)
  busy = steps.flat_map(step => {
    sales = Shelf.all.map(shelf => Step { wait: 0, lot, packs: 1, deed: :dispense(shelf) })
    restock = Step { wait: step.wait, lot, packs: 3, deed: :receive(:a) }
    [restock, Step { ..step, lot }] + sales
  })

  check_against_model(scans_for(busy, none), logged, none, true)
}

test "the report matches the model when one batch is released before every step" (
  logged: List<Logged>,
  lot: Lot,
  steps: List<(Shelf, Grant, Step)>,
  shows_all: Bool,
) with scenarios {
  set_time_limit(120s)
  busy = steps.flat_map(((shelf, grant, step)) => {
    [Step { wait: 0, lot, packs: 1, deed: :release(shelf, grant) }, Step { ..step, lot }]
  })

  check_against_model(scans_for(busy, none), logged, none, shows_all)
}

test "the report matches the model when a pack is set aside, and dispensed after those that stayed" (
  logged: List<Logged>,
  lot: Lot,
  rounds: List<(Wait, Step, Wait)>,
) with scenarios {
  set_time_limit(120s)
  busy = rounds.flat_map(((before, step, after)) => {
    [
      Step { wait: before, lot, packs: 1, deed: :move(:a, :c) },
      Step { ..step, lot },
      Step { wait: after, lot, packs: 2, deed: :receive(:a) },
      Step { wait: 0, lot, packs: 1, deed: :dispense(:a) },
      Step { wait: 0, lot, packs: 4, deed: :dispense(:c) },
    ]
  })

  check_against_model(scans_for(busy, none), logged, none, false)
}

test "the report matches the model when the logs use aliases" (
  logged: List<Logged>,
  steps: List<Step>,
  at: Minute?,
) with scenarios {
  check_against_model(scans_for(steps, none), logged, at, true, has_aliases: true)
}

test "a scan of one pack too many stops the run, wherever it comes and whatever the report's time" (
  before: List<Step>,
  slip: Step,
  after: List<Step>,
  seed: u64,
  at: Minute?,
) with scenarios {
  scans = scans_for(before + [slip] + after, before.size)
  check_against_model(shuffled(scans, seed), [], at, false)
}

test "the outcome matches the model when the newest scans come first" (
  steps: List<Step>,
  at: Minute?,
) with scenarios {
  check_against_model(scans_for(steps, none).sorted_by(scan => -scan.minute), [], at, false)
}
