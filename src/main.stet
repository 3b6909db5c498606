// fridgetime --limits FILE --scans FILE [--aliases FILE] [--at TIME] [--all] LOG...
//
// Reads the files, and prints the report. No other module reaches outside the program.
import cli
import io
import system
import time
import ./aliases { Aliases }
import ./batches
import ./places { Places }
import ./products
import ./readings { Readings }
import ./report
import ./review
import ./sheet { BadLine }

// Adds up the time that medicine has spent warm, frozen or unmonitored, and lists the packs to hold
// for review. Exits with 1 if any packs are over a limit.
data Options {
  limits: cli.File,     // CSV of what the pharmacist allows for each product
  scans: cli.File,      // CSV of the packs received, moved, released, dispensed and discarded
  logs: LogFiles,       // CSV of temperatures, with time, place, celsius and an optional probe
  aliases: cli.File?,   // CSV of the loggers' own names for places, with alias and place
  at: time.Timestamp?,  // report as of this time, and not the latest one in the files
  all: Bool,            // also show the packs that are within limits, and explain released ones
}

type LogFiles = List<cli.File> where it.size > 0

Options is cli.Cli { logs as "LOG", at as "--at TIME" }

table Outcome | exit_code: u8 {
  all_clear   | 0
  over_limit  | 1
  bad_input   | 2
  output_lost | 3
}

data Failure { outcome: Outcome, message: Text }

fn in_file(file: cli.File, problem: BadLine) -> Failure {
  Failure { outcome: :bad_input, message: "{file.text()}:{problem.line}: {problem.message}" }
}

fn unreadable(error: io.Error) -> Failure { Failure { outcome: :bad_input, message: "{error}" } }

fn load<T: Owned>(file: cli.File, parse: fn(Str) -> T fails BadLine) -> T {
  bytes = io.read(file.path()) catch e { fail unreadable(e) }

  // A file that stops inside a character is refused as cut off, and not for its encoding.
  text = bytes.trim_partial_char().utf8() else fail unreadable(io.error(file.path(), :not_utf8))
  sheet.check_ending(bytes) catch e { fail in_file(file, e) }
  parse(text) catch e { fail in_file(file, e) }
}

fn run(options: Options) -> Outcome {
  // It's all clear exactly when the records that were reviewed have no packs over a limit.
  claim if succeeds {
    any review.review(scanned, logs, _, now) returned _ {
      result
        == if review.nothing_is_over(scanned, logs, now) { Outcome.all_clear } else { :over_limit }
    }
  }

  // Nothing is reported unless every file was read and accepted.
  claim before review.review(_, _, _, _) {
    load never failed
      and io.read never failed
      and sheet.check_ending never failed
      and products.parse never failed
      and batches.parse never failed
      and aliases.parse never failed
      and Readings.add_file never failed
      and Readings.add_file.calls.size == options.logs.size
  }

  // An alias can't move or miscount packs, since the scans are read first, and reviewed as read.
  claim before batches.parse(_, _, _) { aliases.parse never called }
  claim before review.review(scanned, _, _, _) {
    any batches.parse(_, _, _) returned parsed { parsed == scanned }
  }

  claim if fails Failure(failure) { failure.outcome is :bad_input | :output_lost }

  var places = Places.new(), readings = Readings.new()
  known = load(options.limits, text => products.parse(text))
  scanned = load(options.scans, text => batches.parse(text, known, edit places))
  labels = match options.aliases {
    some(file) => load(file, text => aliases.parse(text, places))
    none => Aliases.new()
  }

  for at, file in options.logs {
    invariant Readings.add_file.calls.size == at

    load(file, text => readings.add_file(text, labels, edit places))
  }

  last_scan = scanned.filter_map(batch => batch.scans.last()?.time).max()
    else fail in_file(options.scans, BadLine { line: 1, message: "there are no scans" })
  now = options.at?.moment() else max(last_scan, readings.latest else last_scan)
  found = review.review(scanned, readings.into_logs(), places, now) catch e {
    fail in_file(options.scans, e)
  }

  io.with_stdout(add => report.write(found, places, options.all, text => add(text))) catch e {
    fail Failure { outcome: :output_lost, message: "the report is incomplete: {e}" }
  }

  if found.is_all_clear() { :all_clear } else { :over_limit }
}

fn main() -> u8 {
  // Once it has read its command line, it exits with 0 only for an all-clear.
  claim cli.read failed _ or run called
  claim if run called {
    (result == 0) == (run returned :all_clear) and (result == 1) == (run returned :over_limit)
  }

  options = cli.read<Options>("fridgetime", reject_repeats: true) catch e { return cli.report(e) }
  outcome = run(options) catch e {
    return io.report(e.outcome.exit_code, "fridgetime: {system.unquoted_line(e.message)}")
  }

  outcome.exit_code
}
