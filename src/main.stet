// flock suggest FILE --limit LIMIT [--top N]
// flock plan FILE --limit LIMIT --capacity N [--csv]
// flock explain FILE RAM EWE
//
// Exits with 1 if the records are rejected, lack the pair or have a choice that no plan can keep,
// and with 2 for a bad command line or a file that can't be read.
import cli
import io
import system
import unix { Stderr }
import ./book
import ./explain
import ./plan_report
import ./records
import ./report

// Measures how closely rams and ewes are related, over six generations.
// FILE is CSV, with the columns tag, sex, sire and dam, and optionally mate, capacity and
// chosen_ram.
type Command =
  | suggest(file: cli.File, report.Options)        // list the suitable rams for each ewe
  | plan(file: cli.File, plan_report.Options)      // share the ewes out among the rams
  | explain(file: cli.File, ram: Text, ewe: Text)  // show how one pair is scored

Command is cli.Cli

const no_mate_warning =
  "flock: warning: no column named mate, so every ram and ewe is up for mating"

fn misnamed_warning(column: Size) -> Text {
  "flock: warning: column {column + 1} is ignored, as its heading isn't capacity or chosen_ram"
}

fn run(command: Command) {
  match command {
    :suggest(file, options) => {
      loaded = book.load(file.path(), [])
      if loaded.columns.mate is none { io.print_error(no_mate_warning) }
      report.write(loaded.flock, options)
    }
    :plan(file, options) => {
      (loaded, extra) = book.load_for_plan(file.path())
      if loaded.columns.mate is none { io.print_error(no_mate_warning) }
      for column in extra.misnamed { io.print_error(misnamed_warning(column)) }
      plan_report.write(loaded.flock, extra.capacities, extra.chosen, options)
    }
    :explain(file, ram, ewe) => {
      flock = book.load(file.path(), [records.normalize_tag(ram), records.normalize_tag(ewe)]).flock
      report.print(explain.pair(flock, ram, ewe))
    }
  }
}

fn main() -> u8 {
  // A run never exits with 0 after a warning or a summary couldn't be written.
  claim if result == 0 { Stderr.write never returned :failed(_) }

  command = cli.read<Command>("flock") catch e { return cli.report(e) }
  run(command) catch e {
    return io.report(if e is io.Error(_) { 2 } else { 1 }, "flock: {system.unquoted_line("{e}")}")
  }

  0
}
