// flock suggest FILE --limit LIMIT [--top N]
// flock plan FILE --limit LIMIT --capacity N [--csv]
// flock explain FILE RAM EWE
//
// Exits with 1 if the records are rejected, lack the pair or have a choice that no plan can keep,
// and with 2 for a bad command line, a file that can't be read, or output or a warning that's lost.
import cli
import io
import system
import unix { Stderr }
import ./book
import ./explain { Wanted }
import ./output { Notices }
import ./plan_book
import ./plan_report
import ./report

// Measures how closely rams and ewes are related, over six generations.
// FILE is CSV, with the columns tag, sex, sire and dam, and optionally mate, capacity and
// chosen_ram.
type Command =
  | suggest(file: cli.File, report.Options)        // list the suitable rams for each ewe
  | plan(file: cli.File, plan_report.Options)      // share the ewes out among the rams
  | explain(file: cli.File, ram: Text, ewe: Text)  // show how one pair is scored

Command is cli.Cli

const no_mate_warning =
  "flock: warning: no column named mate, so every ram and ewe is up for mating\n"

fn misnamed_warning(column: Size) -> Text {
  "flock: warning: column {column + 1} is ignored, as its heading isn't capacity or chosen_ram\n"
}

fn run(command: Command, edit notices: Notices) {
  // Every failed write is noted, and there's no other way to standard error.
  claim if not notices.is_any_lost { Stderr.write never returned :failed(_) }
  claim never uses Log except [Notices.print]

  match command {
    :suggest(file, options) => {
      loaded = book.load(file.path(), [])
      if loaded.columns.mate is none { notices.print(no_mate_warning) }
      report.write(loaded.flock, options)
    }
    :plan(file, options) => {
      loaded = plan_book.load(file.path())
      if loaded.columns.mate is none { notices.print(no_mate_warning) }
      for column in loaded.misnamed { notices.print(misnamed_warning(column)) }
      plan_report.write(loaded, options, edit notices)
    }
    :explain(file, ram_tag, ewe_tag) => {
      (ram, ewe) = (Wanted(ram_tag), Wanted(ewe_tag))
      flock = book.load(file.path(), [ram.tag, ewe.tag]).flock
      output.print(explain.pair(flock, ram, ewe))
    }
  }
}

fn main() -> u8 {
  // A run never exits with 0 after a warning or a summary couldn't be written.
  claim if result == 0 { Stderr.write never returned :failed(_) }

  command = cli.read<Command>("flock") catch e { return cli.report(e) }
  var notices = Notices()
  run(command, edit notices) catch e {
    return io.report(if e is io.Error(_) { 2 } else { 1 }, "flock: {system.unquoted_line("{e}")}")
  }

  if notices.is_any_lost { 2 } else { 0 }
}
