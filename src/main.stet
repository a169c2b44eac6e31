// pricefill SHEETS FIXINGS --factors FILE [--loaded FILE] [--dry-run]
import cli
import io
import ./day { Plan }
import ./desk { Desk }
import ./factors
import ./fixings
import ./loadings { Loading }
import ./problem { Problem }
import ./report

// Writes the day's price fixings into the open soybean contract sheets.
data Options {
  sheets: cli.File,   // the folder of contract sheets (*.txt)
  fixings: cli.File,  // the day's fixings (CSV)
  factors: cli.File,  // the bushels in each unit (CSV)
  loaded: cli.File?,  // the loaded weights (CSV)
  dry_run: Bool,      // report what would be done, and change nothing
}

Options is cli.Cli {
  sheets as "SHEETS", fixings as "FIXINGS", dry_run as "-n --dry-run"
}

table Exit        | code: u8 {
  done            | 0
  needs_attention | 1
  refused         | 2
  unfinished      | 3
}

// Why a run ended early.
type Stop = refused(Text) | unsaved(Text) | unreported(Text)

fn read_weights(loaded: cli.File?) -> List<Loading> {
  claim if succeeds {
    if loaded is none { result.is_empty() } else { last loadings.read returned result }
  }

  file = loaded else return []
  loadings.read(io.read_text(file.path())) catch Problem(e) { fail e.at("{file}") }
}

fn plan_day(options: Options, found: Desk) -> Plan {
  units = factors.read(io.read_text(options.factors.path())) catch Problem(e) {
    fail e.at("{options.factors}")
  }

  given = fixings.read(io.read_text(options.fixings.path()), units) catch Problem(e) {
    fail e.at("{options.fixings}")
  }

  weights = read_weights(options.loaded)
  day.plan(found.files, found.register, given, units.per_tonne, weights, units.half_lot())
}

fn run(options: Options) -> Exit {
  // A dry run saves nothing.
  claim if options.dry_run { desk.save never called }
  claim never uses files except [files.read, io.lock, desk.save]

  // The plan is made from all that was read under the lock, and it's what is saved and reported.
  claim before desk.read(_) { io.lock returned _ }
  claim before day.plan(files, register, given, per_tonne, weights, half_lot) {
    last desk.read returned found
      and files == found.files
      and register == found.register
      and last factors.read returned units
      and per_tonne == units.per_tonne
      and half_lot == units.half_lot()
      and last fixings.read(_, units) returned given
      and last read_weights(options.loaded) returned weights
  }

  claim before desk.save(_, _, plan) { last day.plan returned made and identical(made, plan) }
  claim before report.of(plan) { last day.plan returned made and identical(made, plan) }
  claim if succeeds and not options.dry_run { desk.save returned _ }

  folder = options.sheets.path()
  _lock = io.lock("{folder}/") catch e { fail Stop.refused(e.unquoted()) }
  (found, plan) = {
    read = desk.read(folder)
    (read, plan_day(options, read))
  } catch e {
    fail match e {
      Problem(mistake) => Stop.refused(mistake.message)
      io.Error(failure) => Stop.refused(failure.unquoted())
    }
  }

  made = report.of(plan)
  if not options.dry_run {
    desk.save(folder, found, plan) catch e { fail Stop.unsaved(e.unquoted()) }
  }

  ending = if options.dry_run { "This was a dry run, so nothing was saved.\n" } else { "" }
  io.write_stdout(made.text + ending) catch e { fail Stop.unreported(e.unquoted()) }
  if made.needs_attention { :needs_attention } else { :done }
}

fn complain(exit: Exit, reason: Str, consequence: Str) -> u8 {
  for line in reason.lines() { io.print_error("pricefill: {line}") }
  io.print_error("pricefill: {consequence}")
  exit.code
}

fn main() -> u8 {
  options = cli.read<Options>("pricefill") catch e { return cli.report(e) }
  exit = run(options) catch stop {
    return match stop {
      :refused(reason) => complain(:refused, reason, "nothing was changed")
      :unsaved(reason) => complain(:unfinished, reason, "saving stopped; run again to finish")
      :unreported(reason) =>
        complain(:unfinished, reason, "the run finished, but its report was lost")
    }
  }

  exit.code
}
