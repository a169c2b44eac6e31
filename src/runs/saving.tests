// Runs that are interrupted, or that overlap with another run or with an edit.
import sim
import server/scenarios {
  CommandResult, check_concurrent, power_loss, read_file, remove_file, run_command, write_file,
}
import ../main {
  first_sheet, one_lot, saved, second_sheet, text_of, today, usual_report, with_desk,
}
import ../samples { fixings_header }

// Returns the files as a run leaves them when nothing goes wrong, and then puts the old ones back.
fn undisturbed_result() -> List<Text?> {
  expect run_command(today).exit_code == 0
  finished = saved()
  write_file("desk/a.txt", first_sheet)
  write_file("desk/b.txt", second_sheet)
  remove_file("desk/register.csv")
  finished
}

test "what a run reports as done survives a power cut" with scenarios {
  with_desk(() => {
    expect run_command(today).exit_code == 0
    finished = saved()
    power_loss()
    expect saved() == finished
  })
}

test "after a kill, a power cut or a failing disk, a second run finishes the work" with scenarios {
  with_desk(() => {
    finished = undisturbed_result()
    first = simulate(() => run_command(today))
    if first.exit_code == 0 { expect saved() == finished }
    if first.exit_code == 2 { expect saved() == [first_sheet, second_sheet, none] }
    expect text_of("a.txt") == first_sheet or text_of("a.txt") == finished[0]
    expect text_of("b.txt") == second_sheet or text_of("b.txt") == finished[1]

    expect run_command(today).exit_code == 0
    expect saved() == finished
  })
}

test "a run that finishes interrupted work may be interrupted too" with scenarios {
  with_desk(() => {
    expect run_command(today).exit_code == 0
    finished = saved()
    write_file("desk/b.txt", second_sheet)
    write_file("desk/register.csv", text_of("register.csv").replace("entered", "pending"))

    // The work is finished from the register, even if the next day's file doesn't list the fixing.
    write_file("today.csv", fixings_header)
    _ = simulate(() => run_command(today))
    expect run_command(today).exit_code == 0
    expect saved() == finished
  })
}

test "the sheets that an interrupted run had saved are reported by the next" with scenarios {
  with_desk(() => {
    expect run_command(today).exit_code == 0
    finished = saved()
    write_file("desk/register.csv", text_of("register.csv").replace("entered", "pending"))
    expect run_command(today)
      == CommandResult { stdout: usual_report.replace("F-1:", "F-1 (already recorded):") }
    expect saved() == finished
  })
}

test "the remainder that an interrupted run left is reported by the next" with scenarios {
  with_desk(() => {
    remove_file("desk/b.txt")
    expect run_command(today).exit_code == 1
    write_file("desk/register.csv", text_of("register.csv").replace("entered", "pending"))
    write_file("today.csv", fixings_header)
    next = run_command(today)
    expect next.exit_code == 1 and next.stdout.contains("36.078 MT  UNASSIGNED")
  })
}

test "whichever run finishes a fixing gives its whole report" with scenarios {
  with_desk(() => {
    write_file("today.csv", one_lot.replace("1 lot", each("1 lot", "2 lots")))
    planned = run_command("{today} --dry-run")
    _ = simulate(() => run_command(today))
    if read_file("desk/register.csv")?.contains("pending") != true { return }

    write_file("today.csv", fixings_header)
    next = run_command(today)
    expect next.exit_code == planned.exit_code
    expect next.stdout
      == planned.stdout.trim_suffix("This was a dry run, so nothing was saved.\n")
        .replace("F-1:", "F-1 (already recorded):")
        .replace("nothing more is open against that month", "the rest has to be placed by hand")
  })
}

test "two runs at once act as if one ran after the other" with scenarios {
  with_desk(() => {
    write_file("more.csv", one_lot.replace("F-1", "F-2"))
    check_concurrent(today, each(today, "{today} --dry-run", today.replace("today", "more")))
  })
}

test "a clause that's added while a run saves other files is kept" with scenarios {
  with_desk(() => {
    clause = "Demurrage: as agreed today.\n"
    operation = each(1..=120)
    (_, edited) = sim.pause_at_file_operation(
      operation,
      1m,
      () => run_command(today),
      _ => {
        // The sheet's own save checks it just before the rename, and can't see an edit after that.
        is_early = text_of("a.txt") == first_sheet
        if is_early { write_file("desk/b.txt", second_sheet + clause) }
        is_early
      },
    )

    if operation == 120 { expect edited is none }  // So no operation was left out.
    expect run_command(today).exit_code == 0
    expect text_of("b.txt").count("Fixed: F-1") == 1
    expect text_of("b.txt").ends_with(clause) == (edited == true)
  })
}
