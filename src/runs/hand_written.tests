// Runs on sheets whose "Fixed:" lines the desk has written or raised by hand.
import server/scenarios { CommandResult, remove_file, run_command, write_file }
import ../main {
  completed, extra_cargo, first_sheet, more_or_less, one_lot, provisional, refusal, register_header,
  saved, second_sheet, text_of, today, weighed, whole_by_hand, with_desk, with_fixing, with_sheet,
  write_targeted, write_weights,
}
import ../samples { cargo, fixed_line, fixings_header, heading }

// Starts with 5,000 MT of F-1 on February, which has released 400, and 1,000 MT on March.
fn with_spilled_release(scene: fn()) {
  with_fixing(heading() + more_or_less + provisional + extra_cargo, "6000 MT,1000 c/bu", () => {
    expect run_command(today).exit_code == 0
    write_weights("S-1,Feb,4600 MT")
    expect run_command(weighed).exit_code == 1
    scene()
  })
}

// Retypes a line's tonnes, and clears the open tonnage that it changes.
fn retype(was: Str, now: Str, open: Str) {
  text = text_of("a.txt").replace("; {was} MT; March", "; {now} MT; March")
  write_file("desk/a.txt", text.replace("Open tonnage: {open} MT", "Open tonnage:"))
}

test "a hand-written fixing isn't entered again once its sheet is filed away" with scenarios {
  with_desk(() => {
    line = "Fixed: F-1; 2027-01-07; 100 MT; Mar 2027; 1025.25 c/bu"
    write_file("desk/a.txt", first_sheet.replace("Open tonnage: 100 MT", line))
    write_file("today.csv", fixings_header)
    expect run_command(today).exit_code == 0

    remove_file("desk/a.txt")
    write_file("today.csv", one_lot)
    late = run_command(today)
    expect text_of("b.txt") == second_sheet
    expect late.exit_code == 1 and late.stdout.starts_with("F-1 (already recorded)")
    expect late.stdout.contains("100.000 MT  S-1 shipment A\n       36.078 MT  UNASSIGNED")
  })
}

test "an unlisted line can be corrected, and its sheet can come and go" with scenarios {
  with_desk(() => {
    line = "Fixed: F-1; 2027-01-07; 100 MT; Mar 2027; 1025.25 c/bu"
    write_file("today.csv", fixings_header)
    for typed in [line.replace("F-1", "F-7"), line.replace("100 MT", "10 MT"), line] {
      write_file("desk/a.txt", first_sheet.replace("Open tonnage: 100 MT", typed))
      expect run_command(today).exit_code == 0
    }

    (sheet, register) = (text_of("a.txt"), text_of("register.csv"))
    expect register.lines().size == 2 and register.ends_with(",S-1,A,100.000 MT,unlisted\n")
    remove_file("desk/a.txt")
    expect run_command(today).exit_code == 0
    write_file("today.csv", one_lot.replace("1025.25", "1000"))
    expect run_command(today).exit_code == 2 and text_of("register.csv") == register

    // The rest of the fixing is on a sheet that's still in the folder.
    rest = line.replace("100 MT", "36.078 MT")
    write_file("desk/b.txt", second_sheet.replace("Open tonnage: 100 MT", rest))
    write_file("today.csv", one_lot)
    if each(true, false) { expect run_command(today).exit_code == 0 }
    write_file("desk/a.txt", sheet)
    expect run_command(today).exit_code == 0
    expect text_of("register.csv").count(",entered\n") == 2
    expect text_of("register.csv").lines().size == 3
  })
}

test "hand-written fixings are remembered in full once their sheet has gone" with scenarios {
  first = cargo("Feb", "1,000 MT", "29 Jan 2027")
    + "{provisional}Fixed: H-1; 2027-01-05; 1,000 MT; March 2027; 1000 c/bu\n"
  second = cargo("Mar", "2,000 MT", "25 Feb 2027")
    + "{provisional}Fixed: H-1; 2027-01-05; 500 MT; March 2027; 1000 c/bu\n"
    + "Fixed: H-2; 2027-01-06; 1,500 MT; March 2027; 1000 c/bu\n"
  with_sheet(heading() + first + second, () => {
    expect run_command(today) == CommandResult {
      stdout: "a.txt:\n  shipment Feb: fully fixed, average 1000 c/bu\n"
        + "  shipment Mar: fully fixed, average 1000 c/bu\n",
    }

    next = heading("S-2") + cargo("Apr", "9,000 MT", "26 Feb 2027") + provisional
    write_file("desk/a.txt", next)
    write_file(
      "today.csv",
      "{fixings_header}H-1,2027-01-05,Golden Mills,March 2027,1500 MT,1000 c/bu\n"
        + "H-2,2027-01-06,Golden Mills,March 2027,1500 MT,1000 c/bu\n",
    )
    expected = """
      H-1 (already recorded): Golden Mills, 1500 MT of March 2027 at 1000 c/bu = 1,500.000 MT
          1,000.000 MT  S-1 shipment Feb
            500.000 MT  S-1 shipment Mar
      H-2 (already recorded): Golden Mills, 1500 MT of March 2027 at 1000 c/bu = 1,500.000 MT
          1,500.000 MT  S-1 shipment Mar

      No sheet needed changing.

      """
    expect run_command(today) == CommandResult { stdout: expected }
    expect text_of("a.txt") == next
  })
}

test "shipments that are renamed before their fixing is listed are renamed in its rows"
    with scenarios {
  sheet = heading()
    + cargo("Mar", "5,000 MT", "29 Jan 2027")
    + fixed_line("H-1", "2,000", "2027-01-05", "1000")
    + "Open tonnage: 3,000 MT\nAverage price: 1000 c/bu\n"
    + cargo("Apr", "5,000 MT", "25 Feb 2027")
    + fixed_line("H-1", "500", "2027-01-05", "1000")
    + "Open tonnage: 4,500 MT\nAverage price: 1000 c/bu\n"
  with_sheet(sheet, () => {
    unlisted = "H-1,2027-01-05,Golden Mills,2027-03,,1000 c/bu,,S-1"
    write_file(
      "desk/register.csv",
      "{register_header}{unlisted},Feb,2000.000 MT,unlisted\n{unlisted},Mar,500.000 MT,unlisted\n",
    )
    write_file(
      "today.csv",
      "{fixings_header}H-1,2027-01-05,Golden Mills,March 2027,2500 MT,1000 c/bu\n",
    )
    expected = """
      H-1 (already recorded): Golden Mills, 2500 MT of March 2027 at 1000 c/bu = 2,500.000 MT
          2,000.000 MT  S-1 shipment Mar
            500.000 MT  S-1 shipment Apr

      No sheet needed changing.

      """
    expect run_command(today) == CommandResult { stdout: expected }
    listed = "H-1,2027-01-05,Golden Mills,2027-03,2500 MT,1000 c/bu,2500.000 MT,S-1"
    expect text_of("register.csv")
      == "{register_header}{listed},Mar,2000.000 MT,entered\n{listed},Apr,500.000 MT,entered\n"
  })
}

test "released tonnes that are placed at another price are refused" with scenarios {
  short = more_or_less + provisional + whole_by_hand
  with_sheet(heading() + short + extra_cargo, () => {
    write_weights("S-1,Feb,4600 MT")
    expect run_command(weighed).exit_code == 1

    placed = "Fixed: H-1; 2027-01-05; 400 MT; March 2027; 1100 c/bu\n"
    write_file("desk/a.txt", text_of("a.txt") + placed)
    write_file(
      "today.csv",
      "{fixings_header}F-2,2027-01-07,Golden Mills,March 2027,4600 MT,1000 c/bu\n",
    )
    expect refusal().contains("H-1")

    write_file("desk/a.txt", text_of("a.txt").replace("1100 c/bu", "1000 c/bu"))
    expect run_command(today).stdout.contains("shipment Mar: fully fixed at 398.67 USD/MT")
  })
}

test "released tonnes are placed by raising their fixing's line, once" with scenarios {
  with_spilled_release(() => {
    retype("1,000.000", "1,400.001", "4,000.000")
    expect refusal().contains("F-1")

    retype("1,400.001", "1,400", "4,000.000")
    placed = """
      F-1 (already recorded): Golden Mills, 6000 MT of March 2027 at 1000 c/bu = 6,000.000 MT
          4,600.000 MT  S-1 shipment Feb
          1,400.000 MT  S-1 shipment Mar


      """
    sheet = "a.txt:\n  shipment Feb: fully fixed, average 1000 c/bu\n"
      + "  shipment Mar: 3,600.000 MT open, average 1000 c/bu\n"
    expect run_command(today) == CommandResult { stdout: placed + sheet }

    if each(true, false) { remove_file("desk/a.txt") }
    finished = saved()
    expect run_command(today) == CommandResult { stdout: "{placed}No sheet needed changing.\n" }
    expect saved() == finished
  })
}

test "a line can't be raised by a kilogram more than the remainder" with scenarios {
  with_sheet(heading() + cargo("Feb", "5,000 MT") + fixed_line("F-1", "1,400.001"), () => {
    trade = "F-1,2027-01-07,Golden Mills,2027-03,1400 MT,1025.25 c/bu,1400.000 MT"
    write_file(
      "desk/register.csv",
      "{register_header}{trade},S-1,Feb,1000.000 MT,entered\n{trade},,,400.000 MT,unassigned\n",
    )
    expect refusal()
      .contains("F-1 on S-1 shipment Feb is raised by more than the fixing's remainder")
  })
}

test "a second line of a fixing is refused, with the advice to raise the first" with scenarios {
  with_spilled_release(() => {
    second = "Fixed: F-1; 2027-01-07; 400 MT; March 2027; 1000 c/bu\n"
    write_file("desk/a.txt", text_of("a.txt") + second)
    expect refusal().contains("F-1 is on the shipment twice; raise the first line's tonnes instead")
  })
}

test "a named fixing's remainder goes on its own cargo once that loads heavy" with scenarios {
  with_sheet(heading() + more_or_less + provisional + extra_cargo, () => {
    write_targeted(["F-1,2027-01-07,Golden Mills,March 2027,5400 MT,1000 c/bu,S-1,Feb"])
    write_weights("S-1,Feb,5400 MT")
    expect run_command(today).exit_code == 1 and run_command(weighed).exit_code == 1
    retype("5,000.000", "5,400", "400.000")
    expect run_command(today).exit_code == 0
    expect text_of("a.txt").contains(more_or_less + completed)
    expect text_of("register.csv").contains(",S-1,Feb,5400.000 MT,entered\n")
  })
}

test "a weight that comes with a rise releases from it, but doesn't pay for it" with scenarios {
  sheet =
    heading() + more_or_less + provisional + more_or_less.replace("Feb\n", "Mar\n") + provisional
  with_fixing(sheet, "9700 MT,1000 c/bu", () => {
    expect run_command(today).exit_code == 0
    write_weights("S-1,Feb,4800 MT\nS-1,Mar,4750 MT")
    retype("4,700.000", "4,900.001", "300.000")
    expect refusal(weighed).contains("F-1 on S-1 shipment Mar is raised by more than")

    retype("4,900.001", "4,900", "300.000")
    expect run_command(weighed).stdout
      .contains("4,750.000 MT  S-1 shipment Mar\n      150.000 MT  UNASSIGNED")
    finished = saved()
    expect run_command(weighed).exit_code == 1 and saved() == finished
  })
}

test "a raised line takes the place of an odd balance" with scenarios {
  with_fixing(heading() + more_or_less + provisional, "5050 MT,1000 c/bu", () => {
    write_weights("S-1,Feb,5050 MT")
    expect run_command(today).exit_code == 1 and run_command(weighed).exit_code == 1
    retype("5,000.000", "5,050", "0.000")
    expect refusal().contains("the odd balance is 50.000 MT")

    edited =
      text_of("a.txt").replace("Odd balance: 50.000 MT\n", "").replace(completed, provisional)
    write_file("desk/a.txt", edited)
    expect run_command(today).exit_code == 0 and text_of("a.txt").contains(completed)
  })
}

test "a rise is counted once after a kill, a power cut or a failing disk" with scenarios {
  with_spilled_release(() => {
    retype("1,000.000", "1,400", "4,000.000")
    if each(true, false) { write_file("today.csv", one_lot.replace("F-1", "F-2")) }
    (sheet, register) = (text_of("a.txt"), text_of("register.csv"))
    expect run_command(today).exit_code == 0
    finished = saved()
    write_file("desk/a.txt", sheet)
    write_file("desk/register.csv", register)

    _ = simulate(() => run_command(today))
    expect run_command(today).exit_code == 0 and saved() == finished
  })
}
