// Runs with tolerances and loaded weights.
import server/scenarios {
  CommandResult, check_concurrent, read_file, remove_file, run_command, write_file,
}
import ../main {
  despatch, extra_cargo, flat, march, more_or_less, provisional, refusal, register_header, saved,
  sixty_thousand, text_of, today, weighed, with_fixing, with_sheet, write_weights,
}
import ../samples { cargo, fixed_line, fixings_header, heading }

const unloaded = heading() + more_or_less + provisional + march + provisional

const three_fixings = """
  id,date,buyer,month,quantity,price
  F-1,2027-01-05,Golden Mills,March 2027,4000 MT,1000 c/bu
  F-2,2027-01-06,Golden Mills,March 2027,700 MT,1100 c/bu
  F-3,2027-01-06,Golden Mills,March 2027,300 MT,1200 c/bu

  """

const short_weighing = """
  S-1 shipment Feb: loaded 4,600.000 MT
        300.000 MT  RELEASED from F-3
        100.000 MT  RELEASED from F-2

  """

pub const short_report = short_weighing
  + "\na.txt:\n  shipment Feb: fully fixed at 403.46 USD/MT, average 1013.0435 c/bu\n"
  + "  shipment Mar: 3,000.000 MT open\n"

const short_again =
  short_weighing.replace("Feb:", "Feb (already recorded):") + "\nNo sheet needed changing.\n"

// Starts with February fixed to its 5,000 MT, no more fixings, and a weight of 4,600 MT.
pub fn with_short_cargo(scene: fn()) {
  with_sheet(unloaded, () => {
    write_file("today.csv", three_fixings)
    expect run_command(today).exit_code == 0
    write_file("today.csv", fixings_header)
    write_weights("S-1,Feb,4600 MT")
    scene()
  })
}

// Starts with February fixed to its 60,000 MT, a weight of 61,250 MT, and two late fixings.
pub fn with_long_cargo(scene: fn()) {
  sheet = heading()
    + cargo("Feb", sixty_thousand, "29 Jan 2027")
    + provisional
    + "Loaded weight: final at load port, by the surveyor's certificate.\n"
    + "Fixed: F-1; 2027-01-05; 60,000 MT; March 2027; 1000 c/bu\n"
    + cargo("Mar", sixty_thousand, "25 Feb 2027")
    + provisional
  with_sheet(sheet, () => {
    write_file(
      "today.csv",
      "{fixings_header}F-2,2027-02-10,Golden Mills,March 2027,9 lots,1100 c/bu\n"
        + "F-3,2027-02-10,Golden Mills,March 2027,10 lots,1110 c/bu\n",
    )
    write_weights("S-1,Feb,61250 MT")
    scene()
  })
}

// Interrupts a run that has weights, and checks that the next one leaves the files as it would
// have.
fn check_weights_are_finished() {
  (before, fixings) = (saved(), read_file("today.csv") else panic("that file is there"))
  planned = run_command(weighed)
  finished = saved()
  write_file("desk/a.txt", before[0] else panic("there was a sheet"))
  if before[2] is some(text) {
    write_file("desk/register.csv", text)
  } else {
    remove_file("desk/register.csv")
  }

  _ = simulate(() => run_command(weighed))

  // Once the register has the work, the next day's run finishes it and gives its whole report.
  if read_file("desk/register.csv")?.contains("pending") == true and each(true, false) {
    write_file("today.csv", fixings_header)
    expect run_command(today).stdout.replace(" (already recorded)", "") == planned.stdout
    expect saved() == finished
    write_file("today.csv", fixings)
  }

  expect run_command(weighed).exit_code == planned.exit_code
  expect saved() == finished
}

test "a cargo that's sold more or less waits for its loaded weight" with scenarios {
  with_sheet(unloaded, () => {
    write_file("today.csv", three_fixings)
    expected = """
      F-1: Golden Mills, 4000 MT of March 2027 at 1000 c/bu = 4,000.000 MT
          4,000.000 MT  S-1 shipment Feb
      F-2: Golden Mills, 700 MT of March 2027 at 1100 c/bu = 700.000 MT
            700.000 MT  S-1 shipment Feb
      F-3: Golden Mills, 300 MT of March 2027 at 1200 c/bu = 300.000 MT
            300.000 MT  S-1 shipment Feb

      a.txt:
        shipment Feb: awaiting its loaded weight, average 1026 c/bu
        shipment Mar: 3,000.000 MT open

      """
    expect run_command(today) == CommandResult { stdout: expected }
    expect text_of("a.txt").contains(more_or_less + provisional)
  })
}

test "a cargo can be loaded before anything is fixed" with scenarios {
  with_sheet(heading() + more_or_less + "Open tonnage: 5,000 MT\n" + despatch, () => {
    write_weights("S-1,Feb,{each("5500 MT", "5500")}")
    expect run_command(weighed).stdout.ends_with("a.txt:\n  shipment Feb: 5,500.000 MT open\n")
    lines = "Loaded weight: 5,500.000 MT\nOpen tonnage: 5,500.000 MT\n"
    expect text_of("a.txt") == heading() + more_or_less + lines + despatch
  })
}

test "a short loading releases the latest fixings, once" with scenarios {
  with_short_cargo(() => {
    (before, sheet) = (saved(), text_of("a.txt"))
    expect run_command("{weighed} --dry-run") == CommandResult {
      exit_code: 1,
      stdout: short_report + "This was a dry run, so nothing was saved.\n",
    }

    expect saved() == before
    expect run_command(weighed) == CommandResult { exit_code: 1, stdout: short_report }
    price = "Price: 403.46 USD/MT (March 2027 fixed at 1013.0435 c/bu plus 85 c/bu, at 36.7437 bu/MT), FOB Santos.\n"
    lines = "Average price: 1013.0435 c/bu\nLoaded weight: 4,600.000 MT\n"
      + "Released fixing: F-3; 300.000 MT\nReleased fixing: F-2; 100.000 MT\n"
    expect text_of("a.txt")
      == sheet
        .replace(more_or_less + provisional, more_or_less + price)
        .replace("Average price: 1026 c/bu\n", lines)

    after = saved()
    expect run_command(weighed) == CommandResult { exit_code: 1, stdout: short_again }
    expect saved() == after
  })
}

test "released tonnes outlast their sheet, and are placed only by hand" with scenarios {
  with_short_cargo(() => {
    expect run_command(weighed).exit_code == 1
    write_file(
      "desk/a.txt",
      heading("S-2")
        + cargo("Apr", "9,000 MT", "26 Feb 2027")
        + provisional
        + "Fixed: F-2; 2027-01-06; 100 MT; March 2027; 1100 c/bu\n",
    )
    write_file("today.csv", fixings_header + three_fixings.lines()[2..].join("\n"))
    expected = """
      F-2 (already recorded): Golden Mills, 700 MT of March 2027 at 1100 c/bu = 700.000 MT
            600.000 MT  S-1 shipment Feb
            100.000 MT  S-2 shipment Apr
      F-3 (already recorded): Golden Mills, 300 MT of March 2027 at 1200 c/bu = 300.000 MT
            300.000 MT  UNASSIGNED: the rest has to be placed by hand

      a.txt:
        shipment Apr: 8,900.000 MT open, average 1100 c/bu

      """
    expect run_command(today) == CommandResult { exit_code: 1, stdout: expected }
  })
}

test "a long loading takes a late fixing, and its odd balance completes it" with scenarios {
  with_long_cargo(() => {
    expected = """
      S-1 shipment Feb: loaded 61,250.000 MT
      F-2: Golden Mills, 9 lots of March 2027 at 1100 c/bu = 1,224.700 MT
          1,224.700 MT  S-1 shipment Feb
      F-3: Golden Mills, 10 lots of March 2027 at 1110 c/bu = 1,360.777 MT
          1,360.777 MT  S-1 shipment Mar

      a.txt:
        shipment Feb: fully fixed at 399.40 USD/MT, average 1002.0003 c/bu, odd balance 25.300 MT
        shipment Mar: 58,639.223 MT open, average 1110 c/bu

      """
    expect run_command(weighed) == CommandResult { stdout: expected }
    expect text_of("a.txt").contains("Price: 399.40 USD/MT (")
    expect text_of("a.txt").contains("Loaded weight: final at load port, by the surveyor's")
    expect text_of("a.txt").contains("Loaded weight: 61,250.000 MT\nOdd balance: 25.300 MT\n")
  })
}

test "a loaded cargo isn't changed by a smaller lot, or by another weight" with scenarios {
  with_long_cargo(() => {
    expect run_command(weighed).exit_code == 0
    write_file(
      "today.csv",
      "{fixings_header}F-4,2027-02-11,Golden Mills,March 2027,20 MT,1110 c/bu",
    )
    write_file("factors.csv", "unit,bushels\nMT,36.7437\nlots,1000\n")
    write_weights(`s-1,feb,"61,250.000 MT"`)
    expected = """
      S-1 shipment Feb (already recorded): loaded 61,250.000 MT
      F-4: Golden Mills, 20 MT of March 2027 at 1110 c/bu = 20.000 MT
             20.000 MT  S-1 shipment Mar

      a.txt:
        shipment Feb: fully fixed, average 1002.0003 c/bu, odd balance 25.300 MT
        shipment Mar: 58,619.223 MT open, average 1110 c/bu

      """
    expect run_command(weighed) == CommandResult { stdout: expected }

    write_file("today.csv", fixings_header)
    write_weights("S-1,Feb,61300 MT")
    expect refusal(weighed).contains("S-1 shipment Feb: it's already loaded, with 61,250.000 MT")
  })
}

test "a tolerance and half a lot are both exact to the kilogram" with scenarios {
  sheet = heading()
    + cargo("Feb", "5,000 MT, 10% more or less", "29 Jan 2027")
    + provisional
    + fixed_line("H-1", "4,431.962", "2027-01-05", "1000")
    + cargo("Mar", "2,000 MT, 2.5% more or less", "25 Feb 2027")
    + provisional
    + fixed_line("H-2", "1,981.961", "2027-01-05", "1000")
    + cargo("Apr", "3,000 MT", "26 Feb 2027")
    + provisional
    + fixed_line("H-3", "2,993.710", "2027-01-05", "1000")
  with_sheet(sheet, () => {
    write_weights("S-1,Feb,4500 MT\nS-1,Mar,2050.001 MT")
    expect refusal(weighed).contains("S-1 shipment Mar: 2,050.001 MT is outside the tolerance")

    write_weights("S-1,Mar,2050 MT\nS-1,Feb,4500 MT\nS-1,Apr,3000 MT")
    expected = """
      S-1 shipment Mar: loaded 2,050.000 MT
      S-1 shipment Feb: loaded 4,500.000 MT
      S-1 shipment Apr: loaded 3,000.000 MT

      a.txt:
        shipment Feb: fully fixed at 398.67 USD/MT, average 1000 c/bu, odd balance 68.038 MT
        shipment Mar: 68.039 MT open, average 1000 c/bu
        shipment Apr: fully fixed at 398.67 USD/MT, average 1000 c/bu, odd balance 6.290 MT

      """
    expect run_command(weighed) == CommandResult { stdout: expected }
  })
}

test "one bad weight refuses the whole run" with scenarios {
  with_fixing(unloaded + cargo("Apr", "100 MT", "26 Feb 2027") + flat, "10 MT,1000 c/bu", () => {
    (rows, complaint) = each(
      ("S-1,Feb,0 MT", "outside the tolerance"),
      ("S-1,Mar,2999.999 MT", "has no tolerance, so it has to load 3,000.000 MT"),
      ("S-1,Apr,100 MT", "priced flat"),
      ("S-1,May,100 MT", "S-1 shipment May: no sheet has that shipment"),
      ("S-2,Feb,5000 MT", "S-2 shipment Feb: no sheet has that shipment"),
      ("S-1,Feb,5000 MT\ns-1,FEB,5000 MT", "loaded.csv: line 3: s-1 shipment FEB is listed twice"),
      ("S-1,Feb,5000 bu", "loaded.csv: line 2: expected tonnes"),
      ("S-1,Feb,", "loaded.csv: line 2: expected tonnes"),
      ("S-1,Feb,5000,5 MT", "loaded.csv: line 2: "),
    )
    write_weights(rows)
    expect refusal(weighed).contains(complaint)
    expect refusal("{today} --loaded nowhere.csv").contains("nowhere.csv")
  })
}

test "a weight is still known once its sheet is filed away" with scenarios {
  with_short_cargo(() => {
    // Without its register, the desk's three lines are as good as hand-written.
    if each(true, false) { remove_file("desk/register.csv") }
    expect run_command(weighed).exit_code == 1
    remove_file("desk/a.txt")
    expect run_command(weighed) == CommandResult { exit_code: 1, stdout: short_again }
    write_weights("S-1,Feb,4700 MT")
    expect refusal(weighed).contains("already")

    write_file("today.csv", three_fixings)
    listed = run_command(today).stdout
    expect listed.contains("100.000 MT  UNASSIGNED") and listed.contains("300.000 MT  UNASSIGNED")
  })
}

test "a register with every kind of row is carried on" with scenarios {
  sheet = heading("S-2") + extra_cargo
  with_sheet(sheet, () => {
    rows = """
      F-1,2027-01-07,Golden Mills,2027-03,5000 MT,1000 c/bu,5000.000 MT,S-1,Feb,4000.000 MT,entered
      F-1,,,,,,,S-1,Feb,400.000 MT,released
      F-1,2027-01-07,Golden Mills,2027-03,5000 MT,1000 c/bu,5000.000 MT,S-2,Mar,1000.000 MT,pending
      F-1,2027-01-07,Golden Mills,2027-03,5000 MT,1000 c/bu,5000.000 MT,,,400.000 MT,unassigned
      H-1,2027-01-05,Golden Mills,2027-03,,1020 c/bu,,S-1,Feb,1000.000 MT,unlisted
      ,,,,loaded weight,,,S-1,Feb,4600.000 MT,entered

      """
    write_file("desk/register.csv", register_header + rows)
    write_file(
      "today.csv",
      "{fixings_header}H-1,2027-01-05,Golden Mills,March 2027,1000 MT,1020 c/bu\n",
    )
    write_weights("S-1,Feb,4600 MT")
    expected = """
      S-1 shipment Feb (already recorded): loaded 4,600.000 MT
            400.000 MT  RELEASED from F-1
      F-1 (already recorded): Golden Mills, 5000 MT of March 2027 at 1000 c/bu = 5,000.000 MT
          3,600.000 MT  S-1 shipment Feb
          1,000.000 MT  S-2 shipment Mar
            400.000 MT  UNASSIGNED: the rest has to be placed by hand
      H-1 (already recorded): Golden Mills, 1000 MT of March 2027 at 1020 c/bu = 1,000.000 MT
          1,000.000 MT  S-1 shipment Feb

      a.txt:
        shipment Mar: 4,000.000 MT open, average 1000 c/bu

      """
    expect run_command(weighed) == CommandResult { exit_code: 1, stdout: expected }
    expect text_of("a.txt").starts_with(sheet + fixed_line("F-1", "1,000.000", price: "1000"))
    expect text_of("register.csv")
      == register_header
        + rows
          .replace("pending", "entered")
          .replace(",,1020 c/bu,,", ",1000 MT,1020 c/bu,1000.000 MT,")
          .replace("unlisted", "entered")
  })
}

test "a short loading is finished after a kill, a power cut or a failing disk" with scenarios {
  with_short_cargo(check_weights_are_finished)
}

test "a long loading is finished after a kill, a power cut or a failing disk" with scenarios {
  with_long_cargo(check_weights_are_finished)
}

test "a weight releases fixings that an interrupted run left pending" with scenarios {
  with_short_cargo(() => {
    write_file("desk/a.txt", unloaded)
    write_file("desk/register.csv", text_of("register.csv").replace("entered", "pending"))
    finished = run_command(weighed)
    expect finished.stdout.starts_with(short_weighing) and finished.stdout.count("UNASSIGNED") == 2
    expect text_of("a.txt").contains("Price: 403.46 USD/MT (")
  })
}

test "a weight waits for a pending line that has to go above the one it ties with" with scenarios {
  line = "Fixed: H-1; 2027-01-07; 4,700 MT; March 2027; 1000 c/bu\n  payable as follows:\n"
  sheet = heading() + more_or_less + provisional + line
  with_fixing(sheet, "300 MT,1200 c/bu", () => {
    expect run_command(today).exit_code == 0
    write_file("desk/a.txt", sheet)
    write_file("desk/register.csv", text_of("register.csv").replace("entered", "pending"))
    write_weights("S-1,Feb,4600 MT")
    expect refusal(weighed).contains("run once without its weight")
    expect run_command(today).exit_code == 0
    expect run_command(weighed).stdout.contains(" 400.000 MT  RELEASED from H-1\n")
  })
}

test "two runs with weights act as if one ran after the other" with scenarios {
  with_short_cargo(() => {
    write_file("other.csv", "contract,shipment,weight\nS-1,Feb,4700 MT\n")
    check_concurrent(weighed, each(weighed, "{today} --loaded other.csv"))
  })
}
