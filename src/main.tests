// These tests run the real main on a simulated machine. The ordinary day is here, along with the
// helpers that are shared with runs/, which has a file for each other subject.
import server/scenarios {
  CommandResult, read_file, remove_file, run_command, start_command, write_file,
}
import ./samples { cargo, fixings_header, heading, targets_header }

pub const today = "desk today.csv --factors factors.csv"
pub const first_sheet = samples.sheet
pub const second_sheet = samples.sheet.replace("S-1", "S-2").replace("20 Jan", "25 Jan")
pub const one_lot = fixings_header + "F-1,2027-01-07,golden mills,Mar 2027,1 lot,1025.25 c/bu\n"

pub const usual_report = """
  F-1: golden mills, 1 lot of March 2027 at 1025.25 c/bu = 136.078 MT
        100.000 MT  S-1 shipment A
         36.078 MT  S-2 shipment A

  a.txt:
    shipment A: fully fixed at 407.95 USD/MT, average 1025.25 c/bu
  b.txt:
    shipment A: 63.922 MT open, average 1025.25 c/bu

  """

pub const register_header =
  "id,date,buyer,month,quantity,price,tonnes,contract,shipment,part,status\n"

pub const provisional = "Price: [to be fixed], FOB Santos.\n"
pub const february = cargo("Feb", "5,000 MT", "29 Jan 2027")
pub const march = cargo("Mar", "3,000 MT", "25 Feb 2027")
pub const despatch = "Despatch is payable as follows:\n\n(a) half the demurrage rate.\n"
pub const completed = "Price: 398.67 USD/MT (March 2027 fixed at 1000 c/bu plus 85 c/bu, at 36.7437 bu/MT), FOB Santos.\n"
pub const flat = "Price: 400.00 USD/MT flat, FOB Santos.\n"
pub const more_or_less = cargo("Feb", "5,000 MT, 10% more or less at buyer's option", "29 Jan 2027")
pub const weighed = "{today} --loaded loaded.csv"
pub const sixty_thousand = "60,000 MT, 10% more or less"
pub const whole_by_hand = "Fixed: H-1; 2027-01-05; 5,000 MT; March 2027; 1000 c/bu\n"
pub const extra_cargo = cargo("Mar", "5,000 MT", "25 Feb 2027") + provisional

// Starts with two sheets of 100 MT each, and a fixing that needs both.
pub fn with_desk(scene: fn()) {
  scenarios.run(
    main,
    autostart: false,
    files: [
      ("desk/a.txt", first_sheet),
      ("desk/b.txt", second_sheet),
      ("today.csv", one_lot),
      ("factors.csv", samples.factors_file),
    ],
    scene,
  )
}

pub fn saved() -> List<Text?> {
  ["a.txt", "b.txt", "register.csv"].map(name => read_file("desk/{name}"))
}

pub fn text_of(name: Str) -> Text { read_file("desk/{name}") else panic("that file is there") }

// Starts with one sheet, and a fixings file that has no rows.
pub fn with_sheet(sheet: Str, scene: fn()) {
  with_desk(() => {
    write_file("desk/a.txt", sheet)
    remove_file("desk/b.txt")
    write_file("today.csv", fixings_header)
    scene()
  })
}

// Starts with one sheet, and a fixing of this quantity and price.
pub fn with_fixing(sheet: Str, traded: Str, scene: fn()) {
  with_sheet(sheet, () => {
    write_file("today.csv", "{fixings_header}F-1,2027-01-07,Golden Mills,March 2027,{traded}\n")
    scene()
  })
}

// Returns the complaint of a run that has to be refused with nothing changed.
pub fn refusal(command: Str = today) -> Text {
  before = saved()
  refused = run_command(command)
  expect refused.exit_code == 2 and refused.stdout == "" and saved() == before
  refused.stderr
}

pub fn write_weights(rows: Str) {
  write_file("loaded.csv", "contract,shipment,weight\n{rows}\n")
}

pub fn write_targeted(rows: [Str]) { write_file("today.csv", targets_header + rows.join("\n")) }

test "a fixing is written into the sheets and the register" with scenarios {
  with_desk(() => {
    expect run_command(today) == CommandResult { stdout: usual_report }
    expect text_of("a.txt").contains("Price: 407.95 USD/MT (March 2027 fixed at 1025.25 c/bu plus")
    expect text_of("b.txt").contains("[to be fixed], FOB Santos.\nOpen tonnage: 63.922 MT\n")
    expect text_of("register.csv").ends_with("136.078 MT,S-2,A,36.078 MT,entered\n")
  })
}

const readme: Str = embed "../README.md"
const example = embed "../example/"

// Whether README.md has these lines as an indented block.
fn is_in_readme(lines: [Str]) -> Bool {
  readme.contains(lines.map(line => if line.is_empty() { "\n" } else { "    {line}\n" }).join(""))
}

test "the example runs as README.md shows" with scenarios {
  scenarios.run(main, autostart: false, () => {
    for (name, contents) in example { write_file(name, contents) }
    shown = run_command("desk fixings.csv --factors factors.csv")
    expect shown.exit_code == 1 and is_in_readme(shown.stdout.lines())

    sheet = text_of("S-2701.txt")
    expect sheet.contains("\nPrice: 408.99 USD/MT") and is_in_readme(sheet.lines()[10..14])
  })
}

test "a dry run gives the same report, and saves nothing" with scenarios {
  with_desk(() => {
    before = saved()
    expect run_command("{today} --dry-run")
      == CommandResult { stdout: usual_report + "This was a dry run, so nothing was saved.\n" }
    expect saved() == before
  })
}

test "fixings and premiums may be in any unit, and a tie goes by contract number" with scenarios {
  with_sheet(
    heading("S-2") + cargo("Mar", "3,000 MT", premium: "-0.10 USD/bu") + provisional,
    () => {
      first = heading() + cargo("Feb", "2,000 MT", premium: "+31.25 USD/MT") + provisional
      write_file("desk/b.txt", first)
      write_file(
        "today.csv",
        "{fixings_header}F-1,2027-01-07,Golden Mills,March 2027,100000 bu,10.2525 USD/bu\n"
          + "F-2,2027-01-07,Golden Mills,March 2027,2278.445 MT,1000 c/bu\n",
      )
      expected = """
        F-1: Golden Mills, 100000 bu of March 2027 at 1025.25 c/bu = 2,721.555 MT
            2,000.000 MT  S-1 shipment Feb
              721.555 MT  S-2 shipment Mar
        F-2: Golden Mills, 2278.445 MT of March 2027 at 1000 c/bu = 2,278.445 MT
            2,278.445 MT  S-2 shipment Mar

        a.txt:
          shipment Mar: fully fixed at 365.99 USD/MT, average 1006.0731 c/bu
        b.txt:
          shipment Feb: fully fixed at 407.96 USD/MT, average 1025.25 c/bu

        """
      before = saved()
      expect run_command("{today} --dry-run")
        == CommandResult { stdout: expected + "This was a dry run, so nothing was saved.\n" }
      expect saved() == before
      expect run_command(today) == CommandResult { stdout: expected }
    },
  )
}

test "each fixing that finds no shipment is reported with its reason" with scenarios {
  with_sheet(heading() + february + provisional, () => {
    write_file("desk/b.txt", "Contract: S-2\nBuyer: Crushers\n{march}{provisional}")
    write_targeted([
      "F-1,2027-01-07,Golden Mills,March 2027,100 MT,1000 c/bu,S-2,Mar",
      "F-2,2027-01-07,Golden Mills,May 2027,200 MT,1000 c/bu,S-1,Feb",
      "F-3,2027-01-07,Golden Mills,May 2027,300 MT,1000 c/bu,,",
      "F-4,2027-01-07,Golden Mill,March 2027,400 MT,1000 c/bu,,",
      "F-5,2027-01-30,Golden Mills,March 2027,500 MT,1000 c/bu,,",
    ])
    expected = """
      F-1: Golden Mills, 100 MT of March 2027 at 1000 c/bu = 100.000 MT
            100.000 MT  UNASSIGNED: the named shipment is another buyer's
      F-2: Golden Mills, 200 MT of May 2027 at 1000 c/bu = 200.000 MT
            200.000 MT  UNASSIGNED: the named shipment is against another market month
      F-3: Golden Mills, 300 MT of May 2027 at 1000 c/bu = 300.000 MT
            300.000 MT  UNASSIGNED: the buyer has no shipment against that month
      F-4: Golden Mill, 400 MT of March 2027 at 1000 c/bu = 400.000 MT
            400.000 MT  UNASSIGNED: no sheet has that buyer
      F-5: Golden Mills, 500 MT of March 2027 at 1000 c/bu = 500.000 MT
            500.000 MT  UNASSIGNED: the deadline has passed for what's still open

      No sheet needed changing.

      """
    expect run_command(today) == CommandResult { exit_code: 1, stdout: expected }
  })
}

test "a second run changes nothing, even if a sheet or the register has gone" with scenarios {
  with_desk(() => {
    _ = run_command(today)
    gone = each("nothing", "a.txt", "register.csv")
    var expected = saved()
    remove_file("desk/{gone}")
    if gone == "a.txt" { expected[0] = none }

    again = run_command(today)
    expect again.exit_code == 0 and again.stdout.starts_with("F-1 (already recorded)")
    expect saved() == expected
  })
}

test "a remainder isn't placed later, but a fixing that found no shipment is" with scenarios {
  with_desk(() => {
    remove_file("desk/b.txt")
    write_file("today.csv", one_lot + "F-2,2027-01-07,Golden Mills,Mar 2027,5 MT,1000 c/bu\n")
    expect run_command(today).exit_code == 1

    write_file("desk/b.txt", second_sheet)
    again = run_command(today)
    expect again.exit_code == 1 and again.stdout.contains("36.078 MT  UNASSIGNED")
    expect text_of("b.txt").contains("Open tonnage: 95.000 MT")
  })
}

test "every bad sheet is named, and nothing is changed" with scenarios {
  with_desk(() => {
    write_file("desk/c.TXT", "Call the broker")
    write_file("desk/d.txt", first_sheet.replace("Fix by", "Fix"))
    before = saved()
    expect run_command(today) == CommandResult {
      exit_code: 2,
      stderr: "pricefill: c.TXT: there's no \"Shipment:\" line\n"
        + "pricefill: d.txt: line 4: the shipment has no \"Fix by:\" line\n"
        + "pricefill: nothing was changed\n",
    }

    expect saved() == before
  })
}

test "an input that's missing, damaged or not text is refused by name" with scenarios {
  with_desk(() => {
    name = each("today.csv", "factors.csv", "desk/register.csv", "desk/b.txt")
    if each(true, false) { write_file(name, "a,b\n") } else { write_file(name, [0xff, 0xfe]) }
    refused = run_command(today)
    expect refused.exit_code == 2 and refused.stderr.contains(name.trim_prefix("desk/"))
    expect text_of("a.txt") == first_sheet
    expect run_command("nowhere today.csv --factors factors.csv").stderr.contains("nowhere")
  })
}

test "other files in the folder are ignored" with scenarios {
  with_desk(() => {
    for name in ["notes.md", ".a.txt", "~a.txt", "a.txt~", "done/old.txt", "old.txt/b.txt"] {
      write_file("desk/{name}", "x")
    }

    expect run_command(today) == CommandResult { stdout: usual_report }
  })
}

test "a report that can't be printed is an error" with scenarios {
  with_desk(() => {
    process = start_command(today)
    process.close_output()
    expect process.wait_for_exit(1m) == 3
    expect text_of("a.txt").contains("Open tonnage: 0.000 MT")
  })
}
