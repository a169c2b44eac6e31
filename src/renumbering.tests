import ./amounts { Tonnes }
import ./day { SheetFile }
import ./fixings { Fixing }
import ./samples { cargo, fixed_line, fixing, heading, saved_register, sheet_file }

// A sheet with one shipment, and a line for this much of a fixing.
fn sheet(contract: Str, name: Str = "Feb", id: Str = "F-1", tonnes: Int = 40) -> SheetFile {
  sheet_file(contract, heading(contract) + cargo(name, "100 MT") + fixed_line(id, "{tonnes}"))
}

// Returns the register as a run leaves it. If F-1 isn't listed, its lines get unlisted rows.
fn run(files: [SheetFile], register: Register, is_listed: Bool, traded: Tonnes = 100) -> Register {
  given: List<Fixing> = if is_listed { [fixing("F-1", traded)] } else { [] }
  saved_register(day.plan(files, register, given, 36.7437))
}

test "a renumbered sheet is refused, whether its fixing is listed before, now or never" {
  traded: Tonnes = if each(true, false) { 40 } else { 100 }
  register = run([sheet("S-1")], Register {}, each(true, false), traded)
  _ = run([sheet("S-9", each("Feb", "FEB"))], register, each(true, false), traded) catch e {
    for word in ["S-1", "S-9", "renumbered"] { expect e.message.contains(word) }
    return
  }

  panic("the run should have been refused")
}

test "a line that differs in its id, its shipment or its tonnes is another line" {
  register = run([sheet("S-1")], Register {}, each(true, false))
  (other, left) =
    each((sheet("S-9", id: "F-2"), 60), (sheet("S-9", "Mar"), 20), (sheet("S-9", tonnes: 41), 19))
  expect run([other], register, true).records[0].unassigned.units == left * 1000
}

test "a like line can be placed by hand beside the first sheet, and outlasts it" {
  var register = run([sheet("S-1")], Register {}, each(true, false))
  register = run([sheet("S-1"), sheet("S-9")], register, each(true, false))
  register = run([sheet("S-9")], register, each(true, false))
  expect run([sheet("S-9")], register, true).records[0].unassigned == 20
}

// S-1 has released all 40 MT of F-1.
fn short_sheet(contract: Str) -> SheetFile {
  text = heading(contract)
    + cargo("Feb", "100 MT, 50% more or less")
    + fixed_line("F-1", "40")
    + fixed_line("F-0", "60", "2027-01-06", "1000")
    + "Loaded weight: 60 MT\nReleased fixing: F-1; 40 MT\n"
  sheet_file(contract, text)
}

test "released tonnes can go to a shipment of the same name, once their sheet has gone" {
  register = run([short_sheet("S-1")], Register {}, each(true, false), 40)
  expect run([], register, true, 40).records[0].unassigned == 40
  expect run([sheet("S-9")], register, true, 40).records[0].unassigned == 0
  expect run([short_sheet("S-9")], register, each(true, false), 40) fails Problem { .. }
}
