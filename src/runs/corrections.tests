// Sheets that no longer agree with the register, and README.md's ways to go on.
import server/scenarios { remove_file, run_command, write_file }
import ../main {
  completed, extra_cargo, february, provisional, refusal, register_header, saved, second_sheet,
  text_of, today, weighed, whole_by_hand, with_desk, with_fixing, with_sheet, write_weights,
}
import ../samples { fixings_header, heading }
import ./weights { short_report, with_long_cargo, with_short_cargo }

const listing = fixings_header + "H-1,2027-01-05,Golden Mills,March 2027,5000 MT,1000 c/bu\n"

// Starts after a run that has seen H-1 on February. Its sheet has then given way to one with March.
fn with_replaced_sheet(is_listed: Bool, is_loaded: Bool, scene: fn()) {
  weight = if is_loaded { "Loaded weight: 5,000 MT\n" } else { "" }
  with_sheet(heading() + february + provisional + whole_by_hand + weight, () => {
    write_file("today.csv", if is_listed { listing } else { fixings_header })
    expect run_command(today).exit_code == 0
    write_file("desk/a.txt", heading() + extra_cargo)
    scene()
  })
}

test "a lost line is refused, and is written again once its row is pending" with scenarios {
  with_desk(() => {
    expect run_command(today).exit_code == 0
    finished = saved()
    write_file("desk/b.txt", second_sheet)
    expect run_command(today).exit_code == 2

    register = text_of("register.csv")
    write_file("desk/register.csv", register.replace("36.078 MT,entered", "36.078 MT,pending"))
    expect run_command(today).exit_code == 0
    expect saved() == finished
  })
}

test "a contract that's renumbered on its sheet alone is refused" with scenarios {
  with_fixing(heading() + february + provisional, "10000 MT,1000 c/bu", () => {
    expect run_command(today).exit_code == 1
    write_file("desk/a.txt", text_of("a.txt").replace("S-1", "S-9"))
    complaint = refusal()
    for word in ["S-1", "S-9", "renumbered"] { expect complaint.contains(word) }

    write_file("desk/register.csv", text_of("register.csv").replace("S-1", "S-9"))
    mended = run_command(today)
    expect mended.exit_code == 1 and mended.stdout.contains("5,000.000 MT  UNASSIGNED")
  })
}

test "a listed fixing can't end up with two buyers either" with scenarios {
  with_desk(() => {
    expect run_command(today).exit_code == 0
    write_file("today.csv", fixings_header)
    write_file("desk/b.txt", text_of("b.txt").replace("Golden Mills", "Other Mills"))
    expect refusal().contains("F-1")

    write_file("desk/a.txt", text_of("a.txt").replace("Golden Mills", "Other Mills"))
    expect run_command(today).exit_code == 0

    // The register is all that's left of a filed-away line.
    remove_file("desk/a.txt")
    expect refusal().contains("F-1")
    write_file("desk/register.csv", text_of("register.csv").replace("golden mills", "Other Mills"))
    expect run_command(today).exit_code == 0
  })
}

test "a fixing whose shipment has gone from its contract's sheet is refused" with scenarios {
  with_replaced_sheet(each(false, true), each(false, true), () => {
    write_file("today.csv", each(listing, fixings_header))
    expect refusal().contains(`S-1 shipment Feb should have "Fixed: H-1; `)
  })
}

test "a shipment that has gone is refused for its fixing, before its weight" with scenarios {
  with_sheet(heading() + extra_cargo, () => {
    rows = """
      F-1,2027-01-07,Golden Mills,2027-03,5000 MT,1000 c/bu,5000.000 MT,S-1,Feb,5000.000 MT,entered
      ,,,,loaded weight,,,S-1,Feb,5000.000 MT,entered

      """
    write_file("desk/register.csv", register_header + rows)
    expect refusal().contains(`S-1 shipment Feb should have "Fixed: F-1; `)
  })
}

test "the README's ways to go on from a shipment that has gone keep its fixing" with scenarios {
  with_replaced_sheet(each(false, true), each(false, true), () => {
    if each(true, false) {
      write_file("desk/register.csv", text_of("register.csv").replace("S-1", "S-1 filed"))
    } else {
      weight = if text_of("register.csv").contains("loaded") {
        "Loaded weight: 5,000 MT\n"
      } else {
        ""
      }

      write_file("desk/a.txt", text_of("a.txt") + february + completed + whole_by_hand + weight)
    }

    write_file("today.csv", listing)
    listed = run_command(today)
    expect listed.exit_code == 0 and listed.stdout.starts_with("H-1 (already recorded)")
    expect not text_of("register.csv").contains(",Mar,")
  })
}

test "a sheet that has lost its weight is refused, until it's given one" with scenarios {
  with_short_cargo(() => {
    old_copy = text_of("a.txt")
    expect run_command(weighed).exit_code == 1
    finished = saved()
    write_file("desk/a.txt", old_copy)
    expect refusal().contains(`S-1 shipment Feb should have "Loaded weight: 4,600.000 MT", but`)
    expect run_command(weighed).stdout
      == short_report.replace("Feb: l", "Feb (already recorded): l")
    expect saved() == finished

    write_file("desk/a.txt", old_copy)
    write_weights("S-1,Feb,4900 MT")
    expect run_command(weighed).stdout.contains(" 100.000 MT  RELEASED from F-3\n\n")
    expect text_of("register.csv").count("released") == 1
    expect text_of("register.csv").count("100.000 MT,unassigned") == 1
  })
}

test "a wrong weight is corrected as the README says, even one that took fixings" with scenarios {
  with_long_cargo(() => {
    expect run_command(weighed).exit_code == 0
    completed_line =
      text_of("a.txt").lines().first_where(line => line.contains("399.40")) else panic("it's there")
    edited = text_of("a.txt")
      .replace("61,250.000", "61,000")
      .replace("Odd balance: 25.300 MT\n", "")
      .replace("Open tonnage: 0.000 MT", "Open tonnage:")
      .replace("{completed_line}\n", provisional)
    write_file("desk/a.txt", edited)
    write_weights("S-1,Feb,61000 MT")
    release = "Released fixing: F-2; 224.700 MT"
    expect refusal(weighed).contains(release)

    write_file("desk/a.txt", edited.replace("61,000 MT\n", "61,000 MT\n{release}\n"))
    expect refusal().contains("give the right weight with --loaded")
    corrected = run_command(weighed)
    expect corrected.exit_code == 1 and corrected.stdout.contains("224.700 MT  UNASSIGNED")
    expect text_of("a.txt").contains("Price: 399.27 USD/MT (March 2027 fixed at 1001.6393 c/bu")
  })
}

test "a weight is corrected or withdrawn once the tonnes placed by hand are taken back"
    with scenarios {
  with_short_cargo(() => {
    old_copy = text_of("a.txt")
    expect run_command(weighed).exit_code == 1
    placed = "Fixed: F-3; 2027-01-06; 300 MT; March 2027; 1200 c/bu\n"
    write_file("desk/a.txt", text_of("a.txt") + placed)
    expect run_command(today).exit_code == 0

    write_weights("S-1,Feb,5000 MT")
    write_file("desk/a.txt", old_copy + placed)
    expect refusal(weighed).contains("the parts of F-3 come to more than the fixing")

    write_file("desk/a.txt", old_copy)
    register =
      text_of("register.csv").replace("S-1,Mar,300.000 MT,entered", ",,300.000 MT,unassigned")
    write_file("desk/register.csv", register)
    if each(true, false) {
      expect run_command(weighed).stdout.contains("average 1026 c/bu")
    } else {
      write_file(
        "desk/register.csv",
        register.lines().filter(row => not row.contains("loaded weight")).join("\n"),
      )
      expect run_command(today).exit_code == 0
    }

    expect not text_of("register.csv").contains(each("released", "unassigned"))
  })
}
