// How a run treats negotiated wording, flat prices and completed clauses.
import server/scenarios { CommandResult, run_command, write_file }
import ../main {
  completed, despatch, february, flat, march, provisional, refusal, text_of, today, with_fixing,
  with_sheet,
}
import ../samples { cargo, fixed_line, fixings_header, heading }

const washout = "\nWashout:\nPrice: [to be fixed by arbitration]\n"
const by_hand = "Fixed: H-1; 2027-01-05; 1,000 MT; March 2027; 1020 c/bu\n"

test "a washout's price stays as written, and the real clauses are completed" with scenarios {
  with_fixing(heading() + february + provisional + washout, "8000 MT,1000 c/bu", () => {
    second = heading("S-2")
    write_file("desk/b.txt", second + provisional + march + despatch + washout)
    expected = """
      F-1: Golden Mills, 8000 MT of March 2027 at 1000 c/bu = 8,000.000 MT
          5,000.000 MT  S-1 shipment Feb
          3,000.000 MT  S-2 shipment Mar

      a.txt:
        shipment Feb: fully fixed at 398.67 USD/MT, average 1000 c/bu
      b.txt:
        shipment Mar: fully fixed at 398.67 USD/MT, average 1000 c/bu

      """
    expect run_command(today) == CommandResult { stdout: expected }
    for name in ["a.txt", "b.txt"] {
      expect text_of(name).contains(completed) and text_of(name).ends_with(washout)
    }
  })
}

test "new lines don't come between a clause's opening and its paragraph" with scenarios {
  with_fixing(heading() + provisional + march + despatch + washout, "3000 MT,1000 c/bu", () => {
    expect run_command(today).exit_code == 0
    added = "Fixed: F-1; 2027-01-07; 3,000.000 MT; March 2027; 1000 c/bu\n"
      + "Open tonnage: 0.000 MT\nAverage price: 1000 c/bu\n"
    expect text_of("a.txt") == heading() + completed + march + added + despatch + washout
  })
}

test "a floor that's written as an indented average price is refused" with scenarios {
  clause = "Price: [to be fixed], with a floor of\n    average price: 990 c/bu\n"
  with_fixing(heading() + february + clause + by_hand, "100 MT,1000 c/bu", () => {
    expect refusal().contains("a.txt: line 10: ")
  })
}

test "a cargo whose heading and month are both mislabelled is refused" with scenarios {
  hidden = february.replace("Shipment:", "Shipment 2:").replace("Market month", "Futures month")
  with_fixing(heading() + march + provisional + hidden, "1000 MT,1000 c/bu", () => {
    expect refusal().contains("a.txt: line 15: ")
  })
}

test "a cargo that's priced flat doesn't take the next cargo's fixing" with scenarios {
  clause = "Price: [to be fixed for each shipment], FOB Santos.\n"
  with_fixing(heading() + clause + february + flat + march, "4000 MT,1010 c/bu", () => {
    expected = """
      F-1: Golden Mills, 4000 MT of March 2027 at 1010 c/bu = 4,000.000 MT
          3,000.000 MT  S-1 shipment Mar
          1,000.000 MT  UNASSIGNED: nothing more is open against that month

      a.txt:
        shipment Feb: priced flat
        shipment Mar: fully fixed at 402.34 USD/MT, average 1010 c/bu

      """
    expect run_command(today) == CommandResult { exit_code: 1, stdout: expected }
    expect text_of("a.txt").contains(
      "Price: 402.34 USD/MT for shipment Mar (March 2027 fixed at 1010 c/bu plus 85 c/bu, "
        + "at 36.7437 bu/MT), FOB Santos.\n{february}{flat}{march}"
    )

    write_file("today.csv", fixings_header)
    expect run_command(today) == CommandResult { stdout: "No sheet needed changing.\n" }
  })
}

test "a cargo that's priced flat and has a fixing is refused" with scenarios {
  with_fixing(heading() + february + flat + by_hand, "100 MT,1000 c/bu", () => {
    expect refusal().contains("a.txt: line 10: a shipment that's priced flat can't have a fixing\n")
  })
}

test "a contract's clause doesn't excuse a wrong price in a cargo's own" with scenarios {
  sheet = "{heading()}Price: [to be fixed for each shipment]\n{february}{provisional}"
    + cargo("Mar", "5,000 MT", "25 Feb 2027")
    + provisional
  with_fixing(sheet, "5000 MT,1000 c/bu", () => {
    expect run_command(today).exit_code == 0
    corrected = february.replace("+85", "+60")
    write_file("desk/a.txt", text_of("a.txt").replace(february, corrected))
    write_file("today.csv", fixings_header)
    warning = """
      a.txt:
        shipment Feb: fully fixed at 389.48 USD/MT, average 1000 c/bu
          PRICE NOT WRITTEN: there's no [to be fixed] wording, so the clause is as it was

      """
    expect run_command(today)
      == CommandResult { exit_code: 1, stdout: "{warning}  shipment Mar: 5,000.000 MT open\n" }

    write_file(
      "today.csv",
      "{fixings_header}F-2,2027-01-07,Golden Mills,March 2027,5000 MT,1000 c/bu\n",
    )
    expect run_command(today) == CommandResult {
      exit_code: 1,
      stdout: "F-2: Golden Mills, 5000 MT of March 2027 at 1000 c/bu = 5,000.000 MT\n"
        + "    5,000.000 MT  S-1 shipment Mar\n\n{warning}"
        + "  shipment Mar: fully fixed at 398.67 USD/MT, average 1000 c/bu\n",
    }

    expect text_of("a.txt").contains(corrected + completed)
    write_file("today.csv", fixings_header)
    mended = each(provisional, completed.replace("398.67", "389.48"), "Price: USD 389.48\n")
    write_file("desk/a.txt", text_of("a.txt").replace(corrected + completed, corrected + mended))
    expect run_command(today).exit_code == 0
  })
}

test "a completed clause is judged at its own factor, and isn't taken for a flat price"
    with scenarios {
  excess = "Price: 400 USD/MT flat for any excess, and otherwise "
  clauses = [
    ("Feb", completed.replace("398.67", "398.63").replace("36.7437", "36.74")),
    ("Mar", completed.replace("398.67", "389.67")),
    ("Apr", completed.replace("Price: ", excess)),
  ]
  var sheet = heading()
  for at, (name, clause) in clauses {
    sheet.add(cargo(name, "5,000 MT") + clause + fixed_line("H-{at + 1}", "5,000", price: "1000"))
    sheet.add("Open tonnage: 0.000 MT\nAverage price: 1000 c/bu\n")
  }

  repriced = completed.replace("Price: ", "Price: 400 USD/MT flat, and was ")
  with_sheet(sheet + cargo("May", "5,000 MT") + repriced, () => {
    expected = """
      a.txt:
        shipment Feb: fully fixed, average 1000 c/bu
        shipment Mar: fully fixed at 398.67 USD/MT, average 1000 c/bu
          PRICE NOT WRITTEN: there's no [to be fixed] wording, so the clause is as it was
        shipment Apr: fully fixed, average 1000 c/bu
        shipment May: priced flat

      """
    expect run_command(today) == CommandResult { exit_code: 1, stdout: expected }
  })
}
