// Runs whose fixings name the cargo that they are for.
import server/scenarios { CommandResult, check_concurrent, remove_file, run_command, write_file }
import ../main {
  extra_cargo, february, first_sheet, one_lot, provisional, refusal, saved, second_sheet,
  sixty_thousand, text_of, today, weighed, with_desk, with_sheet, write_targeted, write_weights,
}
import ../samples { cargo, fixings_header, heading }

const two_cargoes = heading()
  + february
  + provisional
  + cargo("Mar", "5,000 MT", "25 Feb 2027", premium: "+60 c/bu")
  + provisional

// It's too large for the second sheet, and the first has the earlier deadline.
const lot_for_second = "F-1,2027-01-07,Golden Mills,Mar 2027,1 lot,1025.25 c/bu,S-2,A"

test "each fixing goes to the cargo that it names" with scenarios {
  with_sheet(two_cargoes, () => {
    write_targeted([
      "F-1,2027-01-05,Golden Mills,March 2027,5000 MT,1000 c/bu,S-1,Mar",
      "F-2,2027-01-20,Golden Mills,March 2027,5000 MT,1100 c/bu,S-1,Feb",
    ])
    expected = """
      F-1: Golden Mills, 5000 MT of March 2027 at 1000 c/bu = 5,000.000 MT
          5,000.000 MT  S-1 shipment Mar
      F-2: Golden Mills, 5000 MT of March 2027 at 1100 c/bu = 5,000.000 MT
          5,000.000 MT  S-1 shipment Feb

      a.txt:
        shipment Feb: fully fixed at 435.41 USD/MT, average 1100 c/bu
        shipment Mar: fully fixed at 389.48 USD/MT, average 1000 c/bu

      """
    expect run_command(today) == CommandResult { stdout: expected }
    expect text_of("a.txt").contains("Fix by: 29 Jan 2027\nPrice: 435.41 USD/MT (")
    expect text_of("a.txt").contains("Fix by: 25 Feb 2027\nPrice: 389.48 USD/MT (")
  })
}

test "an earlier fixing may have filled the named cargo" with scenarios {
  with_sheet(two_cargoes, () => {
    second = heading("S-2") + cargo("Mar", "4,000 MT", "26 Feb 2027")
    write_file("desk/b.txt", second + provisional)
    write_targeted([
      "F-1,2027-01-07,Golden Mills,March 2027,500 MT,1030 c/bu,S-1,Feb",
      "F-2,2027-01-06,Golden Mills,March 2027,1000 MT,1010 c/bu,s-2,MAR",
      "F-3,2027-01-06,Golden Mills,March 2027,6000 MT,1020 c/bu,,",
    ])
    expected = """
      F-2: Golden Mills, 1000 MT of March 2027 at 1010 c/bu = 1,000.000 MT
          1,000.000 MT  S-2 shipment Mar
      F-3: Golden Mills, 6000 MT of March 2027 at 1020 c/bu = 6,000.000 MT
          5,000.000 MT  S-1 shipment Feb
          1,000.000 MT  S-1 shipment Mar
      F-1: Golden Mills, 500 MT of March 2027 at 1030 c/bu = 500.000 MT
            500.000 MT  UNASSIGNED: the named shipment has nothing more open

      a.txt:
        shipment Feb: fully fixed at 406.02 USD/MT, average 1020 c/bu
        shipment Mar: 4,000.000 MT open, average 1020 c/bu
      b.txt:
        shipment Mar: 3,000.000 MT open, average 1010 c/bu

      """
    expect run_command(today) == CommandResult { exit_code: 1, stdout: expected }
  })
}

test "a named cargo takes its quantity, and more once it's loaded" with scenarios {
  sheet = heading()
    + cargo("Feb", sixty_thousand, "29 Jan 2027")
    + provisional
    + cargo("Mar", sixty_thousand, "25 Feb 2027")
    + provisional
  with_sheet(sheet, () => {
    write_targeted(["F-1,2027-01-05,Golden Mills,March 2027,441 lots,1000 c/bu,S-1,Mar"])
    before_loading = """
      F-1: Golden Mills, 441 lots of March 2027 at 1000 c/bu = 60,010.287 MT
         60,000.000 MT  S-1 shipment Mar
             10.287 MT  UNASSIGNED: the named shipment has nothing more open

      a.txt:
        shipment Feb: 60,000.000 MT open
        shipment Mar: awaiting its loaded weight, average 1000 c/bu

      """
    expect run_command(today) == CommandResult { exit_code: 1, stdout: before_loading }

    write_targeted(["F-2,2027-01-25,Golden Mills,March 2027,9 lots,1100 c/bu,S-1,Mar"])
    write_weights("S-1,Mar,61250 MT")
    after_loading = """
      S-1 shipment Mar: loaded 61,250.000 MT
      F-2: Golden Mills, 9 lots of March 2027 at 1100 c/bu = 1,224.700 MT
          1,224.700 MT  S-1 shipment Mar

      a.txt:
        shipment Feb: 60,000.000 MT open
        shipment Mar: fully fixed at 399.40 USD/MT, average 1002.0003 c/bu, odd balance 25.300 MT

      """
    expect run_command(weighed) == CommandResult { stdout: after_loading }
  })
}

test "a late fixing goes to a cargo only if it names it" with scenarios {
  with_sheet(two_cargoes, () => {
    write_targeted([
      "F-1,2027-02-01,Golden Mills,March 2027,2000 MT,1000 c/bu,S-1,Feb",
      "F-2,2027-02-01,Golden Mills,March 2027,1500 MT,1010 c/bu,,",
    ])
    expected = """
      F-1: Golden Mills, 2000 MT of March 2027 at 1000 c/bu = 2,000.000 MT
          2,000.000 MT  S-1 shipment Feb
      F-2: Golden Mills, 1500 MT of March 2027 at 1010 c/bu = 1,500.000 MT
          1,500.000 MT  S-1 shipment Mar

      a.txt:
        shipment Feb: 3,000.000 MT open, average 1000 c/bu
        shipment Mar: 3,500.000 MT open, average 1010 c/bu

      """
    expect run_command(today) == CommandResult { stdout: expected }
  })
}

test "a fixing whose cargo is misspelled can be given again with the right name" with scenarios {
  with_sheet(two_cargoes, () => {
    row = "F-1,2027-01-05,Golden Mills,March 2027,1000 MT,1000 c/bu"
    write_targeted(["{row},S-1,Mrach"])
    misspelled = """
      F-1: Golden Mills, 1000 MT of March 2027 at 1000 c/bu = 1,000.000 MT
          1,000.000 MT  UNASSIGNED: no sheet has the named shipment

      No sheet needed changing.

      """
    expect run_command(today) == CommandResult { exit_code: 1, stdout: misspelled }

    write_file("today.csv", "{fixings_header.trim()},for shipment\n{row},Mar\n")
    expect refusal().contains("both")

    write_targeted(["{row},S-1,Mar"])
    corrected = """
      F-1: Golden Mills, 1000 MT of March 2027 at 1000 c/bu = 1,000.000 MT
          1,000.000 MT  S-1 shipment Mar

      a.txt:
        shipment Feb: 5,000.000 MT open
        shipment Mar: 4,000.000 MT open, average 1000 c/bu

      """
    expect run_command(today) == CommandResult { stdout: corrected }
  })
}

test "a cargo that's named under the wrong headings is refused" with scenarios {
  with_sheet(heading() + february + provisional + extra_cargo, () => {
    row = "F-1,2027-01-07,Golden Mills,March 2027,1000 MT,1000 c/bu"
    headings = each("contract,shipment", "for_contract,for_shipment")
    write_file("today.csv", "{fixings_header.trim()},{headings}\n{row},S-1,Mar\n")
    expect refusal().contains("for shipment")

    write_file("today.csv", "{fixings_header.trim()},contract\n{row},ZSH27\n")
    expected = """
      F-1: Golden Mills, 1000 MT of March 2027 at 1000 c/bu = 1,000.000 MT
          1,000.000 MT  S-1 shipment Feb

      a.txt:
        shipment Feb: 4,000.000 MT open, average 1000 c/bu
        shipment Mar: 5,000.000 MT open

      """
    expect run_command(today) == CommandResult { stdout: expected }
  })
}

test "a recorded fixing stays where it is, whatever it names when it's given again" with scenarios {
  with_desk(() => {
    write_targeted([lot_for_second])
    expect run_command(today).exit_code == 1
    finished = saved()

    write_targeted([lot_for_second.replace("S-2,A", each("S-2,A", "S-1,A", "S-9,A", ","))])
    expected = """
      F-1 (already recorded): Golden Mills, 1 lot of March 2027 at 1025.25 c/bu = 136.078 MT
            100.000 MT  S-2 shipment A
             36.078 MT  UNASSIGNED: the rest has to be placed by hand

      No sheet needed changing.

      """
    expect run_command(today) == CommandResult { exit_code: 1, stdout: expected }
    expect saved() == finished and text_of("a.txt") == first_sheet
  })
}

test "what a named cargo doesn't take can be placed on another by hand" with scenarios {
  with_desk(() => {
    (shipment, rest) = each(("A", "36.078 MT"), ("Unknown", "100.000 MT"))
    write_targeted([lot_for_second.replace(",A", ",{shipment}")])
    expect run_command(today).exit_code == 1

    line = "Fixed: F-1; 2027-01-07; {rest}; Mar 2027; 1025.25 c/bu"
    write_file("desk/a.txt", first_sheet.replace("Open tonnage: 100 MT", line))
    placed = run_command(today)
    expect placed.exit_code == (if shipment == "A" { 0 } else { 1 })
    expect placed.stdout.contains(" {rest}  S-1 shipment A\n")
    expect text_of("register.csv").contains(",S-1,A,{rest},entered\n")
  })
}

test "a late fixing that names its cargo doesn't spill after an interruption" with scenarios {
  with_desk(() => {
    write_file("desk/a.txt", first_sheet.replace("20 Jan", "31 Jan"))
    write_targeted([lot_for_second.replace("2027-01-07", "2027-01-26")])
    expect run_command(today).exit_code == 1
    finished = saved()
    expect not text_of("a.txt").contains("F-1") and text_of("b.txt").contains("Fixed: F-1")
    write_file("desk/b.txt", second_sheet)
    remove_file("desk/register.csv")

    _ = simulate(() => run_command(today))
    expect run_command(today).exit_code == 1
    expect saved() == finished
  })
}

test "two runs that want one cargo act as if one ran after the other" with scenarios {
  with_desk(() => {
    write_file("more.csv", one_lot.replace("F-1", "F-2"))
    write_targeted([lot_for_second])
    check_concurrent(today, today.replace("today", "more"))
  })
}
