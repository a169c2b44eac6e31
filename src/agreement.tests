import ./day { SheetFile, plan }
import ./register { Register }
import ./samples { cargo, fixed_line, heading, sheet_file }

type Slip = nothing | buyer | date | month | price

// A sheet whose one shipment has a line of H1, with this detail changed.
fn slipped_sheet(contract: Int, slip: Slip) -> SheetFile {
  text = heading("S{contract}") + cargo("A", "900 MT") + fixed_line("H1", "{contract + 1}")
  changed = match slip {
    :nothing => text.replace("Golden Mills", "GOLDEN  mills")
    :buyer => text.replace("Golden", "Other")
    :date => text.replace("2027-01-07", "2027-01-08")
    :month => text.replace("March 2027", "May 2027")
    :price => text.replace("1025.25", "1025.2501")
  }

  sheet_file("{contract}", changed)
}

test "an unlisted fixing is refused just if its lines disagree, wherever they are" (
  drawn: List<(Slip, Bool)>,
) {
  lines = drawn.first_items(3)
  first = List.filled_by(lines.size, at => slipped_sheet(at, :nothing))
  known = Register { unlisted: plan(first, Register {}, [], 40).unlisted }
  var files = List<SheetFile>(), details = Set<Slip>()
  for at, (slip, is_filed) in lines {
    details.add(if is_filed { :nothing } else { slip })
    if not is_filed { files.push(slipped_sheet(at, slip)) }
  }

  made = plan(files, known, [], 40) catch e {
    expect details.size > 1 and e.message.contains("H1")
    return
  }

  expect details.size <= 1 and made.unlisted.size == lines.size
}
