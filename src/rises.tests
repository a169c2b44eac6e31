import ./amounts
import ./day { plan }
import ./register { Register }
import ./samples { fixed_line, one_sheet, saved_register }

type Change = Int where -1 <= it <= 6
type Near = Int where 92 <= it <= 100
type Few = Int where 1 <= it <= 6

// A cargo that had 95 MT of H1. It may be loaded, and the desk changes its line by so much.
data Raising { weight: Near?, change: Change }

fn Raising.limit(self) -> Int { @weight else 100 }

// It has the releases that its line calls for, so that the sheet makes sense by itself.
fn Raising.shipment(self, name: Int, tonnes: Int) -> Text {
  text = samples.cargo("{name}", "100 MT, 10% more or less") + fixed_line("H1", "{tonnes}")
  weight = @weight else return text
  release = if tonnes > weight { "Released fixing: H1; {tonnes - weight} MT\n" } else { "" }
  "{text}Loaded weight: {weight} MT\n{release}"
}

test "lines can be raised just as far as the remainder and their shipments' room allow" (
  first: Raising,
  others: List<Raising>,
  spare: Few,
) {
  cargoes = [first] + others.first_items(2)
  traded = 95 * cargoes.size + spare - 1
  given = [samples.fixing("H1", amounts.read_tonnes("{traded} MT"))]
  before = one_sheet(List.filled_by(cargoes.size, at => cargoes[at].shipment(at, 95)))
  known = saved_register(plan(before, Register {}, given, 40))

  remainder = traded - cargoes.sum(cargo => min(95, cargo.limit()))
  rise = cargoes.sum(cargo => cargo.change)
  is_allowed = rise <= remainder
    and cargoes.all(cargo => cargo.change == 0 or 0 < cargo.change <= cargo.limit() - 95)
  lines = cargoes.map(cargo => 95 + cargo.change)
  (after, raised) = {
    files = one_sheet(List.filled_by(cargoes.size, at => cargoes[at].shipment(at, lines[at])))
    (files, saved_register(plan(files, known, given[..each(0, 1)], 40)))
  } catch e {
    expect not is_allowed and e.message.contains("H1")
    return
  }

  expect is_allowed and raised.records[0].unassigned.units == (remainder - rise) * 1000
  expect raised.records[0].parts.map(part => part.tonnes.units) == lines.map(line => line * 1000)
  expect saved_register(plan(after[..each(0, 1)], raised, given, 40)) == raised
}
