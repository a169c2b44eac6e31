import ./day { plan }
import ./samples { cargo, fixed_line, one_sheet }
import ./shipments { Terms }

type Small = Int where 1 <= it <= 3

// What the desk does to a shipment between two runs.
type Fate = kept | corrected(Small) | cleared | renamed | gone

// A shipment with a hand-written line for this much of H1, if any.
fn jotted_shipment(name: Str, tonnes: Int?) -> Text {
  cargo(name, "900 MT") + (tonnes.map(jotted => fixed_line("H1", "{jotted}")) else "")
}

test "a recorded part is refused if its contract's sheet has no such shipment" {
  var record = records.Record(samples.fixing("F-1", 100))
  record.add(records.part_for(samples.terms("S-1", 80), 60, is_pending: each(true, false)))
  renamed = Terms { ..samples.terms("S-1", 80), place: samples.place("S-1", "B") }
  check(Register { records: [record] }, Folder([Shipment(renamed)])) catch e {
    expect e.message.lines()[0].ends_with("no sheet has that shipment")
    return
  }

  panic("the part should have been refused")
}

test "a run is refused just if a hand-written line has gone along with its shipment" (
  drawn: List<(Small?, Fate)>,
) {
  cargoes = drawn.first_items(4)
  var before = List<Text>(), after = List<Text>(), left = 100
  for at, (jotted, fate) in cargoes {
    was: Int? = jotted.map(tonnes => Int(tonnes))
    before.push(jotted_shipment("{at}", was))
    now: Int? = match fate {
      :kept | :renamed => was
      :corrected(tonnes) => was.map(_ => Int(tonnes))
      :cleared | :gone => none
    }

    left -= now else 0
    if fate != :gone {
      after.push(jotted_shipment(if fate == :renamed { "new {at}" } else { "{at}" }, now))
    }
  }

  known = Register { unlisted: plan(one_sheet(before), Register {}, [], 40).unlisted }
  is_lost = cargoes.any(((jotted, fate)) => jotted is not none and fate == :gone)
  made = plan(one_sheet(after), known, [samples.fixing("H1", 100)], 40) catch e {
    expect is_lost and e.message.contains("H1")
    return
  }

  expect not is_lost and made.outcomes[0].was_recorded == (left < 100)
  if left < 100 {
    expect made.outcomes[0].record.unassigned.units == left * 1000
  }
}

test "shipments with hand-written lines can take each other's names, if no line is lost" {
  (first, second) = each((5, 5), (5, 3))
  before = one_sheet([jotted_shipment("Feb", first), jotted_shipment("Mar", second)])
  known = Register { unlisted: plan(before, Register {}, [], 40).unlisted }
  moved =
    plan(one_sheet([jotted_shipment("Mar", first), jotted_shipment("Apr", second)]), known, [], 40)
  expect moved.unlisted.map(line => line.place.shipment.text) == ["Mar", "Apr"]
  expect plan(one_sheet([jotted_shipment("Mar", first)]), known, [], 40) fails Problem { .. }
  expect plan(
    one_sheet([jotted_shipment("Jan", first + 1), jotted_shipment("Mar", second)]),
    known,
    [],
    40,
  ) fails Problem { .. }
}
