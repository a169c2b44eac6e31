import ./day { SheetFile, plan }
import ./register { Register }
import ./samples { cargo, fixed_line, heading, saved_register, sheet_file }

type Small = Int where 1 <= it <= 3
type Few = Int where 1 <= it <= 6

// A line that the desk wrote by hand.
data Jotting { id: Small, contract: Small, shipment: Small, tonnes: Few }

type Event = file_away(Small) | bring_back(Small) | list(Small)

fn jotted_sheet(contract: Int, jottings: [Jotting]) -> SheetFile {
  var text = heading("S{contract}")
  for shipment in 1..=3 {
    text.add(cargo("{shipment}", "900 MT"))
    for jotting in jottings {
      if jotting.contract == contract and jotting.shipment == shipment {
        text.add(fixed_line("H{jotting.id}", "{jotting.tonnes}"))
      }
    }
  }

  sheet_file("{contract}", text)
}

test "each hand-written tonne is counted once, however its sheet comes and goes" (
  drawn: List<Jotting>,
  events: List<Event>,
) {
  jottings = Map.of(drawn, line => ((line.id, line.contract, line.shipment), line)).values()
  var in_folder = Set.of([1, 2, 3]), known = Register {}

  // The first run sees every sheet, and the last three list every id.
  opening: List<Event> = [:bring_back(1)]
  for event in opening + copy events.first_items(6) + [:list(1), :list(2), :list(3)] {
    var given = List<Fixing>(), jotted = 0
    match event {
      :file_away(contract) => _ = in_folder.swap_remove(contract)
      :bring_back(contract) => _ = in_folder.add(contract)
      :list(id) => {
        jotted = jottings.filter(line => line.id == id).sum(line => line.tonnes)
        if jotted > 0 { given.push(samples.fixing("H{id}", 100)) }
      }
    }

    files = in_folder.map(contract => jotted_sheet(contract, jottings))
    made = plan(files, known, given, 40)
    known = saved_register(made)
    for outcome in made.outcomes {
      expect outcome.was_recorded and outcome.record.unassigned.units == (100 - jotted) * 1000
    }
  }
}
