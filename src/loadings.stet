// The weights that shipments were loaded with, and the file that lists the day's.
import ./amounts { Tonnes, show_tonnes }
import ./names { Name }
import ./problem { Problem }
import ./rows { Row }
import ./shipments { Shipment }

// A loading is pending from when it's given until its sheet is known to have been saved.
pub data Loading { contract: Name, shipment: Name, weight: Tonnes, is_pending: Bool = false }

pub fn Loading.place(self) -> (Text, Text) { (@contract.key, @shipment.key) }

pub fn Loading.title(self) -> Text { "{@contract.text} shipment {@shipment.text}" }

pub fn from_row(row: Row, weight: Str) -> Loading {
  (_, unit) = amounts.split_unit(weight)
  Loading {
    contract: names.read(row.cell("contract"), "a contract"),
    shipment: names.read(row.cell("shipment"), "a shipment"),
    weight: amounts.read_tonnes(if unit.is_empty() { "{weight} MT" } else { weight }),
  }
}

// Returns the weights in the file's order.
pub fn read(text: Str) -> List<Loading> {
  claim if succeeds { result.all_distinct(loading => loading.place()) }

  var given = List<Loading>(), places = Set<(Text, Text)>()
  for row in rows.read(text, ["contract", "shipment", "weight"]) {
    loading = from_row(row, row.cell("weight")) catch e { fail e.at_line(row.line) }
    if not places.add(loading.place()) {
      fail Problem { message: "{loading.title()} is listed twice" }.at_line(row.line)
    }

    given.push(loading)
  }

  given
}

// What became of one of the day's weights.
pub data Weighing { loading: Loading, was_recorded: Bool }

fn weigh(given: Loading, shipment: Shipment?) -> Weighing {
  terms = shipment?.terms else fail Problem { message: "no sheet has that shipment" }
  recorded = shipment?.loaded
  if recorded is some(weight) and weight != given.weight {
    fail Problem { message: "it's already loaded, with {show_tonnes(weight)}" }
  }

  Weighing {
    loading: Loading {
      contract: terms.contract,
      shipment: terms.name,
      weight: given.weight,
      is_pending: recorded is none,
    },
    was_recorded: recorded is not none,
  }
}

pub fn weigh_all(given: [Loading], all: [Shipment]) -> List<Weighing> {
  by_place = Map.of(all, shipment => (shipment.terms.place(), shipment))
  given.map(loading => weigh(loading, by_place.get(loading.place())) catch e {
    fail e.at(loading.title())
  })
}
