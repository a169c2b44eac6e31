// The weights that shipments were loaded with, and the file that lists the day's.
import ./amounts { Tonnes, show_tonnes }
import ./names { Name }
import ./problem { Problem }
import ./rows { Row }
import ./shipments { Shipment, Terms, has_distinct_places }

// A loading is pending from when it's given until its sheet is known to have been saved.
pub data Loading { contract: Name, shipment: Name, weight: Tonnes, is_pending: Bool = false }

pub fn Loading.place(self) -> (Text, Text) { (@contract.key, @shipment.key) }

pub fn Loading.title(self) -> Text { "{@contract.text} shipment {@shipment.text}" }

pub fn Loading.settled(self) -> Loading { Loading { ..self, is_pending: false } }

pub spec fn Loading.is_like(self, other: Loading) -> Bool {
  @place() == other.place() and @weight == other.weight
}

// Whether the shipment is loaded with the weight that these have for it, and otherwise isn't
// loaded.
pub spec fn is_weighed(shipment: Shipment, weights: [Loading]) -> Bool {
  (every loading in weights {
    if loading.place() == shipment.terms.place() { shipment.loaded == loading.weight }
  })
    and (shipment.loaded is none
      or any loading in weights { loading.place() == shipment.terms.place() })
}

// Whether the shipment has yet to be loaded, or has the weight that these have for it.
pub spec fn can_be_weighed(shipment: Shipment, weights: [Loading]) -> Bool {
  shipment.loaded is none or is_weighed(shipment, weights)
}

pub spec fn is_on_a_sheet(loading: Loading, all: [Shipment]) -> Bool {
  any shipment in all {
    shipment.terms.place() == loading.place() and shipment.loaded == loading.weight
  }
}

pub fn from_row(row: Row, weight: Str) -> Loading {
  (_, unit) = amounts.split_unit(weight)
  Loading {
    contract: names.read(row.cell("contract"), "a contract"),
    shipment: names.read(row.cell("shipment"), "a shipment"),
    weight: amounts.read_tonnes(if unit.is_empty() { "{weight} MT" } else { weight }),
  }
}

pub fn from_rows(listed: [Row], read_row: fn(Row) -> Loading fails Problem) -> List<Loading> {
  claim if succeeds {
    result.size == listed.size and result.all_distinct(loading => loading.place())
  }

  var found = List<Loading>(), places = Set<(Text, Text)>()
  for row in listed {
    loading = read_row(row) catch e { fail e.at_line(row.line) }
    if not places.add(loading.place()) {
      fail Problem { message: "{loading.title()} is listed twice" }.at_line(row.line)
    }

    found.push(loading)
  }

  found
}

// Returns the weights in the file's order.
pub fn read(text: Str) -> List<Loading> {
  claim if succeeds { result.all_distinct(loading => loading.place()) }

  listed = rows.read(text, ["contract", "shipment", "weight"])
  from_rows(listed, row => from_row(row, row.cell("weight")))
}

// What became of one of the day's weights.
pub data Weighing { loading: Loading, was_recorded: Bool }

fn loading_for(terms: Terms, weight: Tonnes, is_pending: Bool) -> Loading {
  Loading { contract: terms.contract, shipment: terms.name, weight, is_pending }
}

// The register's weight gives way to a sheet that no longer has it, so that the desk can correct a
// weight by editing the sheet and giving the right one.
fn weigh(given: Loading, shipment: Shipment?, registered: Loading?) -> Weighing {
  proved require shipment is none or shipment?.terms.place() == given.place()
  proved require registered is none or registered?.place() == given.place()
  claim if succeeds { result.loading.is_like(given) }

  on_sheet = shipment?.loaded
  is_pending = registered?.is_pending == true
  standing: Tonnes? = if on_sheet is none and (shipment is none or is_pending) {
    registered?.weight
  } else {
    on_sheet
  }

  if standing is some(weight) and weight != given.weight {
    fail Problem { message: "it's already loaded, with {show_tonnes(weight)}" }
  }

  loading = match shipment {
    some(found) => loading_for(found.terms, given.weight, is_pending or on_sheet is none)
    none => registered else fail Problem { message: "no sheet has that shipment" }
  }

  Weighing { loading, was_recorded: on_sheet is not none or registered?.weight == given.weight }
}

// A weight that has gone from its sheet, as when an older copy is saved over it, would let released
// tonnes count as fixed again. Only the desk knows whether it was meant to go.
fn check_on_sheet(loading: Loading, shipment: Shipment?, is_filed_away: Bool) {
  is_sound = match shipment {
    some(found) => found.loaded == loading.weight or (found.loaded is none and loading.is_pending)
    none => is_filed_away and not loading.is_pending
  }

  if is_sound { return }
  trouble = if shipment is none {
    "no sheet has that shipment"
  } else {
    "that line is missing or differs; give the right weight with --loaded"
  }

  line = "Loaded weight: {show_tonnes(loading.weight)}"
  fail Problem { message: "{loading.title()} should have \"{line}\", but {trouble}" }
}

// Returns the register's weights by place, and any others that the desk has written by hand.
fn with_sheets(registered: [Loading], all: [Shipment]) -> Map<(Text, Text), Loading> {
  claim every place, kept in result {
    kept.place() == place and (registered.has(kept) or is_on_a_sheet(kept, all))
  }

  claim every shipment in all {
    shipment.loaded is none or result.has(shipment.terms.place())
  }

  var known = Map.of(registered, loading => (loading.place(), loading))
  for shipment in all {
    weight = shipment.loaded else continue
    place = shipment.terms.place()
    if not known.has(place) {
      known[place] = loading_for(shipment.terms, weight, is_pending: false)
    }
  }

  known
}

// `known` is for the register, and `weighings` has one for each of the day's weights.
pub data Weights { known: List<Loading>, weighings: List<Weighing> }

// Puts together the weights in the register, on the sheets and in the day's file, or fails if they
// contradict each other.
pub fn gather(registered: [Loading], all: [Shipment], given: [Loading]) -> Weights {
  proved require has_distinct_places(all) and given.all_distinct(loading => loading.place())
  claim if succeeds { result.known.all_distinct(loading => loading.place()) }
  claim if succeeds {
    every shipment in all { can_be_weighed(shipment, result.known) }
  }

  // No weight is skipped or made up.
  claim if succeeds {
    every loading in given {
      any kept in result.known { kept.is_like(loading) }
    }
  }

  claim if succeeds {
    every kept in result.known {
      registered.has(kept)
        or is_on_a_sheet(kept, all)
        or any loading in given { kept.is_like(loading) }
    }
  }

  by_place = Map.of(all, shipment => (shipment.terms.place(), shipment))
  var known = with_sheets(registered, all), weighings = List<Weighing>()
  spec before = known
  for at, loading in given {
    invariant every place, kept in known { kept.place() == place }
    invariant every place, _ in before { known.has(place) }
    invariant every i in 0..at {
      known.get(given[i].place()) is some(kept) and kept.is_like(given[i])
    }

    invariant every place, kept in known {
      before.get(place) == kept or any i in 0..at { kept.is_like(given[i]) }
    }

    place = loading.place()
    weighing = weigh(loading, by_place.get(place), known.get(place)) catch e {
      fail e.at(loading.title())
    }

    known[place] = weighing.loading
    weighings.push(weighing)
  }

  contracts = Set.of(all.map(shipment => shipment.terms.contract.key))
  listed = known.values()
  for at, loading in listed {
    invariant every i in 0..at {
      if by_place.get(listed[i].place()) is some(shipment) {
        shipment.loaded is none or shipment.loaded == listed[i].weight
      }
    }

    check_on_sheet(loading, by_place.get(loading.place()), not contracts.has(loading.contract.key))
  }

  Weights { known: listed, weighings }
}
