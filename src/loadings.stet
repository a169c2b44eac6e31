// The weights that shipments were loaded with, and the file that lists the day's.
import ./amounts { Tonnes, show_tonnes }
import ./folders { Folder }
import ./places { Place, PlaceKey }
import ./problem { Problem }
import ./rows { Row }
import ./shipments { Shipment }

// A loading is pending from when it's given until its sheet is known to have been saved.
pub data Loading { place: Place, weight: Tonnes, is_pending: Bool = false }

pub fn Loading.settled(self) -> Loading { Loading { ..self, is_pending: false } }

pub spec fn Loading.is_like(self, other: Loading) -> Bool {
  @place.key() == other.place.key() and @weight == other.weight
}

// Whether the shipment is loaded with the weight that these have for it, and otherwise isn't
// loaded.
pub spec fn is_weighed(shipment: Shipment, weights: [Loading]) -> Bool {
  (every loading in weights {
    if loading.place.key() == shipment.terms.place.key() { shipment.loaded == loading.weight }
  })
    and (shipment.loaded is none
      or any loading in weights { loading.place.key() == shipment.terms.place.key() })
}

// Whether the shipment has yet to be loaded, or has the weight that these have for it.
pub spec fn can_be_weighed(shipment: Shipment, weights: [Loading]) -> Bool {
  shipment.loaded is none or is_weighed(shipment, weights)
}

pub spec fn is_on_a_sheet(loading: Loading, all: [Shipment]) -> Bool {
  any shipment in all {
    shipment.terms.place.key() == loading.place.key() and shipment.loaded == loading.weight
  }
}

pub fn from_row(row: Row, weight: Str) -> Loading {
  (_, unit) = amounts.split_unit(weight)
  Loading {
    place: places.from_row(row),
    weight: amounts.read_tonnes(if unit.is_empty() { "{weight} MT" } else { weight }),
  }
}

pub fn from_rows(listed: [Row], read_row: fn(Row) -> Loading fails Problem) -> List<Loading> {
  claim if succeeds {
    result.size == listed.size and result.all_distinct(loading => loading.place.key())
  }

  var found = List<Loading>(), seen = Set<PlaceKey>()
  for row in listed {
    loading = read_row(row) catch e { fail e.at_line(row.line) }
    if not seen.add(loading.place.key()) {
      fail Problem { message: "{loading.place.title()} is listed twice" }.at_line(row.line)
    }

    found.push(loading)
  }

  found
}

// Returns the weights in the file's order.
pub fn read(text: Str) -> List<Loading> {
  claim if succeeds { result.all_distinct(loading => loading.place.key()) }

  listed = rows.read(text, ["contract", "shipment", "weight"])
  from_rows(listed, row => from_row(row, row.cell("weight")))
}

// What became of one of the day's weights.
pub data Weighing { loading: Loading, was_recorded: Bool }

// The register's weight gives way to a sheet that no longer has it, so that the desk can correct a
// weight by editing the sheet and giving the right one.
fn weigh(given: Loading, shipment: Shipment?, registered: Loading?) -> Weighing {
  proved require shipment is none or shipment?.terms.place.key() == given.place.key()
  proved require registered is none or registered?.place.key() == given.place.key()
  claim if succeeds { result.loading.is_like(given) }

  on_sheet = shipment?.loaded
  is_pending = registered?.is_pending == true
  standing: Tonnes? = if on_sheet is none and (shipment is none or is_pending) {
    registered?.weight
  } else {
    on_sheet
  }

  if standing is some(weight) and weight != given.weight {
    fail Problem { message: "it's already loaded, with {show_tonnes(weight)}" }
  }

  loading = match shipment {
    some(found) => Loading {
      place: found.terms.place,
      weight: given.weight,
      is_pending: is_pending or on_sheet is none,
    }
    none => registered else fail Problem { message: "no sheet has that shipment" }
  }

  Weighing { loading, was_recorded: on_sheet is not none or registered?.weight == given.weight }
}

// A weight that has gone from its sheet, as when an older copy is saved over it, would let released
// tonnes count as fixed again. Only the desk knows whether it was meant to go.
fn check_on_sheet(loading: Loading, folder: Folder) {
  shipment = folder.shipment_at(loading.place)
  is_sound = match shipment {
    some(found) => found.loaded == loading.weight or (found.loaded is none and loading.is_pending)
    none => folder.has_filed_away(loading.place) and not loading.is_pending
  }

  if is_sound { return }
  trouble = if shipment is none {
    "no sheet has that shipment"
  } else {
    "that line is missing or differs; give the right weight with --loaded"
  }

  line = "Loaded weight: {show_tonnes(loading.weight)}"
  fail Problem { message: "{loading.place.title()} should have \"{line}\", but {trouble}" }
}

// Returns the register's weights by place, and any others that the desk has written by hand.
fn with_hand_written(registered: [Loading], all: [Shipment]) -> Map<PlaceKey, Loading> {
  claim every key, kept in result {
    kept.place.key() == key and (registered.has(kept) or is_on_a_sheet(kept, all))
  }

  claim every shipment in all {
    shipment.loaded is none or result.has(shipment.terms.place.key())
  }

  var known = Map.of(registered, loading => (loading.place.key(), loading))
  for shipment in all {
    weight = shipment.loaded else continue
    key = shipment.terms.place.key()
    if not known.has(key) { known[key] = Loading { place: shipment.terms.place, weight } }
  }

  known
}

// `known` is for the register, and `weighings` has one for each of the day's weights.
pub data Weights { known: List<Loading>, weighings: List<Weighing> }

// Puts together the weights in the register, on the sheets and in the day's file, or fails if they
// contradict each other.
pub fn gather(registered: [Loading], folder: Folder, given: [Loading]) -> Weights {
  proved require given.all_distinct(loading => loading.place.key())
  spec all = folder.shipments
  claim if succeeds { result.known.all_distinct(loading => loading.place.key()) }
  claim if succeeds {
    every shipment in all { can_be_weighed(shipment, result.known) }
  }

  // No weight is skipped or made up.
  claim if succeeds {
    every loading in given {
      any kept in result.known { kept.is_like(loading) }
    }
  }

  claim if succeeds {
    every kept in result.known {
      registered.has(kept)
        or is_on_a_sheet(kept, all)
        or any loading in given { kept.is_like(loading) }
    }
  }

  var known = with_hand_written(registered, folder.shipments), weighings = List<Weighing>()
  spec before = known
  for at, loading in given {
    invariant every key, kept in known { kept.place.key() == key }
    invariant every key, _ in before { known.has(key) }
    invariant every i in 0..at {
      known.get(given[i].place.key()) is some(kept) and kept.is_like(given[i])
    }

    invariant every key, kept in known {
      before.get(key) == kept or any i in 0..at { kept.is_like(given[i]) }
    }

    key = loading.place.key()
    weighing = weigh(loading, folder.shipment_at(loading.place), known.get(key)) catch e {
      fail e.at(loading.place.title())
    }

    known[key] = weighing.loading
    weighings.push(weighing)
  }

  listed = known.values()
  for at, loading in listed {
    invariant every i in 0..at {
      every shipment in all {
        if shipment.terms.place.key() == listed[i].place.key() {
          shipment.loaded is none or shipment.loaded == listed[i].weight
        }
      }
    }

    check_on_sheet(loading, folder)
  }

  Weights { known: listed, weighings }
}

// Loads each shipment that has a weight in the same position.
pub fn load_each(edit all: List<Shipment>, weights: [Tonnes?]) {
  require weights.size == all.size
  claim all.size == (old all).size
  claim every i, was in old all { all[i].terms == was.terms and all[i].entries == was.entries }
  claim every i, was in old all { weights[i] is not none or all[i] == was }
  claim if succeeds {
    every i in 0..all.size { weights[i] is none or all[i].loaded == weights[i] }
  }

  for at, due in weights {
    weight = due else continue
    terms = all[at].terms
    if terms.objection_to(weight) is some(reason) {
      fail Problem { message: reason }.at(terms.place.title())
    }

    all[at].load(weight)
  }
}
