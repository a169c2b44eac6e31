// The shipments whose sheets are in the folder. A contract that has no sheet there is filed away.
import ./places { Place, PlaceKey }
import ./shipments { Shipment, has_distinct_places }

pub spec fn is_filed_away(place: Place, all: [Shipment]) -> Bool {
  every shipment in all { shipment.terms.place.contract.key != place.contract.key }
}

pub spec fn is_in_folder(place: Place, all: [Shipment]) -> Bool {
  any shipment in all { shipment.terms.place.key() == place.key() }
}

// The shipments are as their sheets had them when the run began.
pub type Folder {
  pub readonly shipments: List<Shipment>,
  positions: Map<PlaceKey, Int>,
  contracts: Set<Text>,
}
  claim has_distinct_places(@shipments)
  claim every key, at in @positions {
    0 <= at < @shipments.size and @shipments[at].terms.place.key() == key
  }
  claim every shipment in @shipments {
    @positions.has(shipment.terms.place.key()) and @contracts.has(shipment.terms.place.contract.key)
  }
  claim every contract in @contracts {
    any shipment in @shipments { shipment.terms.place.contract.key == contract }
  }

pub fn Folder.new(take all: List<Shipment>) -> Folder {
  proved require has_distinct_places(all)
  claim result.shipments == old all

  var positions = Map<PlaceKey, Int>()
  for at, shipment in all {
    invariant every i in 0..at { positions.has(all[i].terms.place.key()) }

    positions[shipment.terms.place.key()] = at
  }

  contracts = Set.of(all.map(shipment => shipment.terms.place.contract.key))
  Folder { shipments: all, positions, contracts }
}

pub fn Folder.shipment_at(self, place: Place) -> read Shipment? {
  claim (result is not none) == is_in_folder(place, @shipments)
  claim if result is some(found) {
    @shipments.has(found) and found.terms.place.key() == place.key()
  }

  @shipments[try @positions.get(place.key())]
}

pub fn Folder.has_filed_away(self, place: Place) -> Bool {
  claim result == is_filed_away(place, @shipments)

  not @contracts.has(place.contract.key)
}

// Whether the contract's sheet is here, but has no such shipment.
pub fn Folder.has_lost(self, place: Place) -> Bool {
  claim result == not (is_filed_away(place, @shipments) or is_in_folder(place, @shipments))

  not @has_filed_away(place) and not @positions.has(place.key())
}
