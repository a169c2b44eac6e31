// Which shipment something is about.
import ./names { Name }
import ./rows { Row }

// No sheet need have it. `==` also compares how the names are spelled, so use `key` or `is_same` to
// tell whether two places are one shipment.
pub data Place { contract: Name, shipment: Name }

// What tells one shipment from every other.
pub data PlaceKey { contract: Text, shipment: Text }

pub fn read(contract: Str, shipment: Str) -> Place {
  Place {
    contract: names.read(contract, "a contract"),
    shipment: names.read(shipment, "a shipment"),
  }
}

pub fn from_row(row: Row) -> Place { read(row.cell("contract"), row.cell("shipment")) }

pub fn Place.key(self) -> PlaceKey {
  PlaceKey { contract: @contract.key, shipment: @shipment.key }
}

// This copies nothing, so it suits a search through all the shipments.
pub fn Place.is_same(self, other: Place) -> Bool {
  claim result == (@key() == other.key())

  @contract.key == other.contract.key and @shipment.key == other.shipment.key
}

pub fn Place.title(self) -> Text { "{@contract.text} shipment {@shipment.text}" }
