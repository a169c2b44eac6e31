fn labels(fields: [Field]) -> Text { fields.map(field => field.label.name).join(" ") }

fn wording(text: Str) -> Text? {
  span = try provisional_wording(text, scan(text).outside)
  text[span.start..span.end]
}

test "a shipment's lines end at a blank line or at the next shipment" {
  layout = scan(
    "Buyer: X\nShipment: A\n  FIX  BY : 1\nnote\nShipment: B\nPremium: 2\n \nQuantity: 10% more\n"
  )
  expect labels(layout.outside) == "buyer quantity"
  expect layout.blocks.map(block => labels(block.fields)).join(",") == "deadline,premium"
}

test "a value's place is exact, despite a byte-order mark, accents and CR LF" {
  text = "\u{feff}Contract: é\r\n\tBuyer:  São João \r\n"
  [_, buyer] = scan(text).outside else panic("there are two fields")
  expect buyer.line == 2 and buyer.indent == "\t" and buyer.value == "São João"
  expect text[buyer.span.start..buyer.span.end] == "São João"
}

test "the provisional wording may wrap, and have other brackets around it" {
  expect wording("Price: [net] [To be\n  fixed later], less 1% [sic]") == "[To be\n  fixed later]"
  expect wording("Price:\n  FOB, [to be fixed]") == "[to be fixed]"
}

test "wording without brackets, or in another clause, isn't provisional" {
  expect wording("Price: to be fixed") is none
  expect wording("Price: as agreed\nFreight: [to be fixed]\n  and [to be fixed]") is none
  expect wording("Price: as agreed\n\n  [to be fixed]") is none
}

test "provisional wording whose extent is in doubt is refused" {
  clause = each("[to be fixed\nQuality: [a]", "[to be fixed [b] c]", "[to be fixed] [to be fixed]")
  expect wording("Price: {clause}") fails Problem { .. }
}
