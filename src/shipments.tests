import ./samples { entry }

test "an entry has to fit the shipment" {
  shipment = samples.shipment(samples.terms("S-1", 100), [entry("F-1", 60)])
  expect shipment.open == 40
  expect shipment.misfit(entry("F-2", 40)) is none
  expect shipment.misfit(entry("F-2", 40.001)) == :too_much
  expect shipment.misfit(entry("F-1", 1)) == :repeated
  expect shipment.misfit(Entry { ..entry("F-2", 1), month: samples.may }) == :wrong_month
}
