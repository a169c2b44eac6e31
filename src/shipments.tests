import ./samples { entry }

test "an entry has to fit the shipment" {
  shipment = samples.shipment(samples.terms("S-1", 100), [entry("F-1", 60)])
  expect shipment.open == 40
  expect shipment.misfit(entry("F-2", 40)) is none
  expect shipment.misfit(entry("F-2", 40.001)) == :too_much
  expect shipment.misfit(entry("F-1", 1)) == :repeated
  expect shipment.misfit(Entry { ..entry("F-2", 1), month: samples.may }) == :wrong_month
}

test "both ends of a tolerance are inside, and neither is rounded outward" {
  (tolerance, least, most): (Tolerance?, Tonnes, Tonnes) = each(
    (none, 100.019, 100.019),
    (0, 100.019, 100.019),
    (10, 90.018, 110.02),  // 90.0171 to 110.0209
    (99.99, 0.011, 200.027),
  )
  terms = Terms { ..samples.terms("S-1", 100.019), tolerance }
  expect terms.objection_to(least) is none and terms.objection_to(most) is none
  expect terms.objection_to(each(0, least - 0.001, most + 0.001))?.contains("tolerance") == true
}

fn dated(id: Str, day: Int, tonnes: Tonnes) -> Entry {
  Entry { ..entry(id, tonnes), date: samples.january(day) }
}

test "the latest fixing is released first: by date, and then from the bottom line up" {
  lines = [dated("A", 6, 10), dated("B", 7, 5), dated("C", 6, 10), dated("D", 5, 75)]
  var shipment = samples.shipment(Terms { ..samples.terms("S-1", 100), tolerance: 50 }, lines)
  (weight, expected): (Tonnes, Text) = each(
    (100.001, ""),
    (100, ""),
    (99.999, "B=0.001"),
    (95, "B=5.000"),
    (80, "B=5.000 C=10.000 A=5.000"),
    (50, "B=5.000 C=10.000 A=10.000 D=25.000"),
  )
  shipment.load(weight)
  expect shipment.releases.map(release => "{release.id}={release.tonnes}").join(" ") == expected
  expect shipment.entries == lines and shipment.fixed() == min(weight, 100)
  expect shipment.fixed() + shipment.open == weight
}
