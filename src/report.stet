// What a run tells the desk.
import printf
import ./amounts { show_cents, show_dollars, show_tonnes }
import ./book { Outcome }
import ./dates
import ./day { Plan, Position, Update }
import ./fixings { Fixing }
import ./loadings { Weighing, Weights }
import ./places { Place, PlaceKey }
import ./pricing
import ./shipments { Entry, Shipment, entry_for }

pub data Report { text: Text = "", needs_attention: Bool = false }

fn Report.add(edit self, line: Str) { @text.add("{line}\n") }

fn Report.flag(edit self, line: Str) {
  @add(line)
  @needs_attention = true
}

fn why_not_on_target(queue: [Shipment], fixing: Fixing, target: Place) -> Str {
  named = queue.first_where(shipment => shipment.terms.place.is_same(target))
    else return "no sheet has the named shipment"
  if named.terms.buyer.key != fixing.buyer.key { return "the named shipment is another buyer's" }
  if named.terms.month != fixing.month {
    return "the named shipment is against another market month"
  }

  "the named shipment has nothing more open"
}

fn why_unassigned(queue: [Shipment], fixing: Fixing) -> Str {
  if fixing.target is some(target) { return why_not_on_target(queue, fixing, target) }

  var is_buyer_known = false, is_month_known = false
  for shipment in queue {
    if shipment.terms.buyer.key != fixing.buyer.key { continue }
    is_buyer_known = true
    if shipment.terms.month != fixing.month { continue }
    is_month_known = true
    if shipment.open > 0 { return "the deadline has passed for what's still open" }
  }

  if is_month_known { return "nothing more is open against that month" }
  if is_buyer_known {
    "the buyer has no shipment against that month"
  } else {
    "no sheet has that buyer"
  }
}

fn Report.add_fixing(edit self, outcome: Outcome, queue: [Shipment]) {
  record = outcome.record
  fixing = record.fixing
  remark = if outcome.was_recorded { " (already recorded)" } else { "" }
  @add(
    "{fixing.id}{remark}: {fixing.buyer.text}, {fixing.quantity} of "
      + "{dates.show_month(fixing.month)} at {show_cents(fixing.price)} = {show_tonnes(fixing.tonnes)}"
  )

  for part in record.parts {
    if part.kept() == 0 { continue }
    @add("{show_tonnes(part.kept()).pad_start(16)}  {part.place.title()}")
  }

  if record.unassigned > 0 {
    reason = if outcome.was_recorded {
      "the rest has to be placed by hand"
    } else {
      why_unassigned(queue, fixing)
    }

    @flag("{show_tonnes(record.unassigned).pad_start(16)}  UNASSIGNED: {reason}")
  }
}

fn Report.add_weighing(edit self, weighing: Weighing, releases: [Entry]) {
  loading = weighing.loading
  remark = if weighing.was_recorded { " (already recorded)" } else { "" }
  @add("{loading.place.title()}{remark}: loaded {show_tonnes(loading.weight)}")
  for release in releases {
    @flag("{show_tonnes(release.tonnes).pad_start(16)}  RELEASED from {release.id}")
  }
}

fn describe(position: Position) -> Text {
  shipment = position.shipment
  if shipment.terms.is_flat { return "priced flat" }
  state = if position.final is some(final) {
    "fully fixed at {show_dollars(final.price)}"
  } else if shipment.open == 0 {
    if shipment.awaits_weight() { "awaiting its loaded weight" } else { "fully fixed" }
  } else {
    "{show_tonnes(shipment.open)} open"
  }

  average = pricing.average(shipment) else return state
  odd = if shipment.odd > 0 { ", odd balance {show_tonnes(shipment.odd)}" } else { "" }
  "{state}, average {show_cents(average)}{odd}"
}

fn Report.add_update(edit self, update: Update) {
  @add("{printf.replace_control_chars(update.file.name)}:")
  for position in update.positions {
    @add("  shipment {position.shipment.terms.place.shipment.text}: {describe(position)}")
    if position.needs_mending {
      @flag("    PRICE NOT WRITTEN: there's no [to be fixed] wording, so the clause is as it was")
    }
  }
}

// The fixings that this run finishes for an interrupted one, and that the day's file doesn't list.
fn left_over(plan: Plan) -> List<Outcome> {
  listed = Set.of(plan.outcomes.map(outcome => outcome.record.fixing.id))
  plan.book.records.filter_map((id, record) => {
    if record.is_pending() and not listed.has(id) {
      Outcome { record, was_recorded: true }
    } else {
      none
    }
  })
}

// The same for weights.
fn weights_left_over(weights: Weights) -> List<Weighing> {
  listed = Set.of(weights.weighings.map(weighing => weighing.loading.place.key()))
  weights.known
    .filter(loading => loading.is_pending and not listed.has(loading.place.key()))
    .map(loading => Weighing { loading, was_recorded: true })
}

// Each shipment's releases, latest first. Those of one that's filed away are only in the register.
fn releases_by_place(plan: Plan) -> Map<PlaceKey, List<Entry>> {
  var found = Map<PlaceKey, List<Entry>>()
  for _, record in plan.book.records {
    for part in record.parts {
      if part.released == 0 { continue }
      found.get_or_insert(part.place.key(), []).push(entry_for(record.fixing, part.released))
    }
  }

  for line in plan.unlisted {
    if line.released == 0 { continue }
    found.get_or_insert(line.place.key(), []).push(Entry { ..line.entry, tonnes: line.released })
  }

  for _, edit releases in found { releases = shipments.latest_first(releases) }
  for shipment in plan.book.queue {
    if not shipment.releases.is_empty() { found[shipment.terms.place.key()] = shipment.releases }
  }

  found
}

pub fn of(plan: Plan) -> Report {
  var report = Report {}
  releases = releases_by_place(plan)
  for weighing in weights_left_over(plan.weights) + plan.weights.weighings {
    report.add_weighing(weighing, releases.get(weighing.loading.place.key()) else [])
  }

  outcomes = left_over(plan) + plan.outcomes
  for outcome in outcomes { report.add_fixing(outcome, plan.book.queue) }
  if not report.text.is_empty() { report.add("") }
  for update in plan.updates { report.add_update(update) }
  if plan.updates.is_empty() { report.add("No sheet needed changing.") }
  report
}
