// Compares several days of weights and fixings, from text to text, with a model that's written from
// the rules in README.md and NOTES.md. The model places and releases one tonne at a time, and
// writes each sheet afresh.
import ./day
import ./factors
import ./fixings
import ./register { Register }
import ./report
import ./samples { saved_register, sheet_file, targets_header }

type Small = Int where 1 <= it <= 3
type Few = Int where 1 <= it <= 6

// A cargo is sold as 6 MT, and its tolerance is 50% unless it's exact.
data Cargo { deadline: Small, is_exact: Bool }
data Trade { date: Small, tonnes: Few, cents: Few, naming: Small, cargo: Small }
data Survey { cargo: Small, weight: Int where 3 <= it <= 9 }

// One trade in three names a cargo.
fn Trade.named(self) -> Int? {
  if @naming == 2 { @cargo - 1 } else { none }
}

// A lot is `lot` tonnes that day, and then the sheet of the cargo `filed` is moved out or back.
data Day { surveys: List<Survey>, trades: List<Trade>, lot: Few, filed: Few }

// `written` has the trade of each tonne on the "Fixed:" lines, and `kept` of each that still
// counts.
data Hold {
  cargo: Cargo,
  written: List<Int> = [],
  kept: List<Int> = [],
  released: List<Int> = [],
  weight: Int? = none,
  odd: Int = 0,
  is_filed: Bool = false,
}

fn Hold.open(self) -> Int { (@weight else 6) - @kept.size - @odd }

fn Hold.load(edit self, weight: Int, trades: [Trade]) {
  @weight = weight
  while @kept.size > weight {
    latest = List.filled_by(@kept.size, at => at).max_by(at => (trades[@kept[at]].date, at))
      else panic("something is fixed")
    @released.push(@kept.remove(latest))
  }
}

fn close_balances(edit model: List<Hold>, lot: Int) {
  for edit hold in model {
    if hold.is_filed or hold.weight is none or hold.kept.is_empty() { continue }
    if 2 * hold.open() <= lot { hold.odd += hold.open() }
  }
}

fn model_enter(edit model: List<Hold>, number: Int, trade: Trade) {
  if model.any(hold => hold.written.has(number)) { return }
  for _ in 0..trade.tonnes {
    candidates = List.filled_by(model.size, at => at).filter(at => {
      hold = model[at]
      is_in_time = hold.weight is not none or hold.cargo.deadline >= trade.date
      not hold.is_filed
        and hold.open() > 0
        and (trade.named() == at or (trade.named() is none and is_in_time))
    })

    best: Int = candidates.min_by(at => (model[at].cargo.deadline, at)) else return
    model[best].written.push(number)
    model[best].kept.push(number)
  }
}

// Each trade among these tonnes, in order, with how many of them it has.
fn tally(tonnes: [Int]) -> List<(Int, Int)> {
  Set.of(tonnes).map(by => (by, tonnes.count(other => other == by)))
}

fn model_sheet(number: Int, hold: Hold, trades: [Trade]) -> Text {
  var price = "[to be fixed]", average = "-", open = "-", lines = ""
  if not hold.kept.is_empty() or hold.weight is not none { open = "{hold.open()}.000 MT" }
  if not hold.kept.is_empty() {
    mean = F64(hold.kept.sum(by => 1000 + trades[by].cents)) / F64(hold.kept.size)
    average = "{mean.to_fixed(4).without_trailing_zeros()} c/bu"
    if hold.open() == 0 and (hold.cargo.is_exact or hold.weight is not none) {
      price = "{((mean + 50.0) * 0.4).to_fixed(2)} USD/MT "
        + "(March 2027 fixed at {average} plus 50 c/bu, at 40 bu/MT)"
    }
  }

  for (by, tonnes) in tally(hold.written) {
    lines.add("Fixed: F{by}; 2027-01-0{trades[by].date}; {tonnes}.000 MT; March 2027; ")
    lines.add("{1000 + trades[by].cents} c/bu\n")
  }

  if hold.weight is some(weight) { lines.add("Loaded weight: {weight}.000 MT\n") }
  for (by, tonnes) in tally(hold.released) {
    lines.add("Released fixing: F{by}; {tonnes}.000 MT\n")
  }

  if hold.odd > 0 { lines.add("Odd balance: {hold.odd}.000 MT\n") }

  tolerance = if hold.cargo.is_exact { "" } else { ", 50% more or less" }
  "Contract: S{number}\nBuyer: X\nShipment: A\nQuantity: 6 MT{tolerance}\nMarket month: March 2027\n"
    + "Premium: 50 c/bu\nFix by: {hold.cargo.deadline} Jan 2027\nPrice: {price}\n"
    + "Open tonnage: {open}\nAverage price: {average}\n{lines}"
}

// The first "Fixed:" line goes at the shipment's end, which may be below its weight.
fn with_fixings_last(text: Str) -> Text {
  text.lines().sorted_by(line => line.starts_with("Fixed:")).join("\n")
}

test "several days of weights and fixings match the model" (cargoes: [Cargo; 3], days: List<Day>) {
  var model = cargoes[..].map(cargo => Hold { cargo }), trades = List<Trade>()
  var texts = List.filled_by(3, at => model_sheet(at, model[at], trades))
  var known = Register {}

  // Each day's files repeat all the earlier weights and fixings.
  var surveyed = List<Int>()
  var weights_file = "contract,shipment,weight\n"
  var file = copy targets_header
  for today in days.first_items(6) {
    for survey in today.surveys.first_items(1) {
      at = survey.cargo - 1
      if model[at].is_filed or surveyed.has(at) { continue }
      surveyed.push(at)
      weight = if model[at].cargo.is_exact { 6 } else { survey.weight }
      model[at].load(weight, trades)
      weights_file.add("S{at},A,{weight} MT\n")
    }

    for trade in today.trades.first_items(3) {
      target = trade.named().map(at => "S{at},a") else ","
      file.add("F{trades.size},2027-01-0{trade.date},X,March 2027,{trade.tonnes} MT,")
      file.add("{1000 + trade.cents} c/bu,{target}\n")
      trades.push(trade)
    }

    numbers = List.filled_by(trades.size, number => number).sorted_by(number => trades[number].date)
    close_balances(edit model, today.lot)
    for number in numbers {
      model_enter(edit model, number, trades[number])
      close_balances(edit model, today.lot)
    }

    units = factors.read("unit,bushels\nMT,40\nlots,{40 * today.lot}\n")
    files = List
      .filled_by(3, at => at)
      .filter(at => not model[at].is_filed)
      .map(at => sheet_file("{at}", texts[at]))
    made = day.plan(
      files,
      known,
      fixings.read(file, units),
      units.per_tonne,
      read(weights_file),
      units.half_lot(),
    )
    for update in made.updates {
      texts[update.file.name.to_int() else panic("it's a number")] = update.text
    }

    known = saved_register(made)

    for at, hold in model {
      expect with_fixings_last(texts[at]) == with_fixings_last(model_sheet(at, hold, trades))
    }

    // Each tonne that no cargo keeps is unassigned, whether or not its sheet is in the folder.
    expect made.outcomes.map(done => "{done.record.unassigned}") == numbers.map(number => {
      "{trades[number].tonnes - model.sum(hold => hold.kept.count(by => by == number))}.000"
    })

    reported = report.of(made).text
    expect reported.lines().filter(line => line.contains("RELEASED")).map(line => Text(line.trim()))
      == surveyed.flat_map(
        at => tally(model[at].released)
          .map(((by, tonnes)) => "{tonnes}.000 MT  RELEASED from F{by}")
      )

    if today.filed <= 3 {
      model[today.filed - 1].is_filed = not model[today.filed - 1].is_filed
    }
  }
}
