// Compares several days' runs, from text to text, with a model that's written from the spec. The
// model places one tonne at a time, and writes each sheet afresh.
import ./factors
import ./problem { Problem }
import ./samples { saved_register, sheet_file, targets_header }

type Small = Int where 1 <= it <= 3
type Few = Int where 1 <= it <= 6

data Cargo { contract: Small, is_may: Bool, deadline: Small, tonnes: Few, pricing: Few }

data Trade {
  is_beta: Bool,
  is_may: Bool,
  date: Small,
  tonnes: Few,
  cents: Few,
  in_bushels: Bool,
  naming: Small,
  cargo: Few,
}

// One in three names a cargo, by a position that may be past the last.
fn Trade.named(self) -> Int? {
  if @naming == 2 { @cargo - 1 } else { none }
}

// Only one in six is, so that most fixings have several cargoes to choose from.
fn Cargo.is_flat(self) -> Bool { @pricing == 2 }

// A cargo, and which trade fixed each of its tonnes, in order.
data Filled { cargo: Cargo, fixed_by: List<Int> = [] }

fn buyer(is_beta: Bool) -> Str {
  if is_beta { "Beta" } else { "Alpha" }
}

fn month(is_may: Bool) -> Str {
  if is_may { "May 2027" } else { "March 2027" }
}

// Returns how many tonnes found no place.
fn model_enter(edit model: List<Filled>, number: Int, trade: Trade) -> Int {
  is_recorded = model.any(filled => filled.fixed_by.has(number))
  for _ in 0..if is_recorded { 0 } else { trade.tonnes } {
    candidates = List.filled_by(model.size, at => at).filter(at => {
      cargo = model[at].cargo
      (cargo.contract == 2) == trade.is_beta
        and not cargo.is_flat()
        and cargo.is_may == trade.is_may
        and (trade.named() == at or (trade.named() is none and cargo.deadline >= trade.date))
        and model[at].fixed_by.size < cargo.tonnes
    })

    best: Int =
      candidates.min_by(at => (model[at].cargo.deadline, model[at].cargo.contract, at)) else break
    model[best].fixed_by.push(number)
  }

  trade.tonnes - model.sum(filled => filled.fixed_by.count(by => by == number))
}

fn model_shipment(name: Int, filled: Filled, trades: [Trade]) -> Text {
  cargo = filled.cargo
  count = filled.fixed_by.size
  var price = "FOB, [to be fixed\n  at the buyer's call]", open = "-", average = "-", lines = ""
  if cargo.is_flat() { price = "400 USD/MT\n  flat" }
  if count > 0 {
    mean = F64(filled.fixed_by.sum(by => 1000 + trades[by].cents)) / F64(count)
    open = "{cargo.tonnes - count}.000 MT"
    average = "{mean.to_fixed(4).without_trailing_zeros()} c/bu"
    if count == cargo.tonnes {
      price = "FOB, {((mean + 50.0) * 0.4).to_fixed(2)} USD/MT "
        + "({month(cargo.is_may)} fixed at {average} plus 50 c/bu, at 40 bu/MT)"
    }
  }

  for by in Set.of(filled.fixed_by) {
    tonnes = filled.fixed_by.count(other => other == by)
    lines.add("Fixed: F{by}; 2027-01-0{trades[by].date}; {tonnes}.000 MT; {month(cargo.is_may)}; ")
    lines.add("{1000 + trades[by].cents} c/bu\n")
  }

  "\nShipment: {name}\nQuantity: {cargo.tonnes} MT\nMarket month: {month(cargo.is_may)}\n"
    + "Premium: 50 c/bu\nFix by: {cargo.deadline} Jan 2027\nPrice: {price}, less 1% [net].\n"
    + "Open tonnage: {open}\nAverage price: {average}\nFreight: [to be fixed] by the buyer.\n{lines}"
}

// The highest contract number comes first, so that the files' order can't stand in for it.
fn model_sheets(model: [Filled], trades: [Trade]) -> List<Text> {
  var texts = List<Text>()
  for contract in reverse 1..=3 {
    var body = ""
    for at, filled in model {
      if filled.cargo.contract == contract { body.add(model_shipment(at, filled, trades)) }
    }

    if body.is_empty() { continue }
    texts.push("Contract: S{contract}\nBuyer: {buyer(contract == 2)}\n{body}\nLaw: London. \n")
  }

  texts
}

fn trade_row(number: Int, trade: Trade, model: [Filled]) -> Text {
  target = trade.named().map(at => "s{model.get(at)?.cargo.contract else 1},{at}") else ","
  quantity = if trade.in_bushels { "{trade.tonnes * 40} bu" } else { "{trade.tonnes} MT" }
  "F{number},2027-01-0{trade.date},{buyer(trade.is_beta)},{month(trade.is_may)},{quantity},"
    + "{1000 + trade.cents} c/bu,{target}\n"
}

test "several days' runs match the model" (cargoes: List<Cargo>, days: List<List<Trade>>) {
  units = factors.read("unit,bushels\nMT,40\n")
  var model = cargoes.first_items(12).map(cargo => Filled { cargo }), trades = List<Trade>()
  var texts = model_sheets(model, trades), known = Register {}

  // Each day's file repeats all the earlier fixings.
  for new_trades in days.first_items(4) {
    trades.extend(new_trades.first_items(6))
    numbers = List.filled_by(trades.size, number => number)
    unassigned = numbers
      .sorted_by(number => trades[number].date)
      .map(number => "F{number}={model_enter(edit model, number, trades[number])}.000")

    file = targets_header + numbers.map(number => trade_row(number, trades[number], model)).join("")
    files = List.filled_by(texts.size, at => sheet_file("{at}", texts[at]))
    made = plan(files, known, fixings.read(file, units), units.per_tonne)
    for update in made.updates {
      texts[update.file.name.to_int() else panic("it's a number")] = update.text
    }

    known = saved_register(made)

    expect texts == model_sheets(model, trades)
    expect made.outcomes.map(done => "{done.record.fixing.id}={done.record.unassigned}")
      == unassigned
  }
}

test "two sheets for one contract are refused" {
  expect plan(
    [sheet_file("a.txt", samples.sheet), sheet_file("b.txt", samples.sheet)],
    Register {},
    [],
    36.7437,
  ) fails Problem { message: "b.txt: contract S-1 is also in a.txt" }
}
