// Compares several days' runs, from text to text, with a model that's written from the spec. The
// model places one tonne at a time, and writes each sheet afresh.
import ./amounts
import ./factors
import ./problem { Problem }
import ./samples { fixed_line, heading, saved_register, sheet_file, targets_header }

type Small = Int where 1 <= it <= 3
type Few = Int where 1 <= it <= 6

data Cargo { contract: Small, is_may: Bool, deadline: Small, tonnes: Few, pricing: Few }

data Trade {
  is_beta: Bool,
  is_may: Bool,
  date: Small,
  tonnes: Few,
  cents: Few,
  in_bushels: Bool,
  naming: Small,
  cargo: Few,
}

// One in three names a cargo, by a position that may be past the last.
fn Trade.named(self) -> Int? {
  if @naming == 2 { @cargo - 1 } else { none }
}

// Only one in six is, so that most fixings have several cargoes to choose from.
fn Cargo.is_flat(self) -> Bool { @pricing == 2 }

// A cargo, and which trade fixed each of its tonnes, in order.
data Filled { cargo: Cargo, fixed_by: List<Int> = [] }

fn buyer(is_beta: Bool) -> Str {
  if is_beta { "Beta" } else { "Alpha" }
}

fn month(is_may: Bool) -> Str {
  if is_may { "May 2027" } else { "March 2027" }
}

// Returns how many tonnes found no place.
fn model_enter(edit model: List<Filled>, number: Int, trade: Trade) -> Int {
  is_recorded = model.any(filled => filled.fixed_by.has(number))
  for _ in 0..if is_recorded { 0 } else { trade.tonnes } {
    candidates = List.filled_by(model.size, at => at).filter(at => {
      cargo = model[at].cargo
      (cargo.contract == 2) == trade.is_beta
        and not cargo.is_flat()
        and cargo.is_may == trade.is_may
        and (trade.named() == at or (trade.named() is none and cargo.deadline >= trade.date))
        and model[at].fixed_by.size < cargo.tonnes
    })

    best: Int =
      candidates.min_by(at => (model[at].cargo.deadline, model[at].cargo.contract, at)) else break
    model[best].fixed_by.push(number)
  }

  trade.tonnes - model.sum(filled => filled.fixed_by.count(by => by == number))
}

fn model_shipment(name: Int, filled: Filled, trades: [Trade]) -> Text {
  cargo = filled.cargo
  count = filled.fixed_by.size
  var price = "FOB, [to be fixed\n  at the buyer's call]", open = "-", average = "-", lines = ""
  if cargo.is_flat() { price = "400 USD/MT\n  flat" }
  if count > 0 {
    mean = F64(filled.fixed_by.sum(by => 1000 + trades[by].cents)) / F64(count)
    open = "{cargo.tonnes - count}.000 MT"
    average = "{mean.to_fixed(4).without_trailing_zeros()} c/bu"
    if count == cargo.tonnes {
      price = "FOB, {((mean + 50.0) * 0.4).to_fixed(2)} USD/MT "
        + "({month(cargo.is_may)} fixed at {average} plus 50 c/bu, at 40 bu/MT)"
    }
  }

  for by in Set.of(filled.fixed_by) {
    tonnes = filled.fixed_by.count(other => other == by)
    lines.add("Fixed: F{by}; 2027-01-0{trades[by].date}; {tonnes}.000 MT; {month(cargo.is_may)}; ")
    lines.add("{1000 + trades[by].cents} c/bu\n")
  }

  "\nShipment: {name}\nQuantity: {cargo.tonnes} MT\nMarket month: {month(cargo.is_may)}\n"
    + "Premium: 50 c/bu\nFix by: {cargo.deadline} Jan 2027\nPrice: {price}, less 1% [net].\n"
    + "Open tonnage: {open}\nAverage price: {average}\nFreight: [to be fixed] by the buyer.\n{lines}"
}

// The highest contract number comes first, so that the files' order can't stand in for it.
fn model_sheets(model: [Filled], trades: [Trade]) -> List<Text> {
  var texts = List<Text>()
  for contract in reverse 1..=3 {
    var body = ""
    for at, filled in model {
      if filled.cargo.contract == contract { body.add(model_shipment(at, filled, trades)) }
    }

    if body.is_empty() { continue }
    texts.push("Contract: S{contract}\nBuyer: {buyer(contract == 2)}\n{body}\nLaw: London. \n")
  }

  texts
}

fn trade_row(number: Int, trade: Trade, model: [Filled]) -> Text {
  target = trade.named().map(at => "s{model.get(at)?.cargo.contract else 1},{at}") else ","
  quantity = if trade.in_bushels { "{trade.tonnes * 40} bu" } else { "{trade.tonnes} MT" }
  "F{number},2027-01-0{trade.date},{buyer(trade.is_beta)},{month(trade.is_may)},{quantity},"
    + "{1000 + trade.cents} c/bu,{target}\n"
}

test "several days' runs match the model" (cargoes: List<Cargo>, days: List<List<Trade>>) {
  units = factors.read("unit,bushels\nMT,40\n")
  var model = cargoes.first_items(12).map(cargo => Filled { cargo }), trades = List<Trade>()
  var texts = model_sheets(model, trades), known = Register {}

  // Each day's file repeats all the earlier fixings.
  for new_trades in days.first_items(4) {
    trades.extend(new_trades.first_items(6))
    numbers = List.filled_by(trades.size, number => number)
    unassigned = numbers
      .sorted_by(number => trades[number].date)
      .map(number => "F{number}={model_enter(edit model, number, trades[number])}.000")

    file = targets_header + numbers.map(number => trade_row(number, trades[number], model)).join("")
    files = List.filled_by(texts.size, at => sheet_file("{at}", texts[at]))
    made = plan(files, known, fixings.read(file, units), units.per_tonne)
    for update in made.updates {
      texts[update.file.name.to_int() else panic("it's a number")] = update.text
    }

    known = saved_register(made)

    expect texts == model_sheets(model, trades)
    expect made.outcomes.map(done => "{done.record.fixing.id}={done.record.unassigned}")
      == unassigned
  }
}

test "two sheets for one contract are refused" {
  expect plan(
    [sheet_file("a.txt", samples.sheet), sheet_file("b.txt", samples.sheet)],
    Register {},
    [],
    36.7437,
  ) fails Problem { message: "b.txt: contract S-1 is also in a.txt" }
}

// A line that the desk wrote by hand.
data Jotting { id: Small, contract: Small, shipment: Small, tonnes: Few }

type Event = file_away(Small) | bring_back(Small) | list(Small)

fn jotted_sheet(contract: Int, jottings: [Jotting]) -> SheetFile {
  var text = heading("S{contract}")
  for shipment in 1..=3 {
    text.add(samples.cargo("{shipment}", "900 MT"))
    for jotting in jottings {
      if jotting.contract == contract and jotting.shipment == shipment {
        text.add(fixed_line("H{jotting.id}", "{jotting.tonnes}"))
      }
    }
  }

  sheet_file("{contract}", text)
}

test "each hand-written tonne is counted once, however its sheet comes and goes" (
  drawn: List<Jotting>,
  events: List<Event>,
) {
  jottings = Map.of(drawn, line => ((line.id, line.contract, line.shipment), line)).values()
  var in_folder = Set.of([1, 2, 3]), known = Register {}

  // The first run sees every sheet, and the last three list every id.
  opening: List<Event> = [:bring_back(1)]
  for event in opening + copy events.first_items(6) + [:list(1), :list(2), :list(3)] {
    var given = List<Fixing>(), jotted = 0
    match event {
      :file_away(contract) => _ = in_folder.swap_remove(contract)
      :bring_back(contract) => _ = in_folder.add(contract)
      :list(id) => {
        jotted = jottings.filter(line => line.id == id).sum(line => line.tonnes)
        if jotted > 0 { given.push(samples.fixing("H{id}", 100)) }
      }
    }

    files = in_folder.map(contract => jotted_sheet(contract, jottings))
    made = plan(files, known, given, 40)
    known = saved_register(made)
    for outcome in made.outcomes {
      expect outcome.was_recorded and outcome.record.unassigned.units == (100 - jotted) * 1000
    }
  }
}

// What the desk does to a shipment between two runs.
type Fate = kept | corrected(Small) | cleared | renamed | gone

// A shipment with a hand-written line for this much of H1, if any.
fn jotted_shipment(name: Str, tonnes: Int?) -> Text {
  samples.cargo(name, "900 MT") + (tonnes.map(jotted => fixed_line("H1", "{jotted}")) else "")
}

fn one_sheet(shipments: [Text]) -> List<SheetFile> {
  text = heading("S1") + shipments.join("") + jotted_shipment("Spare", none)
  [sheet_file("1", text)]
}

test "a run is refused just if a hand-written line has gone along with its shipment" (
  drawn: List<(Small?, Fate)>,
) {
  cargoes = drawn.first_items(4)
  var before = List<Text>(), after = List<Text>(), left = 100
  for at, (jotted, fate) in cargoes {
    was: Int? = jotted.map(tonnes => Int(tonnes))
    before.push(jotted_shipment("{at}", was))
    now: Int? = match fate {
      :kept | :renamed => was
      :corrected(tonnes) => was.map(_ => Int(tonnes))
      :cleared | :gone => none
    }

    left -= now else 0
    if fate != :gone {
      after.push(jotted_shipment(if fate == :renamed { "new {at}" } else { "{at}" }, now))
    }
  }

  known = Register { unlisted: plan(one_sheet(before), Register {}, [], 40).unlisted }
  is_lost = cargoes.any(((jotted, fate)) => jotted is not none and fate == :gone)
  made = plan(one_sheet(after), known, [samples.fixing("H1", 100)], 40) catch e {
    expect is_lost and e.message.contains("H1")
    return
  }

  expect not is_lost and made.outcomes[0].was_recorded == (left < 100)
  if left < 100 {
    expect made.outcomes[0].record.unassigned.units == left * 1000
  }
}

test "shipments with hand-written lines can take each other's names, if no line is lost" {
  (first, second) = each((5, 5), (5, 3))
  before = one_sheet([jotted_shipment("Feb", first), jotted_shipment("Mar", second)])
  known = Register { unlisted: plan(before, Register {}, [], 40).unlisted }
  moved =
    plan(one_sheet([jotted_shipment("Mar", first), jotted_shipment("Apr", second)]), known, [], 40)
  expect moved.unlisted.map(line => line.shipment.text) == ["Mar", "Apr"]
  expect plan(one_sheet([jotted_shipment("Mar", first)]), known, [], 40) fails Problem { .. }
  expect plan(
    one_sheet([jotted_shipment("Jan", first + 1), jotted_shipment("Mar", second)]),
    known,
    [],
    40,
  ) fails Problem { .. }
}

type Slip = nothing | buyer | date | month | price

// A sheet whose one shipment has a line of H1, with this detail changed.
fn slipped_sheet(contract: Int, slip: Slip) -> SheetFile {
  text = heading("S{contract}") + samples.cargo("A", "900 MT") + fixed_line("H1", "{contract + 1}")
  changed = match slip {
    :nothing => text.replace("Golden Mills", "GOLDEN  mills")
    :buyer => text.replace("Golden", "Other")
    :date => text.replace("2027-01-07", "2027-01-08")
    :month => text.replace("March 2027", "May 2027")
    :price => text.replace("1025.25", "1025.2501")
  }

  sheet_file("{contract}", changed)
}

test "an unlisted fixing is refused just if its lines disagree, wherever they are" (
  drawn: List<(Slip, Bool)>,
) {
  lines = drawn.first_items(3)
  first = List.filled_by(lines.size, at => slipped_sheet(at, :nothing))
  known = Register { unlisted: plan(first, Register {}, [], 40).unlisted }
  var files = List<SheetFile>(), details = Set<Slip>()
  for at, (slip, is_filed) in lines {
    details.add(if is_filed { :nothing } else { slip })
    if not is_filed { files.push(slipped_sheet(at, slip)) }
  }

  made = plan(files, known, [], 40) catch e {
    expect details.size > 1 and e.message.contains("H1")
    return
  }

  expect details.size <= 1 and made.unlisted.size == lines.size
}

type Change = Int where -1 <= it <= 6
type Near = Int where 92 <= it <= 100

// A cargo that had 95 MT of H1. It may be loaded, and the desk changes its line by so much.
data Raising { weight: Near?, change: Change }

fn Raising.limit(self) -> Int { @weight else 100 }

// It has the releases that its line calls for, so that the sheet makes sense by itself.
fn Raising.shipment(self, name: Int, tonnes: Int) -> Text {
  text = samples.cargo("{name}", "100 MT, 10% more or less") + fixed_line("H1", "{tonnes}")
  weight = @weight else return text
  release = if tonnes > weight { "Released fixing: H1; {tonnes - weight} MT\n" } else { "" }
  "{text}Loaded weight: {weight} MT\n{release}"
}

test "lines can be raised just as far as the remainder and their shipments' room allow" (
  first: Raising,
  others: List<Raising>,
  spare: Few,
) {
  cargoes = [first] + others.first_items(2)
  traded = 95 * cargoes.size + spare - 1
  given = [samples.fixing("H1", amounts.read_tonnes("{traded} MT"))]
  before = one_sheet(List.filled_by(cargoes.size, at => cargoes[at].shipment(at, 95)))
  known = saved_register(plan(before, Register {}, given, 40))

  remainder = traded - cargoes.sum(cargo => min(95, cargo.limit()))
  rise = cargoes.sum(cargo => cargo.change)
  is_allowed = rise <= remainder
    and cargoes.all(cargo => cargo.change == 0 or 0 < cargo.change <= cargo.limit() - 95)
  lines = cargoes.map(cargo => 95 + cargo.change)
  (after, raised) = {
    files = one_sheet(List.filled_by(cargoes.size, at => cargoes[at].shipment(at, lines[at])))
    (files, saved_register(plan(files, known, given[..each(0, 1)], 40)))
  } catch e {
    expect not is_allowed and e.message.contains("H1")
    return
  }

  expect is_allowed and raised.records[0].unassigned.units == (remainder - rise) * 1000
  expect raised.records[0].parts.map(part => part.tonnes.units) == lines.map(line => line * 1000)
  expect saved_register(plan(after[..each(0, 1)], raised, given, 40)) == raised
}
