// The desk's folder, which holds the sheets and the register.
import file_changes { Snapshot }
import io
import ./day { Plan, SheetFile, Update }
import ./loadings { Loading }
import ./problem { Problem }
import ./records { Line, Record, has_distinct_ids }
import ./register { Register }
import ./sheets

const register_name = "register.csv"

// `register_text` is none until a first fixing or weight has been recorded.
pub type Desk {
  pub readonly files: List<SheetFile>,
  pub readonly register: Register,
  register_text: Text?,
}
  claim has_distinct_ids(@register.records)

// Editors keep their own working files under names that begin with . or ~.
fn is_sheet(entry: io.Entry) -> Bool {
  entry.name.lower_ascii().ends_with(".txt")
    and not entry.name.starts_with(".")
    and not entry.name.starts_with("~")
    and entry.stat.kind != :folder
}

fn read_sheet(folder: Path, entry: io.Entry) -> SheetFile {
  claim if succeeds {
    result.name == entry.name and last io.read_text returned result.sheet.text
  }

  if entry.stat.kind != :file {
    fail Problem { message: "a sheet has to be an ordinary file" }
  }

  SheetFile { name: entry.name, sheet: sheets.read(io.read_text("{folder}/{entry.name}")) }
}

// One bad sheet stops the run, since it may have the earliest deadline, or a fixing's only record.
fn read_sheets(folder: Path) -> List<SheetFile> {
  // No sheet is passed over.
  claim if succeeds {
    any io.list(_) returned entries {
      every entry in entries {
        if is_sheet(entry) {
          any file in result { file.name == entry.name }
        }
      }
    }
  }

  var files = List<SheetFile>(), problems = List<Text>()
  listed = io.list(folder)
  for at, entry in listed {
    invariant every i in 0..at {
      not problems.is_empty()
        or not is_sheet(listed[i])
        or any file in files { file.name == listed[i].name }
    }

    if not is_sheet(entry) { continue }
    file = read_sheet(folder, entry) catch Problem(e) {
      problems.push(e.at(entry.name).message)
      continue
    }

    files.push(file)
  }

  if not problems.is_empty() { fail Problem { message: problems.join("\n") } }
  files
}

pub fn read(folder: Path) -> Desk {
  // The register counts as empty only if there's no such file.
  claim if succeeds {
    if result.register_text is some(text) {
      last io.read_text returned text and last register.read(text) returned result.register
    } else {
      io.read_text failed io.Error { reason: :missing, .. }
    }
  }

  claim if succeeds { last read_sheets returned result.files }

  files = read_sheets(folder)
  text = io.read_text("{folder}/{register_name}") catch io.Error { reason: :missing, .. } {
    return Desk { files, register: Register {}, register_text: none }
  }

  Desk {
    files,
    register: register.read(text) catch e { fail e.at(register_name) },
    register_text: text,
  }
}

// Fails if someone has edited the file since it was read, so that their edit isn't lost.
fn replace(folder: Path, name: Str, was: Text?, now: Str) {
  snapshot = Snapshot { bytes: was.map(text => copy text.bytes) }

  // Without a mode, a new register would be closed to the rest of the desk.
  snapshot.replace_if_unchanged("{folder}/{name}", now, mode: 0o666)
}

fn save_register(
  folder: Path,
  edit saved: Text?,
  all: [Record],
  unlisted: [Line],
  weights: [Loading],
) {
  claim if succeeds {
    any register.write(listed, lines, loaded) returned text {
      listed == all
        and lines == unlisted
        and loaded == weights
        and replace(name: register_name, now: text) returned _
    }
  }

  text = register.write(all, unlisted, weights)
  replace(folder, register_name, saved, text)
  saved = text
}

fn save_sheet(folder: Path, update: Update) {
  claim before replace(_, name, was, now) {
    name == update.file.name and was == update.file.sheet.text and now == update.text
  }

  claim if succeeds and update.text != update.file.sheet.text { replace returned _ }

  was = update.file.sheet.text
  if update.text != was { replace(folder, update.file.name, was, update.text) }
}

// Several files can't be replaced at once. So the register first lists the new parts and weights
// as pending, and if this run stops before it has marked them as entered, the next one finishes the
// work.
pub fn save(folder: Path, desk: Desk, plan: Plan) {
  spec planned = plan.book.records.values()
  spec settled = planned.map(record => record.settled())
  spec loaded = plan.weights.known
  spec entered = loaded.map(loading => loading.settled())
  claim never uses files except [save_sheet, save_register, io.sync]

  // A sheet is replaced only with its planned text, and after the register has all that's pending.
  claim before save_sheet(_, update) {
    plan.updates.has(update)
      and (not (planned.any(record => record.is_pending())
          or loaded.any(loading => loading.is_pending))
        or save_register(all: planned, weights: loaded) returned _)
  }

  // The register always gets every record, and calls none entered until all the sheets are saved.
  claim before save_register(_, _, _, unlisted) { unlisted == plan.unlisted }
  claim before save_register(_, _, all, _, weights) {
    (all == planned and weights == loaded)
      or (all == settled
        and weights == entered
        and every update in plan.updates { save_sheet(_, update) returned _ })
  }

  claim if succeeds {
    every update in plan.updates { save_sheet(_, update) returned _ }
  }

  claim if succeeds {
    (planned == desk.register.records
        and plan.unlisted == desk.register.unlisted
        and loaded == desk.register.weights)
      or last save_register(all: settled, weights: entered) returned _
  }

  var saved = desk.register_text
  all = plan.book.records.values()
  weights = plan.weights.known
  has_pending = all.any(record => record.is_pending()) or weights.any(loading => loading.is_pending)
  if has_pending {
    save_register(folder, edit saved, all, plan.unlisted, weights)
  }

  for update in plan.updates { save_sheet(folder, update) }

  if has_pending
      or all != desk.register.records
      or plan.unlisted != desk.register.unlisted
      or weights != desk.register.weights {
    save_register(
      folder,
      edit saved,
      all.map(record => record.settled()),
      plan.unlisted,
      weights.map(loading => loading.settled()),
    )
  } else {
    // An earlier run may have stopped after its last rename, but before that was made durable.
    io.sync(folder)
  }
}
