// A project's folder, which holds its catalog, its plan and the sheets that were last written.
import io
import printf
import system
import ./catalog { Catalog }
import ./own_texts { OwnTexts }
import ./plan { Plan }
import ./plan_file
import ./sheets { Sheet }

// `message` is printed at exit, and has a file's whole path. `brief` is for the screen. A file
// error that needs no other words is passed up as the io.Error that it is.
pub data Failure { message: LogLine, brief: Text }

pub Failure is Shown {
  fn text(self) -> LogLine { @message }
}

pub fn Failure.new(message: LogLine) -> Failure { Failure { message, brief: "{message}" } }

// `catalog_text` is what catalog.csv held when the plan's draft was worked out from it.
pub data Opened { plan: Plan, own: OwnTexts, catalog_text: Frozen<Text> }

data LoadedCatalog { parts: Catalog, text: Frozen<Text> }

pub fn catalog_path(folder: Path) -> Path { "{folder}/catalog.csv" }
fn plan_path(folder: Path) -> Path { "{folder}/plan.json" }

fn invalid(path: Path, message: Str) -> Failure {
  Failure("{path}: {system.unquoted_line(printf.replace_control_chars(message))}")
}

fn read_if_present(path: Path) -> Text? {
  claim if succeeds and result is none { io.read_text failed io.Error { reason: :missing, .. } }

  io.read_text(path) catch io.Error { reason: :missing, .. } { none }
}

fn load_catalog(folder: Path) -> LoadedCatalog {
  // Feeds are only safe by the user's own figures, so no others ever stand in for them.
  claim if succeeds { Catalog.read(result.text.value) returned result.parts }
  claim before Catalog.read(text) { io.read_text returned text }

  path = catalog_path(folder)
  text = read_if_present(path)
    else fail Failure("{path} is missing, and a plan can't be opened without it")
  parts = Catalog.read(text) catch e { fail invalid(path, e.message) }
  LoadedCatalog { parts, text: Frozen.of(text) }
}

// A catalog that can't be read may have been changed, so it doesn't count.
pub fn has_catalog_text(folder: Path, text: Str) -> Bool {
  found = io.read_text(catalog_path(folder)) catch _ { return false }
  found == text
}

// Returns none if no plan has been saved here.
pub fn load_plan(folder: Path) -> Opened? {
  claim before plan_file.decode(_, used) {
    any load_catalog returned loaded { loaded.parts == used }
  }

  // A file that can't be read or decoded is never taken for a missing one.
  claim if succeeds {
    if result is some(opened) {
      plan_file.decode returned opened.plan
    } else {
      read_if_present returned none and load_catalog never called
    }
  }

  text = try read_if_present(plan_path(folder))
  loaded = load_catalog(folder)
  plan = plan_file.decode(text, loaded.parts) catch e { fail invalid(plan_path(folder), e.message) }
  Opened { plan, own: OwnTexts(Frozen.of(text)), catalog_text: loaded.text }
}

// Makes the folder if it's new, and keeps other editors out of it until the lock is dropped.
pub fn reserve(folder: Path) -> io.Lock {
  claim if succeeds { io.lock returned _ }

  {
    io.make_folders(folder)
    io.lock("{folder}/", 0s)
  } catch io.Error { reason: :busy, .. } {
    fail Failure("{folder} is open in another planner")
  }
}

// Gives the user the made-up catalog to edit, unless she has her own.
fn offer_catalog(folder: Path) {
  io.save_new(catalog_path(folder), catalog.made_up_csv) catch io.Error { reason: :exists, .. } {}
}

// Returns the first plan of a folder that has none, without saving it.
pub fn start_blank(folder: Path) -> Opened {
  offer_catalog(folder)
  loaded = load_catalog(folder)
  Opened { plan: Plan.blank(loaded.parts), own: OwnTexts(none), catalog_text: loaded.text }
}

// Saves the made-up catalog and a plan that uses it, in a folder that has no project yet.
pub fn start_with(folder: Path, plan: Plan) {
  has_project = io.exists(plan_path(folder)) or io.exists(catalog_path(folder))
  if has_project { fail Failure("{folder} already has a project") }
  offer_catalog(folder)
  io.save_new(plan_path(folder), plan_file.encode(plan))
}

// Makes sure that plan.json has the wanted text, and writes nothing if it's safely there already.
// The lock only keeps out other planners, so this refuses to replace what anyone else has saved.
pub fn save_plan(folder: Path, edit own: OwnTexts) {
  claim if succeeds and old own.wanted is some(wanted) {
    io.read_text returned wanted.value or io.update returned _ or io.save_new returned _
  }

  path = plan_path(folder)
  {
    if io.exists(path) { replace_file(path, edit own) } else { create_file(path, edit own) }
  } catch io.Error(e) {
    fail if e.reason is :exists { conflict(path) } else { write_failure("plan.json", e) }
  }
}

// Whoever removed the file may be about to write theirs, which an update could replace.
fn create_file(path: Path, edit own: OwnTexts) {
  text = copy own.wanted else return
  own.begin_save()
  io.save_new(path, text.bytes, wait: 0s)
  own.finish_save()
}

fn replace_file(path: Path, edit own: OwnTexts) {
  // Until a new folder's first edit, any file there is another program's.
  text = copy own.wanted else fail conflict(path)

  // After a failed save, the file may read right and yet not survive a power cut.
  if not own.has_unfinished_save() and holds(path, text.value) { return }

  io.update(path, wait: 0s, found => {
    if found is some(bytes) and not own.recognize(bytes) { fail conflict(path) }
    own.begin_save()
    copy text.bytes
  })

  own.finish_save()
}

fn conflict(path: Path) -> Failure {
  Failure {
    message: "{path} was changed by another program",
    brief: "plan.json was changed by another program",
  }
}

fn holds(path: Path, text: Str) -> Bool {
  claim if result { io.read_text returned text }

  // A read would wait forever if a pipe had taken the file's place.
  (io.stat(path)?.kind == :file and io.read_text(path) == text) catch _ { false }
}

pub fn file_name(sheet: Sheet) -> Text { "{sheet.name}.txt" }

pub fn write_sheets(folder: Path, plan: Plan) {
  for sheet in Sheet.all {
    name = file_name(sheet)
    io.save("{folder}/{name}", sheet.render(plan)) catch e { fail write_failure(name, e) }
  }
}

fn write_failure(name: Str, error: io.Error) -> Failure {
  // The library's words for these three are too long for 80 columns.
  reason: Text = match error.reason {
    :not_file => "it's a pipe, a socket or a device"
    :link => "it's a symbolic link"
    :unsupported => "the disk doesn't support that"
    else => "{error.reason}"
  }

  Failure { message: "{error}", brief: "{name}: {reason}" }
}

test "every reason fits on 80 columns, after any sheet's name" {
  error = io.Error { path: "mill", reason: each(system.FsError.all) }
  brief = write_failure(file_name(each(Sheet.all)), error).brief
  expect " Can't write the sheets: {brief}".size <= 80
}
