// railplan FOLDER
//
// A lane editor for a controller's modules. FOLDER holds one machine's catalog and plan.
import cli
import io
import screen_io { ScreenIo }
import terminal
import extra/term_ui as ui
import ./app { App }
import ./editor { Editor }
import ./example
import ./keyboard { AltFilter }
import ./own_texts { OwnTexts }
import ./plan_file
import ./project { Failure }
import ./sheets { Sheet }
import ./view

// A file is only ever written whole, by a call that leaves the old one or the new one.
claim never uses files except [
  io.read_text,
  io.exists,
  io.stat,
  io.make_folders,
  io.lock,
  io.save,
  io.save_new,
  io.update,
]

// Only the sheets, which can be made again, are replaced without a look at what's there.
claim never uses io.save except [project.write_sheets]

// Whatever key asks for them, these two go through the function that checks the catalog.
claim never uses project.write_sheets except [serve_request]
claim never uses Editor.mark_installed except [serve_request]

// Plans a controller's rails. FOLDER holds the plan and its catalog, and is made if it's new.
data Options {
  folder: cli.File,
  example: Bool,  // start a new folder with a sample machine
  print: Sheet?,  // print a sheet, and don't open the editor
} where not (example and print is not none), "--example can't be used with --print"

Options is cli.Cli { folder as "FOLDER", print as "--print" }

// How long the program has to finish after a signal such as SIGTERM.
const time_to_stop = 5s
const check_interval = 2s

// `revision` is the editor's revision whose text `own` wants in the file.
type State { app: App, own: OwnTexts, catalog_text: Frozen<Text>, revision: Int = 0 }

fn State.has_new_edit(self) -> Bool { @revision != @app.editor.revision }

fn save(folder: Path, edit state: State) {
  claim if succeeds { project.save_plan returned _ }

  if state.has_new_edit() {
    state.own.want(plan_file.encode(state.app.editor.settled_plan()))
    state.revision = state.app.editor.revision
  }

  project.save_plan(folder, edit state.own)
}

// Saves each change as it's made. It goes on checking between them, since a save may have failed,
// or another program may have undone it. The user can work on meanwhile.
fn autosave(folder: Path, edit state: State) {
  is_due = ui.every("check", check_interval)
  if not is_due and not state.has_new_edit() { return }

  state.app.save_problem = none
  save(folder, edit state) catch e { state.app.save_problem = e.brief }
}

fn serve_request(folder: Path, catalog_text: Str, edit app: App) {
  // Neither is done unless the file has just been read, and had the text that the editor opened.
  claim before project.write_sheets(_, _) {
    last io.read_text(project.catalog_path(folder)) returned found and found == catalog_text
  }

  claim before Editor.mark_installed(_) {
    last io.read_text(project.catalog_path(folder)) returned found and found == catalog_text
  }

  request = app.request.take() else return
  if not project.has_catalog_text(folder, catalog_text) {
    app.notice = "{request.refusal}: catalog.csv has changed, so the folder has to be opened again."
    return
  }

  match request {
    :write_sheets => write_sheets(folder, edit app)
    :mark_installed => app.editor.mark_installed()
    // This only asks for the check above, so that `I` warns of a change before it's answered.
    :check_before_marking => {}
  }
}

fn write_sheets(folder: Path, edit app: App) {
  project.write_sheets(folder, app.editor.plan) catch e {
    app.notice = "Can't write the sheets: {e.brief}"
    return
  }

  names = Sheet.all.map(sheet => project.file_name(sheet))
  last = names.size - 1
  app.notice = "Wrote {names[..last].join(", ")} and {names[last]} in {app.title}"
}

// Takes over the terminal, runs the view until it ends, and then puts the terminal back.
fn run_on_screen(folder: Path, edit state: State) -> ui.Ending {
  options = ui.Options { uses_mouse: false }
  (ending, received) = terminal.full_screen(time_to_stop, screen => with ScreenIo = screen.io() {
    with ScreenIo = AltFilter {} {
      ui.run(edit state, options, (edit draft, edit provider) => with ui.View = edit provider {
        view.show(edit draft.app)
        serve_request(folder, draft.catalog_text.value, edit draft.app)
        autosave(folder, edit draft)
      })
    }
  }) catch e {
    fail Failure("can't use the terminal: {e}")
  }

  // If a signal stopped the program, it exits by that signal once main has returned.
  if received is some(signal) { Signals.exit_with_signal(signal) }
  ending
}

// A plan that still can't be saved is printed, so that the work isn't lost.
fn save_at_exit(folder: Path, edit state: State) {
  // Nothing that happened earlier counts, since another program may have undone it.
  claim if succeeds { project.save_plan returned _ } else { Console.print called }

  save(folder, edit state) catch e {
    Console.print(plan_file.encode(state.app.editor.settled_plan()))
    fail Failure("can't save the plan, so it's printed above: {e}")
  }
}

fn run_editor(folder: Path, wants_example: Bool) -> u8 {
  // The editor never opens, and so never saves, over a plan that's unreadable or open elsewhere.
  claim before run_on_screen(_, _) {
    project.reserve returned _ and project.load_catalog returned _ and project.load_plan returned _
  }

  // However the screen ends, even by a failure of the terminal, the plan gets a last save.
  claim after run_on_screen(_, _) returned _ { save_at_exit called }
  claim after run_on_screen(_, _) failed _ { save_at_exit called }

  _lock = project.reserve(folder)
  if wants_example { project.start_with(folder, example.bottling_line()) }
  opened = project.load_plan(folder) else project.start_blank(folder)

  var state = State {
    app: App { title: folder.display(), editor: Editor(opened.plan) },
    own: opened.own,
    catalog_text: opened.catalog_text,
  }

  ending = run_on_screen(folder, edit state) catch failure {
    save_at_exit(folder, edit state)
    fail failure
  }

  save_at_exit(folder, edit state)
  match ending {
    :quit => 0
    :interrupted => 130  // as a shell reports Ctrl-C
  }
}

fn print_sheet(folder: Path, sheet: Sheet) -> u8 {
  claim never uses files except [io.read_text]

  saved = project.load_plan(folder) else fail Failure("there's no plan in {folder}")
  io.write_stdout(sheet.render(saved.plan))
  0
}

fn main() -> u8 {
  options = cli.read<Options>("railplan") catch e { return cli.report(e) }
  folder = options.folder.path()
  {
    if options.print is some(sheet) {
      print_sheet(folder, sheet)
    } else {
      run_editor(folder, options.example)
    }
  } catch failure {
    io.report(1, "railplan: {failure}")
  }
}
