// Runs the real main on a simulated machine. The helpers that read files use the folder mill.
import extra/tui
import server/scenarios {
  CommandResult, HostProcess, becomes_true, read_file, run_command, start_command,
}
import ../../catalog { Catalog }
import ../../example
import ../../helpers { squeezed, tags }
import ../../main
import ../../plan { Plan }
import ../../plan_file
import ../../sheets { Sheet }
import ./typing { down }

pub fn on_machine(scene: fn()) { scenarios.run(main.main, autostart: false, scene) }

pub fn screen(app: HostProcess, columns: Int = 80) -> Text {
  var pane = tui.Pane.new(columns, 24, 0)
  _ = pane.push(app.terminal_output().bytes)
  pane.frame(0).text()
}

pub fn shows_row(app: HostProcess, texts: [Str]) -> Bool {
  screen(app).lines().any(line => texts.all(text => line.contains(text)))
}

pub fn shows_conflict(app: HostProcess) -> Bool {
  shows_row(app, ["Not saved", "plan.json", "changed by another program"])
}

// Types the keys, and waits for the screen to show the text.
pub fn press(app: HostProcess, keys: Str, expected: Str) {
  app.type_text(keys)
  expect becomes_true(1s, () => screen(app).contains(expected))
}

pub fn open(arguments: Str) -> HostProcess {
  app = start_command(arguments, has_terminal: true)
  expect becomes_true(1s, () => screen(app).contains("quit"))
  app
}

pub fn open_with_two_modules() -> HostProcess {
  app = open("mill")
  press(app, "a\ra\r", "M2 DI4")
  app
}

pub fn quit(app: HostProcess) {
  app.type_text("q")
  expect app.wait_for_exit(1s) == 0
}

pub fn refused(message: Str) -> CommandResult {
  CommandResult { exit_code: 1, stderr: "railplan: {message}\n" }
}

pub fn saved_text() -> Text {
  read_file("mill/plan.json") else panic("there's no plan.json")
}

pub fn decoded(plan_text: Str) -> Plan { plan_file.decode(plan_text, Catalog.made_up()) }

pub fn saved_plan() -> Plan { decoded(saved_text()) }

// Returns the order of the modules in the saved draft.
pub fn saved_tags() -> Text { tags(saved_plan().draft.layout.value) }

pub fn written_sheets() -> List<Text?> {
  Sheet.all.map(sheet => read_file("mill/{sheet.name}.txt"))
}

pub fn printed_sheets() -> List<Text> {
  Sheet.all.map(sheet => run_command("mill --print {sheet.name}").stdout)
}

pub fn sample_sheets() -> List<Text> {
  Sheet.all.map(sheet => sheet.render(example.bottling_line()))
}

// Returns a sheet's lines that aren't blank, with one space between their words.
pub fn printed(sheet: Sheet) -> List<Text> {
  lines = run_command("mill --print {sheet.name}").stdout.lines()
  lines.filter(line => not line.is_empty()).map(line => squeezed(line))
}

pub fn map_rows() -> List<Text> {
  printed(:addresses)[1..]
    .filter(line => not line.starts_with("Rail Start") and not line.starts_with("WARNING"))
}

pub fn warnings(sheet: Sheet) -> List<Text> {
  printed(sheet).filter(line => line.starts_with("WARNING"))
}

pub fn changed_rows() -> List<Text> {
  printed(:readdressing).filter(line => line.get(1) is some('0'..='9'))
}

// The parts of the program, with the keys that lead to each from the lanes. Each has a selection
// that could move either way, if it has one at all.
pub table Place | keys: Str | shown: Str        | is_field: Bool {
  lanes         | "lU"      | "nothing to redo" | false
  carrying      | "l "      | "Carrying"        | false
  preview       | "p"       | "PARTS LIST"      | false
  part_list     | "a{down}" | "Add a module"    | false
  install       | "I"       | "y mark it"       | false
  revert        | "R"       | "y go back"       | false
  help          | "?"       | "Esc close"       | false
  signal_name   | "\r\r"    | "Signals of"      | true
  new_rail      | "n"       | "New rail"        | true
  rail_length   | "e\t"     | "Edit rail"       | true
}
