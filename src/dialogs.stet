// The boxes that open over the lanes.
import extra/term_ui as ui
import extra/tui { Run, Style }
import ./addressing { SignalId, label_or }
import ./app { App }
import ./catalog { Part }
import ./layout { Module }
import ./plan { Plan }
import ./pushes
import ./styles
import ./units { amps, short }

table PartColumn | title: Str    | least_width: Size | align: ui.Align {
  code           | "Part"        | 14                | :left
  description    | "Description" | 30                | :left
  width          | "Width"       | 8                 | :right
  voltage        | "Voltage"     | 7                 | :right
  draw           | "Draw"        | 8                 | :right
}

// On 80 columns, this leaves room for the longest figures.
const max_code_width = 30

// What the list of parts takes besides its cells: borders, padding, gaps and a scroll bar.
const part_list_margins = 9

table SignalColumn | title: Str  | width: ui.Length {
  channel          | "Channel"   | :fixed(7)
  address          | "Address"   | :fixed(10)
  installed        | "Installed" | :fixed(10)
  signal           | "Signal"    | :fill
}

const key_guide: List<(Text, Text)> = [
  ("←↓↑→ hjkl", "Select a module. Home and End go to a rail's ends"),
  ("Space", "Pick it up, and put it down. Esc puts it back"),
  ("a", "Add a module to the right of it"),
  ("x Delete", "Remove it"),
  ("Enter", "List and name its signals"),
  ("n e X", "Add a rail, edit this one and its starts, or remove it"),
  ("[ ]", "Move this rail up or down"),
  ("F", "Fix every rail's starts at its first addresses"),
  ("u U", "Undo, redo"),
  ("I", "Mark this layout as the installed version"),
  ("R", "Go back to the installed version"),
  ("p r m", "Read the parts list, the readdressing sheet or the address map"),
  ("w", "Write all three to the project's folder"),
  ("q", "Quit. Each change is saved as it's made"),
]

// `columns` is the screen's width.
pub fn show(edit app: App, columns: Size) {
  match app.dialog else return {
    :add_module => add_module(edit app)
    :signals => signals(edit app)
    :new_rail => rail_form(edit app, "New rail", columns)
    :edit_rail => rail_form(edit app, "Edit rail", columns)
    :install => confirm_install(edit app, columns)
    :revert => confirm_revert(edit app, columns)
    :help => help(edit app, columns)
  }
}

// A dialog's sides would cut numbers and codes short, so the rows beside it are cleared. That comes
// before it's laid out, so the caller says how many rows its children take.
fn boxed(name: Str, title: Str, width: Size, rows: Size, gap: Size = 0, children: fn()) {
  ui.overlay(:center, width: :fill, height: :fixed(rows + 2), () => {})
  ui.dialog(name, title, width: :fixed(width), gap: gap, children)
}

// How many rows a paragraph takes, inside the borders and padding of a dialog of this width.
fn text_rows(text: Str, width: Size) -> Size {
  if text.is_empty() { 1 } else { tui.wrap([Run { text }], max(width - 4, 1)).size }
}

fn hint(keys: Str) { ui.label(keys, style: styles.muted) }

// Ends a dialog with its line of help, and lets Esc close it.
fn footer(edit app: App, keys: Str) {
  hint(keys)
  if ui.is_pressed(:escape) { app.dialog = none }
}

// The columns are measured here, since a large catalog would take too long at every key.
pub fn open_add_module(edit app: App) {
  parts = app.editor.plan.draft.layout.catalog.parts
  app.part_widths = PartColumn.all.map(column => {
    var widest = column.least_width
    for part in parts {
      widest = max(widest, tui.display_width(part_cell(part, column)))
    }

    if column is :code { min(widest, max_code_width) } else { widest }
  })

  app.dialog = :add_module
}

// If the screen is narrower than the list, the descriptions give way.
fn add_module(edit app: App) {
  parts = app.editor.plan.draft.layout.catalog
  columns = PartColumn.all.map(column => ui.TableColumn {
    title: column.title,
    width: if column is :description { :fill } else { :fixed(app.part_widths[Int(column)]) },
    align: column.align,
  })

  list_rows = min(parts.parts.size + 1, 16)
  boxed("add", "Add a module", app.part_widths.sum() + part_list_margins, list_rows + 1, () => {
    app.chosen_part = ui.table_list(
      "parts",
      columns,
      parts.parts.size,
      app.chosen_part,
      height: :at_most(list_rows),
      (row, index) => {
        column = PartColumn.all[index]
        ui.label(part_cell(parts.parts[row], column), align: column.align)
      },
    )
    if ui.is_pressed(:enter) {
      app.editor.add_module(app.chosen_part) catch refusal { app.notice = refusal.message }
      app.dialog = none
    }

    footer(edit app, "↑↓ part  Enter add  Esc cancel")
  })
}

fn part_cell(part: Part, column: PartColumn) -> Text {
  match column {
    :code => part.code
    :description => part.description
    :width => "{short(part.width)} mm"
    :voltage => part.voltage.label()
    :draw => "{amps(part.draw)} A"
  }
}

// What's typed is kept whenever the user leaves its row, so a list of names can be typed straight
// down.
fn signals(edit app: App) {
  module = copy (app.editor.selected() else panic("signals are only opened on a module"))
  list_rows = min(module.part.channels + 1, 17)
  boxed("signals", "Signals of {module.tag()} {module.part.code}", 70, list_rows + 3, () => {
    was = app.signal_form.channel
    var channel = ui.table_list(
      "channels",
      SignalColumn.all.map(column => ui.TableColumn { title: column.title, width: column.width }),
      module.part.channels,
      was,
      takes_focus: false,
      height: :at_most(list_rows),
      (row, index) => signal_cell(app.editor.plan, module, row, SignalColumn.all[index]),
    )
    ui.separator()
    if field("Name", edit app.signal_form.name) { channel += 1 }
    hint("↑↓ channel  Enter next  Esc done")

    if ui.is_pressed(:escape) or channel == module.part.channels {
      app.keep_signal_name()
      app.dialog = none
    } else if channel != was {
      app.keep_signal_name()
      app.open_signal(channel)
    }
  })
}

fn signal_cell(plan: Plan, module: Module, channel: Size, column: SignalColumn) {
  signal = SignalId { module: module.id, channel }
  style = if plan.has_installed() and plan.changes.has(signal) { styles.shifted } else { Style {} }

  match column {
    :channel => ui.label("{channel + 1}")
    :address => ui.label(label_or(plan.draft.addresses.get(signal), "-"), style: style)
    :installed => ui.label(label_or(plan.installed.addresses.get(signal), "-"))
    :signal => ui.label(module.signal_name(channel))
  }
}

fn rail_form(edit app: App, title: Str, columns: Size) {
  width = min(columns, 50)
  boxed("rail", title, width, text_rows(app.rail_form.problem, width) + 5, () => {
    if field("Name", edit app.rail_form.name) { app.submit_rail_form() }
    if field("Length, mm", edit app.rail_form.length) { app.submit_rail_form() }
    if field("Inputs from", edit app.rail_form.inputs_from) { app.submit_rail_form() }
    if field("Outputs from", edit app.rail_form.outputs_from) { app.submit_rail_form() }
    ui.text(app.rail_form.problem, style: styles.alarm)
    footer(edit app, "Tab next field  Enter accept  Esc cancel")
  })
}

// Returns true at Enter.
fn field(title: Str, edit value: Text) -> Bool {
  var is_submitted = false
  ui.row(() => {
    ui.label(title, style: styles.muted, width: :fixed(14))
    is_submitted = ui.text_input(title, edit value)
  })

  is_submitted
}

fn confirm_install(edit app: App, columns: Size) {
  explanation = "Addresses will be compared with it from now on. That empties the readdressing sheet, so write the sheets first if you still need them."
  warnings = install_warnings(app.editor.plan)
  width = min(columns, 60)
  rows = text_rows(explanation, width) + warnings.sum(text => text_rows(text, width) + 1) + 2
  boxed("install", "Mark this layout as installed?", width, rows, gap: 1, () => {
    ui.text(explanation)
    for warning in warnings { ui.text(warning, style: styles.alarm) }
    if ui.is_pressed(:char('y')) {
      app.request = :mark_installed
      app.dialog = none
    }

    footer(edit app, "y mark it  Esc cancel")
  })
}

fn install_warnings(plan: Plan) -> List<Text> {
  var warnings = List<Text>()
  if plan.draft.overfilled_count() > 0 {
    warnings.push("A rail is overfilled, so this layout can't be built.")
  }

  // There may be too many pushes to list, and the sheets have them all.
  pushed = pushes.all(plan.draft.value)
  if pushed.first() is some(first) {
    others = if pushed.size > 1 { " The sheets list all {pushed.size} pushes." } else { "" }
    warnings.push(first.sentence(plan.draft.layout.rails[first.rail].name) + others)
  }

  warnings
}

fn confirm_revert(edit app: App, columns: Size) {
  explanation = "The rails and modules go back to how they were marked, and any that you've added since are dropped. Modules that stay keep their signals' names."
  width = min(columns, 60)
  rows = text_rows(explanation, width) + 2
  boxed("revert", "Go back to the installed version?", width, rows, gap: 1, () => {
    ui.text(explanation)
    if ui.is_pressed(:char('y')) {
      app.editor.revert() catch refusal { app.notice = refusal.message() }
      app.dialog = none
    }

    footer(edit app, "y go back  Esc cancel")
  })
}

fn help(edit app: App, columns: Size) {
  explanation = "A box holds a feed, with its load, and the modules that it supplies. A module shows its first address, and after ← the installed one. A rail's inputs or outputs begin at its start, such as 32 or 1.2, or else follow the rail above. If earlier addresses run past a start, its block is pushed after them."
  width = min(columns, 78)
  boxed("help", "Keys", width, key_guide.size + text_rows(explanation, width) + 3, gap: 1, () => {
    ui.column(
      () => for (keys, meaning) in key_guide {
        ui.row(() => {
          ui.label(keys, style: Style { bold: true }, width: :fixed(11))
          ui.label(meaning)
        })
      }
    )
    ui.text(explanation)
    footer(edit app, "Esc close")
  })
}
