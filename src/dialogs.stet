// The boxes that open over the lanes.
import extra/term_ui as ui
import extra/tui { Key, Run, Style }
import ./addressing { SignalId, label_or }
import ./app { App }
import ./catalog { Part }
import ./layout { Module }
import ./plan { Plan }
import ./pushes
import ./styles
import ./units { amps, short }

// What term_ui puts around a dialog's contents, and above a list's.
const border_rows = 2
const border_and_padding_columns = 4
const header_rows = 1

table PartColumn | title: Str    | least_width: Size | align: ui.Align {
  code           | "Part"        | 14                | :left
  description    | "Description" | 30                | :left
  width          | "Width"       | 8                 | :right
  voltage        | "Voltage"     | 7                 | :right
  draw           | "Draw"        | 8                 | :right
}

// On 80 columns, this leaves room for the longest figures.
const max_code_width = 30

// What the list of parts takes besides its cells: borders, padding, gaps and a scroll bar.
const part_list_margins = 9

table SignalColumn | title: Str  | width: ui.Length {
  channel          | "Channel"   | :fixed(7)
  address          | "Address"   | :fixed(10)
  installed        | "Installed" | :fixed(10)
  signal           | "Signal"    | :fill
}

// A longer list scrolls.
const max_part_rows = 15
const max_signal_rows = 16

const key_guide: List<(Text, Text)> = [
  ("←↓↑→ hjkl", "Select a module. Home and End go to a rail's ends"),
  ("Space", "Pick it up, and put it down. Esc puts it back"),
  ("a", "Add a module to the right of it"),
  ("x Delete", "Remove it"),
  ("Enter", "List and name its signals"),
  ("n e X", "Add a rail, edit this one and its starts, or remove it"),
  ("[ ]", "Move this rail up or down"),
  ("F", "Fix every rail's starts at its first addresses"),
  ("u U", "Undo, redo"),
  ("I", "Mark this layout as the installed version"),
  ("R", "Go back to the installed version"),
  ("p r m", "Read the parts list, the readdressing sheet or the address map"),
  ("w", "Write all three to the project's folder"),
  ("q", "Quit. Each change is saved as it's made"),
]

// `columns` is the screen's width.
pub fn show(edit app: App, columns: Size) {
  match app.dialog else return {
    :add_module => add_module(edit app)
    :signals => signals(edit app)
    :new_rail => rail_form(edit app, "New rail", columns)
    :edit_rail => rail_form(edit app, "Edit rail", columns)
    :install => confirm_install(edit app, columns)
    :revert => confirm_revert(edit app, columns)
    :help => help(edit app, columns)
  }
}

// A box's items go from top to bottom. Esc closes it, and so does any `accept_key`.
data DialogBox {
  name: Text,
  title: Text,
  width: Size,
  gap: Size = 0,
  items: List<Item>,
  accept_key: Key? = none,
}

type Item =
  | paragraph(Text)
  | warning(Text)
  | hint(Text)
  | separator
  | field(Field)
  | part_list(count: Size)
  | signal_list(Module)
  | key_list

table Field    | title: Str {
  signal_name  | "Name"
  rail_name    | "Name"
  length       | "Length, mm"
  inputs_from  | "Inputs from"
  outputs_from | "Outputs from"
}

type Outcome = still_open | accepted | escaped

fn DialogBox.show(self, edit app: App) -> Outcome {
  // A box's sides would cut numbers and codes short, so the rows beside it are cleared. term_ui
  // only reports a dialog's height a frame later, so it's worked out from the items.
  heights = @items.map(item => item.rows(max(@width - border_and_padding_columns, 1)))
  rows = heights.sum() + @gap * (@items.size - 1) + border_rows
  ui.overlay(:center, width: :fill, height: :fixed(rows), () => {})

  var outcome = Outcome.still_open
  ui.dialog(@name, @title, width: :fixed(@width), gap: @gap, () => {
    for index, item in @items { item.show(edit app, heights[index]) }
    if @accept_key is some(key) and ui.is_pressed(key) { outcome = :accepted }
    if ui.is_pressed(:escape) { outcome = :escaped }
  })

  if outcome is not :still_open { app.dialog = none }
  outcome
}

fn Item.rows(self, columns: Size) -> Size {
  match self {
    :paragraph(text) | :warning(text) => {
      if text.is_empty() { 1 } else { tui.wrap([Run { text }], columns).size }
    }
    :hint(_) | :separator | :field(_) => 1
    :part_list(count) => header_rows + min(count, max_part_rows)
    :signal_list(module) => header_rows + min(module.part.channels, max_signal_rows)
    :key_list => key_guide.size
  }
}

fn Item.show(self, edit app: App, rows: Size) {
  match self {
    :paragraph(text) => ui.text(text)
    :warning(text) => ui.text(text, style: styles.alarm)
    :hint(keys) => ui.label(keys, style: styles.muted)
    :separator => ui.separator()
    :field(field) => field.show(edit app)
    :part_list(_) => part_list(edit app, rows)
    :signal_list(module) => signal_list(edit app, module, rows)
    :key_list => key_list()
  }
}

fn Field.show(self, edit app: App) {
  ui.row(() => {
    edit value = match self {
      :signal_name => app.signal_form.name
      :rail_name => app.rail_form.name
      :length => app.rail_form.length
      :inputs_from => app.rail_form.inputs_from
      :outputs_from => app.rail_form.outputs_from
    }

    ui.label(@title, style: styles.muted, width: :fixed(14))
    if ui.text_input(@title, edit value) {
      if self is :signal_name { app.submit_signal_name() } else { app.submit_rail_form() }
    }
  })
}

// The columns are measured here, since a large catalog would take too long at every key.
pub fn open_add_module(edit app: App) {
  parts = app.editor.plan.draft.layout.catalog.parts
  app.part_widths = PartColumn.all.map(column => {
    var widest = column.least_width
    for part in parts {
      widest = max(widest, tui.display_width(part_cell(part, column)))
    }

    if column is :code { min(widest, max_code_width) } else { widest }
  })

  app.dialog = :add_module
}

fn add_module(edit app: App) {
  box = DialogBox {
    name: "add",
    title: "Add a module",
    width: app.part_widths.sum() + part_list_margins,
    items: [
      :part_list(app.editor.plan.draft.layout.catalog.parts.size),
      :hint("↑↓ part  Enter add  Esc cancel"),
    ],
    accept_key: :enter,
  }

  if box.show(edit app) is :accepted {
    app.editor.add_module(app.chosen_part) catch refusal { app.notice = refusal.message }
  }
}

// If the screen is narrower than the list, the descriptions give way.
fn part_list(edit app: App, rows: Size) {
  parts = app.editor.plan.draft.layout.catalog
  columns = PartColumn.all.map(column => ui.TableColumn {
    title: column.title,
    width: if column is :description { :fill } else { :fixed(app.part_widths[Int(column)]) },
    align: column.align,
  })

  app.chosen_part = ui.table_list(
    "parts",
    columns,
    parts.parts.size,
    app.chosen_part,
    height: :at_most(rows),
    (row, index) => {
      column = PartColumn.all[index]
      ui.label(part_cell(parts.parts[row], column), align: column.align)
    },
  )
}

fn part_cell(part: Part, column: PartColumn) -> Text {
  match column {
    :code => part.code
    :description => part.description
    :width => "{short(part.width)} mm"
    :voltage => part.voltage.label()
    :draw => "{amps(part.draw)} A"
  }
}

// What's typed is kept whenever the user leaves its row, so a list of names can be typed straight
// down.
fn signals(edit app: App) {
  module = copy (app.editor.selected() else panic("signals are only opened on a module"))
  box = DialogBox {
    name: "signals",
    title: "Signals of {module.tag()} {module.part.code}",
    width: 70,
    items: [
      :signal_list(module),
      :separator,
      :field(:signal_name),
      :hint("↑↓ channel  Enter next  Esc done"),
    ],
  }

  if box.show(edit app) is :escaped { app.keep_signal_name() }
}

fn signal_list(edit app: App, module: Module, rows: Size) {
  channel = ui.table_list(
    "channels",
    SignalColumn.all.map(column => ui.TableColumn { title: column.title, width: column.width }),
    module.part.channels,
    app.signal_form.channel,
    takes_focus: false,
    height: :at_most(rows),
    (row, index) => signal_cell(app.editor.plan, module, row, SignalColumn.all[index]),
  )
  if channel != app.signal_form.channel {
    app.keep_signal_name()
    app.open_signal(channel)
  }
}

fn signal_cell(plan: Plan, module: Module, channel: Size, column: SignalColumn) {
  signal = SignalId { module: module.id, channel }
  style = if plan.has_installed() and plan.changes.has(signal) { styles.shifted } else { Style {} }

  match column {
    :channel => ui.label("{channel + 1}")
    :address => ui.label(label_or(plan.draft.addresses.get(signal), "-"), style: style)
    :installed => ui.label(label_or(plan.installed.addresses.get(signal), "-"))
    :signal => ui.label(module.signal_name(channel))
  }
}

fn rail_form(edit app: App, title: Str, columns: Size) {
  box = DialogBox {
    name: "rail",
    title,
    width: min(columns, 50),
    items: [
      :field(:rail_name),
      :field(:length),
      :field(:inputs_from),
      :field(:outputs_from),
      :warning(app.rail_form.problem),
      :hint("Tab next field  Enter accept  Esc cancel"),
    ],
  }

  _ = box.show(edit app)
}

// Returns true at y.
fn confirm(edit app: App, question: Str, columns: Size, take items: List<Item>) -> Bool {
  box = DialogBox {
    name: question,
    title: question,
    width: min(columns, 60),
    gap: 1,
    items,
    accept_key: :char('y'),
  }

  box.show(edit app) is :accepted
}

fn confirm_install(edit app: App, columns: Size) {
  explanation = "Addresses will be compared with it from now on. That empties the readdressing sheet, so write the sheets first if you still need them."
  warnings = install_warnings(app.editor.plan).map(text => Item.warning(text))
  items = [Item.paragraph(explanation)] + warnings + [:hint("y mark it  Esc cancel")]
  if confirm(edit app, "Mark this layout as installed?", columns, items) {
    app.request = :mark_installed
  }
}

fn install_warnings(plan: Plan) -> List<Text> {
  var warnings = List<Text>()
  if plan.draft.overfilled_count() > 0 {
    warnings.push("A rail is overfilled, so this layout can't be built.")
  }

  // There may be too many pushes to list, and the sheets have them all.
  pushed = pushes.all(plan.draft.value)
  if pushed.first() is some(first) {
    others = if pushed.size > 1 { " The sheets list all {pushed.size} pushes." } else { "" }
    warnings.push(first.sentence(plan.draft.layout.rails[first.rail].name) + others)
  }

  warnings
}

fn confirm_revert(edit app: App, columns: Size) {
  explanation = "The rails and modules go back to how they were marked, and any that you've added since are dropped. Modules that stay keep their signals' names."
  items: List<Item> = [:paragraph(explanation), :hint("y go back  Esc cancel")]
  if confirm(edit app, "Go back to the installed version?", columns, items) {
    app.editor.revert() catch refusal { app.notice = refusal.message() }
  }
}

fn help(edit app: App, columns: Size) {
  explanation = "A box holds a feed, with its load, and the modules that it supplies. A module shows its first address, and after ← the installed one. A rail's inputs or outputs begin at its start, such as 32 or 1.2, or else follow the rail above. If earlier addresses run past a start, its block is pushed after them."
  box = DialogBox {
    name: "help",
    title: "Keys",
    width: min(columns, 78),
    gap: 1,
    items: [:key_list, :paragraph(explanation), :hint("Esc close")],
  }

  _ = box.show(edit app)
}

fn key_list() {
  ui.column(
    () => for (keys, meaning) in key_guide {
      ui.row(() => {
        ui.label(keys, style: Style { bold: true }, width: :fixed(11))
        ui.label(meaning)
      })
    }
  )
}
