// The boxes that open over the lanes.
import extra/term_ui as ui
import ./app { App }
import ./catalog { Part }
import ./lanes
import ./units { amps, short }

const part_columns = [
  ui.TableColumn { title: "Part", width: :fixed(14) },
  ui.TableColumn { title: "Description" },
  ui.TableColumn { title: "Width", width: :fixed(8), align: :right },
  ui.TableColumn { title: "Voltage", width: :fixed(7), align: :right },
  ui.TableColumn { title: "Draw", width: :fixed(8), align: :right },
]

pub fn show(edit app: App) {
  match app.dialog else return {
    :add_module => add_module(edit app)
    :new_rail => rail_form(edit app, "New rail")
    :edit_rail => rail_form(edit app, "Edit rail")
  }
}

// Ends a dialog with its line of help, and lets Esc close it.
fn footer(edit app: App, help: Str) {
  if ui.is_pressed(:escape, help: help) { app.dialog = none }
  ui.key_help()
}

fn add_module(edit app: App) {
  parts = app.editor.plan.draft.layout.catalog
  ui.dialog("add", "Add a module", width: :fixed(76), () => {
    app.chosen_part = ui.table_list(
      "parts",
      part_columns,
      parts.parts.size,
      app.chosen_part,
      height: :at_most(16),
      (row, column) => {
        ui.label(part_cell(parts.parts[row], column), align: part_columns[column].align)
      },
    )
    if ui.is_pressed(:enter, help: "add") {
      app.editor.add_module(app.chosen_part) catch refusal { app.notice = refusal.message }
      app.dialog = none
    }

    footer(edit app, "cancel")
  })
}

fn part_cell(part: Part, column: Size) -> Text {
  match column {
    0 => part.code
    1 => part.description
    2 => "{short(part.width)} mm"
    3 => part.voltage.label()
    else => "{amps(part.draw)} A"
  }
}

fn rail_form(edit app: App, title: Str) {
  ui.dialog("rail", title, () => {
    if field("Name", edit app.rail_form.name) { app.submit_rail_form() }
    if field("Length, mm", edit app.rail_form.length) { app.submit_rail_form() }
    ui.label(app.rail_form.problem, style: lanes.alarm_style)
    ui.label("Tab next field  Enter accept  Esc cancel", style: lanes.muted_style)
    if ui.is_pressed(:escape) { app.dialog = none }
  })
}

// Returns true at Enter.
fn field(title: Str, edit value: Text) -> Bool {
  var is_submitted = false
  ui.row(() => {
    ui.label(title, style: lanes.muted_style, width: :fixed(12))
    is_submitted = ui.text_input(title, edit value)
  })

  is_submitted
}
