// What the screen shows, and what each key does.
import extra/term_ui as ui
import extra/tui { Event, Key, Run, Style }
import ./app { App, Dialog, Preview }
import ./dialogs
import ./editor { Direction, Editor }
import ./lanes
import ./pushes
import ./shifts
import ./styles
import ./units { amps, short }

const min_panel_rows = 5
const scroll_columns = 8

// A list leaves this much room even when it draws no scroll bar.
const scroll_bar_columns = 1

const direction_keys: List<(Key, Direction)> = [
  (:left, :left),
  (:right, :right),
  (:up, :up),
  (:down, :down),
  (:home, :start),
  (:end, :end),
  (:char('h'), :left),
  (:char('l'), :right),
  (:char('k'), :up),
  (:char('j'), :down),
]

// This runs again after every key, so change the state only inside a handler.
pub fn show(edit app: App) {
  title_bar(app)
  save_warning(app)

  ui.intercept_keys(event => {
    if is_ignored(event, app.dialog) { return true }
    app.notice.clear()
    false
  })

  if app.preview is not none { show_preview(edit app) } else { show_lanes(edit app) }
}

// Alt only serves to move or delete by a word in a field.
fn is_ignored(event: Event, dialog: Dialog?) -> Bool {
  :key(key, mods) = event else return false
  is_word_key = mods is :alt and key is :char('b' | 'f' | 'd') | :backspace | :left | :right
  mods.has_alt and not (is_word_key and dialog is some(:signals | :new_rail | :edit_rail))
}

fn show_lanes(edit app: App) {
  var screen_columns: Size = 0
  ui.with_size((columns, rows) => {
    screen_columns = columns
    lane_count = ((rows - min_panel_rows) / lanes.lane_rows).clamp(1, app.editor.rails().size)
    ui.canvas(
      height: :fixed(lane_count * lanes.lane_rows),
      (edit frame) => lanes.draw(edit frame, app.editor),
    )
    ui.panel(
      "Changed addresses",
      height: :fill,
      padding: (1, 0),
      border_style: styles.muted,
      () => {
        ui.canvas((edit frame) => shifts.draw(edit frame, app.editor.plan))
      },
    )
  })

  status_line(app)
  lane_keys(edit app)
  ui.row(height: :fixed(1), padding: (1, 0), () => if app.dialog is none { ui.key_help() })
  dialogs.show(edit app, screen_columns)

  // A tall dialog covers the warning at the top.
  if app.dialog is not none and app.save_problem is not none {
    ui.overlay(:bottom_left, width: :fill, () => save_warning(app))
  }
}

fn show_preview(edit app: App) {
  edit preview = app.preview else return
  ui.with_size((columns, _) => show_sheet(edit preview, columns))
  ui.label(" {app.notice}", style: styles.shifted)

  if ui.is_pressed(:escape, help: "back") or ui.is_pressed(:char('q')) { app.preview = none }
  sheet_keys(edit app)
  if ui.is_pressed(:char('w'), help: "write all to files") { app.request = :write_sheets }
  ui.key_help()
}

fn show_sheet(edit preview: Preview, columns: Size) {
  furthest = max(preview.columns + scroll_bar_columns - columns, 0)

  // The screen may have been widened since the last key.
  first_column = min(preview.first_column, furthest)
  ui.scroll_list(preview.sheet.name, preview.lines.size, row => ui.row(() => {
    // The margin marks a line that's cut, so that the end of a code can't pass for the whole.
    line = preview.lines[row]
    ui.label(if first_column > 0 and not line.is_blank() { "‹" } else { " " }, width: :fixed(1))
    ui.label(line, width: :fill, first_column: first_column + 1)
  }))

  if ui.is_pressed(:left) { preview.first_column = max(first_column - scroll_columns, 0) }
  if ui.is_pressed(:right) {
    preview.first_column = min(first_column + scroll_columns, furthest)
  }
}

fn title_bar(app: App) {
  ui.row(gap: 2, padding: (1, 0), style: Style { reverse: true }, () => {
    ui.label("Rail Planner · {app.title}", style: Style { bold: true }, width: :fill)
    overfilled = app.editor.plan.draft.overfilled_count()
    if overfilled > 0 {
      ui.label("{overfilled.with_noun("rail", "rails")} overfilled", style: styles.alarm)
    }

    pushed = pushes.all(app.editor.plan.draft.value).size
    if pushed > 0 {
      ui.label("{pushed.with_noun("block", "blocks")} pushed", style: styles.alarm)
    }

    ui.label(app.editor.plan.summary())
  })
}

fn save_warning(app: App) {
  problem = app.save_problem else return
  ui.label(" Not saved: {problem}", style: styles.alarm)
}

fn status_line(app: App) {
  if not app.notice.is_empty() { return ui.label(" {app.notice}", style: styles.shifted) }
  module = app.editor.selected() else return ui.label("")
  if app.editor.is_carrying() {
    return ui.label(
      " Carrying {module.tag()}. The arrows move it along and among the rails.",
      style: styles.shifted,
    )
  }

  part = module.part
  details =
    "{part.description} · {short(part.width)} mm · {amps(part.draw)} A at {part.voltage.label()}"
  ui.styled_text(
    [
      Run { text: " {module.tag()} {part.code} ", style: Style { bold: true } },
      Run { text: details },
    ],
    wraps: false,
  )
}

fn lane_keys(edit app: App) {
  for (key, direction) in direction_keys {
    if ui.is_pressed(key) { app.editor.step(direction) }
  }

  if app.editor.is_carrying() { carrying_keys(edit app.editor) } else { browsing_keys(edit app) }
}

fn carrying_keys(edit editor: Editor) {
  if ui.is_pressed(:char(' '), help: "put down") or ui.is_pressed(:enter) { editor.put_down() }
  if ui.is_pressed(:escape, help: "put back") { editor.put_back() }
}

fn browsing_keys(edit app: App) {
  if ui.is_pressed(:char('a'), help: "add") { dialogs.open_add_module(edit app) }
  if app.editor.selected() is not none { module_keys(edit app) }
  rail_keys(edit app)
  sheet_keys(edit app)
  if ui.is_pressed(:char('w')) { app.request = :write_sheets }
  if ui.is_pressed(:char('I')) {
    app.dialog = :install
    app.request = :check_before_marking
  }

  if ui.is_pressed(:char('R')) { app.ask_to_revert() }
  if ui.is_pressed(:char('u')) and not app.editor.undo() { app.notice = "There's nothing to undo." }

  if ui.is_pressed(:char('U')) and not app.editor.redo() { app.notice = "There's nothing to redo." }
  if ui.is_pressed(:char('?'), help: "keys") { app.dialog = :help }
  if ui.is_pressed(:char('q'), help: "quit") { ui.quit() }
}

fn module_keys(edit app: App) {
  if ui.is_pressed(:char(' '), help: "move") { app.editor.pick_up() }
  if ui.is_pressed(:enter) { app.open_signal(0) }
  if ui.is_pressed(:char('x'), help: "remove") or ui.is_pressed(:delete) {
    app.editor.remove_module()
  }
}

fn rail_keys(edit app: App) {
  if ui.is_pressed(:char('n')) { app.open_new_rail() }
  if ui.is_pressed(:char('e')) { app.open_edit_rail() }
  if ui.is_pressed(:char('[')) { app.editor.shift_rail(-1) }
  if ui.is_pressed(:char(']')) { app.editor.shift_rail(1) }
  if ui.is_pressed(:char('F')) {
    app.notice = "Each rail's starts are fixed at its first addresses."
    app.editor.fix_starts() catch refusal { app.notice = refusal.message }
  }

  if ui.is_pressed(:char('X')) {
    app.editor.remove_rail() catch refusal { app.notice = refusal.message }
  }
}

fn sheet_keys(edit app: App) {
  if ui.is_pressed(:char('p'), help: "parts") { app.open_preview(:parts) }
  if ui.is_pressed(:char('r'), help: "readdressing") { app.open_preview(:readdressing) }
  if ui.is_pressed(:char('m'), help: "map") { app.open_preview(:addresses) }
}
