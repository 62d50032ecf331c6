// What the screen shows, and what each key does.
import extra/term_ui as ui
import extra/tui { Key, Run, Style }
import ./editor { Direction, Editor }
import ./lanes
import ./units { amps, short }

pub data App { title: Text, editor: Editor }

const direction_keys: List<(Key, Direction)> = [
  (:left, :left),
  (:right, :right),
  (:up, :up),
  (:down, :down),
  (:home, :start),
  (:end, :end),
  (:char('h'), :left),
  (:char('l'), :right),
  (:char('k'), :up),
  (:char('j'), :down),
]

// This runs again after every key, so change the state only inside a handler.
pub fn show(edit app: App) {
  title_bar(app)
  lanes.show(app.editor, :fill)
  selection_line(app.editor)
  handle_keys(edit app)
  ui.key_help()
}

fn title_bar(app: App) {
  ui.row(gap: 2, padding: (1, 0), style: Style { reverse: true }, () => {
    ui.label("Rail Planner · {app.title}", style: Style { bold: true }, width: :fill)
    ui.label(app.editor.plan.summary())
  })
}

fn selection_line(editor: Editor) {
  module = editor.selected() else return ui.label("")
  part = module.part
  details =
    "{part.description} · {short(part.width)} mm · {amps(part.draw)} A at {part.voltage.label()}"
  ui.styled_text(
    [
      Run { text: " {module.tag()} {part.code} ", style: Style { bold: true } },
      Run { text: details },
    ],
    wraps: false,
  )
}

fn handle_keys(edit app: App) {
  for (key, direction) in direction_keys {
    if ui.is_pressed(key) { app.editor.step(direction) }
  }

  if ui.is_pressed(:char('q'), help: "quit") { ui.quit() }
}
