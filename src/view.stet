// What the screen shows, and what each key does.
import extra/term_ui as ui
import ./catalog { Catalog }

pub fn show(parts: Catalog) {
  ui.panel("Catalog", height: :fill, () => {
    for part in parts.parts { ui.label("{part.code.pad_end(8)}{part.description}") }
  })

  if ui.is_pressed(:char('q'), help: "quit") { ui.quit() }
  ui.key_help()
}
