// Runs the view with no terminal and no files, which is quicker than running main.
import extra/term_ui as ui
import ../../app { App }
import ../../editor { Editor }
import ../../helpers { installed_plan, tags }
import ../../plan { Plan }
import ../../starts { Starts }
import ../../view

pub data Driver { app: App, session: ui.Session }

pub fn Driver.new(plan: Plan, size: (Int, Int) = (80, 24)) -> Driver {
  Driver { app: App { title: "mill", editor: Editor(plan) }, session: ui.Session.new(size) }
}

// Opens a plan whose rails are installed as they are.
pub fn Driver.installed(rails: Str) -> Driver { Driver(installed_plan(rails)) }

// Returns the text on the screen after these keys are typed.
pub fn Driver.press(edit self, keys: Str) -> Text {
  @session.send_keys(keys)
  frame = @session.render((edit provider) => with ui.View = edit provider {
    view.show(edit @app)

    // This stands in for main, in a folder whose catalog hasn't changed.
    if @app.request.take() is :mark_installed { @app.editor.mark_installed() }
  })

  frame.text()
}

pub fn Driver.tags(self) -> Text { tags(@app.editor.plan.draft.layout.value) }

pub fn Driver.starts(self) -> List<Starts> { @app.editor.rails().map(rail => rail.starts) }

pub fn shows_lines(screen: Str, lines: Str) -> Bool {
  screen.lines().map(line => line.trim_end()).join("\n").contains(lines)
}

// A screen's height, with room for a few rows of a sheet.
pub type Rows = Int where 12 <= it <= 30
