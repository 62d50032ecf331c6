// A Session runs the view with no terminal.
import ./helpers { at, installed_plan }
import ./plan { Plan }

const up = "\x1b[A"
const down = "\x1b[B"
const right = "\x1b[C"
const end = "\x1b[F"

type Driver { app: App, session: ui.Session }

fn Driver.new(plan: Plan, size: (Int, Int) = (80, 24)) -> Driver {
  Driver { app: App { title: "mill", editor: Editor(plan) }, session: ui.Session.new(size) }
}

// Returns the text on the screen after these keys are typed.
fn Driver.press(edit self, keys: Str) -> Text {
  @session.send_keys(keys, uses_alt: false)
  @session.render((edit provider) => with ui.View = edit provider { show(edit @app) }).text()
}

fn open(rails: Str) -> Driver { Driver(installed_plan(rails)) }

fn shows_lines(screen: Str, lines: Str) -> Bool {
  screen.lines().map(line => line.trim_end()).join("\n").contains(lines)
}

test "a lane boxes each feed with the modules that it supplies" {
  var driver = open("DI8 DO4 DI2-AC | ")
  screen = driver.press(right)
  expect shows_lines(screen, """
     R1  ███░░░░░░░░░ 72 of 300 mm · 2 feeds
     ╭─FEED──┬─M1────┬▼M2────╮╭─FEED──┬─M3────╮
     │F24-4  │DI8    │DO4    ││F230-6 │DI2-AC │
     │24VDC  │I0.0   │Q0.0   ││230VAC │I1.0   │
     │56%    │       │       ││1%     │       │
     ┕━━━━━━━┷━━━━━━━┷━━━━━━━┙┕━━━━━━━┷━━━━━━━┙
     R2  ░░░░░░░░░░░░ 0 of 300 mm · 0 feeds
    """)
  expect screen.contains("M2 DO4 4 digital outputs · 12 mm · 2 A at 24VDC")
}

test "the cursor stays on a module, or on an empty rail" {
  var driver = open("DI8 DO4 AI2 | DI4 DI4 | ")
  for (keys, cursor) in [
    ("hk", at(0, 0)),
    ("llll", at(0, 2)),
    (down, at(1, 1)),
    ("jj", at(2, 0)),
    (up + end, at(1, 1)),
  ] {
    _ = driver.press(keys)
    expect driver.app.editor.cursor == cursor
  }
}

test "the lanes scroll to the cursor" {
  var driver = open("DI4 | DI4 | DI4 | DI4 | " + "DI8 ".repeat(30))
  expect not driver.press("").contains("R5")
  first = driver.press("jjjj")
  expect first.contains("▼M5") and first.contains("›") and not first.contains("‹")
  expect first.contains("384 of 300 mm, 84 mm over")
  last = driver.press(end)
  expect last.contains("▼M34") and last.contains("‹") and not last.contains("›")
}

test "a screen of any size can be drawn" (columns: u8, rows: u8) {
  var driver = Driver(installed_plan("DI8 DO2-AC AI2 | "), (Int(columns), Int(rows)))
  _ = driver.press(end)
}
