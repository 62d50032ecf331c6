// Moving and removing modules, naming their signals, and editing rails.
import server/scenarios { write_file }
import ../catalog { Catalog }
import ../helpers { at, installed_plan }
import ../plan_file
import ./support/driver { Driver, shows_lines }
import ./support/machine { map_rows, on_machine, open, press, quit, saved_plan, saved_text, screen }
import ./support/typing { clear_field, delete, down, end, escape, home, left, right, up }

test "the cursor stays on a module, or on an empty rail" {
  var driver = Driver.installed("DI8 DO4 AI2 | DI4 DI4 | ")
  for (keys, cursor) in [
    ("hk", at(0, 0)),
    ("llll", at(0, 2)),
    (down, at(1, 1)),
    ("jj", at(2, 0)),
    (up + end, at(1, 1)),
    (home, at(1, 0)),
    (right + left, at(1, 0)),
  ] {
    _ = driver.press(keys)
    expect driver.app.editor.cursor == cursor
  }
}

test "feeds and addresses follow a module as it's carried" {
  var driver = Driver.installed("DI8 DI4 | DI2-AC")
  screen = driver.press("l j")
  expect shows_lines(screen, """
     ╭─FEED──┬─M3────╮╭─FEED──┬◆M2────╮
     │F230-6 │DI2-AC ││F24-4  │DI4    │
     │230VAC │I1.0   ││24VDC  │I1.2   │
     │1%     │←I1.4  ││3%     │←I1.0  │
    """)
  expect screen.contains("6 readdressed") and screen.contains("Carrying M2")
}

// Returns the order of three modules after each group of keys has been typed.
fn order_after(groups: [Str]) -> Text {
  var driver = Driver.installed("DI8 DO4 | AI2 | ")
  for keys in groups { _ = driver.press(keys) }
  driver.tags()
}

test order_after {
  [" l "]           => "M2 M1 | M3 | "
  [" jl\r"]         => "M2 | M3 M1 | "
  [" jjjjhh "]      => "M2 | M3 | M1"
  ["j k", end, " "] => "M1 M2 M3 |  | "
  [" jl", escape]   => "M1 M2 | M3 | "
  [" jl u"]         => "M1 M2 | M3 | "
  [" jl uU"]        => "M2 | M3 M1 | "
  [" jl u l U"]     => "M2 M1 | M3 | "
  [" l  hl u"]      => "M1 M2 | M3 | "
  ["jj k"]          => "M1 M2 | M3 | "
}

test "a removed module's feed goes with it, and undo brings both back" {
  var driver = Driver.installed("DI8 DI2-AC")
  screen = driver.press("l" + each("x", delete))
  expect screen.contains("▼M1") and screen.contains("2 removed") and not screen.contains("F230-6")
  expect driver.press("xx").contains("Empty.")
  expect driver.press("uu").contains("F230-6") and driver.tags() == "M1 M2"
}

test "a module's signals are listed beside their installed addresses" {
  var driver = Driver.installed("DI2-AC AI2")
  screen = driver.press(" l \r")
  expect screen.contains("Signals of M1 DI2-AC")
  expect screen.contains("│ 2       I4.1       I0.1 ")
}

test "names are typed straight down, and kept however a row is left" {
  var driver = Driver.installed("DI4")
  _ = driver.press("\rStart\r Stop {down}{down}Jam{up}Gate{escape}")
  module = driver.app.editor.rails()[0].modules[0]
  expect [0, 1, 2, 3].map(channel => module.signal_name(channel))
    == ["Start", "Stop", "Gate", "Jam"]

  // Enter on the last row closes the list, and rows that weren't edited leave nothing to undo.
  expect not driver.press("\r\r\r\r\r").contains("Signals of")
  _ = driver.press("u")
  expect driver.app.editor.rails()[0].modules[0].signal_name(2) == ""
}

test "a rail can be added, renamed and resized" {
  var driver = Driver.installed("DI8 | DO4")
  expect driver.press("n\r").contains("Rail 3  ░░░░░░░░░░░░ 0 of 300 mm")
  expect driver.tags() == "M1 |  | M2"
  screen = driver.press("ke{clear_field}Door q\t{clear_field}20.5\r")
  expect screen.contains("Door q  ████████████ 24 of 20.5 mm, 3.5 mm over")
}

test "a new rail is offered a name that's free" {
  var driver = Driver.installed("DI8")
  expect driver.press("e{clear_field}Rail 2\rn\r").contains("Rail 3")
}

test "a rail needs a name of its own and a length in range" {
  (keys, problem) = each(
    ("{clear_field} \r", "needs a name"),
    ("{clear_field}R2\r", "Another rail"),
    ("\t{clear_field}0\r", "0.1 to 100000"),
    ("\t{clear_field}1.25\r", "0.1 to 100000"),
    ("\t99999999999999999999\r", "0.1 to 100000"),
  )
  var driver = Driver.installed("DI8 | DO4")
  expect driver.press(each("n", "e") + keys).contains(problem)
  expect not driver.press(escape).contains(problem) and driver.app.editor.revision == 0
}

test "a new rail can't have the name of the one that it's added below" {
  var driver = Driver.installed("DI8")
  expect driver.press("n{clear_field}R1\r").contains("Another rail") and driver.tags() == "M1"
}

test "a rail's name is taken however its accents are typed" {
  (first, second) = each(("T\u{fc}r", "Tu\u{308}r"), ("Tu\u{308}r", "T\u{fc}r"))
  var driver = Driver.installed("DI8 | DO4")
  _ = driver.press("e{clear_field}{first}\rj")
  expect driver.press("{each("n", "e")}{clear_field}{second}\r").contains("Another rail")
}

test "a plan with two rails of one name opens, but the form won't keep that name" with scenarios {
  on_machine(() => {
    quit(open("mill --example"))

    // The draft comes first in the file.
    (before, some(after)) = saved_text().cut_text("Main cabinet") else panic("it has that rail")
    write_file("mill/plan.json", "{before}Filler{after}")
    app = open("mill")
    expect screen(app).contains("addresses as installed")
    expect map_rows().size == 4 and map_rows().all(row => row.starts_with("Filler - "))

    press(app, "e\r", "Another rail has that name.")
    press(app, " 2\r", "q quit")
    expect saved_plan().draft.layout.rails.map(rail => rail.name) == ["Filler 2", "Filler"]
  })
}

test "the order of the rails decides their addresses" {
  var driver = Driver.installed("DI8 | DI4")
  expect driver.press("[]]").contains("12 readdressed") and driver.tags() == "M2 | M1"
  expect driver.press("[").contains("addresses as installed")
}

test "only an empty rail can be removed, and never the last" {
  var driver = Driver.installed("DI8 | ")
  expect driver.press("X").contains("Only an empty rail")
  expect driver.press("jX").contains("▼M1") and driver.tags() == "M1"
  expect driver.press("xX").contains("at least one rail")
}

// The interface's keys apart from q, and a letter and a digit to type.
const all_keys: List<Text> = [up, down, left, right, home, end, escape, clear_field]
  + "\r\t axneXF[]uUIRyprmw?z7".char_list().map(char => "{char}")

type Choices = List<u8> where it.size <= 60

test "after any keys, the plan reads back and undo restores it all" (choices: Choices) {
  set_time_limit(120s)
  original = installed_plan("DI4 DO8 DI2-AC | AI2 | ")
  var driver = Driver(original, (60, 16))
  for choice in choices {
    _ = driver.press(all_keys[choice % all_keys.size])
    cursor = driver.app.editor.cursor
    expect cursor.slot < max(driver.app.editor.rails()[cursor.rail].modules.size, 1)
  }

  _ = driver.press(escape)
  expect plan_file.decode(plan_file.encode(driver.app.editor.plan), Catalog.made_up())
    == driver.app.editor.plan
  while driver.app.editor.undo() {}
  expect driver.app.editor.plan == original
}
