// A Session runs the view with no terminal.
import ./catalog { Catalog }
import ./example
import ./feature_tests/support/driver { Driver, shows_lines }
import ./feature_tests/support/typing {
  clear_field, delete, down, end, escape, home, left, right, up,
}
import ./helpers { at, installed_plan, reopened }
import ./plan_file

test "a lane boxes each feed with the modules that it supplies" {
  var driver = Driver.installed("DI8 DO4 DI2-AC | ")
  screen = driver.press(right)
  expect shows_lines(screen, """
     R1  ███░░░░░░░░░ 72 of 300 mm · 2 feeds
     ╭─FEED──┬─M1────┬▼M2────╮╭─FEED──┬─M3────╮
     │F24-4  │DI8    │DO4    ││F230-6 │DI2-AC │
     │24VDC  │I0.0   │Q0.0   ││230VAC │I1.0   │
     │56%    │       │       ││1%     │       │
     ┕━━━━━━━┷━━━━━━━┷━━━━━━━┙┕━━━━━━━┷━━━━━━━┙
     R2  ░░░░░░░░░░░░ 0 of 300 mm · 0 feeds
    """)
  expect screen.contains("M2 DO4 4 digital outputs · 12 mm · 2 A at 24VDC")
}

test "the cursor stays on a module, or on an empty rail" {
  var driver = Driver.installed("DI8 DO4 AI2 | DI4 DI4 | ")
  for (keys, cursor) in [
    ("hk", at(0, 0)),
    ("llll", at(0, 2)),
    (down, at(1, 1)),
    ("jj", at(2, 0)),
    (up + end, at(1, 1)),
    (home, at(1, 0)),
    (right + left, at(1, 0)),
  ] {
    _ = driver.press(keys)
    expect driver.app.editor.cursor == cursor
  }
}

test "the lanes scroll to the cursor" {
  var driver = Driver.installed("DI4 | DI4 | DI4 | DI4 | " + "DI8 ".repeat(30))
  expect not driver.press("").contains("R5") and driver.press("").contains("↓ 3 more")
  expect driver.press("").contains("1 rail overfilled")
  first = driver.press("jjjj")
  expect first.contains("▼M5") and first.contains("›") and not first.contains("‹")
  expect first.contains("384 of 300 mm, 84 mm over")
  last = driver.press(end)
  expect last.contains("▼M34") and last.contains("‹") and not last.contains("›")
}

test "a screen of any size can be drawn" (columns: u8, rows: u8) {
  var driver = Driver(installed_plan("DI8 DO2-AC AI2 | "), (Int(columns), Int(rows)))
  _ = driver.press(end)
}

test "feeds and addresses follow a module as it's carried" {
  var driver = Driver.installed("DI8 DI4 | DI2-AC")
  screen = driver.press("l j")
  expect shows_lines(screen, """
     ╭─FEED──┬─M3────╮╭─FEED──┬◆M2────╮
     │F230-6 │DI2-AC ││F24-4  │DI4    │
     │230VAC │I1.0   ││24VDC  │I1.2   │
     │1%     │←I1.4  ││3%     │←I1.0  │
    """)
  expect screen.contains("6 readdressed") and screen.contains("Carrying M2")
}

// Returns the order of three modules after each group of keys has been typed.
fn order_after(groups: [Str]) -> Text {
  var driver = Driver.installed("DI8 DO4 | AI2 | ")
  for keys in groups { _ = driver.press(keys) }
  driver.tags()
}

test order_after {
  [" l "]           => "M2 M1 | M3 | "
  [" jl\r"]         => "M2 | M3 M1 | "
  [" jjjjhh "]      => "M2 | M3 | M1"
  ["j k", end, " "] => "M1 M2 M3 |  | "
  [" jl", escape]   => "M1 M2 | M3 | "
  [" jl u"]         => "M1 M2 | M3 | "
  [" jl uU"]        => "M2 | M3 M1 | "
  [" jl u l U"]     => "M2 M1 | M3 | "
  [" l  hl u"]      => "M1 M2 | M3 | "
  ["jj k"]          => "M1 M2 | M3 | "
}

test "a notice lasts until the next key" {
  var driver = Driver.installed("DI8")
  expect driver.press("u").contains("nothing to undo")
  expect not driver.press("l").contains("nothing to undo")
}

test "a removed module's feed goes with it, and undo brings both back" {
  var driver = Driver.installed("DI8 DI2-AC")
  screen = driver.press("l" + each("x", delete))
  expect screen.contains("▼M1") and screen.contains("2 removed") and not screen.contains("F230-6")
  expect driver.press("xx").contains("Empty.")
  expect driver.press("uu").contains("F230-6") and driver.tags() == "M1 M2"
}

test "the lanes are drawn before any key is pressed" {
  var driver = Driver.installed("DI8")
  expect driver.press("").contains("▼M1")
}

test "a rail can be added, renamed and resized" {
  var driver = Driver.installed("DI8 | DO4")
  expect driver.press("n\r").contains("Rail 3  ░░░░░░░░░░░░ 0 of 300 mm")
  expect driver.tags() == "M1 |  | M2"
  screen = driver.press("ke{clear_field}Door q\t{clear_field}20.5\r")
  expect screen.contains("Door q  ████████████ 24 of 20.5 mm, 3.5 mm over")
}

test "a rail needs a name of its own and a length in range" {
  (keys, problem) = each(
    ("{clear_field} \r", "needs a name"),
    ("{clear_field}R2\r", "Another rail"),
    ("\t{clear_field}0\r", "0.1 to 100000"),
    ("\t{clear_field}1.25\r", "0.1 to 100000"),
    ("\t99999999999999999999\r", "0.1 to 100000"),
  )
  var driver = Driver.installed("DI8 | DO4")
  expect driver.press(each("n", "e") + keys).contains(problem)
  expect not driver.press(escape).contains(problem) and driver.app.editor.revision == 0
}

test "a new rail can't have the name of the one that it's added below" {
  var driver = Driver.installed("DI8")
  expect driver.press("n{clear_field}R1\r").contains("Another rail") and driver.tags() == "M1"
}

test "a rail's name is taken however its accents are typed" {
  (first, second) = each(("T\u{fc}r", "Tu\u{308}r"), ("Tu\u{308}r", "T\u{fc}r"))
  var driver = Driver.installed("DI8 | DO4")
  _ = driver.press("e{clear_field}{first}\rj")
  expect driver.press("{each("n", "e")}{clear_field}{second}\r").contains("Another rail")
}

test "the title bar counts the overfilled rails" {
  var driver = Driver.installed("DI8 | DI8 | DI8")
  shorten = "e\t{clear_field}20\r"
  expect driver.press("{shorten}jj{shorten}").contains("2 rails overfilled")
}

test "the order of the rails decides their addresses" {
  var driver = Driver.installed("DI8 | DI4")
  expect driver.press("[]]").contains("12 readdressed") and driver.tags() == "M2 | M1"
  expect driver.press("[").contains("addresses as installed")
}

test "only an empty rail can be removed, and never the last" {
  var driver = Driver.installed("DI8 | ")
  expect driver.press("X").contains("Only an empty rail")
  expect driver.press("jX").contains("▼M1") and driver.tags() == "M1"
  expect driver.press("xX").contains("at least one rail")
}

test "a module's signals are listed beside their installed addresses" {
  var driver = Driver.installed("DI2-AC AI2")
  screen = driver.press(" l \r")
  expect screen.contains("Signals of M1 DI2-AC")
  expect screen.contains("│ 2       I4.1       I0.1 ")
}

test "names are typed straight down, and kept however a row is left" {
  var driver = Driver.installed("DI4")
  _ = driver.press("\rStart\r Stop {down}{down}Jam{up}Gate{escape}")
  module = driver.app.editor.rails()[0].modules[0]
  expect [0, 1, 2, 3].map(channel => module.signal_name(channel))
    == ["Start", "Stop", "Gate", "Jam"]

  // Enter on the last row closes the list, and rows that weren't edited leave nothing to undo.
  expect not driver.press("\r\r\r\r\r").contains("Signals of")
  _ = driver.press("u")
  expect driver.app.editor.rails()[0].modules[0].signal_name(2) == ""
}

test "the panel shows how each module's addresses have shifted" {
  var driver = Driver.installed("DI8 DO4 AI2")
  expect driver.press("").contains("Every address is as installed.")
  screen = driver.press(" ll hhxa\r")
  expect screen.contains("M3 AI2                 IW2..IW4 → IW0..IW2         R1, slot 1")
  expect screen.contains("M4 DI4                      new → I4.0..I4.3       R1, slot 2")
  expect screen.contains("M1 DI8               I0.0..I0.7 → I4.4..I5.3       R1, slot 3")
  expect screen.contains("M2 DO4               Q0.0..Q0.3 → removed          R1, slot 2")
  expect not screen.contains("and more")
}

test "the panel says when it has no room for every change" {
  var driver = Driver.installed("DI4 ".repeat(20))
  expect driver.press("x").contains("… and more")
}

test "the panel lists as many modules as it has rows for" {
  (count, fits) = each((13, true), (14, false))
  var driver = Driver.installed("DI4 ".repeat(count))
  screen = driver.press("x")
  expect screen.contains("→ removed") == fits and screen.contains("and more") != fits
}

// Returns the first screen of an installed plan, after DI8's kind and channels have been edited.
fn screen_after_revision(rails: Str, revised: Str) -> Text {
  var driver = Driver(reopened(installed_plan(rails), "DI,8", revised))
  driver.press("")
}

test "a module that has gained channels in the catalog is marked" {
  screen = screen_after_revision("DI8", "DI,9")
  expect screen.contains("│resized│") and screen.contains("new → I1.0 ")
}

test "a module that has lost channels in the catalog is marked" {
  screen = screen_after_revision("DI8", "DI,6")
  expect screen.contains("│resized│") and screen.contains("I0.6..I0.7 → removed")
}

test "a module whose kind has changed is readdressed, even at the same bits" {
  screen = screen_after_revision("DI8", "DO,8")
  expect screen.contains("│←I0.0  │") and screen.contains("I0.0..I0.7 → Q0.0..Q0.7")
}

test "a module's shifted channels are listed apart from its new or removed ones" {
  gained = screen_after_revision("DI8 DI8", "DI,9")
  expect gained.contains("I1.0..I1.7 → I1.1..I2.0") and gained.contains("new → I2.1 ")
  lost = screen_after_revision("DI8 DI8", "DI,7")
  expect lost.contains("I1.0..I1.6 → I0.7..I1.5") and lost.contains(" I1.7 → removed")
}

test "the help covers starts, F, R and the map, and fits the screen" {
  var driver = Driver.installed("DI8")
  help = driver.press("?")
  expect help.contains("R          Go back")
    and help.contains("after them.")
    and not help.contains("…")
  expect help.contains(each("Keys", "F          Fix", "the address map", "pushed", "Esc close"))
}

test "? lists the keys" {
  var driver = Driver.installed("DI8")
  expect driver.press("").contains("? keys  q quit")
  expect driver.press("?").contains("Undo, redo")
    and not driver.press(escape).contains("Undo, redo")
}

// The interface's keys apart from q, and a letter and a digit to type.
const all_keys: List<Text> = [up, down, left, right, home, end, escape, clear_field]
  + "\r\t axneXF[]uUIRyprmw?z7".char_list().map(char => "{char}")

type Choices = List<u8> where it.size <= 60

test "after any keys, the plan reads back and undo restores it all" (choices: Choices) {
  set_time_limit(120s)
  original = installed_plan("DI4 DO8 DI2-AC | AI2 | ")
  var driver = Driver(original, (60, 16))
  for choice in choices {
    _ = driver.press(all_keys[choice % all_keys.size])
    cursor = driver.app.editor.cursor
    expect cursor.slot < max(driver.app.editor.rails()[cursor.rail].modules.size, 1)
  }

  _ = driver.press(escape)
  expect plan_file.decode(plan_file.encode(driver.app.editor.plan), Catalog.made_up())
    == driver.app.editor.plan
  while driver.app.editor.undo() {}
  expect driver.app.editor.plan == original
}

test "a new rail is offered a name that's free" {
  var driver = Driver.installed("DI8")
  expect driver.press("e{clear_field}Rail 2\rn\r").contains("Rail 3")
}

test "a screen with room for one lane shows the cursor's, and counts the others" {
  var driver = Driver(example.bottling_line(), (80, 14))
  for (keys, name, width, hidden) in [
    ("", "Main cabinet", "120 of 160 mm", "↓ 1 more"),
    (down, "Filler", "132 of 160 mm", "↑ 1 more"),
    ("n\r", "Rail 3", " 0 of 160 mm", "↑ 2 more"),
  ] {
    headings = driver.press(keys).lines().filter(line => line.contains(" of 160 mm"))
    expect headings.size == 1 and [name, width, hidden].all(text => headings[0].contains(text))
  }
}
