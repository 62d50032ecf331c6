// What the main screen shows: the lanes, the title bar, notices, the panel and the help.
// feature_tests/ has a file for each other subject.
import ./example
import ./feature_tests/support/driver { Driver, shows_lines }
import ./feature_tests/support/typing { clear_field, down, end, escape, right }
import ./helpers { installed_plan, reopened }

test "the lanes are drawn before any key is pressed" {
  var driver = Driver.installed("DI8")
  expect driver.press("").contains("▼M1")
}

test "a lane boxes each feed with the modules that it supplies" {
  var driver = Driver.installed("DI8 DO4 DI2-AC | ")
  screen = driver.press(right)
  expect shows_lines(screen, """
     R1  ███░░░░░░░░░ 72 of 300 mm · 2 feeds
     ╭─FEED──┬─M1────┬▼M2────╮╭─FEED──┬─M3────╮
     │F24-4  │DI8    │DO4    ││F230-6 │DI2-AC │
     │24VDC  │I0.0   │Q0.0   ││230VAC │I1.0   │
     │56%    │       │       ││1%     │       │
     ┕━━━━━━━┷━━━━━━━┷━━━━━━━┙┕━━━━━━━┷━━━━━━━┙
     R2  ░░░░░░░░░░░░ 0 of 300 mm · 0 feeds
    """)
  expect screen.contains("M2 DO4 4 digital outputs · 12 mm · 2 A at 24VDC")
}

test "the lanes scroll to the cursor" {
  var driver = Driver.installed("DI4 | DI4 | DI4 | DI4 | " + "DI8 ".repeat(30))
  expect not driver.press("").contains("R5") and driver.press("").contains("↓ 3 more")
  expect driver.press("").contains("1 rail overfilled")
  first = driver.press("jjjj")
  expect first.contains("▼M5") and first.contains("›") and not first.contains("‹")
  expect first.contains("384 of 300 mm, 84 mm over")
  last = driver.press(end)
  expect last.contains("▼M34") and last.contains("‹") and not last.contains("›")
}

test "a screen with room for one lane shows the cursor's, and counts the others" {
  var driver = Driver(example.bottling_line(), (80, 14))
  for (keys, name, width, hidden) in [
    ("", "Main cabinet", "120 of 160 mm", "↓ 1 more"),
    (down, "Filler", "132 of 160 mm", "↑ 1 more"),
    ("n\r", "Rail 3", " 0 of 160 mm", "↑ 2 more"),
  ] {
    headings = driver.press(keys).lines().filter(line => line.contains(" of 160 mm"))
    expect headings.size == 1 and [name, width, hidden].all(text => headings[0].contains(text))
  }
}

test "a screen of any size can be drawn" (columns: u8, rows: u8) {
  var driver = Driver(installed_plan("DI8 DO2-AC AI2 | "), (Int(columns), Int(rows)))
  _ = driver.press(end)
}

test "the title bar counts the overfilled rails" {
  var driver = Driver.installed("DI8 | DI8 | DI8")
  shorten = "e\t{clear_field}20\r"
  expect driver.press("{shorten}jj{shorten}").contains("2 rails overfilled")
}

test "a notice lasts until the next key" {
  var driver = Driver.installed("DI8")
  expect driver.press("u").contains("nothing to undo")
  expect not driver.press("l").contains("nothing to undo")
}

test "the panel shows how each module's addresses have shifted" {
  var driver = Driver.installed("DI8 DO4 AI2")
  expect driver.press("").contains("Every address is as installed.")
  screen = driver.press(" ll hhxa\r")
  expect screen.contains("M3 AI2                 IW2..IW4 → IW0..IW2         R1, slot 1")
  expect screen.contains("M4 DI4                      new → I4.0..I4.3       R1, slot 2")
  expect screen.contains("M1 DI8               I0.0..I0.7 → I4.4..I5.3       R1, slot 3")
  expect screen.contains("M2 DO4               Q0.0..Q0.3 → removed          R1, slot 2")
  expect not screen.contains("and more")
}

test "the panel says when it has no room for every change" {
  var driver = Driver.installed("DI4 ".repeat(20))
  expect driver.press("x").contains("… and more")
}

test "the panel lists as many modules as it has rows for" {
  (count, fits) = each((13, true), (14, false))
  var driver = Driver.installed("DI4 ".repeat(count))
  screen = driver.press("x")
  expect screen.contains("→ removed") == fits and screen.contains("and more") != fits
}

// Returns the first screen of an installed plan, after DI8's kind and channels have been edited.
fn screen_after_revision(rails: Str, revised: Str) -> Text {
  var driver = Driver(reopened(installed_plan(rails), "DI,8", revised))
  driver.press("")
}

test "a module that has gained channels in the catalog is marked" {
  screen = screen_after_revision("DI8", "DI,9")
  expect screen.contains("│resized│") and screen.contains("new → I1.0 ")
}

test "a module that has lost channels in the catalog is marked" {
  screen = screen_after_revision("DI8", "DI,6")
  expect screen.contains("│resized│") and screen.contains("I0.6..I0.7 → removed")
}

test "a module whose kind has changed is readdressed, even at the same bits" {
  screen = screen_after_revision("DI8", "DO,8")
  expect screen.contains("│←I0.0  │") and screen.contains("I0.0..I0.7 → Q0.0..Q0.7")
}

test "a module's shifted channels are listed apart from its new or removed ones" {
  gained = screen_after_revision("DI8 DI8", "DI,9")
  expect gained.contains("I1.0..I1.7 → I1.1..I2.0") and gained.contains("new → I2.1 ")
  lost = screen_after_revision("DI8 DI8", "DI,7")
  expect lost.contains("I1.0..I1.6 → I0.7..I1.5") and lost.contains(" I1.7 → removed")
}

test "? lists the keys" {
  var driver = Driver.installed("DI8")
  expect driver.press("").contains("? keys  q quit")
  expect driver.press("?").contains("Undo, redo")
    and not driver.press(escape).contains("Undo, redo")
}

test "the help covers starts, F, R and the map, and fits the screen" {
  var driver = Driver.installed("DI8")
  help = driver.press("?")
  expect help.contains("R          Go back")
    and help.contains("after them.")
    and not help.contains("…")
  expect help.contains(each("Keys", "F          Fix", "the address map", "pushed", "Esc close"))
}
