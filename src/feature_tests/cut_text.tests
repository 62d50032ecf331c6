// Part of a module's number, a code or an address never passes for the whole.
import extra/tui
import ../catalog { Catalog }
import ../example
import ../helpers { at, installed_plan, starts_of, uninstalled_plan }
import ../plan { Plan }
import ./support/driver { Driver, Rows, shows_lines }
import ./support/typing { clear_field, down, end, escape, home, right, start_keys, up }

test "a lane has room for the longest addresses, new and installed" {
  var driver = Driver.installed("DI4 AI2")
  screen = driver.press(start_keys("9995.4") + "Iy" + start_keys("9993"))
  expect shows_lines(screen, """
     │24VDC  │I9993.0│IW9994 │
     │6%     ←I9995.4│←IW9996│
    """)
}

test "a lane shows an address whole or not at all, however it's scrolled" {
  var draft = helpers.layout_of("DI8 ".repeat(9))
  draft.set_starts(0, starts_of("9990"))
  installed = uninstalled_plan(draft).as_installed()
  draft.set_starts(0, starts_of("9980"))
  var driver = Driver(installed.with_draft(draft), (each(20..40), 24))
  for slot in 0..9 {
    rows = driver.press(if slot == 0 { "" } else { right }).lines()[4..6]
    expect rows[0].contains("I{9980 + slot}.0") and rows[1].contains("←I{9990 + slot}.0")

    // Only the addresses have an I, a point or a 9.
    var rest = rows.join(" ")
    for byte in 9980..9999 { rest = rest.replace("I{byte}.0", "") }
    expect not rest.has('I') and not rest.has('.') and not rest.has('9')
  }
}

test "the screen's edge doesn't turn the sample's M12 into M1, or a DI4-5V into a DI4" {
  var driver = Driver(example.bottling_line())
  expect driver.press("").lines()[8]
    == " ╭─FEED──┬─M6────╮╭─FEED──┬─M7────┬─M8────┬─M9────┬─M10───┬─M11───╮╭─FEED──┬───"
  expect driver.press(down + end).lines()[8].contains("▼M12─")

  _ = driver.press(up + end + "a{end}{up}\r" + "a{up}\r")
  expect driver.press("").contains("M14 DI4-5V")
  lines = driver.press(home).lines()
  expect lines[2].ends_with("┬─M13───╮╭─FEED──┬───") and lines[3].ends_with("│DI2-AC ││F5-1   │")
}

test "a box that opens over the lanes doesn't leave a DI4-5V reading DI4-5" {
  var driver = Driver(example.bottling_line())
  expect not driver.press("e").contains("DI4-5│")
}

test "the panel's edge doesn't turn a DI4-5V into a DI4" {
  var driver = Driver(installed_plan("DI4-5V"), (10, 24))
  expect driver.press("x").contains("│ M1 DI… │")
}

test "a sheet that's scrolled sideways marks where its rows are cut" {
  var driver = Driver(installed_plan("DI4-5V"), (55, 24))
  expect driver.press("p" + right).contains("‹I4-5V")
}

type AnyWidth = Int where 12 <= it <= 130

test "the rows beside a box are cleared, and no others" (columns: AnyWidth, rows: Rows) {
  set_time_limit(120s)
  var driver = Driver(installed_plan("DI16 DO4 | DI4 DO4"), (columns, rows))

  // The question after I then warns of an overfilled rail and two pushes.
  _ = driver.press("je\t{clear_field}30\t0\t0\r")
  for keys in ["a", "\r", "k\r", "n", "e\t\tx\r", "I", "R", "?"] {
    lines = driver.press(keys).lines().map(line => copy line)
    behind = driver.press(escape).lines().map(line => copy line)

    // The last row has the keys, which go while a box is open.
    changed = List.filled_by(rows - 1, row => row).filter(row => lines[row] != behind[row])
    expect not changed.is_empty()
    for row in changed {
      line = lines[row].trim()
      expect ["╭", "│", "╰"].any(side => line.starts_with(side))
      expect tui.display_width(line) == tui.display_width(lines[changed[0]].trim())
      expect tui.display_width(lines[row]) == (columns + tui.display_width(line)) / 2
    }
  }
}

// Only the codes have Greek letters, and only the modules' numbers have an 8 or a 9.
const greek_catalog = """
  code,description,kind,channels,width_mm,voltage,current_ma
  αβγ,,DI,1,100,24VDC,0
  δεζηθικ,,DO,1,100,5VDC,0
  λμνξοπρσλμνξοπρσ,,DI,1,100,5VDC,0
  τυφ,,feed,,1000,24VDC,0
  χψωχψωω,,feed,,1000,5VDC,0
  """

const greek_ids = [88888, 88889, 88898, 88988, 89888, 98888, 98889]

type GreekParts = List<u8> where 1 <= it.size <= greek_ids.size

fn greek_plan(choices: GreekParts) -> Plan {
  parts = Catalog.read(greek_catalog)
  var draft = helpers.layout_of("", parts)
  draft.edit_rail(0, "R1", 10_000)
  for slot, choice in choices {
    draft.add_module(at(0, slot), greek_ids[slot], parts.parts[choice % parts.parts.size].code)
  }

  Plan.blank(parts).with_draft(draft).as_installed()
}

// Returns the pieces of codes and numbers that aren't whole, and have no ‹ or … where they're cut.
fn fragments(screen: Str) -> List<Text> {
  wholes = greek_catalog.lines().map(row => copy row.cut(',').0) + greek_ids.map(id => "M{id}")
  spaced = " {wholes.join(" ")} "
  var found = List<Text>(), piece = "", before = ' '
  for char in "{screen}\n".char_list() {
    if char is 'α'..='ω' | 'M' | '8' | '9' {
      piece.push_char(char)
      continue
    }

    // An M can also begin a word, and the rail form's refusal has a 9999.
    if piece is not "" | "9999" and char is not 'a'..='z' {
      (start, ending) = (if before == '‹' { "" } else { " " }, if char == '…' { "" } else { " " })
      if not spaced.contains("{start}{piece}{ending}") { found.push(piece) }
    }

    (piece, before) = ("", char)
  }

  found
}

test "no part of a number or a code passes for the whole, on any screen" (
  choices: GreekParts,
  columns: AnyWidth,
  other_size: (AnyWidth, Rows),
) {
  set_time_limit(120s)
  var driver = Driver(greek_plan(choices), (columns, 24))
  for slot in 0..choices.size {
    screen = driver.press(if slot == 0 { "" } else { right })
    expect fragments(screen) == []
    expect screen.contains("▼M{greek_ids[slot]}")
  }

  // This fills the panel. Then each box and sheet is opened, and the screen is resized under it.
  _ = driver.press(start_keys("1", "1"))
  for keys in ["", " ", "a", "\r", "n", "e", "e\t\tx\r", "I", "R", "?", "p", "r"] {
    expect fragments(driver.press(keys)) == []
    driver.session.resize(other_size)
    for _ in 0..3 {
      expect fragments(driver.press("") + driver.press(right)) == []
    }

    _ = driver.press(escape)
    driver.session.resize((columns, 24))
  }
}
