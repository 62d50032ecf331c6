// The list that opens after a, and how it fits long codes.
import extra/tui
import server/scenarios { becomes_true, write_file }
import ../catalog { Catalog }
import ../helpers { at, squeezed, uninstalled_plan }
import ../plan { Plan }
import ../units { Milliamps, Millimeters, Voltage, amps, short }
import ./support/driver { Driver }
import ./support/machine { on_machine, open, press, quit, screen, shows_row }
import ./support/typing { down, end, escape }

test "a module from the catalog goes to the right of the cursor" {
  var driver = Driver.installed("DI8 DO4 | ")
  expect driver.press("a").contains("2 mains relay outputs")
  expect squeezed(driver.press("")).contains("relay outputs 24 mm 230VAC 2 A")
  screen = driver.press(down + "\r")
  expect driver.tags() == "M1 M3 M2 | " and screen.contains("M3 DI8") and screen.contains("│new")

  _ = driver.press("ja\ra" + escape)
  expect driver.tags() == "M1 M3 M2 | M4" and driver.app.dialog is none
}

test "it says so when there's no number left for a module" {
  var draft = helpers.layout_of("")
  draft.add_module(at(0, 0), 999_999, "DI8")
  var driver = Driver(uninstalled_plan(draft))
  expect driver.press("a\r").contains("highest module number") and driver.tags() == "M999999"
}

const real_parts = """
  6ES7131-6BF01-0BA0,"ET 200SP digital input module, DI 8x24VDC Standard",DI,8,15,24VDC,50
  6ES7131-6BF01-0AA0,"ET 200SP digital input module, DI 8x24VDC Basic",DI,8,15,24VDC,50
  """

test "the list tells apart real parts whose codes only differ at the end" with scenarios {
  on_machine(() => {
    quit(open("mill --example"))
    write_file("mill/catalog.csv", catalog.made_up_csv + real_parts)
    app = open("mill")
    press(app, "a{end}", "6ES7131")
    for code in ["6ES7131-6BF01-0BA0", "6ES7131-6BF01-0AA0"] {
      expect shows_row(app, [code, "15 mm", "24VDC", "0.05 A"])
    }

    app.resize(200, 24)
    for ending in ["Standard", "Basic"] {
      description = "ET 200SP digital input module, DI 8x24VDC {ending}"
      expect becomes_true(1s, () => screen(app, 200).contains(description))
    }
  })
}

// Returns a text that's this many columns wide, and can't be mistaken for a part of itself.
fn wide_text(columns: Size, script: u8) -> Text {
  piece = ["x", "\u{754c}", "u\u{308}"][script % 3]
  width = tui.display_width(piece)
  "<" + piece.repeat((columns - 2) / width) + "-".repeat((columns - 2) % width) + ">"
}

type CodeColumns = Int where 2 <= it <= 30
type DescriptionColumns = Int where 2 <= it <= 120
type WideScreen = Int where 80 <= it <= 200

test "on 80 columns or more, the list has any code of up to 30 whole, with its figures" (
  code_columns: CodeColumns,
  description_columns: DescriptionColumns,
  script: u8,
  width: Millimeters,
  voltage: Voltage,
  draw: Milliamps,
  wide: WideScreen,
) {
  set_time_limit(120s)
  (code, description) = (wide_text(code_columns, script), wide_text(description_columns, script))
  figures = "{width},{voltage.label()},{draw}"
  rows = "{code},{description},DI,1,{figures}\nOWN,,feed,,{figures}\n"
  var driver = Driver(Plan.blank(Catalog.read(catalog.made_up_csv + rows)))
  _ = driver.press("a" + end)
  for columns in [80, wide] {
    driver.session.resize((columns, 24))
    shown = squeezed(driver.press(""))
    (_, some(row)) = shown.cut_text("│ {code} ") else panic("the code is cut: {shown}")
    ending = " {short(width)} mm {voltage.label()} {amps(draw)} A"
    expect row.contains(ending)

    // The borders, the gaps and the longest figures take 38 columns, and a code has at least 14.
    if 38 + max(code_columns, 14) + description_columns <= columns {
      expect row.starts_with(description + ending)
    }
  }
}

test "a code that's too long for the list is marked as cut" {
  (columns, shown) = each((30, "x> "), (31, "x… "))
  row = "{wide_text(columns, 0)},,DI,1,12,24VDC,0\n"
  var driver = Driver(Plan.blank(Catalog.read(catalog.made_up_csv + row)))
  expect driver.press("a" + end).contains(shown)
}
