// Printing the sheets, writing them and reading them on the screen. sheets.tests has their words.
import server/scenarios { CommandResult, read_file, run_command, set_disk_fault, write_file }
import ../catalog
import ../example
import ../helpers { at, installed_plan, uninstalled_plan }
import ../plan_file
import ../sheets { Sheet }
import ./support/driver { Driver, Rows }
import ./support/machine { on_machine, open, open_with_two_modules, press, quit, refused }
import ./support/typing { end, escape, home, left, page_down, right }

test "a sheet is printed with no terminal" with scenarios {
  on_machine(() => {
    expect run_command("mill --print parts") == refused("there's no plan in mill")
    saved = installed_plan("DI8 DO4")
    write_file("mill/catalog.csv", catalog.made_up_csv)
    write_file("mill/plan.json", plan_file.encode(saved))
    for sheet in Sheet.all {
      expect run_command("mill --print {sheet.name}")
        == CommandResult { stdout: sheet.render(saved) }
    }
  })
}

test "w writes the sheets, which compare with what was installed in an earlier run" with scenarios {
  on_machine(() => {
    first = open_with_two_modules()
    press(first, "Iy", "addresses as installed")
    quit(first)

    second = open("mill")
    press(second, " l w", "Wrote parts.txt, readdressing.txt and addresses.txt")
    for sheet in Sheet.all {
      expect read_file("mill/{sheet.name}.txt") == run_command("mill --print {sheet.name}").stdout
    }

    expect (read_file("mill/readdressing.txt") else "").contains("8 readdressed")
    set_disk_fault(:full)
    press(second, "rw", "Can't write the sheets")
  })
}

test "the sheets can be read on the screen, and no key edits the plan there" {
  var driver = Driver(installed_plan("DI16 DI16"), (50, 24))
  expect driver.press(" l p").contains("PARTS LIST")
  expect driver.press("xr").contains("M2      DI16  R1       1        1  I2.0  I0.0")
  expect driver.press(end).contains("M1      DI16  R1       2       16  I1.7  I3.7")
  expect not driver.press(right).contains("M1")
  expect driver.press(left).contains("M1")
  expect driver.press(escape).contains("▼M1") and driver.tags() == "M2 M1"
}

test "m shows the address map, from the lanes or from another sheet" {
  var driver = Driver.installed("DI8")
  expect driver.press("").contains("m map")
  expect driver.press(each("m", "pm", "rm")).contains("R1        -  I0.0   I0.7     -")
  expect driver.press("").contains("w write all to files")
}

test "a sheet that fits doesn't scroll" {
  var driver = Driver(example.bottling_line(), (100, 24))
  before = driver.press(each("p", "r", "m"))
  expect driver.press(right.repeat(10)) == before
}

test "a wide sheet scrolls as far as the end of its longest line" {
  var driver = Driver(example.bottling_line(), (50, 24))
  at_end = driver.press("p" + right.repeat(30))
  expect at_end.contains("2 analog inputs, 4-20 mA") and at_end.contains("2 analog outputs, 0-10 V")
  expect not driver.press(left).contains("2 analog inputs, 4-20 mA")
  expect driver.press(right) == at_end
}

test "the end of a line comes into view in a sheet that's too short for a scroll bar" {
  var draft = helpers.layout_of("AI2 DI8 DO4 DI2-AC")
  draft.edit_rail(0, "xxxxx.", 300)
  draft.name_signal(at(0, 0), 0, "xxxxx.")
  var driver = Driver(uninstalled_plan(draft), (59, 24))
  expect driver.press("r" + right).contains("IW0   xxxxx.")
}

// Returns every page of the open preview, without the title bar.
fn all_pages(edit driver: Driver) -> List<Text> {
  var pages = List<Text>()
  loop {
    page = driver.press(if pages.is_empty() { home } else { page_down }).lines()[1..].join("\n")
    if pages.last() == page { return pages }
    pages.push(page)
  }
}

// Each has room for the line of keys.
type Columns = Int where 20 <= it <= 110
type Sizes = List<(Columns, Rows)> where 1 <= it.size <= 2

test "Right moves a sheet just while a line is cut off, on any screen" (
  sizes: Sizes,
  is_parts: Bool,
  name: u8,
) {
  set_time_limit(120s)
  var draft = helpers.layout_of("AI2 DI8 DO4 DI2-AC")

  // The repeats are numbered, or a line could look the same after it has moved.
  piece = ["x", "\u{754c}", "u\u{308}", "\t"][name % 4]
  text = List.filled_by(name / 8, index => "{piece}{index}").join("") + "."
  draft.edit_rail(0, text, 300)
  draft.name_signal(at(0, 0), 0, text)
  var driver = Driver(uninstalled_plan(draft))
  _ = driver.press(if is_parts { "p" } else { "r" })
  for size in sizes {
    driver.session.resize(size)
    loop {
      before = all_pages(edit driver)
      _ = driver.press(right)
      is_cut_off = before.any(page => page.contains("…"))
      expect (all_pages(edit driver) != before) == is_cut_off
      if not is_cut_off { break }
    }
  }

  // However often Right is pressed, one Left moves the sheet unless it's at its start.
  at_end = all_pages(edit driver)
  _ = driver.press(right.repeat(20) + left)
  is_at_start = [" PARTS LIST", " READDRESSING SHEET"].any(title => at_end[0].starts_with(title))
  expect (all_pages(edit driver) == at_end) == is_at_start
}
