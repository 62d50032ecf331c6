// Rails' starts: typing them, the addresses and pushes that follow, and fixing them with F.
import server/scenarios { HostProcess, write_file }
import ../addressing { SignalId, label_or }
import ../catalog
import ../helpers { installed_plan, squeezed, starts_of, uninstalled_plan }
import ../plan_file
import ../sheets { Sheet }
import ../starts { Starts }
import ./support/driver { Driver, shows_lines }
import ./support/machine {
  changed_rows, map_rows, on_machine, open, press, printed, quit, saved_plan, screen, warnings,
  written_sheets,
}
import ./support/typing { add_di16, escape, start_keys, up }

test "the form sets a rail's starts, shows them again, and blanks them" {
  var driver = Driver.installed("DI8 DO4")
  expect driver.press(start_keys(" 1.2 ", "32")).contains("│I1.2   │Q32.0  │")
  form = squeezed(driver.press("e"))
  expect form.contains("Inputs from 1.2") and form.contains("Outputs from 32.0")

  // Accepting the form as it is leaves nothing to undo.
  expect driver.press("\r" + start_keys(" ", "")).contains("│I0.0   │Q0.0   │")
  expect driver.press("u").contains("│I1.2   │Q32.0  │")
  expect driver.press("u").contains("addresses as installed")
}

test "a new rail's starts are blank unless they're typed, and starts move with their rail" {
  var driver = Driver.installed("DI8")
  _ = driver.press(start_keys("1", "2") + "n\rn\t\t3\t4\r[")
  expect driver.starts() == [starts_of("1", "2"), starts_of("3", "4"), starts_of("")]
}

test "the form refuses any other start, and says why" {
  text = each("1.8", "1.", "-1", "10000", "x")
  (tabs, field) = each(("\t\t", "Inputs from"), ("\t\t\t", "Outputs from"))
  var driver = Driver.installed("DI4")
  screen = driver.press("{each("n", "e")}Renamed{tabs}{text}\r")
  expect screen.contains("{field} must be blank") and screen.contains("32 or 1.2.")
  _ = driver.press(escape)
  expect driver.app.editor.plan == installed_plan("DI4")
}

test "a module takes its addresses from a rail's start as it's carried" {
  var driver = Driver.installed("DI8 DI4 | ")
  expect driver.press("j{start_keys("20")}k j").contains("I0.0..I0.7 → I20.0..I20.7")
}

test "a push shows in its rail's heading, the title bar and the question, until it's undone" {
  var driver = Driver.installed("DI8 DO4 | DI4 DO4")
  var screen = driver.press("j" + start_keys("1", "11"))
  expect shows_lines(screen, " R2  ██░░░░░░░░░░ 36 of 300 mm · 1 feed · from I1.0, Q11.0\n")
  expect not driver.press("I").contains("pushed")

  _ = driver.press(escape)
  screen = driver.press("ka\r")
  expect screen.contains("1 feed · from I1.0 (pushed), Q11.0") and screen.contains("1 block pushed")
  expect driver.press("I").contains("The inputs of R2 are pushed from I1.0 to I1.4.")
  _ = driver.press(escape)
  screen = driver.press("j{start_keys("1", "0")}I")
  expect screen.contains("2 blocks pushed") and screen.contains("2 pushes.")
  _ = driver.press(escape)
  expect not driver.press("uu").contains("pushed")
}

test "a push comes and goes while a module is carried" {
  var driver = Driver.installed("DI4 | DI8")
  expect not driver.press("j{start_keys("0.4")} ").contains("pushed")
  expect driver.press("k").contains("│I1.0   │") and not driver.press("").contains("pushed")
  _ = driver.press(" ja\rk ")
  expect driver.press("").contains("from I0.4 (pushed)")
  expect not driver.press("j").contains("pushed")
}

test "the rail that begins a block shows its push, even if it has no signals" {
  var driver = Driver(installed_plan("DI8 | | DI4"), (80, 30))
  screen = driver.press("j" + start_keys("0.4"))
  expect shows_lines(screen, "0 of 300 mm · 0 feeds · from I0.4 (pushed)\n")
  expect shows_lines(screen, " R3  █░░░░░░░░░░░ 24 of 300 mm · 1 feed\n")
}

test "a crowded heading still has its starts, its pushes and its overhang" {
  var draft = helpers.layout_of("DI8 DO8 | DI8 DO8 | ")
  draft.edit_rail(1, "x".repeat(each(1, 8, 40)), 30)
  for rail in 0..2 { draft.set_starts(rail, starts_of("9999.7", "9999.7")) }
  var driver = Driver(uninstalled_plan(draft), (each(80..130), 24))
  heading = driver.press("").lines()[7]
  expect heading.starts_with(" x")
    and heading.contains(" 6 mm over")
    and heading.contains("↓ 1 more")
  expect heading.contains(" · from I9999.7 (pushed), Q9999.7 (pushed)")
}

fn first_addresses(modules: [Int]) -> Text {
  addresses = saved_plan().draft.addresses
  modules.map(module => label_or(addresses.get(SignalId { module, channel: 0 }), "-")).join(" ")
}

// The sample, marked as installed with Filler's inputs from 4 and its outputs from 11.
fn open_with_room() -> HostProcess {
  app = open("mill --example")
  press(app, "j" + start_keys("4", "11"), "20 readdressed")
  expect first_addresses([6, 7, 8, 9, 10]) == "I4.0 I4.4 IW6 QW12 Q16.0"
  press(app, "Iy", "addresses as installed")
  app
}

test "a module that's added where there's room readdresses nothing" with scenarios {
  on_machine(() => {
    app = open_with_room()
    press(app, add_di16, "16 new")
    rows = changed_rows()
    expect rows.size == 16 and rows[0].ends_with("(new) I1.2") and rows[15].ends_with("(new) I3.1")
    expect map_rows()[0] == "Main cabinet - I0.0 I3.1 6"

    sheets = Sheet.all.map(sheet => printed(sheet))
    press(app, "w", "Wrote")
    written = written_sheets()
    quit(app)
    reopened = open("mill")
    press(reopened, "w", "Wrote")
    expect screen(reopened).contains("from I4.0, Q11.0")
    expect written_sheets() == written and Sheet.all.map(sheet => printed(sheet)) == sheets
  })
}

// This adds a DI8, if a DI16 was added last.
const add_di8: Text = "a{up}\r"

const overfilled: Text = "WARNING: Main cabinet is overfilled by 2.5 mm."
const pushed: Text = "WARNING: The inputs of Filler are pushed from I4.0 to I4.2."

test "a rail that outgrows its room pushes the next, until it's put right" with scenarios {
  on_machine(() => {
    app = open_with_room()
    press(app, add_di16, "16 new")
    before = Sheet.all.map(sheet => printed(sheet))
    press(app, add_di8, "8 readdressed, 24 new")
    expect first_addresses([14, 6, 7, 8]) == "I3.2 I4.2 I4.6 IW6"
    expect map_rows()[..2] == ["Main cabinet - I0.0 I4.1 0", "Filler 4.0 I4.2 IW8 -"]
    for sheet in Sheet.all { expect warnings(sheet) == [overfilled, pushed] }
    expect screen(app).contains("1 block pushed") and screen(app).contains("I4.0 (pushed)")

    press(app, "x", "16 new")
    expect Sheet.all.map(sheet => printed(sheet)) == before
  })
}

test "an edit of the catalog can push a block, and what's installed keeps its starts"
    with scenarios {
  on_machine(() => {
    quit(open_with_room())
    write_file("mill/catalog.csv", catalog.made_up_csv.replace("DI,8,", "DI,32,"))
    app = open("mill")
    expect screen(app).contains("10 readdressed, 24 new") and warnings(:readdressing) == [pushed]
    expect changed_rows().has("M6 DI4-5V Filler 1 1 I4.0 I4.2 Encoder A")

    press(app, "j" + start_keys("", ""), "│QW2 ")
    expect changed_rows().has("M9 AO2 Filler 4 1 QW12 QW2 Pump speed")
  })
}

// Opens a plan whose three rails are named A, B and C.
fn open_lettered(rails: Str) -> HostProcess {
  var built = helpers.layout_of(rails)
  for index, name in ["A", "B", "C"] { built.edit_rail(index, name, 300) }
  write_file("mill/catalog.csv", catalog.made_up_csv)
  write_file("mill/plan.json", plan_file.encode(uninstalled_plan(built)))
  open("mill")
}

test "blocks go in order of their starts, and of equal starts the upper one first" with scenarios {
  on_machine(() => {
    app = open_lettered("DI4 | DI4 | DI8")
    press(app, start_keys("10") + "jj" + start_keys("2"), "from I2.0")
    expect map_rows() == ["C 2.0 I2.0 I2.7 56", "A 10.0 I10.0 I10.3 0", "B - I10.4 I10.7 -"]
    expect warnings(:addresses).is_empty()

    for (typed, start) in [("10", "10.0"), ("10.4", "10.4")] {
      press(app, start_keys(typed), "from I{start} (pushed)")
      expect map_rows() == ["A 10.0 I10.0 I10.3 0", "B - I10.4 I10.7 0", "C {start} I11.0 I11.7 -"]
      expect warnings(:addresses) == ["WARNING: The inputs of C are pushed from I{start} to I11.0."]
    }
  })
}

test "a block that still begins at its own word isn't pushed, nor is an empty one" with scenarios {
  on_machine(() => {
    app = open_lettered("DI4 | AI2 | ")
    press(app, "jj" + start_keys("0") + "k" + start_keys("0.2"), "from I0.2")
    expect map_rows() == ["A - I0.0 I0.3 12", "B 0.2 IW2 IW4 -"]
    expect warnings(:addresses).is_empty() and not screen(app).contains("pushed")

    press(app, "k" + start_keys("9999.4") + "Iy" + start_keys("9998"), "│I9998.0│")
    expect screen(app).contains("←I9999.4│")
  })
}

test "F fixes each rail at its first addresses, and leaves a start that has no signals" {
  var driver = Driver.installed("DI4 | AI2 | | DO4")
  _ = driver.press("j{start_keys("0.2", "7")}j{start_keys("30")}")
  before = driver.starts()
  expect driver.press("FF").contains("starts are fixed")
  expect driver.starts()
    == [starts_of("0"), starts_of("2", "7"), starts_of("30"), starts_of("", "7")]
  _ = driver.press("u")
  expect driver.starts() == before
}

test "F changes nothing if a start would pass 9999.7, and says why" {
  (start, fits) = each(("9999.3", true), ("9999.4", false))
  var driver = Driver.installed("DI4 DO4 | DI4")
  expect driver.press(start_keys(start) + "F").contains("past 9999.7") != fits
  expect driver.starts()
    == if fits {
      [starts_of(start, "0"), starts_of("9999.7")]
    } else {
      [starts_of(start), Starts {}]
    }

  expect driver.app.editor.revision == if fits { 2 } else { 1 }
}

test "F ends a push without changing an address, and u brings it back" with scenarios {
  on_machine(() => {
    app = open_with_room()
    press(app, add_di16 + add_di8, "8 readdressed, 24 new")
    (before, rows) = (saved_plan(), changed_rows())
    press(app, "F", "starts are fixed")
    expect saved_plan().draft.layout.rails.map(rail => rail.starts)
      == [starts_of("0.0", "0.0"), starts_of("4.2", "12.0")]
    for sheet in Sheet.all { expect warnings(sheet) == [overfilled] }
    expect changed_rows() == rows and rows.size == 32 and not screen(app).contains("pushed")

    press(app, "u", "1 block pushed")
    expect saved_plan() == before and warnings(:addresses) == [overfilled, pushed]
  })
}

test "once starts are fixed, moving a rail readdresses nothing" with scenarios {
  on_machine(() => {
    app = open("mill --example")
    press(app, "]", "44 readdressed")
    press(app, "uF]", "addresses as installed")
    expect saved_plan().draft.layout.rails[0].name == "Filler"
    expect map_rows()[..2] == ["Main cabinet 0.0 I0.0 I1.1 0", "Filler 1.2 I1.2 IW6 -"]
  })
}
