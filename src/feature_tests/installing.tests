// I, which marks the draft as the installed version.
import server/scenarios { HostProcess, read_file, write_file }
import ../catalog { Catalog }
import ../helpers { first_release_file, uninstalled_plan }
import ../plan { Plan }
import ./support/driver { Driver }
import ./support/machine { on_machine, open, press, quit, screen }
import ./support/typing { clear_field, escape }

test "marking a layout as installed asks first, and can be undone" {
  var driver = Driver.installed("DI8 DI4")
  _ = driver.press(" l I{escape}")
  expect driver.press("y").contains("12 readdressed")
  expect driver.press("Iy").contains("addresses as installed")
  expect driver.press(" h ").contains("←I0.4")
  expect driver.press("uu").contains("12 readdressed") and driver.tags() == "M2 M1"
}

test "the question warns of an overfilled rail" {
  var driver = Driver.installed("DI8 DI4")
  expect not driver.press("I").contains("overfilled")
  _ = driver.press(escape)
  expect driver.press("e\t{clear_field}30\rI").contains("A rail is overfilled")
}

test "no module is marked as new until something is installed" {
  var driver = Driver(Plan.blank(Catalog.made_up()))
  expect not driver.press("a\r").contains("│new")
  expect driver.press("Iya\r").contains("│new")
}

// The first release gave this rail two F24-10, where an F24-4 and an F24-10 would do.
fn open_old_installation() -> HostProcess {
  var built = helpers.layout_of("DO2-H DO8 DO8 DO4")
  built.edit_rail(0, "R1", 90)
  write_file("mill/catalog.csv", catalog.made_up_csv)
  write_file("mill/plan.json", first_release_file(uninstalled_plan(built).as_installed()))
  open("mill")
}

// The parts list's counts of what's needed, installed and to order.
const old_feed_rows = """
  F24-4        1          0         1  Feed, 24 V DC, 4 A
  F24-10       1          2         -  Feed, 24 V DC, 10 A
  """

const new_feed_rows = """
  F24-4        1          1         -  Feed, 24 V DC, 4 A
  F24-10       1          1         -  Feed, 24 V DC, 10 A
  """

fn expect_parts_preview(app: HostProcess, rows: Str) {
  press(app, "p", "PARTS LIST")
  for row in rows.lines() { expect screen(app).contains(row) }
  expect screen(app).contains("R1: 84 of 90 mm") and screen(app).contains("addresses as installed")
  press(app, "q", "FEED")
}

test "what was installed before keeps its feeds until it's marked again" with scenarios {
  on_machine(() => {
    app = open_old_installation()
    expect_parts_preview(app, old_feed_rows)
    before = read_file("mill/plan.json")

    (keys, rows) = each(
      ("\rPump\r\r", old_feed_rows),
      ("Iy", new_feed_rows),
      ("Iyu", old_feed_rows),
      ("IyuU", new_feed_rows),
    )
    app.type_text(keys)
    expect_parts_preview(app, rows)
    quit(app)
    expect read_file("mill/plan.json") != before
    expect_parts_preview(open("mill"), rows)
  })
}
