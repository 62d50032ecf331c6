// R, which gives the draft the installed version. reverting.tests tries the command by itself.
import server/scenarios { HostProcess, read_file }
import ../example
import ../helpers { installed_plan, reopened, squeezed, starts_of }
import ../sheets { Sheet }
import ./support/driver { Driver }
import ./support/machine {
  changed_rows, on_machine, open, press, printed, printed_sheets, quit, sample_sheets, saved_plan,
  saved_tags, screen, warnings, written_sheets,
}
import ./support/typing { add_di16, clear_field, down, escape, home, start_keys, the_move }

const revert_question = "Go back to the installed version?"

test "R asks first, and no other key edits the plan until it's answered" {
  var driver = Driver.installed("DI8 | DI4 DO4")
  expect driver.press("jxR").contains(revert_question)
  expect driver.press("xu\rR").contains(revert_question) and driver.tags() == "M1 | M3"
  _ = driver.press(escape)
  expect not driver.press("y").contains(revert_question) and driver.tags() == "M1 | M3"
  expect driver.press("Ry").contains("▼M1") and driver.tags() == "M1 | M2 M3"
  expect driver.press("u").contains("▼M3") and driver.tags() == "M1 | M3"
}

// Types R and then the answer, and waits for the question to go.
fn answer_revert(app: HostProcess, answer: Str) {
  press(app, "R", revert_question)
  press(app, answer, "q quit")
}

test "R takes back a move from an earlier run, and Esc doesn't" with scenarios {
  on_machine(() => {
    first = open("mill --example")
    press(first, the_move, "18 readdressed")
    quit(first)

    second = open("mill")
    moved = read_file("mill/plan.json")
    press(second, "jl", "▼M7")
    answer_revert(second, escape)
    expect read_file("mill/plan.json") == moved and screen(second).contains("18 readdressed")
    answer_revert(second, "y")
    expect screen(second).lines()[2].starts_with(" ╭─FEED──┬▼M1─")
    expect printed_sheets() == sample_sheets()
    quit(second)

    press(open("mill"), "w", "Wrote")
    expect written_sheets() == sample_sheets().map(sheet => some(sheet))
  })
}

test "R brings back a removed module and drops a new one, in one step" with scenarios {
  on_machine(() => {
    app = open("mill --example")
    press(app, "jllx" + add_di16, "8 readdressed, 16 new, 2 removed")
    (edited, edited_sheets) = (saved_plan(), printed_sheets())
    answer_revert(app, "y")
    expect saved_plan() == example.bottling_line()
    expect not printed(:parts).any(line => line.contains("DI16"))

    press(app, "jll\r", "Signals of M8")
    signals = squeezed(screen(app))
    expect signals.contains("1 IW4 IW4 Tank level") and signals.contains("2 IW6 IW6 Flow")
    press(app, escape, "q quit")

    press(app, "u", "8 readdressed, 16 new, 2 removed")
    expect saved_plan() == edited and printed_sheets() == edited_sheets
    press(app, "U", "addresses as installed")
    expect printed_sheets() == sample_sheets()
  })
}

test "R puts back the rails' order, names, lengths and starts" with scenarios {
  on_machine(() => {
    app = open("mill --example")
    press(app, "je{clear_field}Capper\t{clear_field}100\t1\r[n\r", "Rail 3  ")
    expect screen(app).contains("44 readdressed")
    expect warnings(:parts) == ["WARNING: Capper is overfilled by 32 mm."]
    answer_revert(app, "y")
    expect saved_plan() == example.bottling_line() and warnings(:parts).is_empty()
  })
}

test "a module that stays keeps its names, and one that comes back has its marked ones"
    with scenarios {
  on_machine(() => {
    app = open("mill --example")
    press(
      app,
      "\r{clear_field}Run\r{clear_field}\r\r\rReset\r\r\r\r" + "jll\r{clear_field}Level\r\rx",
      "2 removed",
    )
    press(app, "k{home} j ", "▼M1─")
    expect saved_tags() == "M2 M3 M4 M5 | M1 M6 M7 M9 M10 M11 M12"
    answer_revert(app, "y")
    rails = saved_plan().draft.layout.rails
    expect List.filled_by(5, channel => copy rails[0].modules[0].signal_name(channel))
      == ["Run", "", "Guard closed", "Air pressure OK", "Reset"]
    expect rails[1].modules[2].signal_name(0) == "Tank level"

    press(app, "x", "8 removed")
    expect changed_rows().has("M1 DI8 Main cabinet 1 1 I0.0 (removed) Start")
    expect changed_rows().has("M1 DI8 Main cabinet 1 2 I0.1 (removed) Stop")
  })
}

test "R takes back an F, so an installed push returns" with scenarios {
  on_machine(() => {
    app = open("mill --example")
    press(app, "j" + start_keys("1") + "IyF", "starts are fixed")
    expect warnings(:parts).is_empty() and changed_rows().is_empty()
    answer_revert(app, "y")
    expect saved_plan().draft.layout.rails.map(rail => rail.starts)
      == [starts_of(""), starts_of("1.0")]
    for sheet in Sheet.all {
      expect warnings(sheet) == ["WARNING: The inputs of Filler are pushed from I1.0 to I1.2."]
    }
  })
}

test "R leaves a draft that's already as installed, with its names and its history" with scenarios {
  on_machine(() => {
    app = open("mill --example")
    press(app, "jll\r{clear_field}Level\r\rxuR", "The draft is already as installed.")
    expect not screen(app).contains(revert_question) and screen(app).contains("▼M8")
    expect saved_plan().draft.layout.rails[1].modules[2].signal_name(0) == "Level"
    press(app, "U", "2 removed")
    expect not saved_tags().contains("M8")
    press(app, "uu", "addresses as installed")
    expect saved_plan() == example.bottling_line()
  })
}

test "R says so if nothing is installed yet" with scenarios {
  on_machine(() => {
    app = open("mill")
    press(app, "a\rR", "Can't go back: nothing is installed yet.")
    expect saved_tags() == "M1"
    press(app, "u", "Empty.")
    expect saved_tags() == ""
  })
}

test "R names an installed module whose part has left the catalog, and doesn't ask" {
  trimmed = installed_plan("DI8 AI2").with_draft(helpers.layout_of("DI8"))
  var driver = Driver(reopened(trimmed, "AI2,", "AI2-B,"))
  expect driver.press("R").contains("M2 needs the part AI2, which isn't in the catalog.")
  _ = driver.press("y")
  expect driver.app.editor.revision == 0
}

test "R does nothing during a carry or in a preview" {
  var driver = Driver.installed("DI8 DI4 | DO4")
  before = driver.press("x" + each(" j", "p", "r", "m"))
  expect driver.press("R") == before and driver.press("y") == before
}

test "R doesn't end a carry" with scenarios {
  on_machine(() => {
    app = open("mill --example")
    press(app, " {down}", "readdressed")
    before = screen(app)
    app.type_text("R")
    scenarios.wait(1s)
    expect screen(app) == before and before.contains("Carrying M1")
  })
}
