// These tests run the real main on a simulated machine.
import extra/tui
import server/scenarios {
  CommandResult, HostProcess, becomes_true, read_file, run_command, start_command, write_file,
}
import ./catalog { Catalog }
import ./helpers { installed_plan }
import ./layout { Layout }
import ./plan_file

fn screen(app: HostProcess) -> Text {
  var pane = tui.Pane.new(80, 24, 0)
  _ = pane.push(app.terminal_output().bytes)
  pane.frame(0).text()
}

// Types the keys, and waits for the screen to show the text.
fn press(app: HostProcess, keys: Str, expected: Str) {
  app.type_text(keys)
  expect becomes_true(1s, () => screen(app).contains(expected))
}

fn open(arguments: Str) -> HostProcess {
  app = start_command(arguments, has_terminal: true)
  expect becomes_true(1s, () => screen(app).contains("quit"))
  app
}

fn quit(app: HostProcess) {
  app.type_text("q")
  expect app.wait_for_exit(1s) == 0
}

fn refused(message: Str) -> CommandResult {
  CommandResult { exit_code: 1, stderr: "railplan: {message}\n" }
}

const own_catalog = """
  code,description,kind,channels,width_mm,voltage,current_ma
  X9,Nine inputs,DI,9,8,48VDC,100
  P48,Supply,feed,,10,48VDC,150
  """

test "a new folder gets the made-up catalog" with scenarios {
  scenarios.run(main, autostart: false, () => {
    quit(open("mill"))
    expect read_file("mill/catalog.csv") == catalog.made_up_csv
  })
}

test "her own catalog is used, and left as it is" with scenarios {
  scenarios.run(main, autostart: false, () => {
    write_file("mill/catalog.csv", own_catalog)
    var draft = Layout.new(Catalog.read(own_catalog))
    draft.add_rail(0, "Main", 100)
    draft.add_module(helpers.at(0, 0), 1, "X9")
    write_file("mill/plan.json", plan_file.encode(installed_plan("").with_draft(draft)))
    app = open("mill")
    press(app, "", "Nine inputs")
    quit(app)
    expect read_file("mill/catalog.csv") == own_catalog
  })
}

test "a sheet is printed with no terminal" with scenarios {
  scenarios.run(main, autostart: false, () => {
    expect run_command("mill --print parts") == refused("there's no plan in mill")
    saved = installed_plan("DI8 DO4")
    write_file("mill/plan.json", plan_file.encode(saved))
    for sheet in Sheet.all {
      expect run_command("mill --print {sheet.name}")
        == CommandResult { stdout: sheet.render(saved) }
    }
  })
}

test "a plan or a catalog that can't be read is left alone" with scenarios {
  scenarios.run(main, autostart: false, () => {
    file = each("mill/plan.json", "mill/catalog.csv")
    write_file(file, "shopping list")
    outcome = run_command("mill")
    expect outcome.exit_code == 1 and outcome.stderr.contains(file)
    expect read_file(file) == "shopping list"
  })
}

test "a second editor is kept out until the first has quit" with scenarios {
  scenarios.run(main, autostart: false, () => {
    first = open("mill")
    expect run_command("mill") == refused(`"mill" is open in another planner`)
    quit(first)
    quit(open("mill"))
  })
}

test "Ctrl-C isn't a success" with scenarios {
  scenarios.run(main, autostart: false, () => {
    app = open("mill")
    app.type_text("\x03")
    expect app.wait_for_exit(1s) == 130
  })
}

test "the terminal is put back after a quit or SIGTERM" with scenarios {
  scenarios.run(main, autostart: false, () => {
    app = open("mill")
    if each(true, false) { app.type_text("q") } else { app.signal(:term) }
    expect app.wait_for_exit(1s) is not none
    expect app.terminal_output().contains("\x1b[?1049l")  // This leaves the alternate screen.
  })
}

test "it says so if there's no terminal" with scenarios {
  scenarios.run(main, autostart: false, () => {
    outcome = run_command("mill")
    expect outcome.exit_code == 1 and outcome.stderr.contains("can't use the terminal")
  })
}
