// Opening a folder, and leaving the terminal. feature_tests/ has a file for each other subject.
import server/scenarios { read_file, run_command, write_file }
import ./catalog
import ./feature_tests/support/machine { on_machine, open, press, quit, refused, saved_text }
import ./feature_tests/support/typing { ctrl_c }
import ./helpers { installed_plan, own_catalog }

test "a plan or a catalog that can't be read is left alone" with scenarios {
  on_machine(() => {
    file = each("mill/plan.json", "mill/catalog.csv")
    write_file("mill/catalog.csv", catalog.made_up_csv)
    write_file(file, "shopping list")
    outcome = run_command("mill")
    expect outcome.exit_code == 1 and outcome.stderr.contains(file)
    expect read_file(file) == "shopping list"
  })
}

test "a plan that isn't text isn't taken for a missing one" with scenarios {
  on_machine(() => {
    damaged: List<u8> = [0xff, 0xfe]
    write_file("mill/plan.json", damaged)
    outcome = run_command("mill", has_terminal: true)
    expect outcome.exit_code == 1 and scenarios.read_file_bytes("mill/plan.json") == damaged
  })
}

test "a plan with no rails is refused, and left alone" with scenarios {
  on_machine(() => {
    quit(open("mill --example"))
    (_, some(installed)) = saved_text().cut_text(`"installed":`) else panic("it has that field")
    edited = `{"rails": [], "installed":` + installed
    write_file("mill/plan.json", edited)

    outcome = run_command(each("mill", "mill --print parts"))
    expect outcome.exit_code == 1 and saved_text() == edited
    expect outcome.stderr.contains("plan.json") and outcome.stderr.contains("a plan needs a rail")
  })
}

test "a second editor is kept out until the first has quit" with scenarios {
  on_machine(() => {
    first = open("mill")
    expect run_command("mill") == refused(`"mill" is open in another planner`)
    quit(first)
    quit(open("mill"))
  })
}

test "the example only goes in a folder that has no project" with scenarios {
  on_machine(() => {
    app = open("mill --example")
    press(app, "x", "removed")
    quit(app)
    edited = read_file("mill/plan.json")
    expect run_command("mill --example") == refused(`"mill" already has a project`)
    expect read_file("mill/plan.json") == edited
    expect run_command("other --example --print parts").exit_code == 2
  })
}

test "a plan alone or a catalog alone keeps the example out" with scenarios {
  on_machine(() => {
    (file, text, other) = each(
      ("mill/plan.json", plan_file.encode(installed_plan("DI8")), "mill/catalog.csv"),
      ("mill/catalog.csv", own_catalog, "mill/plan.json"),
    )
    write_file(file, text)
    expect run_command("mill --example") == refused(`"mill" already has a project`)
    expect read_file(file) == text and read_file(other) is none
  })
}

test "it says so if there's no terminal" with scenarios {
  on_machine(() => {
    outcome = run_command("mill")
    expect outcome.exit_code == 1 and outcome.stderr.contains("can't use the terminal")
  })
}

test "Ctrl-C isn't a success" with scenarios {
  on_machine(() => {
    app = open("mill")
    app.type_text(ctrl_c)
    expect app.wait_for_exit(1s) == 130
  })
}

test "the terminal is put back after a quit or SIGTERM" with scenarios {
  on_machine(() => {
    app = open("mill")
    if each(true, false) { app.type_text("q") } else { app.signal(:term) }
    expect app.wait_for_exit(1s) is not none
    expect app.terminal_output().contains("\x1b[?1049l")  // This leaves the alternate screen.
  })
}
