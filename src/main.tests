// These tests run the real main on a simulated machine.
import server/scenarios { becomes_true, read_file, run_command, write_file }
import ./catalog
import ./feature_tests/support/machine {
  Place, map_rows, on_machine, open, press, printed_sheets, quit, refused, sample_sheets,
  saved_plan, saved_text, screen, shows_row,
}
import ./feature_tests/support/typing {
  alt, backspace, clear_field, ctrl_c, end, end_of_field, escape, left, right, the_move,
}
import ./helpers { installed_plan, own_catalog }

test "a plan or a catalog that can't be read is left alone" with scenarios {
  on_machine(() => {
    file = each("mill/plan.json", "mill/catalog.csv")
    write_file("mill/catalog.csv", catalog.made_up_csv)
    write_file(file, "shopping list")
    outcome = run_command("mill")
    expect outcome.exit_code == 1 and outcome.stderr.contains(file)
    expect read_file(file) == "shopping list"
  })
}

test "a second editor is kept out until the first has quit" with scenarios {
  on_machine(() => {
    first = open("mill")
    expect run_command("mill") == refused(`"mill" is open in another planner`)
    quit(first)
    quit(open("mill"))
  })
}

test "Ctrl-C isn't a success" with scenarios {
  on_machine(() => {
    app = open("mill")
    app.type_text(ctrl_c)
    expect app.wait_for_exit(1s) == 130
  })
}

test "the terminal is put back after a quit or SIGTERM" with scenarios {
  on_machine(() => {
    app = open("mill")
    if each(true, false) { app.type_text("q") } else { app.signal(:term) }
    expect app.wait_for_exit(1s) is not none
    expect app.terminal_output().contains("\x1b[?1049l")  // This leaves the alternate screen.
  })
}

test "it says so if there's no terminal" with scenarios {
  on_machine(() => {
    outcome = run_command("mill")
    expect outcome.exit_code == 1 and outcome.stderr.contains("can't use the terminal")
  })
}

test "the example only goes in a folder that has no project" with scenarios {
  on_machine(() => {
    app = open("mill --example")
    press(app, "x", "removed")
    quit(app)
    edited = read_file("mill/plan.json")
    expect run_command("mill --example") == refused(`"mill" already has a project`)
    expect read_file("mill/plan.json") == edited
    expect run_command("other --example --print parts").exit_code == 2
  })
}

test "a plan alone or a catalog alone keeps the example out" with scenarios {
  on_machine(() => {
    (file, text, other) = each(
      ("mill/plan.json", plan_file.encode(installed_plan("DI8")), "mill/catalog.csv"),
      ("mill/catalog.csv", own_catalog, "mill/plan.json"),
    )
    write_file(file, text)
    expect run_command("mill --example") == refused(`"mill" already has a project`)
    expect read_file(file) == text and read_file(other) is none
  })
}

test "a plan that isn't text isn't taken for a missing one" with scenarios {
  on_machine(() => {
    damaged: List<u8> = [0xff, 0xfe]
    write_file("mill/plan.json", damaged)
    outcome = run_command("mill", has_terminal: true)
    expect outcome.exit_code == 1 and scenarios.read_file_bytes("mill/plan.json") == damaged
  })
}

test "Alt-Backspace doesn't turn the rest of a signal's name into commands" with scenarios {
  on_machine(() => {
    name = each("Infeed ready", "Relay", "Box")
    app = open("mill --example")
    press(app, the_move + "\r", "Signals of M1")
    press(app, alt(backspace) + backspace.repeat(5) + name, name)
    press(app, escape, "q quit")
    expect saved_plan().draft.layout.rails[1].modules[2].signal_name(0) == name
    expect screen(app).contains("18 readdressed")
  })
}

test "Alt with a letter doesn't close the rail form or the list, or remove a module"
    with scenarios {
  on_machine(() => {
    app = open("mill --example")
    for (keys, shown) in [
      ("e{alt("b")}Box", "Edit rail"),
      ("a" + alt("x"), "Add a module"),
      (alt("x"), "▼M1─"),
    ] {
      app.type_text(keys)
      scenarios.wait(1s)
      expect screen(app).contains(shown)
      press(app, escape, "q quit")
    }

    expect printed_sheets() == sample_sheets()
  })
}

test "Alt-Esc doesn't close a field either" with scenarios {
  on_machine(() => {
    app = open("mill --example")
    app.type_text("\r" + alt(escape))
    scenarios.wait(1s)
    press(app, "Box", "StartBox")
  })
}

// Each way that a terminal sends Alt with a key: Esc and then that key, or a sequence with a 3 in
// it.
fn alt_keys() -> List<Text> {
  characters = List.filled_by(128, code => "{Char(u8(code))}") + ["é", "界"]
  sequences = "[A [B [C [D [E [F [H [Z [2~ [3~ [5~ [6~ OA OM OP Ox".words().map(key => escape + key)
  modified = "[1;3A [1;3B [1;3C [1;3D [1;3F [1;3H [3;3~ [5;3~ [6;3~ [13;3u [27;3u [27;3;120~"
  (characters + sequences).map(key => alt(key)) + modified.words().map(key => escape + key)
}

// Alt with B, F, D, Backspace, Left or Right.
const word_keys: List<Text> =
  "b f d {backspace} {right} {left} [1;3C [1;3D".words().map(key => escape + key)

test "no key does anything with Alt, anywhere, but move or delete by a word in a field"
    with scenarios {
  set_time_limit(120s)
  on_machine(() => {
    place = each(Place.all)
    app = open("mill --example")
    press(app, the_move + place.keys, place.shown)
    (before, saved) = (screen(app), saved_text())
    for key in alt_keys() {
      if place.is_field and word_keys.has(key) { continue }
      app.type_text(key)
      scenarios.wait(100ms)
      expect (key, screen(app)) == (key, before)
    }

    if place.is_field {
      for index, key in word_keys {
        press(app, "{key}{end_of_field}{clear_field}Box {index}", "Box {index}")
      }
    }

    expect screen(app).contains(place.shown) and saved_text() == saved and app.exit_code() is none
  })
}

const real_parts = """
  6ES7131-6BF01-0BA0,"ET 200SP digital input module, DI 8x24VDC Standard",DI,8,15,24VDC,50
  6ES7131-6BF01-0AA0,"ET 200SP digital input module, DI 8x24VDC Basic",DI,8,15,24VDC,50
  """

test "the list tells apart real parts whose codes only differ at the end" with scenarios {
  on_machine(() => {
    quit(open("mill --example"))
    write_file("mill/catalog.csv", catalog.made_up_csv + real_parts)
    app = open("mill")
    press(app, "a{end}", "6ES7131")
    for code in ["6ES7131-6BF01-0BA0", "6ES7131-6BF01-0AA0"] {
      expect shows_row(app, [code, "15 mm", "24VDC", "0.05 A"])
    }

    app.resize(200, 24)
    for ending in ["Standard", "Basic"] {
      description = "ET 200SP digital input module, DI 8x24VDC {ending}"
      expect becomes_true(1s, () => screen(app, 200).contains(description))
    }
  })
}

test "a plan with two rails of one name opens, but the form won't keep that name" with scenarios {
  on_machine(() => {
    quit(open("mill --example"))

    // The draft comes first in the file.
    (before, some(after)) = saved_text().cut_text("Main cabinet") else panic("it has that rail")
    write_file("mill/plan.json", "{before}Filler{after}")
    app = open("mill")
    expect screen(app).contains("addresses as installed")
    expect map_rows().size == 4 and map_rows().all(row => row.starts_with("Filler - "))

    press(app, "e\r", "Another rail has that name.")
    press(app, " 2\r", "q quit")
    expect saved_plan().draft.layout.rails.map(rail => rail.name) == ["Filler 2", "Filler"]
  })
}

test "a plan with no rails is refused, and left alone" with scenarios {
  on_machine(() => {
    quit(open("mill --example"))
    (_, some(installed)) = saved_text().cut_text(`"installed":`) else panic("it has that field")
    edited = `{"rails": [], "installed":` + installed
    write_file("mill/plan.json", edited)

    outcome = run_command(each("mill", "mill --print parts"))
    expect outcome.exit_code == 1 and saved_text() == edited
    expect outcome.stderr.contains("plan.json") and outcome.stderr.contains("a plan needs a rail")
  })
}
