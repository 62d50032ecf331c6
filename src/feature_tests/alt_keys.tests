// Alt with a key never runs as Esc and then a command.
import server/scenarios
import ./support/driver { Driver }
import ./support/machine {
  Place, on_machine, open, press, printed_sheets, sample_sheets, saved_plan, saved_text, screen,
}
import ./support/typing { alt, backspace, clear_field, end_of_field, escape, left, right, the_move }

// Returns a signal's name after Alt with this key, and then a bar, in the middle of "Infeed".
fn name_after_alt(key: Str) -> Text {
  var driver = Driver.installed("DI8")
  _ = driver.press("\rMain Infeed ready{left.repeat(9)}{alt(key)}|")
  driver.app.signal_form.name
}

test name_after_alt {
  "b"       => "Main |Infeed ready"
  left      => "Main |Infeed ready"
  "f"       => "Main Infeed| ready"
  right     => "Main Infeed| ready"
  "d"       => "Main Inf| ready"
  backspace => "Main |eed ready"
  "x"       => "Main Inf|eed ready"
}

test "Alt-Backspace doesn't turn the rest of a signal's name into commands" with scenarios {
  on_machine(() => {
    name = each("Infeed ready", "Relay", "Box")
    app = open("mill --example")
    press(app, the_move + "\r", "Signals of M1")
    press(app, alt(backspace) + backspace.repeat(5) + name, name)
    press(app, escape, "q quit")
    expect saved_plan().draft.layout.rails[1].modules[2].signal_name(0) == name
    expect screen(app).contains("18 readdressed")
  })
}

test "Alt with a letter doesn't close the rail form or the list, or remove a module"
    with scenarios {
  on_machine(() => {
    app = open("mill --example")
    for (keys, shown) in [
      ("e{alt("b")}Box", "Edit rail"),
      ("a" + alt("x"), "Add a module"),
      (alt("x"), "▼M1─"),
    ] {
      app.type_text(keys)
      scenarios.wait(1s)
      expect screen(app).contains(shown)
      press(app, escape, "q quit")
    }

    expect printed_sheets() == sample_sheets()
  })
}

test "Alt-Esc doesn't close a field either" with scenarios {
  on_machine(() => {
    app = open("mill --example")
    app.type_text("\r" + alt(escape))
    scenarios.wait(1s)
    press(app, "Box", "StartBox")
  })
}

// Each way that a terminal sends Alt with a key: Esc and then that key, or a sequence with a 3 in
// it.
fn alt_keys() -> List<Text> {
  characters = List.filled_by(128, code => "{Char(u8(code))}") + ["é", "界"]
  sequences = "[A [B [C [D [E [F [H [Z [2~ [3~ [5~ [6~ OA OM OP Ox".words().map(key => escape + key)
  modified = "[1;3A [1;3B [1;3C [1;3D [1;3F [1;3H [3;3~ [5;3~ [6;3~ [13;3u [27;3u [27;3;120~"
  (characters + sequences).map(key => alt(key)) + modified.words().map(key => escape + key)
}

// Alt with B, F, D, Backspace, Left or Right.
const word_keys: List<Text> =
  "b f d {backspace} {right} {left} [1;3C [1;3D".words().map(key => escape + key)

test "no key does anything with Alt, anywhere, but move or delete by a word in a field"
    with scenarios {
  set_time_limit(120s)
  on_machine(() => {
    place = each(Place.all)
    app = open("mill --example")
    press(app, the_move + place.keys, place.shown)
    (before, saved) = (screen(app), saved_text())
    for key in alt_keys() {
      if place.is_field and word_keys.has(key) { continue }
      app.type_text(key)
      scenarios.wait(100ms)
      expect (key, screen(app)) == (key, before)
    }

    if place.is_field {
      for index, key in word_keys {
        press(app, "{key}{end_of_field}{clear_field}Box {index}", "Box {index}")
      }
    }

    expect screen(app).contains(place.shown) and saved_text() == saved and app.exit_code() is none
  })
}
