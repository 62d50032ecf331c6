// Another program replaces or deletes plan.json while the editor is open.
import sim
import server/scenarios { HostProcess, becomes_true, read_file, set_disk_fault, write_file }
import ../helpers { installed_plan }
import ../plan_file
import ./support/machine {
  Place, decoded, on_machine, open, open_with_two_modules, press, printed, printed_sheets, quit,
  sample_sheets, saved_tags, saved_text, screen, shows_conflict,
}
import ./support/typing { add_di16, ctrl_c, delete, end, escape, the_move }

// Returns the plan that was printed after the screen closed.
fn printed_plan(app: HostProcess) -> Text? {
  output = app.terminal_output().replace("\r\n", "\n")
  copy output[try output.find('{')..=try output.find_last('}')]
}

fn quit_silently(app: HostProcess) {
  quit(app)
  expect printed_plan(app) is none and not app.terminal_output().contains("railplan:")
}

test "a plan that another program saved while the editor was open isn't overwritten"
    with scenarios {
  on_machine(() => {
    app = open_with_two_modules()
    earlier = read_file("mill/plan.json") else panic("it has been saved")
    press(app, "x", "▼M1")
    theirs = each(plan_file.encode(installed_plan("DO8 | AI2")), earlier)
    write_file("mill/plan.json", theirs)
    app.type_text("a\ra\r")
    scenarios.wait(5s)
    expect read_file("mill/plan.json") == theirs
    expect screen(app).contains("Not saved: plan.json was changed by another program")

    app.type_text("q")
    expect app.wait_for_exit(1s) == 1 and app.terminal_output().contains(`"id": 3`)
    expect read_file("mill/plan.json") == theirs
  })
}

test "a plan that's replaced after my last edit is printed, however soon I quit" with scenarios {
  on_machine(() => {
    app = open("mill --example")
    older = saved_text()
    press(app, the_move, "18 readdressed")
    write_file("mill/plan.json", older)
    if each(true, false) { expect becomes_true(5s, () => shows_conflict(app)) }
    app.type_text("q")
    expect app.wait_for_exit(1s) == 1 and saved_text() == older

    write_file("mill/plan.json", printed_plan(app) else panic("it wasn't printed"))
    expect screen(open("mill")).contains("18 readdressed")
  })
}

test "my plan is saved again once the other program's is moved away" with scenarios {
  on_machine(() => {
    app = open("mill --example")
    older = saved_text()
    press(app, the_move, "18 readdressed")
    write_file("mill/plan.json", older)
    expect becomes_true(5s, () => shows_conflict(app))

    write_file("mill/theirs.json", older)
    scenarios.remove_file("mill/plan.json")
    expect becomes_true(5s, () => not screen(app).contains("Not saved"))
    expect printed(:readdressing).has("Signals: 18 readdressed.")
    quit_silently(app)
    expect read_file("mill/theirs.json") == older
  })
}

test "the warning comes without an edit, and goes when the file has my text back" with scenarios {
  on_machine(() => {
    app = open("mill --example")
    mine = saved_text()
    write_file("mill/plan.json", mine + "\n")
    expect becomes_true(5s, () => shows_conflict(app))
    write_file("mill/plan.json", mine)
    expect becomes_true(5s, () => not screen(app).contains("Not saved"))
    quit_silently(app)
  })
}

test "the warning shows whatever is open, and leaves it open" with scenarios {
  set_time_limit(120s)
  on_machine(() => {
    place = each(Place.all)
    app = open("mill --example")
    press(app, add_di16 + place.keys, place.shown)
    before = screen(app)
    write_file("mill/plan.json", "theirs")
    expect becomes_true(5s, () => shows_conflict(app)) and screen(app).contains(place.shown)
    scenarios.remove_file("mill/plan.json")
    expect becomes_true(5s, () => screen(app) == before)
  })
}

test "a plan that I haven't edited is put back if it's deleted just before I quit" with scenarios {
  on_machine(() => {
    app = open("mill --example")
    scenarios.remove_file("mill/plan.json")
    quit_silently(app)
    expect printed_sheets() == sample_sheets()
  })
}

test "a plan that I haven't edited keeps its own spacing, even when it's put back" with scenarios {
  on_machine(() => {
    quit(open("mill --example"))
    mine = saved_text() + "\n"
    write_file("mill/plan.json", mine)
    app = open("mill")
    if each(true, false) { scenarios.remove_file("mill/plan.json") }
    scenarios.wait(5s)
    quit_silently(app)
    expect saved_text() == mine
  })
}

test "a file that arrives while mine is being put back isn't overwritten" with scenarios {
  on_machine(() => {
    app = open("mill --example")
    scenarios.remove_file("mill/plan.json")
    operation = each(1..=30)
    (_, arrival) = sim.pause_at_file_operation(
      operation,
      1m,
      () => scenarios.wait(3s),
      _ => write_file("mill/plan.json", "theirs"),
    )

    if operation is 1 | 30 { expect (arrival is none) == (operation == 30) }  // So all are tried.
    if arrival is none { return }
    expect becomes_true(5s, () => shows_conflict(app)) and saved_text() == "theirs"
  })
}

test "checking on a plan that's in place writes nothing, and leaves a notice up" with scenarios {
  on_machine(() => {
    app = open_with_two_modules()
    press(app, "U", "nothing to redo")
    changes = scenarios.main_host().edit_disk(disk => disk.changes_tried)
    scenarios.wait(10s)
    expect screen(app).contains("nothing to redo")
    quit_silently(app)
    expect scenarios.main_host().edit_disk(disk => disk.changes_tried) == changes
  })
}

test "my last save is still mine if it comes back after a save that failed" with scenarios {
  on_machine(() => {
    app = open_with_two_modules()
    mine = saved_text()
    scenarios.remove_file("mill/plan.json")
    set_disk_fault(:full)
    press(app, "x", "Not saved")
    set_disk_fault(:ok)
    write_file("mill/plan.json", mine)
    quit_silently(app)
    expect saved_tags() == "M1"
  })
}

test "a file that my plan comes to match counts as saved, but is still left alone" with scenarios {
  on_machine(() => {
    app = open("mill --example")
    older = saved_text()
    press(app, the_move, "18 readdressed")
    write_file("mill/plan.json", older)
    press(app, "u", "addresses as installed")
    expect not screen(app).contains("Not saved")
    press(app, "x", "8 removed")
    expect shows_conflict(app) and saved_text() == older
  })
}

// What can happen while the editor is open. Another program does the overwriting and deleting.
type Happening = add_module | carry | overwrite | delete

// Each happening is followed by a pause, from which on the disk works or fails after some syncs.
data Turn { happening: Happening, fails_after: u8? }
type Turns = List<Turn> where it.size <= 8

test "every change is saved, unless that would lose another program's" (turns: Turns)
    with scenarios {
  set_time_limit(120s)
  on_machine(() => {
    app = open_with_two_modules()
    var theirs: Text? = none, ours = "M1 M2", count = 2, is_carrying = false
    for index, turn in turns + [Turn { happening: :add_module, fails_after: none }] {
      match turn.happening {
        :add_module => {
          if replace(edit is_carrying, false) { press(app, escape, "M{count} DI4") }
          count += 1
          ours.add(" M{count}")
          press(app, "a\r", "M{count} DI4")
        }
        :carry => if not replace(edit is_carrying, true) { press(app, " h", "Carrying") }
        :overwrite => {
          theirs = "version {index}"
          write_file("mill/plan.json", "version {index}")
        }
        :delete => {
          theirs = none
          scenarios.remove_file("mill/plan.json")
        }
      }

      set_disk_fault(
        if turn.fails_after is some(n) { :error_after(n % 2) } else { :ok },
        optional: true,
      )
      scenarios.wait(3s)
      if theirs is not none {
        expect read_file("mill/plan.json") == theirs
      } else if turn.fails_after is none {
        expect saved_tags() == ours
      }
    }

    expect screen(app).contains("Not saved") == (theirs is not none)
  })
}

// The edit is mine, and the rest are done to plan.json by another program. `tweak` keeps its size.
type Act = add_module | replace | tweak | empty | spoil | delete | put_mine_back

data Beat { act: Act, is_followed_by_pause: Bool }
type Beats = List<Beat> where it.size <= 6

table Exit | keys: Str | code: Int {
  by_q     | "q"       | 0
  ctrl_c   | ctrl_c    | 130
  sigterm  | ""        | 143
}

// What the other program writes in place of my text, if it's anything of its own.
fn Act.their_bytes(self, mine: Str) -> List<u8>? {
  match self {
    :replace => plan_file.encode(installed_plan("DO8 | AI2")).into_bytes()
    :tweak => mine.replace("Rail 1", "Rail 2").into_bytes()
    :empty => List<u8>()
    :spoil => List.filled(2, u8(0xff))
    :add_module | :delete | :put_mine_back => none
  }
}

fn module_count(plan_text: Text?) -> Int? {
  decoded(try plan_text).draft.layout.rails[0].modules.size
}

test "whatever is done to plan.json, my plan ends up there or printed, and theirs is kept" (
  is_new: Bool,
  beats: Beats,
  exit: Exit,
) with scenarios {
  set_time_limit(120s)
  on_machine(() => {
    path: Text = "mill/plan.json"
    if not is_new { quit(open_with_two_modules()) }
    app = open("mill")
    var count = if is_new { 0 } else { 2 }, mine: Text? = none, theirs: List<u8>? = none
    for beat in beats {
      if theirs is none and read_file(path) is some(text) { mine = text }
      if beat.act is :add_module {
        count += 1
        press(app, "{end}a\r", "M{count} DI4")
      } else {
        theirs = beat.act.their_bytes(mine else "")
        if theirs is some(bytes) {
          write_file(path, bytes)
        } else if beat.act is :put_mine_back and mine is some(text) {
          write_file(path, text)
        } else {
          scenarios.remove_file(path)
        }
      }

      if not beat.is_followed_by_pause { continue }
      scenarios.wait(5s)
      if theirs is not none {
        expect shows_conflict(app) and scenarios.read_file_bytes(path) == theirs
      } else {
        expect not screen(app).contains("Not saved")
        expect module_count(read_file(path)) == if count == 0 { none } else { some(count) }
      }
    }

    if exit is :sigterm { app.signal(:term) } else { app.type_text(exit.keys) }
    code = app.wait_for_exit(10s)
    if theirs is not none {
      expect code == if exit is :sigterm { exit.code } else { 1 }
      expect module_count(printed_plan(app)) == count and scenarios.read_file_bytes(path) == theirs
    } else {
      expect code == exit.code and printed_plan(app) is none
      expect module_count(read_file(path)) == if count == 0 { none } else { some(count) }
    }
  })
}
