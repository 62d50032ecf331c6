// Another program replaces or deletes plan.json while the editor is open.
import sim
import server/scenarios { HostProcess, becomes_true, read_file, set_disk_fault, write_file }
import ../helpers { installed_plan, tags }
import ../plan_file
import ./support/machine {
  Place, decoded, on_machine, open, open_with_two_modules, press, printed, printed_sheets, quit,
  sample_sheets, saved_tags, saved_text, screen, shows_conflict,
}
import ./support/typing { add_di16, ctrl_c, end, escape, the_move }

// Returns the plan that was printed after the screen closed.
fn printed_plan(app: HostProcess) -> Text? {
  output = app.terminal_output().replace("\r\n", "\n")
  copy output[try output.find('{')..=try output.find_last('}')]
}

fn quit_silently(app: HostProcess) {
  quit(app)
  expect printed_plan(app) is none and not app.terminal_output().contains("railplan:")
}

test "a plan that another program saved while the editor was open isn't overwritten"
    with scenarios {
  on_machine(() => {
    app = open_with_two_modules()
    earlier = saved_text()
    press(app, "x", "▼M1")
    theirs = each(plan_file.encode(installed_plan("DO8 | AI2")), earlier)
    write_file("mill/plan.json", theirs)
    app.type_text("a\ra\r")
    scenarios.wait(5s)
    expect read_file("mill/plan.json") == theirs
    expect screen(app).contains("Not saved: plan.json was changed by another program")

    app.type_text("q")
    expect app.wait_for_exit(1s) == 1 and app.terminal_output().contains(`"id": 3`)
    expect read_file("mill/plan.json") == theirs
  })
}

test "a plan that's replaced after my last edit is printed, however soon I quit" with scenarios {
  on_machine(() => {
    app = open("mill --example")
    older = saved_text()
    press(app, the_move, "18 readdressed")
    write_file("mill/plan.json", older)
    if each(true, false) { expect becomes_true(5s, () => shows_conflict(app)) }
    app.type_text("q")
    expect app.wait_for_exit(1s) == 1 and saved_text() == older

    write_file("mill/plan.json", printed_plan(app) else panic("it wasn't printed"))
    expect screen(open("mill")).contains("18 readdressed")
  })
}

test "my plan is saved again once the other program's is moved away" with scenarios {
  on_machine(() => {
    app = open("mill --example")
    older = saved_text()
    press(app, the_move, "18 readdressed")
    write_file("mill/plan.json", older)
    expect becomes_true(5s, () => shows_conflict(app))

    write_file("mill/theirs.json", older)
    scenarios.remove_file("mill/plan.json")
    expect becomes_true(5s, () => not screen(app).contains("Not saved"))
    expect printed(:readdressing).has("Signals: 18 readdressed.")
    quit_silently(app)
    expect read_file("mill/theirs.json") == older
  })
}

test "the warning comes without an edit, and goes when the file has my text back" with scenarios {
  on_machine(() => {
    app = open("mill --example")
    mine = saved_text()
    write_file("mill/plan.json", mine + "\n")
    expect becomes_true(5s, () => shows_conflict(app))
    write_file("mill/plan.json", mine)
    expect becomes_true(5s, () => not screen(app).contains("Not saved"))
    quit_silently(app)
  })
}

test "the warning shows whatever is open, and leaves it open" with scenarios {
  set_time_limit(120s)
  on_machine(() => {
    place = each(Place.all)
    app = open("mill --example")
    press(app, add_di16 + place.keys, place.shown)
    before = screen(app)
    write_file("mill/plan.json", "theirs")
    expect becomes_true(5s, () => shows_conflict(app)) and screen(app).contains(place.shown)
    scenarios.remove_file("mill/plan.json")
    expect becomes_true(5s, () => screen(app) == before)
  })
}

test "a plan that I haven't edited is put back if it's deleted just before I quit" with scenarios {
  on_machine(() => {
    app = open("mill --example")
    scenarios.remove_file("mill/plan.json")
    quit_silently(app)
    expect printed_sheets() == sample_sheets()
  })
}

test "a plan that I haven't edited keeps its own spacing, even when it's put back" with scenarios {
  on_machine(() => {
    quit(open("mill --example"))
    mine = saved_text() + "\n"
    write_file("mill/plan.json", mine)
    app = open("mill")
    if each(true, false) { scenarios.remove_file("mill/plan.json") }
    scenarios.wait(5s)
    quit_silently(app)
    expect saved_text() == mine
  })
}

test "a file that arrives while mine is being put back isn't overwritten" with scenarios {
  on_machine(() => {
    app = open("mill --example")
    scenarios.remove_file("mill/plan.json")
    operation = each(1..=30)
    (_, arrival) = sim.pause_at_file_operation(
      operation,
      1m,
      () => scenarios.wait(3s),
      _ => write_file("mill/plan.json", "theirs"),
    )

    if operation is 1 | 30 { expect (arrival is none) == (operation == 30) }  // So all are tried.
    if arrival is none { return }
    expect becomes_true(5s, () => shows_conflict(app)) and saved_text() == "theirs"
  })
}

test "checking on a plan that's in place writes nothing, and leaves a notice up" with scenarios {
  on_machine(() => {
    app = open_with_two_modules()
    press(app, "U", "nothing to redo")
    changes = scenarios.main_host().edit_disk(disk => disk.changes_tried)
    scenarios.wait(10s)
    expect screen(app).contains("nothing to redo")
    quit_silently(app)
    expect scenarios.main_host().edit_disk(disk => disk.changes_tried) == changes
  })
}

test "my last save is still mine if it comes back after a save that failed" with scenarios {
  on_machine(() => {
    app = open_with_two_modules()
    mine = saved_text()
    scenarios.remove_file("mill/plan.json")
    set_disk_fault(:full)
    press(app, "x", "Not saved")
    set_disk_fault(:ok)
    write_file("mill/plan.json", mine)
    quit_silently(app)
    expect saved_tags() == "M1"
  })
}

test "a file that my plan comes to match counts as saved, but is still left alone" with scenarios {
  on_machine(() => {
    app = open("mill --example")
    older = saved_text()
    press(app, the_move, "18 readdressed")
    write_file("mill/plan.json", older)
    press(app, "u", "addresses as installed")
    expect not screen(app).contains("Not saved")
    press(app, "x", "8 removed")
    expect shows_conflict(app) and saved_text() == older
  })
}

// What another program can write in place of my text. `tweaked` has the same size as mine.
type TheirFile = other_plan | tweaked | note(version: u8) | empty | not_text

fn TheirFile.bytes(self, mine: Str) -> List<u8> {
  match self {
    :other_plan => plan_file.encode(installed_plan("DO8 | AI2")).into_bytes()
    :tweaked => mine.replace("Rail 1", "Rail 2").into_bytes()
    :note(version) => "version {version}".into_bytes()
    :empty => List<u8>()
    :not_text => List.filled(2, u8(0xff))
  }
}

// The first two are mine, and another program does the rest to plan.json.
type Event = add_module | carry | overwrite(TheirFile) | remove_file | put_mine_back

// An open editor, and what should be true of it. Its plan has M1 to M`count`, in order.
type Sitting {
  app: HostProcess,
  count: Size,
  is_carrying: Bool = false,
  is_disk_failing: Bool = false,
  // The text that I last saved, if that's known.
  mine: Text? = none,
  // What the other program has left in plan.json, if it's anything of its own.
  theirs: List<u8>? = none,
}

fn Sitting.run(edit self, event: Event) {
  if @is_disk_failing {
    @mine = none
  } else if @theirs is none and read_file("mill/plan.json") is some(text) {
    @mine = text
  }

  match event {
    :add_module => {
      @end_carry()
      @count += 1
      press(@app, "{end}a\r", "M{@count} DI4")
    }
    :carry => if @count > 0 and not replace(edit @is_carrying, true) {
      press(@app, "{end} h", "Carrying")
    }
    :overwrite(file) => {
      bytes = file.bytes(@mine else "")
      write_file("mill/plan.json", bytes)
      @theirs = bytes
    }
    :put_mine_back if @mine is some(text) => {
      write_file("mill/plan.json", text)
      @theirs = none
    }
    :remove_file | :put_mine_back => {
      scenarios.remove_file("mill/plan.json")
      @theirs = none
    }
  }
}

fn Sitting.end_carry(edit self) {
  if replace(edit @is_carrying, false) { press(@app, escape, "M{@count} DI4") }
}

fn Sitting.expect_my_plan(self, text: Text?) {
  draft = decoded(text else panic("my plan isn't there")).draft
  expect tags(draft.layout.value) == List.filled_by(@count, index => "M{index + 1}").join(" ")
}

fn Sitting.expect_file(self) {
  if @theirs is not none {
    expect scenarios.read_file_bytes("mill/plan.json") == @theirs
  } else if @count == 0 {
    expect scenarios.read_file_bytes("mill/plan.json") is none
  } else {
    @expect_my_plan(read_file("mill/plan.json"))
  }
}

fn Sitting.expect_warning_just_for_theirs(self) {
  expect if @theirs is none { not screen(@app).contains("Not saved") } else { shows_conflict(@app) }
}

// After each event, the disk works, or it fails after some syncs.
type EventsWithFaults = List<(Event, u8?)> where it.size <= 8

test "every change is saved, unless that would lose another program's" (events: EventsWithFaults)
    with scenarios {
  set_time_limit(120s)
  on_machine(() => {
    var sitting = Sitting { app: open_with_two_modules(), count: 2 }
    for (event, fails_after) in events + [(:add_module, none)] {
      sitting.run(event)
      sitting.is_disk_failing = fails_after is not none
      set_disk_fault(if fails_after is some(n) { :error_after(n % 2) } else { :ok }, optional: true)
      scenarios.wait(3s)

      // A failing disk may hold up my plan, but is no excuse for touching theirs.
      if sitting.theirs is not none or not sitting.is_disk_failing { sitting.expect_file() }
    }

    sitting.expect_warning_just_for_theirs()
  })
}

// After each event, the editor may be given time to notice it.
type EventsWithPauses = List<(Event, Bool)> where it.size <= 8

table Exit | keys: Str | code: Int {
  by_q     | "q"       | 0
  ctrl_c   | ctrl_c    | 130
  sigterm  | ""        | 143
}

test "whatever is done to plan.json, my plan ends up there or printed, and theirs is kept" (
  is_new: Bool,
  events: EventsWithPauses,
  exit: Exit,
) with scenarios {
  set_time_limit(120s)
  on_machine(() => {
    if not is_new { quit(open_with_two_modules()) }
    var sitting = Sitting { app: open("mill"), count: if is_new { 0 } else { 2 } }
    for (event, is_followed_by_pause) in events {
      sitting.run(event)
      if not is_followed_by_pause { continue }
      scenarios.wait(5s)
      sitting.expect_warning_just_for_theirs()
      sitting.expect_file()
    }

    if exit is :by_q { sitting.end_carry() }
    if exit is :sigterm { sitting.app.signal(:term) } else { sitting.app.type_text(exit.keys) }
    code = sitting.app.wait_for_exit(10s)
    sitting.expect_file()
    if sitting.theirs is not none {
      expect code == if exit is :sigterm { exit.code } else { 1 }
      sitting.expect_my_plan(printed_plan(sitting.app))
    } else {
      expect code == exit.code and printed_plan(sitting.app) is none
    }
  })
}
