// Each change reaches the disk, however the program ends and however the disk fails.
import server/scenarios { becomes_true, power_loss, read_file, set_disk_fault, write_file }
import ../example
import ../plan_file
import ../sheets { Sheet }
import ./support/machine {
  on_machine, open, open_with_two_modules, press, quit, saved_tags, screen, shows_conflict,
  shows_row,
}
import ./support/typing { ctrl_c }

test "a move is saved once the module is put down, however the program ends" with scenarios {
  on_machine(() => {
    app = open_with_two_modules()
    press(app, " h", "Carrying")
    is_put_down = each(true, false)
    if is_put_down { press(app, " ", "M2 DI4") }
    app.signal(each(:term, :hup, :kill))
    expect app.wait_for_exit(10s) is not none
    expect saved_tags() == if is_put_down { "M2 M1" } else { "M1 M2" }
    press(open("mill"), "", if is_put_down { "▼M2" } else { "▼M1" })
  })
}

test "Ctrl-C keeps the names whose rows were left, and drops the one being typed" with scenarios {
  on_machine(() => {
    app = open("mill --example")
    press(app, "\r button\r button", "Stop button")
    app.type_text(ctrl_c)
    expect app.wait_for_exit(1s) == 130

    second = open("mill")
    press(second, "\r", "Signals of M1")
    expect shows_row(second, ["I0.0", "Start button"]) and shows_row(second, ["I0.1", "Stop  "])
  })
}

test "what the screen has shown survives a power cut" with scenarios {
  on_machine(() => {
    press(open_with_two_modules(), "xua\r", "M3 DI4")
    power_loss()
    expect saved_tags() == "M1 M2 M3"
  })
}

test "a plan that has been saved isn't saved again" with scenarios {
  on_machine(() => {
    app = open_with_two_modules()
    set_disk_fault(:full, optional: true)
    scenarios.wait(5s)
    expect not screen(app).contains("Not saved")
    quit(app)
  })
}

test "a save that fails is reported, and tried again" with scenarios {
  on_machine(() => {
    app = open_with_two_modules()
    set_disk_fault(:full)
    press(app, "x", "Not saved")
    expect saved_tags() == "M1 M2"

    set_disk_fault(:ok)
    expect becomes_true(5s, () => not screen(app).contains("Not saved"))
    expect saved_tags() == "M1"
  })
}

test "a save that's tried again leaves out a module that's being carried" with scenarios {
  on_machine(() => {
    app = open_with_two_modules()
    set_disk_fault(:full)
    press(app, "a\r", "Not saved")
    press(app, " h", "Carrying")
    set_disk_fault(:ok)
    scenarios.wait(5s)

    if each(true, false) { app.type_text(ctrl_c) } else { app.signal(each(:term, :hup, :kill)) }
    expect app.wait_for_exit(10s) is not none
    expect saved_tags() == "M1 M2 M3"
  })
}

test "a change that's waiting to be saved is saved if the terminal goes away" with scenarios {
  on_machine(() => {
    app = open_with_two_modules()
    set_disk_fault(:full)
    press(app, "x", "Not saved")
    set_disk_fault(:ok)
    expect saved_tags() == "M1 M2"

    if each(true, false) { app.close_output() }
    app.close_input()
    expect app.wait_for_exit(1s) is not none
    expect saved_tags() == "M1"
  })
}

test "a plan that can't be saved is printed at the end" with scenarios {
  on_machine(() => {
    app = open_with_two_modules()
    set_disk_fault(:full)
    app.type_text("a\rq")
    expect app.wait_for_exit(1s) == 1
    expect app.terminal_output().contains(`"id": 3`) and saved_tags() == "M1 M2"
  })
}

test "the file is the old plan or the new one, wherever a save breaks off" with scenarios {
  on_machine(() => {
    app = open_with_two_modules()
    set_disk_fault(:error_after(each(0..6)), optional: true)
    app.type_text("x")
    scenarios.wait(1s)
    power_loss()
    set_disk_fault(:ok)
    expect saved_tags() is "M1 M2" | "M1"
  })
}

fn put_folder(path: Str) {
  if read_file(path) is not none { scenarios.remove_file(path) }
  write_file("{path}/inside", "")
}

test "a long folder name doesn't hide why a write failed" with scenarios {
  on_machine(() => {
    folder = "Projects/Acme-Bottling/2027/line-4-filler-and-capper/controller"
    app = open("{folder} --example")
    put_folder("{folder}/parts.txt")
    press(app, "w", "Can't write the sheets")
    expect shows_row(app, ["Can't write the sheets", "parts.txt", "it's a folder"])

    write_file("{folder}/plan.json", plan_file.encode(example.bottling_line()) + "\n")
    press(app, "x", "Not saved")
    expect shows_conflict(app)
    app.type_text("q")
    expect app.wait_for_exit(1s) == 1
    expect app.terminal_output().contains("\"{folder}/plan.json\" was changed by another program")
  })
}

test "whatever the path, the screen names the file and the reason, and the exit the whole path" (
  depth: u8,
  blocked: Sheet?,
) with scenarios {
  set_time_limit(120s)
  on_machine(() => {
    folder = "plant/".repeat(depth / 8) + "mill"
    app = open("{folder} --example")
    if blocked is some(sheet) {
      for name in ["{sheet.name}.txt", "plan.json"] { put_folder("{folder}/{name}") }
    } else {
      set_disk_fault(:full)
    }

    reason = if blocked is none { "the disk is full" } else { "it's a folder" }
    press(app, "xw", "Can't write the sheets")
    expect shows_row(app, ["Can't write the sheets", "{blocked?.name else "parts"}.txt", reason])
    expect shows_row(app, ["Not saved", "plan.json", reason])
    app.type_text("q")
    expect app.wait_for_exit(1s) == 1
    expect app.terminal_output().contains("\"{folder}/plan.json\": {reason}")
  })
}
