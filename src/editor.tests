import tasks
import ./helpers { installed_plan }

// Names every channel of 40 modules, one edit at a time.
fn named_by_hand() -> Editor {
  var editor = Editor(installed_plan("DI16 ".repeat(40)))
  for slot in 0..40 {
    for channel in 0..16 {
      editor.name_signal(channel, "Conveyor {slot}, photo eye {channel}")
    }

    editor.step(:right)
  }

  editor
}

// The names come to 15 KB. A copy of them in each of the 640 versions would take over 15 MB.
test "undo doesn't keep every name again for each one that's typed" {
  limits = tasks.Limits { memory: 4 << 20 }
  expect tasks.isolated(limits: limits, () => named_by_hand().revision) == 640
}
