import tasks
import ./catalog { Catalog }
import ./helpers { installed_plan, starts_of }
import ./plan_file

// Names every channel of 40 modules, one edit at a time.
fn named_by_hand() -> Editor {
  var editor = Editor(installed_plan("DI16 ".repeat(40)))
  for slot in 0..40 {
    for channel in 0..16 {
      editor.name_signal(channel, "Conveyor {slot}, photo eye {channel}")
    }

    editor.step(:right)
  }

  editor
}

// The names come to 15 KB. A copy of them in each of the 640 versions would take over 15 MB.
test "undo doesn't keep every name again for each one that's typed" {
  limits = tasks.Limits { memory: 4 << 20 }
  expect tasks.isolated(limits: limits, () => named_by_hand().revision) == 640
}

type Edit = carry | add | name | add_rail | edit_rail | fix_starts | shift_rail | install | revert

fn Editor.apply(edit self, kind: Edit, turn: Int) {
  match kind {
    :carry => {
      @pick_up()
      @step(if turn % 2 == 0 { :down } else { :up })
      @put_down()
    }
    :add => {
      @add_module(0)
      @remove_module()
    }
    :name => @name_signal(1, "{turn}")
    :add_rail => {
      @add_rail("New", 300, Starts {})
      @remove_rail()
    }
    :edit_rail => @edit_rail("{turn}", 300, starts_of("{turn}"))
    :fix_starts => {
      @edit_rail("R1", 300, Starts {})
      @fix_starts()
    }
    :shift_rail => @shift_rail(if turn % 2 == 0 { 1 } else { -1 })
    :install => @mark_installed()
    :revert => {
      @remove_module()
      @revert()
    }
  }
}

// Each of the two modules that are left alone has 100 KB of text, so 100 copies won't fit.
test "no kind of edit keeps a copy of the other modules' text" {
  kind = each(Edit.all)
  long = "x".repeat(50_000)
  parts = Catalog.read(catalog.made_up_csv.replace("16 digital inputs", long))
  revision = tasks.isolated(limits: tasks.Limits { memory: 4 << 20 }, () => {
    var editor =
      Editor(plan_file.decode(plan_file.encode(installed_plan("DI4 DI16 | DI16")), parts))
    for direction in [Direction.right, :down] {
      editor.step(direction)
      editor.name_signal(0, long)
    }

    editor.step(:up)
    for turn in 0..100 { editor.apply(kind, turn) }
    editor.revision
  })

  expect revision > 100
}

test "the installed feeds outlast a carry that's saved or put back" {
  old_file = helpers.first_release_file(installed_plan("DO2-H DO8 DO8 DO4"))
  var editor = Editor(plan_file.decode(old_file, Catalog.made_up()))
  editor.pick_up()
  editor.step(:end)
  if each(true, false) { editor.put_back() }
  groups = editor.settled_plan().installed.fittings[0].groups
  expect groups.map(group => group.feed.code) == ["F24-10", "F24-10"]
}
