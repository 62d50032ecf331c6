import ./catalog { Catalog }
import ./editor { Editor }
import ./helpers { at, first_release_file, installed_plan, layout_of, reopened, starts_of }
import ./plan_file
import ./starts { Starts }

type Difference = name | length | inputs | outputs | rail_order | rail_count | slots | number

test "any one difference is enough to go back from" {
  original = installed_plan("DI4 DI4 | ")
  var editor = Editor(original)
  match each(Difference.all) {
    :name => editor.edit_rail("Door", 300, Starts {})
    :length => editor.edit_rail("R1", 200, Starts {})
    :inputs => editor.edit_rail("R1", 300, starts_of("0"))
    :outputs => editor.edit_rail("R1", 300, starts_of("", "0"))
    :rail_order => editor.shift_rail(1)
    :rail_count => {
      editor.step(:down)
      if each(true, false) { editor.remove_rail() } else { editor.add_rail("R3", 300, Starts {}) }
    }
    :slots => {
      editor.pick_up()
      editor.step(:right)
      editor.put_down()
    }
    :number => {
      editor.step(:right)
      editor.remove_module()
      editor.add_module(0)
    }
  }

  editor.revert()
  expect editor.plan == original and editor.cursor == at(0, 0)
  expect editor.revert() fails :already_as_installed
}

test "a marked layout with no modules is nothing to go back to" {
  var editor = Editor(each(Plan.blank(Catalog.made_up()), installed_plan(" | ")))
  if each(true, false) { editor.add_module(0) }
  expect editor.revert() fails :nothing_installed
}

test "nothing goes back if one module's part has left the catalog" {
  trimmed = installed_plan("DI8 DO4 | AI2 AI2").with_draft(layout_of("DI8"))
  before = reopened(trimmed, "AI2,", "AI2-B,")
  var editor = Editor(before)
  expect editor.revert() fails :unlisted_part(Module { id: 3, .. })
  expect editor.plan == before and not editor.undo()
}

test "the modules that stay and those that come back have today's figures" {
  trimmed = installed_plan("DI8 DI8").with_draft(layout_of("DI8"))
  var editor = Editor(reopened(trimmed, "DI,8", "DI,9"))
  editor.revert()
  expect editor.plan.summary() == "8 readdressed, 2 new"
  expect reopened(editor.plan, "DI,8", "DI,9") == editor.plan
  expect editor.revert() fails :already_as_installed
}

test "the draft keeps today's rule for feeds, and the installed version keeps its own" {
  old_file = first_release_file(installed_plan("DO2-H DO8 DO8 DO4"))
  original = plan_file.decode(old_file, Catalog.made_up())
  var editor = Editor(original)
  editor.remove_module()
  editor.revert()
  expect editor.plan == original and original.draft.fittings != original.installed.fittings
}

test "a module whose part was changed by hand gets its installed part, and keeps its names" {
  var draft = layout_of("DI8")
  draft.name_signal(at(0, 0), 0, "Run")
  var editor = Editor(installed_plan("DI4").with_draft(draft))
  editor.revert()
  module = editor.rails()[0].modules[0]
  expect module.part.code == "DI4" and module.signal_name(0) == "Run"
}
