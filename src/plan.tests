import ./helpers { at, installed_plan, layout_of }

test "feeds take up rail width too, and a rail can be filled exactly" {
  var layout = layout_of("DI16 DI2-AC")
  layout.edit_rail(0, "Short", 66.5)
  exact = Survey(Frozen.of(layout))
  expect exact.fittings[0].width == 66.5 and exact.overhang(0) is none

  layout.edit_rail(0, "Short", 66.4)
  expect Survey(Frozen.of(layout)).overhang(0) == 0.1
}

test "a feed doesn't reach the next rail" {
  survey = Survey(Frozen.of(layout_of("DI8 | | DI8")))
  expect survey.fittings.map(fitting => fitting.groups.size) == [1, 0, 1]
  expect survey.position(2) == at(2, 0) and survey.position(3) is none
}

test "the summary counts the changes until the draft is installed" {
  expect Plan.blank(Catalog.made_up()).summary() == "nothing installed yet"

  before = installed_plan("DI4 DI8")
  var draft = copy before.draft.layout.value
  draft.remove_module(at(0, 0))
  draft.add_module(at(0, 0), 3, "DO2-H")
  after = before.with_draft(draft)
  expect after.summary() == "8 readdressed, 2 new, 4 removed"
  expect after.as_installed().summary() == "addresses as installed"
}

test "the id of an installed module isn't used again" {
  expect installed_plan("DI4 DI8").with_draft(layout_of("DI4")).next_id() == 3
}
