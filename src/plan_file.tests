import ./helpers { at, installed_plan, starts_of }

fn sample() -> Plan {
  before = installed_plan("DI8 DI4 | AO2")
  var draft = copy before.draft.layout.value
  draft.move_module(at(0, 0), at(1, 1))
  draft.name_signal(at(1, 1), 7, "Tür \"zu\"")
  draft.edit_rail(1, "Door", 123.4)
  draft.set_starts(1, starts_of("9999.7", "11"))
  before.with_draft(draft)
}

// Returns why the sample is refused once its file has been edited.
fn refusal(from: Str, to: Str) -> Text {
  edited = encode(sample()).replace(from, to)
  _ = decode(edited, Catalog.made_up()) catch e { return e.message }
  "accepted"
}

test "a plan reads back as it was" {
  original = each(sample(), Plan.blank(Catalog.made_up()))
  expect decode(encode(original), Catalog.made_up()) == original
}

test "the installed version keeps the starts that it was marked with" {
  marked = sample().as_installed()
  var draft = copy marked.draft.layout.value
  draft.set_starts(1, starts_of("", "3"))
  reopened = decode(encode(marked.with_draft(draft)), Catalog.made_up())
  expect reopened.installed.layout.rails[1].starts == starts_of("9999.7", "11")
  expect reopened.draft.layout.rails[1].starts == starts_of("", "3")
}

test "a plan that has no starts is saved as it was before there were any" {
  expect not encode(installed_plan("DI8 | DO8")).contains("_from")
}

test "an edit of the catalog changes the draft, but not what's installed" {
  edited = Catalog.read(catalog.made_up_csv.replace("DI,8,", "DI,6,"))
  reopened = decode(encode(installed_plan("DI8 DI4")), edited)
  expect reopened.summary() == "4 readdressed, 2 removed"
}

test "a file that breaks a rule is refused" {
  expect refusal(`"id": 2`, `"id": 1`) == "M1 is in two places"
  expect refusal(`"part": "DI4"`, `"part": "X"`)
    == "M2 needs the part X, which isn't in the catalog"
  expect refusal(`"names"`, `"labels"`).contains("isn't known to this version")
  expect refusal("123.4", "0").contains("length_mm")
  expect refusal(`"byte": 9999`, `"byte": 10000`).contains("inputs_from")
  expect refusal(`"bit": 0`, `"bit": 8`).contains("outputs_from")
  expect refusal("\"rating\": 1000\n", "\"rating\": 1\n") != "accepted"
}
