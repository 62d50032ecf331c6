import ./helpers { at, installed_plan }

fn sample() -> Plan {
  before = installed_plan("DI8 DI4 | AO2")
  var draft = copy before.draft.layout.value
  draft.move_module(at(0, 0), at(1, 1))
  draft.name_signal(at(1, 1), 7, "Tür \"zu\"")
  draft.edit_rail(1, "Door", 123.4)
  before.with_draft(draft)
}

// Returns why the sample is refused once its file has been edited.
fn refusal(from: Str, to: Str) -> Text {
  edited = encode(sample()).replace(from, to)
  _ = decode(edited, Catalog.made_up()) catch e { return e.message }
  "accepted"
}

test "a plan reads back as it was" {
  original = each(sample(), Plan.blank(Catalog.made_up()))
  expect decode(encode(original), Catalog.made_up()) == original
}

test "an edit of the catalog changes the draft, but not what's installed" {
  edited = Catalog.read(catalog.made_up_csv.replace("DI,8,", "DI,6,"))
  reopened = decode(encode(installed_plan("DI8 DI4")), edited)
  expect reopened.summary() == "4 readdressed, 2 removed"
}

test "a file that breaks a rule is refused" {
  expect refusal(`"id": 2`, `"id": 1`) == "M1 is in two places"
  expect refusal(`"part": "DI4"`, `"part": "X"`)
    == "M2 needs the part X, which isn't in the catalog"
  expect refusal(`"names"`, `"labels"`).contains("isn't known to this version")
  expect refusal("123.4", "0").contains("length_mm")
  expect refusal("\"rating\": 1000\n", "\"rating\": 1\n") != "accepted"
}
