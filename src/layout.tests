import ./helpers { at, layout_of, tags }

fn after_move(from: Position, to: Position) -> Text {
  var layout = layout_of("DI8 DO4 AI2 | DI4")
  layout.move_module(from, to)
  tags(layout)
}

test after_move {
  at(0, 0), at(0, 2) => "M2 M3 M1 | M4"
  at(0, 2), at(0, 0) => "M3 M1 M2 | M4"
  at(0, 1), at(0, 1) => "M1 M2 M3 | M4"
  at(0, 1), at(1, 1) => "M1 M3 | M4 M2"
  at(1, 0), at(0, 1) => "M1 M4 M2 M3 | "
}

test "a module needs a part from the catalog and an id of its own" {
  var layout = layout_of("DI8 | DO4")
  expect layout.add_module(at(0, 0), 3, "F24-4") fails :unknown_part
  expect layout.add_module(at(0, 0), 2, "DI8") fails :id_in_use
  layout.add_module(at(0, 0), 7, "AI2")
  layout.remove_module(at(0, 1))
  expect tags(layout) == "M7 | M2" and layout.highest_id() == 7
}

test "a signal's name goes with its module" {
  var layout = layout_of("DI8 | DO4")
  layout.name_signal(at(0, 0), 2, "Door closed")
  layout.move_module(at(0, 0), at(1, 1))
  expect layout.rails[1].modules[1].signal_name(2) == "Door closed"
  layout.name_signal(at(1, 1), 2, "")
  expect layout.rails[1].modules[1].names.is_empty()
}

test "rails can be added, edited, swapped and removed" {
  var layout = layout_of("DI8 | DO4")
  layout.add_rail(1, "Spare", 100)
  layout.edit_rail(0, "Main", 450.5)
  layout.swap_rails(0, 2)
  expect tags(layout) == "M2 |  | M1"
  layout.remove_rail(1)
  expect layout.rails.map(rail => "{rail.name} {rail.length}") == ["R2 300.0", "Main 450.5"]
}
