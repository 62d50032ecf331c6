import ./helpers { at, layout_of, starts_of }

fn addresses_of(built: Layout) -> Addresses { assign(built, Origins(built.rails)) }

fn labels(rails: Str) -> Text {
  addresses_of(layout_of(rails)).map((_, address) => address.label()).join(" ")
}

test labels {
  ""                  => ""
  "DI2-AC DI8"        => "I0.0 I0.1 I0.2 I0.3 I0.4 I0.5 I0.6 I0.7 I1.0 I1.1"
  "DI2-AC DO2-H"      => "I0.0 I0.1 Q0.0 Q0.1"
  "DO2-H | | DO2-H"   => "Q0.0 Q0.1 Q0.2 Q0.3"
  "AI2 AO2 AI2"       => "IW0 IW2 QW0 QW2 IW4 IW6"
  "DI2-AC AI2 DI2-AC" => "I0.0 I0.1 IW2 IW4 I6.0 I6.1"
}

// Returns each module's first address, when the rails' inputs have these starts.
fn first_labels(rails: Str, starts: [Str]) -> Text {
  var built = layout_of(rails)
  for rail, start in starts { built.set_starts(rail, starts_of(start)) }
  addresses_of(built)
    .filter_map((signal, address) => if signal.channel == 0 { address.label() } else { none })
    .join(" ")
}

test first_labels {
  "DI4 | DI4 | DI8", ["10", "", "2"]    => "I10.0 I10.4 I2.0"
  "DI4 | DI4 | DI8", ["10", "", "10"]   => "I10.0 I10.4 I11.0"
  "DI4 | DI4 | DI8", ["10", "", "10.4"] => "I10.0 I10.4 I11.0"
  "DI4 | AI2 | ", ["", "0.2", "0"]      => "I0.0 IW2"
  "DI8 | DI8 | DI8", ["0.2", "0.1", ""] => "I2.1 I0.1 I1.1"
  "DO4 | DI4 DO4", ["5", ""]            => "Q0.0 I5.0 Q0.4"
  "AI2 | DI4", ["0.1", "1"]             => "IW2 I6.0"
  "DI4 | DI4", ["9999.7", ""]           => "I9999.7 I10000.3"
}

fn label(kind: Kind, bit: Size) -> Text { Address { kind, bit }.label() }

test label {
  :digital_input, 87     => "I10.7"
  :digital_output, 8     => "Q1.0"
  :analog_input, 80      => "IW10"
  :analog_output, 16_000 => "QW2000"
}

fn describe(installed: Layout, current: Layout) -> List<Text> {
  compare(addresses_of(installed), addresses_of(current)).map((signal, change) => {
    was = change.was.map(address => address.label()) else "new"
    now = change.now.map(address => address.label()) else "gone"
    "M{signal.module}.{signal.channel} {was} {now}"
  })
}

test "a move shifts the signals that it passes, in its own area only" {
  installed = layout_of("DI2-AC DO2-H | AI2")
  var current = copy installed
  current.move_module(at(0, 0), at(1, 0))
  expect describe(installed, current).is_empty()
  current.move_module(at(1, 0), at(1, 1))
  expect describe(installed, current)
    == ["M3.0 IW2 IW0", "M3.1 IW4 IW2", "M1.0 I0.0 I4.0", "M1.1 I0.1 I4.1"]
}

test "a module that takes over another's addresses is listed, and so is the old one" {
  installed = layout_of("DO2-H")
  var current = copy installed
  current.remove_module(at(0, 0))
  current.add_module(at(0, 0), 2, "DO2-H")
  expect describe(installed, current)
    == ["M2.0 new Q0.0", "M2.1 new Q0.1", "M1.0 Q0.0 gone", "M1.1 Q0.1 gone"]
}
