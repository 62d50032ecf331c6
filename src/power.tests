import ./catalog { Catalog }

// Lists a rail of parts from the made-up catalog, with its feeds in brackets.
fn with_feeds(codes: Str) -> Text {
  made_up = Catalog.made_up()
  parts: List<Part> =
    codes.words().map(code => made_up.part(code) else panic("it's in the catalog"))
  place_feeds(parts, made_up.feeds, :least_width)
    .map(group => {
      "[{group.feed.code}] " + parts[group.start..group.end].map(part => part.code).join(" ")
    })
    .join(" ")
}

test with_feeds {
  ""                     => ""
  "DI8"                  => "[F24-4] DI8"
  "DO4 DO4"              => "[F24-4] DO4 DO4"
  "DO4 DO4 AI2"          => "[F24-10] DO4 DO4 AI2"
  "DO2-H DO2-H DO4"      => "[F24-10] DO2-H DO2-H DO4"
  "DO2-H DO2-H DO8"      => "[F24-10] DO2-H DO2-H [F24-4] DO8"
  "DI8 DI2-AC DI8"       => "[F24-4] DI8 [F230-6] DI2-AC [F24-4] DI8"
  "DI8 DI8 DI2-AC"       => "[F24-4] DI8 DI8 [F230-6] DI2-AC"
  "DI4-5V DI4-5V DI4-5V" => "[F5-1] DI4-5V DI4-5V [F5-1] DI4-5V"
}

test "the narrowest feed that's enough is chosen, and then the lowest rating" {
  voltage = Voltage { volts: 24, supply: :direct }
  wide = Feed { code: "wide", description: "", width: 24, voltage, rating: 1000 }
  strong = Feed { ..wide, code: "strong", width: 12, rating: 9000 }
  weak = Feed { ..strong, code: "weak", rating: 2000 }
  expect choose_feed([wide, strong, weak], voltage, 500) == weak
  expect choose_feed([wide, strong, weak], voltage, 2001) == strong
  expect choose_feed([wide, strong, weak], Voltage { volts: 24, supply: :alternating }, 1) is none
}
