const header = "code,description,kind,channels,width_mm,voltage,current_ma\n"
const feed_row = "F,A feed,feed,,12,24VDC,1000\n"

// Returns why a catalog with one feed and these rows is refused.
fn refusal(rows: Str) -> Text {
  _ = Catalog.read(header + feed_row + rows) catch e { return e.message }
  "accepted"
}

test "the made-up catalog has modules and feeds" {
  made_up = Catalog.made_up()
  expect made_up.parts.size == 12 and made_up.feeds.size == 4
  expect made_up.part("DI16")?.width == 18.5 and made_up.part("F24-4") is none
}

test "every column of a row is read" {
  own = Catalog.read(header + "X1, Two probes , ai ,2,6.2,24 V DC,1000\r\n" + feed_row)
  voltage = Voltage { volts: 24, supply: :direct }
  expect own.feeds == [Feed { code: "F", description: "A feed", width: 12, voltage, rating: 1000 }]
  expect own.parts == [
    Part {
      code: "X1",
      description: "Two probes",
      kind: :analog_input,
      channels: 2,
      width: 6.2,
      voltage,
      draw: 1000,
    },
  ]
}

test refusal {
  "X,,DI,8,12,24VDC,1000" => "accepted"
  ""                      => "there are no modules"
  ",,DI,8,12,24VDC,10"    => "a row has no code"
  "F,,DI,8,12,24VDC,10"   => "F is listed twice"
  "X,,DX,8,12,24VDC,10"   => "X needs a kind of DI, DO, AI, AO or feed"
  "X,,DI,,12,24VDC,10"    => "X needs a number of channels"
  "X,,feed,8,12,24VDC,10" => "X is a feed, so it can't have channels"
  "X,,DI,8,12,24,10"      => "X needs a voltage such as 24VDC or 230VAC"
  "X,,DI,8,12,24VDC,1001" => "X needs 1.001 A at 24VDC, which no feed supplies"
  "X,,DI,8,12,24VAC,10"   => "X needs 0.01 A at 24VAC, which no feed supplies"
}

test "a number that's out of range is refused with its line and column" {
  (row, column) = each(
    ("X,,DI,0,12,24VDC,10", "channels"),
    ("X,,DI,1025,12,24VDC,10", "channels"),
    ("X,,DI,8,0,24VDC,10", "width_mm"),
    ("X,,DI,8,12.25,24VDC,10", "width_mm"),
    ("X,,DI,8,12,24VDC,-1", "current_ma"),
  )
  expect refusal(row).contains("line 3") and refusal(row).contains(column)
}
