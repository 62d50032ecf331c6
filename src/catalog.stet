// The modules and feeds that a controller can be built from, and the CSV file that lists them.
import csv
import json { Json }
import ./areas { Area }
import ./units { Milliamps, Millimeters, Voltage }

pub const made_up_csv: Str = embed "catalog.csv"

pub type Channels = Int where 1 <= it <= 1024

pub table Kind   | label: Str | area: Area | is_analog: Bool {
  digital_input  | "DI"       | :inputs    | false
  digital_output | "DO"       | :outputs   | false
  analog_input   | "AI"       | :inputs    | true
  analog_output  | "AO"       | :outputs   | true
}

// The code and its claims both read these columns, so a slip in one would otherwise keep them all.
claim every kind: Kind {
  (kind.area == :outputs) == (kind is :digital_output | :analog_output)
    and kind.is_analog == (kind is :analog_input | :analog_output)
    and (kind.area == :outputs) == (kind.label is "DO" | "AO")
    and kind.is_analog == (kind.label is "AI" | "AO")
}

// A type of input or output module.
pub data Part {
  code: Text,
  description: Text,
  kind: Kind,
  channels: Channels,
  width: Millimeters,
  voltage: Voltage,
  draw: Milliamps,
}

pub data Feed {
  code: Text,
  description: Text,
  width: Millimeters,
  voltage: Voltage,
  rating: Milliamps,
}

pub type Catalog { pub readonly parts: List<Part>, pub readonly feeds: List<Feed> }
  // Any part can be put anywhere, since at worst it gets a feed to itself.
  // allow(slow-guard): the file is the user's own, and a catalog has few feeds.
  claim @parts.all(part => has_feed_for(@feeds, part))

pub Catalog is Json

pub fn has_feed_for(feeds: [Feed], part: Part) -> Bool {
  feeds.any(feed => feed.voltage == part.voltage and feed.rating >= part.draw)
}

pub fn Catalog.part(self, code: Str) -> read Part? {
  claim (result is none) == every part in @parts { part.code != code }
  claim if result is some(part) { part.code == code and @parts.has(part) }

  @parts.first_where(part => part.code == code)
}

pub fn Catalog.made_up() -> Catalog {
  Catalog.read(made_up_csv) catch e { panic("the made-up catalog is invalid: {e.message}") }
}

pub data Invalid { message: Text }

// For a module `current_ma` is what it draws, and for a feed it's the rating.
data Row {
  code: Text,
  description: Text,
  kind: Text,
  channels: Channels?,
  width_mm: Millimeters,
  voltage: Text,
  current_ma: Milliamps,
}

Row is csv.Csv

pub fn Catalog.read(text: Str) -> Catalog {
  rows = csv.decode<Row>(text, ',', csv.RecordOptions { trim_cells: true }) catch e {
    fail Invalid { message: "{e}" }
  }

  var parts = List<Part>(), feeds = List<Feed>(), codes = Set<Text>()
  for row in rows {
    if row.code.is_empty() { fail Invalid { message: "a row has no code" } }
    if codes.has(row.code) { fail row.invalid("is listed twice") }
    codes.add(row.code)
    if row.kind.equals_no_case_ascii("feed") {
      feeds.push(row.feed())
    } else {
      parts.push(row.part())
    }
  }

  if parts.is_empty() { fail Invalid { message: "there are no modules" } }
  if parts.first_where(part => not has_feed_for(feeds, part)) is some(part) {
    need = "{units.amps(part.draw)} A at {part.voltage.label()}"
    fail Invalid { message: "{part.code} needs {need}, which no feed supplies" }
  }

  Catalog { parts, feeds }
}

fn Row.part(self) -> Part {
  kind = Kind.all.first_where(kind => kind.label.equals_no_case_ascii(@kind))
    else fail @invalid("needs a kind of DI, DO, AI, AO or feed")
  Part {
    code: @code,
    description: @description,
    kind,
    channels: @channels else fail @invalid("needs a number of channels"),
    width: @width_mm,
    voltage: @read_voltage(),
    draw: @current_ma,
  }
}

fn Row.feed(self) -> Feed {
  if @channels is not none { fail @invalid("is a feed, so it can't have channels") }
  Feed {
    code: @code,
    description: @description,
    width: @width_mm,
    voltage: @read_voltage(),
    rating: @current_ma,
  }
}

fn Row.read_voltage(self) -> Voltage {
  Voltage.read(@voltage) else fail @invalid("needs a voltage such as 24VDC or 230VAC")
}

fn Row.invalid(self, problem: Str) -> Invalid { Invalid { message: "{@code} {problem}" } }
