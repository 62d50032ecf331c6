// Where the engineer wants a rail's addresses to begin.
import ./areas { Area }

pub type StartByte = Int where 0 <= it <= 9999
pub type StartBit = Int where 0 <= it <= 7

pub data Start { byte: StartByte, bit: StartBit }

// A rail that has none continues from the rail above.
pub data Starts { inputs: Start? = none, outputs: Start? = none }

pub fn Starts.of_area(self, area: Area) -> Start? {
  if area is :outputs { @outputs } else { @inputs }
}

// How many bits of its area come before it.
pub fn Start.bits(self) -> Size { 8 * @byte + @bit }

// Returns none past 9999.7.
pub fn Start.at(bits: Size) -> Start? {
  claim if result is some(start) { start.bits() == bits } else { bits > 8 * 9999 + 7 }

  Start { byte: try StartByte.of(bits / 8), bit: bits % 8 }
}

// Reads "32" or "1.2". The bit is one digit, so that "1.02" isn't taken for "1.2".
pub fn Start.read(text: Str) -> Start? {
  (byte, after_point) = text.cut('.')
  bit = after_point else "0"
  if bit.size != 1 { return none }
  Start {
    byte: try StartByte.of(try byte.parse_digits(10)),
    bit: try StartBit.of(try bit.parse_digits(10)),
  }
}

pub fn Start.label(self) -> Text { "{@byte}.{@bit}" }

test "a start is a byte up to 9999, with an optional bit up to 7" {
  expect Start.read("32") == Start { byte: 32, bit: 0 }
  expect Start.read("9999.7") == Start { byte: 9999, bit: 7 }
  expect Start.read(each("1.8", "1.", "-1", "10000", "x", "", ".1", "+1", "1.02", "1.2.3", "1 .2"))
    is none
}

test "a start's label reads back" (start: Start) { expect Start.read(start.label()) == start }
