// The quantities that a catalog gives. They're all exact, so a load that equals a rating fits it.

pub type Tenths = Decimal(1)
pub type Millimeters = Tenths where 0.1 <= it <= 100_000
pub type Milliamps = Int where 0 <= it <= 1_000_000
pub type Volts = Tenths where 0.1 <= it <= 100_000

pub table Supply | label: Str {
  direct         | "DC"
  alternating    | "AC"
}

// 24 V DC and 24 V AC are different voltages.
pub data Voltage { volts: Volts, supply: Supply }

// Reads "24VDC" or "230 V ac". The supply can't be left out, because a wrong guess would put a
// module on the wrong feed.
pub fn Voltage.read(text: Str) -> Voltage? {
  (number, label) = text.upper_ascii().cut('V')
  supply = try Supply.all.first_where(supply => label?.trim() == supply.label)
  Voltage { volts: try Volts.of(try Tenths.read(number.trim())), supply }
}

pub fn Voltage.label(self) -> Text { "{short(@volts)}V{@supply.label}" }

// Writes 12.0 as "12".
pub fn short(number: Tenths) -> Text { number.text().without_trailing_zeros() }

pub fn amps(milliamps: Int) -> Text { Thousandths.units(milliamps).text().without_trailing_zeros() }

type Thousandths = Decimal(3)

test "a voltage is read however it's spaced, but needs AC or DC" {
  expect Voltage.read("24VDC") == Voltage { volts: 24, supply: :direct }
  expect Voltage.read("3.3 v ac") == Voltage { volts: 3.3, supply: :alternating }
  expect Voltage.read(each("24", "24V", "VDC", "0VDC", "-5VDC", "3.33VDC")) is none
}

test "a voltage's label reads back" (voltage: Voltage) {
  expect Voltage.read(voltage.label()) == voltage
}

test amps {
  0      => "0"
  90     => "0.09"
  10_000 => "10"
}
