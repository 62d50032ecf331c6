// What a terminal sends for each key, and runs of keys that several tests type.

pub const up = "\x1b[A"
pub const down = "\x1b[B"
pub const left = "\x1b[D"
pub const right = "\x1b[C"
pub const home = "\x1b[H"
pub const end = "\x1b[F"
pub const page_down = "\x1b[6~"
pub const delete = "\x1b[3~"
pub const backspace = "\x7f"
pub const escape = "\x1b"
pub const ctrl_c = "\x03"
pub const end_of_field = "\x05"
pub const clear_field = "\x15"

pub fn alt(key: Str) -> Text { escape + key }

// The keys that give the cursor's rail these starts.
pub fn start_keys(inputs: Str, outputs: Str = "") -> Text {
  "e\t\t{clear_field}{inputs}\t{clear_field}{outputs}\r"
}

// In a fresh sample, this moves M1 to Filler's third slot, which readdresses 18 signals.
pub const the_move: Text = " {down}{right}{right} "

// In the sample, this adds a DI16 at the end of Main cabinet.
pub const add_di16: Text = "k{end}a{down}{down}\r"
