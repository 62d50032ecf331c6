// A terminal sends Alt with a key as Esc and then that key. term_ui reads most of those as Alt, but
// finds a plain Esc in Alt-Esc, and in Alt with a key that it doesn't know. This hides that Esc.
import colors
import screen_io { ScreenIo }
import extra/tui

const escape = "\x1b"

// Passes each call on to the terminal's own provider.
pub data AltFilter {}

pub AltFilter is ScreenIo {
  fn size(self) -> (Int, Int) { ScreenIo.size() }
  fn palette(self) -> colors.ColorSupport { ScreenIo.palette() }
  fn is_full_screen(self) -> Bool { ScreenIo.is_full_screen() }
  fn hold(self) { ScreenIo.hold() }
  fn release(self) { ScreenIo.release() }
  fn draw(self, text: Str) -> ScreenIo.draw { ScreenIo.draw(text) }
  fn write(self, text: Str) { ScreenIo.write(text) }
  fn wait_for_resize(self) -> ScreenIo.wait_for_resize { ScreenIo.wait_for_resize() }
  fn suspend(self) -> ScreenIo.suspend { ScreenIo.suspend() }

  fn read(self, max_bytes: Size) -> ScreenIo.read {
    loop {
      answer = ScreenIo.read(max_bytes)
      :bytes(typed) = answer else return answer
      kept = without_false_escapes(typed)
      if not kept.is_empty() { return :bytes(kept) }
    }
  }
}

// An Esc that arrives beside another wasn't pressed alone.
fn without_false_escapes(typed: [u8]) -> List<u8> {
  var kept = List<u8>()
  for at, byte in typed {
    is_beside_escape = typed[..at].ends_with(escape) or typed[at + 1..].starts_with(escape)
    if not (is_beside_escape and reads_as_escape(typed[at..])) { kept.push(byte) }
  }

  kept
}

fn reads_as_escape(typed: [u8]) -> Bool {
  if not typed.starts_with(escape) { return false }
  var parser = tui.InputParser.new(typed.size)
  parser.push(typed)
  parser.flush()
  parser.next() is some(:key(:escape, :plain))
}

test "an Esc is only dropped if it's beside another, and would be read as Esc" {
  (typed, kept) = each(
    ("a\x1b", "a\x1b"),
    ("\x1b[A\x1b", "\x1b[A\x1b"),
    ("\x1b\x1b[A", "\x1b\x1b[A"),
    ("a\x1b\x1b", "a"),
    ("\x1b\x1b\x1bx", "\x1bx"),
    ("\x1b\x1b[200~x\x1b[201~", "\x1b[200~x\x1b[201~"),
  )
  expect without_false_escapes(typed) == kept.bytes
}
