// Finds the blocks that don't begin where their starts alone would put them.
import ./addressing { Address }
import ./blocks
import ./plan { Survey }

// The block that `rail` begins has its first signal at `to`, where its start alone gives `from`.
pub data Push { rail: Size, from: Address, to: Address }

// Returns none if this rail has no start in that area, or its block isn't pushed.
pub fn of_rail(survey: Survey, rail: Size, is_output: Bool) -> Push? {
  require rail < survey.layout.rails.size

  start = try survey.layout.rails[rail].starts.of_area(is_output)
  to = try first_in_block(survey, rail, is_output)
  from = Address { ..to, bit: start.bits().round_up(blocks.signal_bits(to.kind)) }
  if from == to { none } else { Push { rail, from, to } }
}

// The rail that begins a block may have no signals of its own.
fn first_in_block(survey: Survey, head: Size, is_output: Bool) -> Address? {
  rails = survey.layout.rails
  for rail in head..rails.size {
    if rail > head and rails[rail].starts.of_area(is_output) is not none { break }
    if survey.first_address(rail, is_output) is some(first) { return first }
  }

  none
}

// The inputs come first, and each area is in order of address.
pub fn all(survey: Survey) -> List<Push> {
  var found = List<Push>()
  for rail in 0..survey.layout.rails.size {
    if of_rail(survey, rail, false) is some(push) { found.push(push) }
    if of_rail(survey, rail, true) is some(push) { found.push(push) }
  }

  found.sort_by(push => (push.to.kind.is_output, push.to.bit))
  found
}

pub fn Push.sentence(self, rail_name: Str) -> Text {
  signals = if @to.kind.is_output { "outputs" } else { "inputs" }
  "The {signals} of {rail_name} are pushed from {@from.label()} to {@to.label()}."
}
