// Finds the blocks that don't begin where their starts alone would put them.
import ./addressing { Address }
import ./blocks
import ./plan { Survey }

// The block that `rail` begins has its first signal at `to`, where its start alone gives `from`.
pub data Push { rail: Size, from: Address, to: Address }

// If the rail has a start in this area, it has the addresses that the start and its own modules
// give, whatever is on other rails.
spec fn is_at_its_start(survey: Survey, rail: Int, is_output: Bool) -> Bool {
  row = survey.layout.rails.get(rail) else return false
  start = row.starts.of_area(is_output) else return true
  addressing.is_packed_from(row, 8 * start.byte + start.bit, is_output, survey.addresses)
}

// Returns none if this rail has no start in that area, or its block isn't pushed.
pub fn of_rail(survey: Survey, rail: Size, is_output: Bool) -> Push? {
  require rail < survey.layout.rails.size

  claim if result is some(push) {
    push.rail == rail and push.to.kind.is_output == is_output
  } else {
    is_at_its_start(survey, rail, is_output)
  }

  start = try survey.layout.rails[rail].starts.of_area(is_output)
  to = try first_in_block(survey, rail, is_output)
  from = Address { ..to, bit: start.bits().round_up(blocks.signal_bits(to.kind)) }
  if from != to { return Push { rail, from, to } }

  spec row = survey.layout.rails[rail]
  prove if row.has_signals(is_output) { is_at_its_start(survey, rail, is_output) } by {
    addressing.first_settles_the_rest(
      row,
      survey.origins.of_area(is_output)[rail],
      start.bits(),
      is_output,
      survey.addresses,
    )
  }

  none
}

// The rail that begins a block may have no signals of its own.
fn first_in_block(survey: Survey, head: Size, is_output: Bool) -> Address? {
  require head < survey.layout.rails.size

  claim if survey.first_address(head, is_output) is some(first) { result == first }

  rails = survey.layout.rails
  for rail in head..rails.size {
    if rail > head and rails[rail].starts.of_area(is_output) is not none { break }
    if survey.first_address(rail, is_output) is some(first) { return first }
  }

  none
}

spec fn is_accounted_for(survey: Survey, rail: Int, is_output: Bool, pushes: [Push]) -> Bool {
  is_at_its_start(survey, rail, is_output)
    or any push in pushes { push.rail == rail and push.to.kind.is_output == is_output }
}

// The inputs come first, and each area is in order of address.
pub fn all(survey: Survey) -> List<Push> {
  claim every rail in 0..survey.layout.rails.size {
    is_accounted_for(survey, rail, false, result) and is_accounted_for(survey, rail, true, result)
  }

  var found = List<Push>()
  for rail in 0..survey.layout.rails.size {
    invariant every done in 0..rail {
      is_accounted_for(survey, done, false, found) and is_accounted_for(survey, done, true, found)
    }

    if of_rail(survey, rail, false) is some(push) { found.push(push) }
    if of_rail(survey, rail, true) is some(push) { found.push(push) }
  }

  found.sort_by(push => (push.to.kind.is_output, push.to.bit))
  found
}

pub fn Push.sentence(self, rail_name: Str) -> Text {
  signals = if @to.kind.is_output { "outputs" } else { "inputs" }
  "The {signals} of {rail_name} are pushed from {@from.label()} to {@to.label()}."
}
