// Finds the blocks that don't begin where their starts alone would put them.
import ./addressing { Address }
import ./areas { Area }
import ./blocks
import ./plan { Survey }

// The block that `rail` begins has its first signal at `to`, where its start alone gives `from`.
pub data Push { rail: Size, from: Address, to: Address }

// If the rail has a start in this area, it has the addresses that the start and its own modules
// give, whatever is on other rails.
spec fn is_at_its_start(survey: Survey, rail: Int, area: Area) -> Bool {
  row = survey.layout.rails.get(rail) else return false
  start = row.starts.of_area(area) else return true
  addressing.is_packed_from(row, 8 * start.byte + start.bit, area, survey.addresses)
}

// Returns none if this rail has no start in that area, or its block isn't pushed.
pub fn of_rail(survey: Survey, rail: Size, area: Area) -> Push? {
  require rail < survey.layout.rails.size

  claim if result is some(push) {
    push.rail == rail and push.to.kind.area == area
  } else {
    is_at_its_start(survey, rail, area)
  }

  start = try survey.layout.rails[rail].starts.of_area(area)
  to = try first_in_block(survey, rail, area)
  from = Address { ..to, bit: start.bits().round_up(blocks.signal_bits(to.kind)) }
  if from != to { return Push { rail, from, to } }

  spec row = survey.layout.rails[rail]
  prove if row.has_signals(area) { is_at_its_start(survey, rail, area) } by {
    addressing.first_settles_the_rest(
      row,
      survey.origins.of_area(area)[rail],
      start.bits(),
      area,
      survey.addresses,
    )
  }

  none
}

// The rail that begins a block may have no signals of its own.
fn first_in_block(survey: Survey, head: Size, area: Area) -> Address? {
  require head < survey.layout.rails.size

  claim if survey.first_address(head, area) is some(first) { result == first }

  rails = survey.layout.rails
  for rail in head..rails.size {
    if rail > head and rails[rail].starts.of_area(area) is not none { break }
    if survey.first_address(rail, area) is some(first) { return first }
  }

  none
}

spec fn is_accounted_for(survey: Survey, rail: Int, area: Area, pushes: [Push]) -> Bool {
  is_at_its_start(survey, rail, area)
    or any push in pushes { push.rail == rail and push.to.kind.area == area }
}

// The inputs come first, and each area is in order of address.
pub fn all(survey: Survey) -> List<Push> {
  claim every rail in 0..survey.layout.rails.size {
    is_accounted_for(survey, rail, :inputs, result)
      and is_accounted_for(survey, rail, :outputs, result)
  }

  var found = List<Push>()
  for rail in 0..survey.layout.rails.size {
    invariant every done in 0..rail {
      is_accounted_for(survey, done, :inputs, found)
        and is_accounted_for(survey, done, :outputs, found)
    }

    if of_rail(survey, rail, :inputs) is some(push) { found.push(push) }
    if of_rail(survey, rail, :outputs) is some(push) { found.push(push) }
  }

  found.sort_by(push => (Int(push.to.kind.area), push.to.bit))
  found
}

pub fn Push.sentence(self, rail_name: Str) -> Text {
  "The {@to.kind.area.name} of {rail_name} are pushed from {@from.label()} to {@to.label()}."
}
