// Sets the rails' starts to the addresses that they have now.
part proofs/fixed_starts

import ./addressing { SignalId }
import ./areas { Area }
import ./blocks
import ./layout { Layout, Rail }
import ./plan { Survey }
import ./starts { Start, Starts }

pub data PastHighestStart {}

// The start is at the rail's first signal, or is as it was if the rail has none in this area.
spec fn is_fixed_start(start: Start?, rail: Rail, origin: Int, area: Area) -> Bool {
  if not rail.has_signals(area) { return start == rail.starts.of_area(area) }
  start is some(own) and 8 * own.byte + own.bit == blocks.rail_begin(rail, origin, area)
}

// Both of this rail's starts are fixed, and the rest of it is as it was.
spec fn is_fixed_rail(survey: Survey, index: Int, fixed: Rail) -> Bool {
  rail = survey.layout.rails.get(index) else return false
  identical(fixed, Rail { ..rail, starts: fixed.starts })
    and is_fixed_start(fixed.starts.inputs, rail, survey.origins.inputs[index], :inputs)
    and is_fixed_start(fixed.starts.outputs, rail, survey.origins.outputs[index], :outputs)
}

pub spec fn is_fixed(survey: Survey, fixed: [Rail]) -> Bool {
  fixed.size == survey.layout.rails.size
    and every index, rail in fixed { is_fixed_rail(survey, index, rail) }
}

// The rail's first signal in this area is past 9999.7.
spec fn is_too_high(survey: Survey, index: Int, area: Area) -> Bool {
  rail = survey.layout.rails.get(index) else return false
  rail.has_signals(area)
    and blocks.rail_begin(rail, survey.origins.of_area(area)[index], area) > 8 * 9999 + 7
}

pub spec fn can_fix(survey: Survey) -> Bool {
  every rail in 0..survey.layout.rails.size {
    not is_too_high(survey, rail, :inputs) and not is_too_high(survey, rail, :outputs)
  }
}

pub fn fixed_layout(survey: Survey) -> Layout {
  claim succeeds == can_fix(survey)
  claim if succeeds { is_fixed(survey, result.rails) }

  var fixed = copy survey.layout.value
  for rail in 0..survey.layout.rails.size {
    fixed.set_starts(rail, Starts {
      inputs: fixed_start(survey, rail, :inputs),
      outputs: fixed_start(survey, rail, :outputs),
    })
  }

  fixed
}

// A rail that has no signals in this area keeps the start that it had.
fn fixed_start(survey: Survey, rail: Size, area: Area) -> Start? {
  require rail < survey.layout.rails.size

  claim fails == is_too_high(survey, rail, area)
  claim if succeeds {
    is_fixed_start(result, survey.layout.rails[rail], survey.origins.of_area(area)[rail], area)
  }

  first =
    survey.first_address(rail, area) else return survey.layout.rails[rail].starts.of_area(area)
  start = Start.at(first.bit) else fail PastHighestStart {}
  start
}
