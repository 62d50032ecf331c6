// Sets the rails' starts to the addresses that they have now.
import ./layout { Layout }
import ./plan { Survey }
import ./starts { Start, Starts }

pub data PastHighestStart {}

pub fn fixed_layout(survey: Survey) -> Layout {
  var fixed = copy survey.layout.value
  for rail in 0..survey.layout.rails.size {
    fixed.set_starts(rail, Starts {
      inputs: fixed_start(survey, rail, false),
      outputs: fixed_start(survey, rail, true),
    })
  }

  fixed
}

// A rail that has no signals in this area keeps the start that it had.
fn fixed_start(survey: Survey, rail: Size, is_output: Bool) -> Start? {
  require rail < survey.layout.rails.size

  first = survey.first_address(rail, is_output)
    else return survey.layout.rails[rail].starts.of_area(is_output)
  start = Start.at(first.bit) else fail PastHighestStart {}
  start
}
