// Why a call was refused. A number is the index of the fix that's at fault, counted from 0, or of
// the step if it's about a mark.
pub type Problem =
  | bad_time(Int)
  | bad_position(Int)
  | bad_accuracy(Int)
  | out_of_order(Int)
  | negative_gap
  | too_few_fixes
  | bad_variance
  | bad_grid
  | wrong_size
  | bad_time_grid
  | bad_percent
  | core_too_large
  | bad_distance
  | wrong_mark_count
  | bad_pace
  | negative_margin
  | wrong_step_count
  | bad_mark(Int)
  | wrong_gap_mark(Int)
  | bad_kind
  | too_few_of_kind

pub Problem is Shown {
  fn text(self) -> Text {
    match self {
      :bad_time(at) => "the time of fix {at} isn't within 1e12 seconds of 0"
      :bad_position(at) => "the position of fix {at} isn't within 1e9 metres of 0 on each axis"
      :bad_accuracy(at) => "the accuracy of fix {at} isn't from 0.001 to 1e9 metres"
      :out_of_order(at) => "fix {at} isn't later than the one before it"
      :negative_gap => "the allowed gap is negative"
      :too_few_fixes => "no fix has a neighbour on each side within the allowed gap"
      :bad_variance => "the motion variance isn't from 0 to 1e20 square metres per second"
      :bad_grid => "the grid has no cells, or its corner or cell size is out of range"
      :wrong_size => "an array doesn't have one item for each cell"
      :bad_time_grid => "the time-spent grid has a negative cell, or a total beyond 64 bits"
      :bad_percent => "a percentage isn't from 1 to 100"
      :core_too_large => "the core's percentage is above the outer range's"
      :bad_distance => "the distance for a wild fix isn't from 1 to 1e10 metres"
      :wrong_mark_count => "the array of marks doesn't have one item for each fix"
      :bad_pace => "the pace isn't from 1 to 1e9 metres an hour"
      :negative_margin => "the margin is negative"
      :wrong_step_count => "the array of marks doesn't have one item for each step"
      :bad_mark(at) => "the mark of step {at} isn't 0, 1 or 2"
      :wrong_gap_mark(at) =>
        "the mark of step {at} disagrees with the allowed gap about whether it's a gap"
      :bad_kind => "the kind isn't 0 for staying or 1 for travelling"
      :too_few_of_kind => "no fix has a step of that kind on each side"
    }
  }
}
