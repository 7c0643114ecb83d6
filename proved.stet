// A generic function is proved for the types and closures that it's given. This call is only here
// to have the claims of `find` proved for every table of costs. Users can't import it.
import ./supersequence { Fit, Master, find }

pub fn find_by_table(
  inputs: [List<Text>],
  costs: Map<Text, Int>,
  fit: Fit,
  effort: Size,
) -> Master<Text> {
  // This isn't claimed by `find`, where it would have to hold for each user's `cost_of` too.
  claim terminates

  find(inputs, symbol => costs.get(symbol) else 0, fit, effort)
}
