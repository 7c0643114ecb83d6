// A problem, with the line of stations that already stands.

import ../fitting { Index, are_routes }
import ../problem { Problem, Symbol }
import ../supersequence { Fit }

// A station is known by its index in `line`. Each has one of the problem's symbols, since the
// retired ones are struck off before there's a Shop (retired.stet).
pub type Shop {
  pub readonly problem: Problem,
  pub readonly line: List<Symbol>,
  pub readonly fit: Fit,
  pub readonly index: Index,
}
  claim @index.line == @line and @index.kinds() == @problem.costs.size

pub fn Shop.new(take problem: Problem, take line: List<Symbol>, fit: Fit) -> Shop {
  require line.all(symbol => 0 <= symbol < problem.costs.size)
  claim never panics
  claim result.problem == old problem and result.line == old line and result.fit == fit

  index = Index(line, problem.costs.size)
  Shop { problem, line, fit, index }
}

// What it takes from a budget to lay out all the inputs again, beside the line.
pub fn Shop.steps_to_lay_out(self) -> Size {
  20 * (@problem.inputs.sum(input => input.size + 2) + @line.size)
}

// The same, if the inputs have to be found in a master first, or their overlaps do.
pub fn Shop.steps_to_plan(self) -> Size { @steps_to_lay_out() + steps_to_join(@problem) }

// What it takes from a budget to make a greedy pass over unbroken runs.
pub fn steps_to_join(problem: Problem) -> Size {
  300 * problem.inputs.sum(input => input.size + 2) + 10 * problem.costs.size
}

// For each input that already fits, the stations where it can stop.
pub fn Shop.routes(self) -> List<List<Int>?> {
  claim are_routes(result, @line, @problem.inputs, @fit)

  match @fit {
    :with_gaps => fitting.routes_with_gaps(@problem.inputs, @index)
    :unbroken => {
      trie = fitting.trie_with_line(@problem, @line, @index.kinds())
      fitting.unbroken_routes(@problem.inputs, @line, trie)
    }
  }
}
