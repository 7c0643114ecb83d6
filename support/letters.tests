// Turns a worked example into a call. Each letter of a word is one step, and costs 1 unless
// `prices` lists it. A call panics if it asks the cost of a letter that no word has.
import supersequence { Fit, Master, Plan, default_effort, find, replan }

pub fn master_for(
  words: [Str],
  fit: Fit,
  prices: [(Char, Int)] = [],
  effort: Size = default_effort,
  mine: Str = "",
) -> Master<Char> {
  find(letters(words), letter => price_of(letter, words, prices), fit, effort, mine.char_list())
}

pub fn plan_for(
  line: Str,
  words: [Str],
  fit: Fit,
  prices: [(Char, Int)] = [],
  effort: Size = default_effort,
) -> Plan<Char> {
  replan(line.char_list(), letters(words), letter => price_of(letter, words, prices), fit, effort)
}

// Each effort from 0 to 2,000, and then the default.
pub fn every_effort() -> List<Int> { List.filled_by(2_001, effort => effort) + [default_effort] }

pub fn letters(words: [Str]) -> List<List<Char>> { words.map(word => word.char_list()) }

fn price_of(letter: Char, words: [Str], prices: [(Char, Int)]) -> Int {
  if not words.any(word => word.char_list().has(letter)) { panic("it's off the price list") }
  Map.of_pairs(copy prices).get(letter) else 1
}
