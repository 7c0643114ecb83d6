import ./support/model { Price, Word, to_steps }

fn most_worth(input: [Symbol], offers: [Offer]) -> F64 {
  if input.is_empty() or offers.is_empty() { return 0.0 }
  skipping = max(most_worth(input[1..], offers), most_worth(input, offers[1..]))
  if input[0] != offers[0].symbol { return skipping }
  max(skipping, offers[0].worth + most_worth(input[1..], offers[1..]))
}

test "no matches are worth more" (word: Word, master: Word, prices: [Price; 6]) {
  input = to_steps(word)
  offers = List.filled_by(master.size, at => Offer { symbol: master[at], worth: F64(prices[at]) })
  var budget = Budget(10_000), aligner = Aligner(3)
  _ = aligner.align([2, 1, 0], offers, edit budget)  // This has to leave no trace.
  matches = aligner.align(input, offers, edit budget) else panic("the budget is ample")

  expect matches.all(found => input[found.step] == master[found.at])
  for i in 1..matches.size {
    expect matches[i - 1].step < matches[i].step and matches[i - 1].at < matches[i].at
  }

  expect F64(matches.sum(found => Int(prices[found.at]))) == most_worth(input, offers)
}

test "an alignment needs a step of the budget for each possible match" {
  var budget = Budget(100 * 100 - 1), aligner = Aligner(1)
  offers = List.filled(100, Offer { symbol: 0, worth: 1.0 })
  expect aligner.align(List.filled(100, 0), offers, edit budget) is none
}
