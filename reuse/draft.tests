import ../problem { Problem }

test "a suggested station isn't kept if it has another symbol, or is out of order or of range" {
  shop = Shop(Problem { inputs: [[0, 1]], costs: [1, 1] }, [0, 1, 0], :with_gaps)
  suggested: List<Origin> = [:kept(-1), :kept(0), :kept(1), :kept(1), :kept(0), :kept(3)]
  expect sound_origins(shop, [0, 1, 1, 1, 0, 0, 0], suggested)
    == [:new, :new, :kept(1), :new, :new, :new, :new]
}

test "an idle station is only reused between the same kept neighbors" {
  shop = Shop(Problem { inputs: [[0, 1, 2]], costs: [1, 1, 1] }, [0, 1, 2], :with_gaps)
  var origins: List<Origin> = [:new, :new, :new, :kept(1), :new]
  reuse_idle_stations(shop, [2, 0, 0, 1, 0], edit origins)
  expect origins == [:new, :kept(0), :new, :kept(1), :new]
}
