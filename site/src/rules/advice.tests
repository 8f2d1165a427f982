import ./helpers { bare_flat, middle, ringed_flat }

test "the advice follows a first polder through its life" {
  expect advise(Game(bare_flat(1))) == :close_a_ring
  ringed = Game(ringed_flat(1, 2), purse: 20)
  expect advise(ringed) == :build_a_mill
  expect advise(ringed.after(:work(:mill, [middle]))) == :connect_the_mill

  var now = ringed.after(:work(:mill, [middle + 2]))
  for expected in [Advice.gather_the_harvest, Advice.win_more_land, Advice.fields_will_sink(7)] {
    expect advise(now) == expected
    now = now.after(:wait)
  }

  expect advise(now) == :fields_sank(7)
  expect advise(now.after(:work(:remove, [middle - 2]))) == :mend_the_dike
}

test "a deep basin asks for a longer chain" {
  expect advise(Game(ringed_flat(2, 2)).after(:work(:mill, [middle + 2]))) == :still_too_deep(7)
}
