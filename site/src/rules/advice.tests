import ./helpers { bare_flat, middle, ringed_flat }
import ./land

test "the advice follows a first polder through its life" {
  expect advise(Game(bare_flat(1))) == :close_a_ring
  ringed = Game(ringed_flat(1, 2), purse: 20)
  expect advise(ringed) == :build_a_mill
  expect advise(ringed.after(:work(:mill, [middle]))) == :connect_the_mill

  var now = ringed.after(:work(:mill, [middle + 2]))
  for expected in [Advice.gather_the_harvest, Advice.win_more_land, Advice.fields_will_sink(7)] {
    expect advise(now) == expected
    now = now.after(:wait)
  }

  expect advise(now) == :fields_sank(7)
  expect advise(now.after(:work(:remove, [middle - 2]))) == :mend_the_dike
}

test "a deep basin asks for a longer chain" {
  expect advise(Game(ringed_flat(2, 2)).after(:work(:mill, [middle + 2]))) == :still_too_deep(7)
}

test "a puddle doesn't drown out the rest of the advice" {
  puddle = game.Move.work(:dike, grid.ring_around(middle - 5, 1))
  expect advise(Game(ringed_flat(1, 2)).after(:work(:mill, [middle + 2])).after(puddle))
    == :win_more_land
}

test "an empty purse means waiting, unless no decade is left in which to spend the harvest" {
  var now = Game(bare_flat(3), purse: 0)
  expect advise(now) == :gather_the_harvest
  for _ in 0..9 { now = now.after(:wait) }
  now = now.after(:work(:dike, grid.ring_around(middle, 5)))
  expect now.purse == 6 and advise(now) == :close_a_ring
  expect advise(now.after(:work(:ditch, grid.ring_around(middle, 1)))) == :last_decade
}

test "a ring is asked for while the purse holds a dike, which on a stump is a guilder" {
  var tiles = bare_flat(1)
  has_stump = each(false, true)
  tiles[middle].has_stump = has_stump
  for purse in 0..=15 {
    is_enough = purse >= 2 or (purse == 1 and has_stump)
    expect advise(Game(tiles, purse: u16(purse), rules: :stormy_with_stumps))
      == if is_enough { :close_a_ring } else { :gather_the_harvest }
  }
}

test "an idle mill could be sold for dikes, so a ring is asked for on an empty purse" {
  now = Game(bare_flat(1), purse: 15).after(:work(:mill, [middle]))
  expect now.purse == 0 and advise(now) == :close_a_ring
}

test "a storm that would drown fields comes before all but the sea that's in others already" {
  var tiles = ringed_flat(1, 2)
  for spot in grid.ring_around(middle + 6, 1) { tiles[spot].work = :dike }
  var now = Game(tiles, purse: 0, rules: :stormy).after(:wait)
  now = now.after(:work(:mill, [middle + 2, middle + 7])).after(:wait)
  expect advise(now) == :win_more_land

  now = now.after(:wait)
  expect advise(now) == :storm_would_drown(7 + 1)
  penniless = now.after(:work(:ditch, land.spots_of(tiles, :flat)[..60]))
  expect penniless.purse < 2 and advise(penniless) == :storm_would_drown(7 + 1)
  expect advise(now.after(:work(:remove, [middle + 30]))) == :mend_the_dike
}
