import test_tabs { BrowserTab, css }
import ../player { first_mill, first_ring, open_game, point_at, text_of }
import ../rules/coast { village }

with test_tabs

// How many mills the section shows as built, and as still wanted.
fn mills_drawn(tab: BrowserTab) -> (Int, Int) {
  (tab.count(css(".built")), tab.count(css(".wanted")))
}

test "a dike beside the village isn't taken for a polder" {
  tab = open_game([:work(:dike, [village + 1])])
  expect text_of(tab, "#survey") == "The flat is 1 level below the sea, and open to the tide."
  expect mills_drawn(tab) == (0, 0)
}

test "a closed ring wants a mill" {
  tab = open_game([first_ring])
  expect text_of(tab, "#survey")
    == "Your lowest ground is 1 level below the sea, and needs a chain of 1 mill."
  expect mills_drawn(tab) == (0, 1)
}

test "sunken ground wants one more" {
  tab = open_game([first_ring, first_mill, :wait, :wait, :wait])
  expect text_of(tab, "#survey")
    == "Your lowest ground is 2 levels below the sea, and its chain needs 1 more mill."
  expect mills_drawn(tab) == (1, 1)
}

test "the survey follows the pointer, and says when dry land will sink" {
  set_time_limit(120s)
  tab = open_game([:wait, first_ring, first_mill, :wait])
  point_at(tab, village - 1)
  expect text_of(tab, "#survey")
    == "This tile is 1 level below the sea, and kept dry by a chain of 1 mill. It sinks in 1640."
  expect mills_drawn(tab) == (1, 0)
  point_at(tab, village + 8)
  expect text_of(tab, "#survey") == "This tile is 3 levels below the sea, and open to the tide."
  expect mills_drawn(tab) == (0, 0)
}
