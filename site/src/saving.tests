import json
import random
import test_tabs { BrowserTab, css, open_tab }
import ./player {
  acres_and_purse, close_ring_under_mill, first_mill, first_ring, hold, open_farm, open_game, pass,
  record_of, save_elsewhere, saved_game, text_of, use_tool, year_acres_and_purse,
}
import ./rules/coast { village }
import ./rules/game { Move }
import ./rules/grid { ring_around }

with test_tabs

test "a removal that looked harmless doesn't flood land that another tab has drained" {
  set_time_limit(120s)
  tab = open_game([first_ring])
  tab.click("Remove")
  hold(tab, [village - 3])
  tab.pointer_up()
  expect text_of(tab, "#warning") == "The sea would flood the 1 marked tile."
  save_elsewhere(tab, record_of([first_ring, first_mill]), is_heard: false)
  tab.click("Let it flood")
  expect saved_game(tab)?.moves == [first_ring, first_mill] and text_of(tab, "#acres") == "18"
}

test "a dike that needed no question doesn't cut off another tab's mill" {
  set_time_limit(120s)
  tab = open_game([first_ring])
  hold(tab, [village + 2])
  save_elsewhere(tab, record_of([first_ring, first_mill]), is_heard: false)
  tab.pointer_up()
  expect saved_game(tab)?.moves == [first_ring, first_mill] and text_of(tab, "#acres") == "18"
  expect tab.is_disabled("Undo")
}

test "a yes to Undo's question floods nothing in a game that has moved on" {
  set_time_limit(120s)
  tab = close_ring_under_mill()
  tab.click("Undo")
  save_elsewhere(tab, record_of([first_mill, first_ring, :wait]), is_heard: false)
  tab.click("Let it flood")
  expect saved_game(tab)?.moves == [first_mill, first_ring, :wait]
  expect text_of(tab, "#year") == "1610" and acres_and_purse(tab) == "18 ƒ57"
  expect tab.is_disabled("Undo") and tab.is_disabled("Redo") and not tab.is_visible("Let it flood")
}

test "a move in another tab withdraws Undo's question" {
  set_time_limit(120s)
  first = close_ring_under_mill()
  first.click("Undo")
  expect first.is_visible("Let it flood")
  open_tab("/").click(pass)
  expect not first.is_visible("Let it flood") and acres_and_purse(first) == "18 ƒ57"
}

test "a tab that has fallen behind catches up, and erases nothing" {
  button = each("Undo", "Redo", pass)
  tab = open_game([first_ring])
  for press in [pass, pass, "Undo"] { tab.click(press) }
  save_elsewhere(tab, record_of([first_ring, :wait, first_mill]), is_heard: false)
  tab.click(button)
  expect saved_game(tab)?.moves == [first_ring, :wait, first_mill]
    and text_of(tab, "#acres") == "18"
  expect tab.is_disabled("Undo") and tab.is_disabled("Redo")
}

test "a tab that was left on an ending doesn't erase the game that was begun since" {
  tab = open_game(List.filled(10, Move.wait))
  save_elsewhere(tab, record_of([first_ring, first_mill]), is_heard: false)
  tab.click("Try a new coast")
  expect saved_game(tab)?.moves == [first_ring, first_mill] and text_of(tab, "#acres") == "18"
}

test "a tab catches up even if the other has gone back to the game that this one saved" {
  tab = open_game([first_ring])
  tab.click(pass)
  save_elsewhere(tab, record_of([first_ring, :wait, :wait]))
  save_elsewhere(tab, record_of([first_ring, :wait]), is_heard: false)
  tab.click(pass)
  expect text_of(tab, "#year") == "1610" and saved_game(tab)?.moves == [first_ring, :wait]
}

test "a tab that hasn't heard that the storage was cleared starts over at its next step" {
  tab = open_farm()
  tab.store(:local, "game", none, is_heard: false)
  tab.click("New game")
  tab.click("New coast")
  expect saved_game(tab)?.replay() == record_of([]).replay() and tab.is_disabled("Undo")
}

test "the game goes on when the browser's storage is full" {
  tab = open_game([first_ring])
  tab.set_storage_full(true)
  for _ in 0..3 { tab.click(pass) }
  tab.click("Undo")
  expect text_of(tab, "#year") == "1620" and saved_game(tab)?.moves == [first_ring]
  tab.set_storage_full(false)
  tab.click(pass)
  expect saved_game(tab)?.moves == [first_ring, :wait, :wait, :wait]
}

// The farm's ring is faced with stone while the storage is full, and then there's room again.
fn farm_with_unsaved_stone() -> BrowserTab {
  tab = open_farm()
  tab.set_storage_full(true)
  use_tool(tab, "Stone", ring_around(village, 3))
  expect text_of(tab, "#purse") == "ƒ60"
  tab.click("Dismiss")
  tab.set_storage_full(false)
  tab
}

test "a tab with an unsaved move gives way to another tab's game, and saves from then on" {
  set_time_limit(120s)
  tab = farm_with_unsaved_stone()
  use_tool(open_tab("/"), "Ditch", [village - 1])
  tab.click(pass)
  expect year_acres_and_purse(tab) == "1630 | ƒ148 | 18" and tab.is_disabled("Undo")
  expect tab.has_text(css("#weather"), "It would break 6 dikes.")

  use_tool(tab, "Stone", ring_around(village, 3))
  tab.click(pass)
  expect year_acres_and_purse(tab) == "1640 | ƒ118 | 18"
  tab.reload()
  expect year_acres_and_purse(tab) == "1640 | ƒ118 | 18"
}

test "with no other tab, an unsaved move is saved along with the next" {
  set_time_limit(120s)
  tab = farm_with_unsaved_stone()
  tab.click(pass)
  expect year_acres_and_purse(tab) == "1640 | ƒ121 | 18"
  tab.reload()
  expect year_acres_and_purse(tab) == "1640 | ƒ121 | 18"
}

test "while the storage stays full, a notice that was dismissed doesn't come back" {
  set_time_limit(120s)
  tab = open_farm()
  tab.set_storage_full(true)
  use_tool(tab, "Stone", ring_around(village, 3))
  for button in ["Dismiss", pass] { tab.click(button) }
  expect year_acres_and_purse(tab) == "1640 | ƒ121 | 18" and not tab.is_visible("Dismiss")
  tab.reload()
  expect year_acres_and_purse(tab) == "1630 | ƒ150 | 18"
}

fn year_shown(tab: BrowserTab) -> Int? { text_of(tab, "#year").to_int() }

// These games have no work in them, so the year tells them apart.
fn year_saved(tab: BrowserTab) -> Int? { game.year_of((try saved_game(tab)).moves.size) }

test "while there's room, every step is saved or gives way to a save that the tab had missed" {
  set_time_limit(5m)
  var rng = random.new(each(1, 2, 3))
  tabs = [open_tab("/"), open_tab("/")]

  // What was in storage after each tab's last step.
  var known: List<Int?> = [none, none], is_full = false
  for _ in 0..50 {
    which = rng.below(2)
    tab = tabs[which]
    if not is_full and rng.below(8) == 0 {
      tab.store(:local, "game", if rng.below(2) == 0 { none } else { "garbage" })
    }

    if rng.below(3) == 0 { is_full = not is_full }
    tab.set_storage_full(is_full)
    (shown, stored) = (year_shown(tab) else 0, year_saved(tab))
    buttons = [pass, pass, "Undo", "Redo", "New game"].filter(button => tab.is_enabled(button))
    button = if shown == 1690 { "New game" } else { buttons[rng.below(buttons.size)] }
    tab.click(button)
    if button == "New game" { tab.click("Same coast") }

    if stored is some(year) and year != shown and stored != known[which] {
      expect year_shown(tab) == year and year_saved(tab) == year
      expect tab.is_disabled("Undo") and tab.is_disabled("Redo")
    } else if button == pass {
      expect year_shown(tab) == shown + 10
    } else if button == "New game" {
      expect year_shown(tab) == 1600
    }

    expect is_full or year_saved(tab) == year_shown(tab)
    known[which] = year_saved(tab)
  }
}

// The year, the purse, the coast and all that's on it.
fn all_that_shows(tab: BrowserTab) -> List<Text?> {
  var shown: List<Text?> = [text_of(tab, ".ledger dd, .harvest li, .number .lift")]
  for path in [".shoal.depth-1", ".dike-road", ".ditch-bank"] {
    shown.push(tab.attribute(css(path), "d"))
  }

  shown
}

test "the save opens to the game that shows, after every kind of step and during a question" {
  set_time_limit(5m)
  tab = close_ring_under_mill()
  use_tool(tab, "Ditch", [village + 2])
  for button in [
    pass, "Undo", "Undo", "Undo", "Leave it", "Undo", "Let it flood", "Redo",
    "New coast", "Undo",
  ] {
    if button == "New coast" { tab.click("New game") }
    tab.click(button)
    opened = open_tab("/")
    expect all_that_shows(opened) == all_that_shows(tab)
    opened.close()
  }
}

test "a first visit begins a game with storms and stumps" {
  tab = open_tab("/")
  tab.click(pass)
  expect saved_game(tab)?.rules == :stormy_with_stumps
}

const unread_notice = "Your saved game couldn't be read, so this is a new one."

test "the page says when a save can't be read, until the next move, and keeps the text" {
  tab = open_tab("/")
  expect not tab.is_visible(unread_notice)
  tab.store(:local, "game", "garbage")
  tab.reload()
  expect text_of(tab, "#year") == "1600" and tab.is_visible(unread_notice)
  tab.click(pass)
  expect not tab.is_visible(unread_notice)
  tab.reload()
  expect text_of(tab, "#year") == "1610" and not tab.is_visible(unread_notice)
  expect tab.stored(:local, "game.unread") == "garbage"
}

test "a save of null is a damaged one, and starting the first game again replaces it" {
  tab = open_tab("/")
  tab.store(:local, "game", "null")
  tab.reload()
  expect tab.is_visible(unread_notice)
  for button in ["New game", "Same coast"] { tab.click(button) }
  expect saved_game(tab) == record_of([]) and tab.stored(:local, "game.unread") == "null"
}

// The page once saved this in place of a game that had been cleared.
test "a save with just an empty stroke opens as the first game" {
  set_time_limit(120s)
  tab = open_game([:work(:dike, [])])
  expect year_acres_and_purse(tab) == "1600 | ƒ60 | 0" and not tab.is_visible(unread_notice)
  tab.click(pass)
  expect saved_game(tab)?.replay() == record_of([:wait]).replay()
}

test "any damaged save is either opened or owned up to" {
  set_time_limit(120s)
  var rng = random.new(1)
  whole = json.encode(record_of([first_ring, first_mill, :wait], rules: :calm))
  tab = open_tab("/")
  for _ in 0..16 {
    start = rng.below(whole.size - 4)
    text = whole[..start] + whole[start + 1 + rng.below(4)..]
    tab.store(:local, "game", text)
    tab.reload()
    opened = json.try_decode<Record>(text)
    expect tab.is_visible(unread_notice) == (opened is none)
    expect text_of(tab, "#purse") == "ƒ{opened?.replay().purse else 60}"
  }
}

test "the notice outlasts all but a move or a new game, even one that can't be saved" {
  set_time_limit(120s)
  tab = open_game([first_ring])
  tab.store(:local, "game", "garbage")

  // A tab that's open already still has its game, so nothing is lost until it's reloaded.
  expect text_of(tab, "#purse") == "ƒ24" and not tab.is_visible(unread_notice)
  tab.reload()

  // Nothing can be built on the village, so this Enter is no move.
  for key in ["3", "enter", "ctrl+z", "escape", "left"] { tab.press_in(css("#board"), key) }
  for button in ["New game", "Keep playing"] { tab.click(button) }
  expect text_of(tab, "#purse") == "ƒ60" and tab.is_visible(unread_notice)

  is_full = each(false, true)
  tab.set_storage_full(is_full)
  way = each("a mill", "Same coast", "New coast")
  if way == "a mill" {
    tab.press_in(css("#board"), "enter")
  } else {
    for button in ["New game", way] { tab.click(button) }
  }

  expect not tab.is_visible(unread_notice)
  tab.click("Undo")
  expect not tab.is_visible(unread_notice)
  expect tab.stored(:local, if is_full { "game" } else { "game.unread" }) == "garbage"
}

test "two tabs play one game, and neither can undo the other's work" {
  set_time_limit(120s)
  first = open_tab("/")
  second = open_tab("/")
  use_tool(first, "Dike", [village + 1])
  hold(first, [village + 2, village + 3])
  use_tool(second, "Mill", [village - 2])
  expect text_of(first, "#purse") == "ƒ43" and first.is_disabled("Undo")

  // The stroke that was under way was planned on a map that has since changed.
  first.pointer_up()
  expect text_of(first, "#purse") == "ƒ43" and text_of(second, "#purse") == "ƒ43"
}

test "a saved game that can't be read gives a new one" {
  tab = open_tab("/")
  tab.store(:local, "game", `{"seed": 1, "moves": [7]}`)
  tab.reload()
  expect text_of(tab, "#purse") == "ƒ60"
}
