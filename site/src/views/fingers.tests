// Only a finger that's alone on the screen draws.
import random
import test_tabs { BrowserTab, css, open_tab, wait }
import ../player { farm, open_on_phone, record_of, saved_game, slide, text_of, touch }
import ../rules/coast { village }
import ../rules/grid { ring_around }

with test_tabs

test "one finger draws, and a second calls the stroke off" {
  set_time_limit(120s)
  tab = open_tab("/")
  (x, y) = (528.0, 357.0)
  tab.finger_down(css("#board"), x, y)
  tab.finger_down(css("#board"), x, y + 60.0, finger: 2)
  tab.finger_up(finger: 2)
  tab.finger_up()
  expect text_of(tab, "#purse") == "ƒ60"
  tab.finger_down(css("#board"), x, y)
  tab.finger_move(css("#board"), x - 48.0, y)
  tab.finger_up()
  expect text_of(tab, "#purse") == "ƒ56"
}

fn pinch_with_a_false_start(tab: BrowserTab) {
  touch(tab, village - 2)
  touch(tab, village + 2, finger: 2)
  tab.finger_up(finger: 2)
  touch(tab, village + 2, finger: 2)
  slide(tab, village - 5)
  slide(tab, village + 5, finger: 2)
  for finger in [1, 2] { tab.finger_up(finger: finger) }
}

fn swipe_with_three_fingers(tab: BrowserTab) {
  for finger in 1..=3 { touch(tab, village - 98 + 2 * finger, finger: finger) }
  for finger in 1..=3 { slide(tab, village + 43 + 2 * finger, finger: finger) }
  for finger in 1..=3 { tab.finger_up(finger: finger) }
}

test "a pinch or a swipe builds nothing, and the next tap builds as usual" {
  set_time_limit(120s)
  tab = open_on_phone()
  if each(true, false) { pinch_with_a_false_start(tab) } else { swipe_with_three_fingers(tab) }
  expect text_of(tab, "#purse") == "ƒ60" and tab.is_disabled("Undo")
  touch(tab, village - 1)
  tab.finger_up()
  expect text_of(tab, "#purse") == "ƒ58"
}

// Any tool would do something on the farm's ring, or on the tiles just outside it.
const workable = ring_around(village, 3) + ring_around(village, 4)

test "once a second finger is down, no tool does anything until every finger has lifted" {
  set_time_limit(5m)
  var rng = random.new(4)
  tab = open_on_phone(farm)
  for (tool, spot) in [
    ("Dike", village - 4),
    ("Ditch", village - 1),
    ("Mill", village - 3),
    ("Remove", village + 1),
    ("Stone", village - 3),
  ] {
    tab.click(tool)
    for _ in 0..3 {
      // Three fingers come, move and go in any order, on the map or below it, but never all go.
      var down = List<Int>()
      for step in 0..7 {
        finger = if step < 2 { step + 1 } else { 1 + rng.below(3) }
        to = workable[rng.below(workable.size)]
        if not down.has(finger) {
          down.push(finger)
          if rng.below(4) > 0 {
            touch(tab, to, finger: finger)
          } else {
            tab.finger_down(css(".hint"), 40.0 * F64(finger), 10.0, finger: finger)
          }
        } else if down.size > 1 and rng.below(3) > 0 {
          down.retain(other => other != finger)
          tab.finger_up(finger: finger)
        } else {
          slide(tab, to, finger: finger)
        }

        // The hint doesn't offer any work either.
        if step > 0 { expect not tab.has_text(css(".hint"), " for ƒ") }
      }

      for finger in down { tab.finger_up(finger: finger) }
      expect saved_game(tab) == record_of(farm) and tab.count(css(".question")) == 0
    }

    touch(tab, spot)
    tab.finger_up()
    expect saved_game(tab) != record_of(farm) or tab.count(css(".question")) == 1
    tab.click(if tab.is_visible("Leave it") { "Leave it" } else { "Undo" })
    wait(1s)
  }
}

test "a second finger beside the map calls a stroke off too, whichever comes first" {
  set_time_limit(120s)
  tab = open_on_phone()
  is_map_first = each(true, false)
  if is_map_first { touch(tab, village - 1) }
  tab.finger_down(css(each(".hint", ".extras")), 5.0, 5.0, finger: 2)
  if not is_map_first { touch(tab, village - 1) }
  tab.finger_up(finger: 2)
  slide(tab, village - 2)
  tab.finger_up()
  expect text_of(tab, "#purse") == "ƒ60"
}

test "with Look, two fingers zoom the map and one pans it" {
  set_time_limit(120s)
  tab = open_on_phone()
  tab.click("Look")
  whole = tab.bounding_box(css("#board"))
  pinch_with_a_false_start(tab)
  wait(1s)
  zoomed = tab.bounding_box(css("#board"))
  touch(tab, village)
  slide(tab, village - 1)
  tab.finger_up()
  expect zoomed.width > 1.5 * whole.width and tab.bounding_box(css("#board")).x < zoomed.x
}
