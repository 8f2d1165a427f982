// Only a finger that's alone on the screen draws.
import test_tabs { BrowserTab }
import ./player { open_on_phone, slide, text_of, touch }
import ./rules/coast { village }

with test_tabs

fn pinch_with_a_false_start(tab: BrowserTab) {
  touch(tab, village - 2)
  touch(tab, village + 2, finger: 2)
  tab.finger_up(finger: 2)
  touch(tab, village + 2, finger: 2)
  slide(tab, village - 5)
  slide(tab, village + 5, finger: 2)
  for finger in [1, 2] { tab.finger_up(finger: finger) }
}

fn swipe_with_three_fingers(tab: BrowserTab) {
  for finger in 1..=3 { touch(tab, village - 98 + 2 * finger, finger: finger) }
  for finger in 1..=3 { slide(tab, village + 43 + 2 * finger, finger: finger) }
  for finger in 1..=3 { tab.finger_up(finger: finger) }
}

test "a pinch or a swipe builds nothing, and the next tap builds as usual" {
  set_time_limit(120s)
  tab = open_on_phone()
  if each(true, false) { pinch_with_a_false_start(tab) } else { swipe_with_three_fingers(tab) }
  expect text_of(tab, "#purse") == "ƒ60" and tab.is_disabled("Undo")
  touch(tab, village - 1)
  tab.finger_up()
  expect text_of(tab, "#purse") == "ƒ58"
}
