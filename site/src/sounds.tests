import test_tabs { css, open_tab, wait }
import ./page_helpers { Listener, carry_to_room }

with test_tabs, Speaker = Listener {}

test "each bump is heard once, however long you lean on it" {
  tab = open_tab("/?house=9")
  tab.set_frame_rate(10)
  tab.key_down("right")
  wait(5s)
  expect tab.count(css(".scuff")) == 2
  expect Speaker.pitches.size == 2 and Speaker.pitches.all(pitch => pitch < 200.0)
}

test "the doorbell goes ding dong for each leaf, and then a rising bell calls everyone to dinner" {
  set_time_limit(3m)
  tab = open_tab("/?house=37")
  tab.set_frame_rate(10)
  for trip in 1..=4 {
    carry_to_room(tab)
    Speaker.pitches = []
    wait(2s)
    heard = Speaker.pitches
    if trip < 4 {
      expect tab.is_visible("Ding dong!") and heard.size == 2 and heard[0] > heard[1]
    } else {
      expect tab.is_visible("Dinner is served.") and heard.size == 4 and heard[0] < heard[3]
    }
  }
}

test "nothing is heard while the sound is off" {
  tab = open_tab("/?house=13")
  for (button, knocks) in [("Mute", 0), ("Unmute", 1)] {
    tab.click(button)
    tab.key_down("left")
    wait(600ms)
    tab.key_up("left")
    expect tab.count(css(".scuff")) == 1 and Speaker.pitches.size == knocks
    tab.click("Redo this trip")
  }
}

test "the sound can be turned off and on" {
  tab = open_tab("/")
  tab.click("Mute")
  expect not tab.is_visible("Mute")
  tab.click("Unmute")
  expect tab.is_visible("Mute")
}
