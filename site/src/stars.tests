// Par, help and stars, as the page shows them.
import test_tabs { BrowserTab, css, open_blank_tab, wait }
import ./page_helpers {
  carry_to_room, evening_key, figures, finish_trips, hold_until_down, let_grandma_begin, line,
  open_house, requested, score,
}

with test_tabs

const unhelped_line = "Finish at or under Grandma’s par for a star."
const after_help_line = "The last trip got no star: Grandma helped."
const after_beating_line = "The last trip earned a star: you beat par."

// Uncle Otto always speaks when the table goes down, and this is whatever follows.
fn praise(tab: BrowserTab) -> List<Text> { tab.texts(css(".request .quote + .quote")) }

// README.md walks a newcomer through this evening.
test "beating Grandma earns a star, and each trip that she steers leaves its par and earns none" {
  set_time_limit(5m)
  tab = open_house(832)
  expect score(tab) == "0, 1, 0" and line(tab) == unhelped_line
  hold_until_down(tab, "right")
  expect score(tab) == "0, 1, 1" and line(tab) == "A star! You beat Grandma’s par."
  expect praise(tab) == ["Grandma Bea Well! Better than me."]
  for i, par in [0, 1, 2, 18, 5, 11] {
    wait(2s)
    expect score(tab) == "0, {par}, 1"
    expect line(tab) == if i == 0 { after_beating_line } else { after_help_line }
    if i == 0 {
      expect tab.has_text(css(".request"), "Aunt Mabel and Gus") and requested(tab) == "kitchen"
      tab.click("Show me how")
    }

    carry_to_room(tab)
    expect score(tab) == "{par}, {par}, 1" and line(tab) == "No star: Grandma helped."
    expect praise(tab).is_empty()
  }

  wait(2s)
  expect tab.texts(css(".trips .par")).join(", ")
    == "par 1, par 0, par 1, par 2, par 18, par 5, par 11"
  expect tab.texts(css(".trips .earned")) == ["star"] + List.filled(6, Text("helped"))
  expect tab.texts(css(".caption")) == ["6 leaves · 103 meters walked · 37 scuffs · 1 of 7 stars"]
  expect tab.texts(css(".quote q")) == ["I was meaning to repaint anyway."]
}

test "a trip that's over par earns no star, and the next par depends on where it ended" {
  set_time_limit(5m)
  tab = open_house(14)
  hold_until_down(tab, "right")
  expect score(tab) == "3, 1, 0" and line(tab) == "No star: 2 scuffs over par."
  expect praise(tab).is_empty()
  wait(2s)
  expect score(tab) == "0, 1, 0"
  finish_trips(tab, 6)
  expect tab.texts(css(".trips button"))[0].ends_with(" 3 scuffs par 1")
  expect tab.texts(css(".caption"))[0].ends_with(" · 29 scuffs · 0 of 7 stars")
}

test "being shown the way isn't help, and nor is a Grandma who's stopped before her first step" {
  tab = open_house(24)
  expect score(tab) == "0, 0, 0"
  if each(true, false) {
    tab.click("Show me how")
    wait(500ms)
  } else {
    tab.click("Grandma, steer")
  }

  hold_until_down(tab, "right")
  expect score(tab) == "0, 0, 1" and line(tab) == "A star! You matched Grandma’s par."
  expect praise(tab) == ["Grandma Bea Just as I’d have done it."]
}

test "half a second of Grandma's steering costs the star, also after a reload" {
  tab = open_house(24)
  let_grandma_begin(tab)
  hold_until_down(tab, "right")
  for _ in 0..2 {
    expect score(tab) == "0, 0, 0" and line(tab) == "No star: Grandma helped."
    tab.reload()
  }

  wait(2s)
  tab.reload()
  expect score(tab).ends_with(", 0") and line(tab) == after_help_line
  tab.press("left")
  expect line(tab) == unhelped_line
}

test "a trip that starts again, by a redo or a reload, is unhelped again" {
  tab = open_house(24)
  let_grandma_begin(tab)
  if each(true, false) { tab.click("Redo this trip") } else { tab.reload() }
  expect line(tab) == unhelped_line
  hold_until_down(tab, "right")
  expect score(tab) == "0, 0, 1"
}

test "the line says what the last trip earned whenever this one has no step" {
  set_time_limit(2m)
  (number, last_line) =
    each((832, after_beating_line), (24, "The last trip earned a star: you matched par."))
  tab = open_house(number)
  hold_until_down(tab, "right")
  wait(2s)
  tab.click("Show me how")
  wait(10s)
  expect line(tab) == last_line
  for is_redone in [true, false] {
    tab.press("left")
    expect line(tab) == unhelped_line
    if is_redone { tab.click("Redo this trip") } else { tab.reload() }
    expect line(tab) == last_line
  }
}

test "par and stars come back with a kept evening" {
  set_time_limit(2m)
  tab = open_house(832)
  hold_until_down(tab, "right")
  wait(2s)
  finish_trips(tab, 1)
  let_grandma_begin(tab)
  tab.reload()
  expect score(tab) == "0, 1, 1" and requested(tab) == "conservatory"
  expect line(tab) == after_help_line
  tab.press("left")
  expect line(tab) == unhelped_line
}

// The last version without stars kept this in house 832, after holding right and the doorbell.
const older_evening: [u8] = embed "older_evening.txt"

test "an evening from before there were stars resumes, and its finished trip has none" {
  tab = open_blank_tab()
  tab.store(:local, evening_key, older_evening.utf8_lossy())
  tab.visit("/")
  expect figures(tab) == "1, 6, 1.54 m, 0" and requested(tab) == "kitchen"
  expect score(tab) == "0, 0, 0" and line(tab) == after_help_line
  tab.press("left")
  expect line(tab) == unhelped_line
}
