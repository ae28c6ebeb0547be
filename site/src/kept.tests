import ./helpers { evening_at, finish_trip, follow_her_way }
import ./route
import ./walking { Direction }

// House 14, with its table down for the second time.
fn sample() -> Evening {
  var played = evening_at(14)
  finish_trip(edit played)
  follow_her_way(edit played)
  played
}

fn sample_record() -> Kept { record_of(sample(), "a") }

expect opening(none, none) == :afresh and opening(none, 14) == :afresh

test "an evening is resumed at its own house's address or at none, and not at another's" {
  played = sample()
  text = text_of(played, "a")
  expect opening(text, 14) == :resumed(played, "a") and opening(text, none) == :resumed(played, "a")
  expect opening(text, 7) == :afresh and stamp_in(text) == "a"
}

// The checksum covers every name and number in the text. Browsers hold texts in this form.
expect text_of(sample(), "a").starts_with(`3514856295 {"stamp":"a","house":14,`)

test "in a text from before there were stars, just the finished trips count as helped" {
  var played = sample()
  is_down = each(true, false)
  if not is_down { played.wait_for_doorbell() }
  body = json.encode(record_of(played, "a"))
  older = body.replace(`,"is_steered_alone":true`, "").replace(`,"is_steered_alone":false`, "")
  :resumed(resumed, _) = opening(sealed(older), none) else panic("it wasn't resumed")
  expect played.stars() == 2 and resumed.stars() == 0 and resumed.scuffs() == played.scuffs()
  expect resumed.trips().map(trip => trip.is_helped)
    == if is_down { [true, true] } else { [true, true, false] }
}

test "a text that's cut off anywhere, or has any one character changed, is lost" {
  text = text_of(sample(), "a")
  for at in 0..text.size {
    expect opening(text[..at], none) == :lost and stamp_in(text[..at]) is none
    other = if text[at] == '4' { "8" } else { "4" }
    expect opening("{text[..at]}{other}{text[at + 1..]}", 14) == :lost
  }
}

test "any other text is lost, even with a checksum that's right" (text: Text) {
  expect opening(text, none) == :lost and opening(sealed(text), none) == :lost
}

test "an evening that breaks the rules is lost, even with a checksum that's right" {
  body = json.encode(sample_record())
  expect opening(sealed(body), none) is :resumed(_, _)
  (right, wrong) = each(
    (`"house":14`, `"house":15`),
    (`"house":14`, `"house":0`),
    (`"house":14`, `"house":1000`),
    (`"conservatory"`, `"cellar"`),
    (`"conservatory"`, `"kitchen"`),
    (`"steering":[`, `"steering":[32,`),
    (`"steering":[`, `"steering":[-1,`),
    (`"way":[`, `"way":[1e999,`),
  )
  expect opening(sealed(body.replace(right, wrong)), none) == :lost
}

test "whatever ways and steps are forged, a resumed table is clear and has a way to its room" (
  changes: [(Bool, u16, Direction); 2],
) {
  set_time_limit(2m)
  var forged = sample_record()
  for (is_way, at, direction) in changes {
    edit pushes = if is_way { forged.trips[1].way } else { forged.trips[1].steps }
    pushes[at % pushes.size] = direction
  }

  if opening(sealed(json.encode(forged)), none) is :resumed(played, _) {
    expect played.home.obstacles.allow(played.table)
    expect route.leads_to(
      played.home, played.trip.request.start, played.trip.request.room, played.trip.request.way,
    )
  }
}
