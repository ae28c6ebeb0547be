// Times every pause of houses 1 to 60, with Grandma steering. It takes a few minutes.
// Run it as JavaScript, which is what the page is: stet run slow/pauses.stet --js
import /site/src/builder
import /site/src/evening { Evening }

fn main() -> u8 {
  var longest = 0s
  for number in 1..=60 {
    var played = Evening.begin(builder.build(number)) else panic("no room can be reached")
    while played.phase == :carrying {
      for direction in copy played.trip.request.way { played.push(direction) }
      started = Clock.monotonic()
      played.wait_for_doorbell()
      pause = Clock.monotonic() - started
      if pause > longest {
        Console.print("House {number} has a pause of {pause.ms()} ms.")
      }

      longest = max(longest, pause)
    }
  }

  if longest <= 10s { 0 } else { 1 }
}
