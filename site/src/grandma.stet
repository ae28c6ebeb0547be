// Grandma, who can be asked to show the way or to steer.
import ./advice { Advice, Memory, Way }
import ./background
import ./evening { Evening }
import ./game
import ./pace
import ./route
import ./steering

pub var advice = Advice.unasked
var memory = Memory()

// She's only said to be thinking while she really is.
tested claim if @advice == :thinking { ask.running }

tested claim if @advice == :stumped { not @memory.knows(game.evening.table) }

// She draws a way to the room, and if she's `to_steer` she takes the table along it too.
pub action ask(to_steer: Bool = false) {
  restart if running

  // None of her pushes passes for the player's.
  claim before Evening.push(_, _, is_grandmas) { is_grandmas }

  steering.let_go()
  now = game.evening
  var found = @memory.way_from(now.table, now.trip.request)
  if found is none {
    @advice = :thinking
    found = await background.run(() => now.way_from_here())
  }

  pushes = found else {
    @advice = :stumped
    return
  }

  way = Way { pushes, tables: route.tables_along(now.home, now.table, pushes) }
  @memory.add(way)
  @advice = :shown(way)
  if to_steer {
    var pushes_left = pushes.reversed()
    await pace.walk(() => pushes_left.pop(), is_grandmas: true)
  }
}

// She stops thinking or steering. An answer that she has already given stays.
pub fn stop() {
  ask.stop()
  if @advice == :thinking { @advice = :unasked }
}

pub fn unstump() {
  if @advice == :stumped { @advice = :unasked }
}

// This wipes her dots off the floor too.
pub fn forget_ways() {
  @memory = Memory()
  if @advice is :shown(_) { @advice = :unasked }
}
