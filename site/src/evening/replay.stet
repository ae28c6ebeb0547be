// Plays an evening again from the little that's kept of it.
part of evening

pub fn Evening.recipes(self) -> List<Recipe> { @trips().map(trip => trip.recipe()) }

// Plays an evening again from its recipes, by the same rules, and checks each way in place of
// searching for it. This is none if they break a rule.
pub fn Evening.replay(take home: House, recipes: [Recipe], is_served: Bool) -> Evening? {
  claim if result is some(evening) {
    identical(evening.home, old home)
      and evening.recipes() == recipes
      and (evening.phase == :dining) == is_served
  }

  // An unfinished trip starts again, as after a redo.
  claim if result is some(evening) and evening.phase == :carrying { evening.trip.is_fresh() }

  var evening = try Evening.begin(home)
  for i, recipe in recipes {
    if i > 0 { evening.ring_doorbell(try evening.request_in(recipe)) }
    evening.repeat_steps(recipe)
  }

  evening.restart_trip()
  if is_served {
    if evening.phase != :set_down { return none }
    evening.phase = :dining
  }

  if evening.recipes() == recipes { evening } else { none }
}

fn Evening.repeat_steps(edit self, recipe: Recipe) {
  claim identical(@home, old @home) and (@phase == :dining) == (old @phase == :dining)

  for direction in recipe.steps { @push(direction, is_grandmas: not recipe.is_steered_alone) }
}

// This is none unless the doorbell could ring now with the recipe's room and way.
fn Evening.request_in(self, recipe: Recipe) -> Request? {
  if @phase != :set_down or recipe.to == @trip.room() { return none }
  longer = try @table.with_leaf()
  room = try @home.rooms().first_where(room => room.kind == recipe.to)
  if not @home.obstacles.allow(longer) { return none }
  if not route.leads_to(@home, longer, room, recipe.way) { return none }
  Request { room, start: longer, way: recipe.way }
}

// The recipes leave nothing out: they settle each trip's path, scuffs, par and help, and everyone's
// seat.
pub proof fn a_replay_changes_no_trip(played: Evening, replayed: Evening, number: Int) {
  require identical(replayed.home, played.home) and replayed.recipes() == played.recipes()
  require 0 <= number <= played.table.leaves
  claim identical(replayed.trips()[number], played.trips()[number])
  claim replayed.guests == played.guests

  if number > 0 { a_replay_changes_no_trip(played, replayed, number - 1) }
  (original, again) = (played.trips()[number], replayed.trips()[number])
  prove identical(again.request.start, original.request.start)
  a_recipe_settles_the_score(played.home, original, again)
}
