// Plays an evening again from the little that's kept of it.
part of evening

pub fn Evening.recipes(self) -> List<Recipe> { @trips().map(trip => trip.recipe()) }

// Plays an evening again from its recipes, by the same rules, and checks each way in place of
// searching for it. This is none if they break a rule.
pub fn Evening.replay(take home: House, recipes: [Recipe], is_served: Bool) -> Evening? {
  claim if result is some(evening) {
    identical(evening.home, old home)
      and evening.recipes() == recipes
      and (evening.phase == :dining) == is_served
  }

  // An unfinished trip starts again, as after a redo.
  claim if result is some(evening) and evening.phase == :carrying { evening.trip.is_fresh() }

  var evening = try Evening.begin(home)
  for i, recipe in recipes {
    if i > 0 { evening.ring_doorbell(try evening.request_in(recipe)) }
    evening.push_along(recipe.steps, not recipe.is_steered_alone)
  }

  evening.restart_trip()
  if is_served {
    if evening.phase != :set_down { return none }
    evening.phase = :dining
  }

  if evening.recipes() == recipes { evening } else { none }
}

fn Evening.push_along(edit self, pushes: [Direction], is_grandmas: Bool) {
  claim identical(@home, old @home) and (@phase == :dining) == (old @phase == :dining)

  // Par can always be met. Grandma's pushes from a trip's start leave just that many scuffs, and a
  // player who makes them alone gets a star.
  spec is_her_way =
    old @phase == :carrying and old @trip.is_fresh() and pushes == old @trip.request.way
  claim if is_her_way and not pushes.is_empty() {
    @phase == :set_down
      and @trip.scuffs.size == old @trip.par
      and @stars() == old @stars() + if is_grandmas { 0 } else { 1 }
  }

  for at, direction in pushes {
    invariant identical(@home, old @home) and identical(@trip.request, old @trip.request)
    invariant (@phase == :dining) == (old @phase == :dining)
    invariant identical(@earlier_trips, old @earlier_trips) and @trip.par == old @trip.par
    invariant if is_her_way { @trip.is_helped == (is_grandmas and at > 0) }
    invariant if is_her_way and not pushes.is_empty() {
      if @phase == :carrying {
        at < pushes.size
          and route.is_way(@home, @table, @trip.request.room, pushes[at..])
          and scuffs_once_down(@home, @table, @trip.request.room, pushes[at..], @trip.scuffs).size
            == @trip.par
      } else {
        at > 0 and @phase == :set_down and @trip.scuffs.size == @trip.par
      }
    }

    @push(direction, is_grandmas: is_grandmas)
  }
}

// This is none unless the doorbell could ring now with the recipe's room and way.
fn Evening.request_in(self, recipe: Recipe) -> Request? {
  if @phase != :set_down or recipe.to == @trip.room() { return none }
  longer = try @table.with_leaf()
  room = try @home.rooms().first_where(room => room.kind == recipe.to)
  if not @home.obstacles.allow(longer) { return none }
  if not route.leads_to(@home, longer, room, recipe.way) { return none }
  Request { room, start: longer, way: recipe.way }
}

// The recipes leave nothing out: they settle each trip's path, scuffs, par and help, and everyone's
// seat.
pub proof fn a_replay_changes_no_trip(played: Evening, replayed: Evening, number: Int) {
  require identical(replayed.home, played.home) and replayed.recipes() == played.recipes()
  require 0 <= number <= played.table.leaves
  claim identical(replayed.trips()[number], played.trips()[number])
  claim replayed.guests == played.guests

  if number > 0 { a_replay_changes_no_trip(played, replayed, number - 1) }
  (original, again) = (played.trips()[number], replayed.trips()[number])
  prove identical(again.request.start, original.request.start)
  a_recipe_settles_the_score(played.home, original, again)
}
