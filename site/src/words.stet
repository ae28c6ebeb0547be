// What the family says.
import ./advice { Advice }
import ./book { Dinner, Standing }
import ./dining_table { most_leaves }
import ./evening { Evening }
import ./house { Kind }
import ./trip { Outcome, Trip }

// Why the table would be better off in a room that it hasn't yet been to.
pub table reason_for(room: Kind) -> Str {
  :dining_room     => "Like civilized people."
  :kitchen         => "Everything will stay hot that way."
  :parlor          => "We never use it, and this is an occasion."
  :library         => "The short ones can sit on the atlas."
  :conservatory    => "It’s practically a picnic."
  :music_room      => "Someone could play between courses."
  :bathroom        => "Hear me out. It’s the only warm room in the house."
  :hall or :closet => "Just for now."
}

pub const second_thoughts = "You know, we had it right before."

pub fn tip(advice: Advice, is_nearly_there: Bool) -> Text {
  match advice {
    :thinking => "Grandma is sizing it up…"
    :stumped => "Grandma can’t see a way from here. "
      + "She knows one from where you set off, if you redo this trip."
    _ if is_nearly_there => "Nearly! The chairs need room too. "
      + "Get the dashed line inside the room, and clear of the furniture."
    :shown(_) => "The purple dots are Grandma’s way for your end of the table. "
      + "You can steer for yourself at any time."
    :unasked => "You’re in red. Drag to lead the table, or use the arrow keys. "
      + "Uncle Otto follows, so swing wide, or back him into a closet."
  }
}

// What the trip can still earn, while the table is being carried.
pub table prospect(outcome: Outcome) -> Str {
  :helped             => "Grandma has helped, so this trip gets no star."
  :over_par           => "Over par. Back up, or redo this trip, for a star."
  :matched or :beaten => "Finish at or under Grandma’s par for a star."
}

// What the trip has earned, once the table is down.
pub fn award(trip: Trip) -> Text {
  match trip.outcome() {
    :helped => "No star: Grandma helped."
    :over_par => "No star: {excess(trip)} over par."
    :matched => "A star! You matched Grandma’s par."
    :beaten => "A star! You beat Grandma’s par."
  }
}

// What a trip earned, until the next one has a step.
pub fn last_award(trip: Trip) -> Text {
  match trip.outcome() {
    :helped => "The last trip got no star: Grandma helped."
    :over_par => "The last trip got no star: {excess(trip)} over par."
    :matched => "The last trip earned a star: you matched par."
    :beaten => "The last trip earned a star: you beat par."
  }
}

fn excess(trip: Trip) -> Text { (trip.scuffs.size - trip.par).with_noun("scuff", "scuffs") }

pub table praise(outcome: Outcome) -> Str? {
  :matched             => "Just as I’d have done it."
  :beaten              => "Well! Better than me."
  :helped or :over_par => none
}

pub fn ending(evening: Evening) -> Text {
  cause = if evening.table.leaves == most_leaves {
    "There are no more leaves"
  } else {
    "Nobody can see where a longer table would go"
  }

  "{cause}, so all {evening.guests.size} of you sit down in the {evening.trip.room().title}."
}

pub table verdict(scuffs: Size) -> Str {
  0       => "Not a single mark. You’re in the will."
  1..=10  => "Hardly a scratch. You may have the good chair."
  11..=30 => "We can hang pictures over those."
  31..=70 => "I was meaning to repaint anyway."
  else    => "Well. The house is still standing. Pass the peas."
}

pub fn summary(evening: Evening) -> Text {
  leaves = evening.table.leaves.with_noun("leaf", "leaves")
  meters = evening.trips().sum(trip => trip.meters()).to_fixed(0)
  scuffs = evening.scuffs().size.with_noun("scuff", "scuffs")
  "{leaves} · {meters} meters walked · {scuffs} · {stars(evening.stars(), evening.trips().size)}"
}

fn stars(earned: Size, trips: Size) -> Text { "{earned} of {trips.with_noun("star", "stars")}" }

pub fn standing(standing: Standing) -> Text {
  match standing {
    :new_best(dinner) => "A new best for this house: {score(dinner)}."
    :not_best(best) => "This house’s best is still {score(best)}."
    :unwritten => "This is a new best, but it couldn’t be written down in the book."
    :unreadable => unreadable_book
  }
}

pub const empty_book =
  "No houses yet. Carry the table until dinner is served, " + "and that house earns its place here."

pub const unreadable_book = "The book couldn’t be read. Your next dinner will begin a new one."

fn score(dinner: Dinner) -> Text {
  leaves = dinner.leaves.with_noun("leaf", "leaves")
  "{stars(dinner.stars, dinner.trips)}, {leaves} and {dinner.scuffs.with_noun("scuff", "scuffs")}"
}
