// What the family says.
import ./house { Kind }

// Why the table would be better off in a room. It's for a room that they're asking for afresh.
pub table reason_for(room: Kind) -> Str {
  :dining_room     => "Like civilized people."
  :kitchen         => "Everything will stay hot that way."
  :parlor          => "We never use it, and this is an occasion."
  :library         => "The short ones can sit on the atlas."
  :conservatory    => "It’s practically a picnic."
  :music_room      => "Someone could play between courses."
  :bathroom        => "Hear me out. It’s the only warm room in the house."
  :hall or :closet => "Just for now."
}

pub const second_thoughts = "You know, we had it right before."
