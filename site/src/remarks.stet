// What the uncle says as he's led about.
import ./dining_table { Table }
import ./house { House }

pub type Occasion = scuff | closet | going_first

table lines(occasion: Occasion) -> [Str] {
  :scuff       => ["Mind the paint!", "That’ll buff out.", "Oof.", "That was already there.", "My knuckles!", "Nobody saw that."]
  :closet      => ["I’m in the coats.", "So that’s where my hat went.", "Roomy in here!"]
  :going_first => ["Me first, is it?", "To me, to me…", "Beep, beep, beep."]
}

// He goes through his lines in turn, so he doesn't repeat himself too soon.
pub fn remark(occasion: Occasion, times_before: Size) -> Text {
  lines(occasion)[times_before % lines(occasion).size]
}

// What there is to say about a move that has taken him over a threshold.
pub fn on_crossing(home: House, before: Table, after: Table) -> Occasion? {
  place = try home.kind_at(after.uncle())
  if place == :hall or home.kind_at(before.uncle()) == place { return none }
  if place == :closet { return :closet }
  if home.kind_at(after.middle()) == place { none } else { :going_first }
}
