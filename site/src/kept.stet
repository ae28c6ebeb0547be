// The text that an evening is kept as, and how the page opens once it has read that text.
import crc
import json { Json }
import ./builder { HouseNumber }
import ./evening { Evening }
import ./trip { Recipe }

// No position is kept, so none can be in a wall. The stamp names one setting down of one table.
data Kept { stamp: Text, house: HouseNumber, trips: List<Recipe>, is_served: Bool }
Kept is Json { is_saved = true }

pub type Opening = afresh | lost | resumed(evening: Evening, stamp: Text)

pub fn Opening.stamps(self) -> List<Text> {
  if self is :resumed(_, stamp) { [stamp] } else { [] }
}

pub fn text_of(evening: Evening, stamp: Str) -> Text {
  sealed(json.encode(record_of(evening, stamp)))
}

fn record_of(evening: Evening, stamp: Str) -> Kept {
  is_served = evening.phase == :dining
  Kept { stamp, house: evening.home.number, trips: evening.recipes(), is_served }
}

pub fn stamp_in(text: Str) -> Text? { kept_in(text)?.stamp }

// `text` is what's kept, if anything is, and `named` is the house that the address names.
pub fn opening(text: Str?, named: HouseNumber?) -> Opening {
  claim if text is none { result is :afresh }
  claim if named is some(number) and result is :resumed(resumed, _) {
    identical(resumed.home, builder.build(number))
  }

  kept = kept_in(text else return :afresh) else return :lost
  if named is some(number) and number != kept.house { return :afresh }
  evening = Evening.replay(builder.build(kept.house), kept.trips, kept.is_served) else return :lost
  :resumed(evening, kept.stamp)
}

// If an evening comes back from its text, each trip is as it was, and so is everyone's seat.
pub proof fn a_reload_changes_nothing(
  played: Evening,
  stamp: Text,
  named: HouseNumber?,
  trip: Int,
) {
  require 1 <= played.home.number <= builder.house_count
  require identical(played.home, builder.build(played.home.number))
  require 0 <= trip <= played.table.leaves
  claim if opening(text_of(played, stamp), named) is :resumed(resumed, _) {
    identical(resumed.trips()[trip], played.trips()[trip])
      and resumed.guests == played.guests
      and (resumed.phase == :dining) == (played.phase == :dining)
  }

  reads_back(record_of(played, stamp))
  if opening(text_of(played, stamp), named) is :resumed(resumed, _) {
    evening.a_replay_changes_no_trip(played, resumed, trip)
  }
}

// One changed digit could make another trip that keeps to the rules, so the text has a checksum.
fn sealed(body: Str) -> Text { "{crc.crc32(0, body)} {body}" }

fn kept_in(text: Str) -> Kept? {
  body = try text.cut(' ').1
  if text == sealed(body) { json.try_decode<Kept>(body) } else { none }
}

proof fn reads_back(kept: Kept) {
  claim kept_in(sealed(json.encode(kept))) == kept

  prove sealed(json.encode(kept)).cut(' ').1 == json.encode(kept)
}
