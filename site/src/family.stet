// Who comes to dinner, and what they look like.
import random

pub type Hair = short | bald | bun | long | curly | pigtails

pub table Relative | title: Str | hair: Hair | hair_color: Literal | skin: Literal
    | shirt: Literal {
  you     | "You"            | :short    | "#4a2c1d" | "#eab48c" | "#d8432f"
  otto    | "Uncle Otto"     | :bald     | "#6f645c" | "#f2bf9b" | "#2a7f8e"
  bea     | "Grandma Bea"    | :bun      | "#e9e6e2" | "#e8b494" | "#8a5aa6"
  lou     | "Grandpa Lou"    | :bald     | "#e9e6e2" | "#b57b52" | "#6b7d3a"
  mabel   | "Aunt Mabel"     | :curly    | "#b5482a" | "#f6cdb0" | "#3f8f5f"
  gus     | "Gus"            | :short    | "#2b2420" | "#d9a074" | "#c98a1e"
  pip     | "Pip"            | :pigtails | "#e0a838" | "#f6cdb0" | "#4f7fd0"
  dot     | "Dot"            | :pigtails | "#e0a838" | "#f6cdb0" | "#e0709a"
  priya   | "Cousin Priya"   | :long     | "#1f1a1c" | "#b9794e" | "#e07b2c"
  dev     | "Dev"            | :short    | "#1f1a1c" | "#a96c44" | "#3d5a98"
  ida     | "Great-aunt Ida" | :curly    | "#c9c2dc" | "#efc4a8" | "#a23b5a"
  colonel | "Colonel Fig"    | :bald     | "#d9d4cc" | "#e9a98c" | "#5a6450"
  nell    | "Cousin Nell"    | :bun      | "#241b19" | "#8a5634" | "#e3b327"
  jo      | "Jo"             | :short    | "#8c4a8f" | "#efc09c" | "#44505c"
  rosa    | "Aunt Rosa"      | :long     | "#54301f" | "#d59a6c" | "#c2385f"
  teo     | "Teo"            | :curly    | "#2f1f18" | "#cf9264" | "#5aa7a0"
  amos    | "Cousin Amos"    | :curly    | "#1f1a1c" | "#74462a" | "#7466c4"
  mei     | "Mei"            | :long     | "#1f1a1c" | "#efc9a0" | "#6fa845"
}

pub const hosts: List<Relative> = [:you, :otto, :bea, :lou]

// Relatives arrive two at a time, which is what one leaf seats.
pub table Party | first: Relative | second: Relative | entrance: Str {
  aspic         | :mabel          | :gus             | "with something in aspic"
  twins         | :pip            | :dot             | "and have grown again"
  travelers     | :priya          | :dev             | "straight from the airport"
  elders        | :ida            | :colonel         | "and have been ringing for ages"
  regrets       | :nell           | :jo              | "though they said they couldn’t come"
  bakers        | :rosa           | :teo             | "with most of a pie"
  strangers     | :amos           | :mei             | "and are somebody’s cousins, surely"
}

// The order in which the parties come to the house that has this number.
pub fn arrivals(house_number: Int) -> List<Party> {
  claim result.size == Party.all.size
  claim every j, later in result {
    every i in 0..j { result[i] != later }
  }

  var rng = random.stream(house_number, 1)
  rng.sample(Party.all, Party.all.size)
}

// The hosts have the first four numbers, and then each party has two.
pub spec fn guest_numbered(house_number: Int, number: Int) -> Relative {
  require 0 <= number < 4 + 2 * Party.all.size

  if number < 4 { return hosts[number] }
  party = arrivals(house_number)[number / 2 - 2]
  if number % 2 == 0 { party.first } else { party.second }
}

pub proof fn nobody_comes_twice(house_number: Int, earlier: Int, later: Int) {
  require 0 <= earlier < later < 4 + 2 * Party.all.size
  claim guest_numbered(house_number, earlier) != guest_numbered(house_number, later)
}
