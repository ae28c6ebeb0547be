// The evening that's being played.
import router
import ./builder
import ./evening { Evening }

const house_count = 999
type HouseNumber = Int where 1 <= it <= house_count

// A visitor's first house is one that's known to make a good evening.
const first_house: HouseNumber = 13

pub var evening = evening_at(number_in_address())
pub live home = @evening.home

fn number_in_address() -> HouseNumber {
  number = router.query("house")?.to_int() else return first_house
  HouseNumber.of(number) else first_house
}

fn evening_at(number: HouseNumber) -> Evening {
  Evening.begin(builder.build(number)) else panic("a test checks that every house can be played")
}
