import ./geometry { Vector }
import ./helpers { facing_east }

test "a scrape leaves a row of scuffs, and the far side of the wall gets its own" {
  var trip = Trip { to: :parlor, start: facing_east(0.0, 0.0) }
  for x in 0..=100 by 5 {
    trip.mark([Scuff { at: Vector(F64(x), 7.0), outward: Vector(0.0, 1.0) }])
  }

  trip.mark([Scuff { at: Vector(1.0, -7.0), outward: Vector(0.0, -1.0) }])
  expect trip.scuffs.map(scuff => scuff.at.x) == [0.0, 40.0, 80.0, 1.0]
}
