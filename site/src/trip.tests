import ./geometry { Vector }
import ./helpers { facing_east }

test "a scrape leaves a row of scuffs, and the far side of the wall gets its own" {
  walls = [Segment(Vector(-100.0, 0.0), Vector(200.0, 0.0))]
  var trip = Trip { to: :parlor, start: facing_east(0.0, 0.0) }
  for x in 0..=100 by 5 {
    trip.mark([Scuff { at: Vector(F64(x), 7.0), outward: Vector(0.0, 1.0) }], walls)
  }

  trip.mark([Scuff { at: Vector(1.0, -7.0), outward: Vector(0.0, -1.0) }], walls)
  expect trip.scuffs.map(scuff => scuff.at.x) == [0.0, 40.0, 80.0, 1.0]
}

test "a bump that rolls round a door frame or a corner is one scuff" {
  jamb = Segment(Vector(-100.0, 0.0), Vector(0.0, 0.0))
  on_face = Scuff { at: Vector(-20.0, 7.0), outward: Vector(0.0, 1.0) }
  var trip = Trip { to: :parlor, start: facing_east(0.0, 0.0) }
  trip.mark([on_face, Scuff { at: Vector(6.72, -1.96), outward: Vector(0.96, -0.28) }], [jamb])
  corner = [jamb, Segment(Vector(0.0, 0.0), Vector(0.0, -100.0))]
  trip.mark([Scuff { at: Vector(7.0, -20.0), outward: Vector(1.0, 0.0) }], corner)
  expect trip.scuffs == [on_face]
}
