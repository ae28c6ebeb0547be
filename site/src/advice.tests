import ./builder
import ./helpers { east, facing_east, north, south, west }

fn at(x: F64) -> Table { facing_east(x, 0.0) }

fn request_from(start: Table) -> Request {
  Request { room: builder.build(21).rooms()[0], start, way: [south, south] }
}

test "where two ways cross, she gives the rest of the later, and elsewhere that of either" {
  var memory = Memory()
  memory.add(Way { pushes: [east, north], tables: [at(1.0), at(2.0), at(3.0)] })
  memory.add(Way { pushes: [south, west], tables: [at(4.0), at(2.0), at(5.0)] })
  request = request_from(at(0.0))
  expect memory.way_from(at(2.0), request) == [west]
  expect memory.way_from(at(1.0), request) == [east, north]
  expect memory.way_from(at(4.0), request) == [south, west]
  expect memory.way_from(at(6.0), request) is none
}

test "from the trip's start she gives the way that sets par, though a later one passes through it" {
  var memory = Memory()
  request = request_from(at(0.0))
  memory.add(Way { pushes: request.way, tables: [at(0.0), at(1.0), at(2.0)] })
  memory.add(Way { pushes: [east, north], tables: [at(-1.0), at(0.0), at(3.0)] })
  expect memory.way_from(at(0.0), request) == [south, south]
}
