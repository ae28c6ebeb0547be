// Builds the house that has a given number, with none of its corners square.
import random { Rng }
import ./blueprint { Blueprint, Cell, Plot, columns, rows }
import ./dining_table { Table }
import ./furniture { Piece }
import ./geometry { Capsule, Segment, Vector }
import ./house { House, Kind, Space, wall_radius }
import ./obstacles { Obstacles }

pub const house_count = 999
pub type HouseNumber = Int where 1 <= it <= house_count

const cell_size = 172.0

// A room's door leaves this much wall on each side, so its width is as uneven as the house.
const jamb_width = 13.0

const room_kinds: List<Kind> = [
  :dining_room, :kitchen, :parlor, :library, :conservatory, :bathroom, :music_room,
]

pub fn build(number: Int) -> House {
  var rng = random.new(number)
  plan = Blueprint(edit rng)
  frame = Frame(edit rng)
  kinds = choose_kinds(plan, edit rng)
  var spaces = List<Space>(), furniture = List<Piece>(), sides = List<Side>()
  for i, plot in plan.plots {
    plot_sides = sides_of(plot, plan, frame)
    spaces.push(space_for(plot, kinds[i], plot_sides, frame))
    furniture.append(furnish(kinds[i], plot_sides, edit rng))
    sides.append(plot_sides.filter(side => not side.is_built_by_neighbor))
  }

  walls = sides.flat_map(side => side.walls())
  shapes = walls.map(wall => Capsule { spine: wall, radius: wall_radius })
    + furniture.flat_map(piece => piece.sides())
  front = sides.first_where(side => side.opening == :front_door) else panic("there's no front door")
  House {
    number,
    spaces,
    walls,
    doorways: sides.filter_map(side => side.doorway()),
    windows: sides.filter(side => side.opening == :window).map(side => side.middle_part(84.0)),
    front_door: front.middle_part(104.0),
    furniture,
    obstacles: Obstacles(shapes),
    first_table: table_inside(plan.entrance(), frame),
  }
}

// Where each corner of the blueprint's squares has ended up, row by row.
type Frame { corners: List<Vector> }

// The whole house sags in two slow waves, and then each corner is a little out as well.
fn Frame.new(edit rng: Rng) -> Frame {
  phase = Vector(rng.float(), rng.float()) * 7.0
  var corners = List<Vector>()
  for cell in blueprint.rectangle(Cell(0, 0), columns + 1, rows + 1) {
    square = Vector(F64(cell.column), F64(cell.row))
    sag = Vector((square.y * 0.75 + phase.x).sin(), (square.x * 0.6 + phase.y).sin()) * 36.0
    error = Vector(rng.float() - 0.5, rng.float() - 0.5) * 20.0
    corners.push(square * cell_size + sag + error)
  }

  Frame { corners }
}

// A cell's corners, clockwise from the top left.
fn Frame.patch(self, cell: Cell) -> List<Vector> {
  [cell, cell.moved(1, 0), cell.moved(1, 1), cell.moved(0, 1)].map(
    corner => @corners[corner.row * (columns + 1) + corner.column]
  )
}

fn average(points: [Vector]) -> Vector {
  var total = Vector {}
  for point in points { total += point }
  total / F64(points.size)
}

type Opening = blank | door | closet_front | window | front_door

// One square's length of a plot's boundary. Of two plots that share a side, the first builds it.
data Side { edge: Segment, opening: Opening, is_built_by_neighbor: Bool }

fn Side.middle_part(self, width: F64) -> Segment {
  half = @edge.direction() * (width / 2.0)
  Segment(@edge.middle() - half, @edge.middle() + half)
}

// The front door stays shut, so it counts as a wall.
fn Side.doorway(self) -> Segment? {
  match @opening {
    :door => @middle_part(@edge.length() - 2.0 * jamb_width)
    :closet_front => @edge
    else => none
  }
}

fn Side.walls(self) -> List<Segment> {
  if @opening == :closet_front { return [] }
  doorway = @doorway() else return [@edge]
  [Segment(@edge.from, doorway.from), Segment(doorway.to, @edge.to)]
}

fn sides_of(plot: Plot, plan: Blueprint, frame: Frame) -> List<Side> {
  var sides = List<Side>()
  for cell in plot.cells {
    here = plan.plot_at(cell) else panic("a plot's cell belongs to it")
    corners = frame.patch(cell)
    for i, neighbor in cell.neighbors() {
      there = plan.plot_at(neighbor)
      if there == here { continue }
      sides.push(Side {
        edge: Segment(corners[i], corners[(i + 1) % 4]),
        opening: opening_between(cell, neighbor, plot, plan),
        is_built_by_neighbor: there is some(other) and other < here,
      })
    }
  }

  sides
}

fn opening_between(cell: Cell, neighbor: Cell, plot: Plot, plan: Blueprint) -> Opening {
  if plan.has_door_between(cell, neighbor) {
    return if plan.is_closet(cell) or plan.is_closet(neighbor) { :closet_front } else { :door }
  }

  if neighbor == plan.entrance().moved(-1, 0) { return :front_door }
  faces_garden = plot.purpose == :room and plan.plot_at(neighbor) is none
  if faces_garden and (cell.column + cell.row) % 2 == 0 { :window } else { :blank }
}

fn choose_kinds(plan: Blueprint, edit rng: Rng) -> List<Kind> {
  room_count = plan.plots.count(plot => plot.purpose == :room)
  var unused = rng.sample(room_kinds[..room_count], room_count)
  plan.plots.map(plot => match plot.purpose {
    :hall => Kind.hall
    :closet => Kind.closet
    :room => unused.pop() else panic("there's a kind for each room")
  })
}

fn space_for(plot: Plot, kind: Kind, sides: [Side], frame: Frame) -> Space {
  patches = plot.cells.map(cell => frame.patch(cell))
  center = average(patches.map(patch => average(patch)))
  Space { kind, patches, edges: sides.map(side => side.edge), center }
}

// Furniture keeps away from the doors, and from other furniture. What doesn't fit is left out.
fn furnish(kind: Kind, sides: [Side], edit rng: Rng) -> List<Piece> {
  var taken = sides.filter(side => side.opening == :door).map(side => side.edge.middle())
  var pieces = List<Piece>()
  for item in kind.items {
    free = sides.filter(side => taken.all(spot => spot.distance_to(side.edge.middle()) > 150.0))
    side = rng.choice(free) else break
    pieces.push(Piece.against(item, side.edge, wall_radius + 2.0))
    taken.push(side.edge.middle())
  }

  pieces
}

fn table_inside(entrance: Cell, frame: Frame) -> Table {
  front = average(frame.patch(entrance.moved(1, 0)))
  Table { front, facing: (front - average(frame.patch(entrance))).unit() }
}
