// The plan of a house on squared paper, before the builders make it crooked.
import random { Rng }

pub const columns = 10
pub const rows = 7

const most_rooms = 7
const most_closets = 4
const drafts_to_compare = 60

// Each is a width and a depth, in squares.
const room_sizes = [(3, 3), (3, 3), (3, 2), (2, 3), (4, 2), (2, 4)]

pub data Cell { column: Int, row: Int }

pub fn Cell.new(column: Int, row: Int) -> Cell { Cell { column, row } }
pub fn Cell.moved(self, across: Int, down: Int) -> Cell { Cell(@column + across, @row + down) }
fn Cell.is_on_paper(self) -> Bool { 0 <= @column < columns and 0 <= @row < rows }

// They go clockwise from the one above.
pub fn Cell.neighbors(self) -> [Cell; 4] {
  [@moved(0, -1), @moved(1, 0), @moved(0, 1), @moved(-1, 0)]
}

pub fn rectangle(corner: Cell, width: Int, depth: Int) -> List<Cell> {
  List.filled_by(width * depth, i => corner.moved(i % width, i / width))
}

pub type Purpose = hall | room | closet
pub data Plot { purpose: Purpose, cells: List<Cell> }
pub data Door { outside: Cell, inside: Cell }

// The first plot is the hall, and the front door is on the west side of its first cell.
pub type Blueprint {
  pub readonly plots: List<Plot> = [],
  doors: List<Door> = [],
  plot_numbers: List<Int?> = List.filled(columns * rows, none),
}

// Sketches many plans, and keeps the one that makes the best house to carry a table through.
pub fn Blueprint.new(edit rng: Rng) -> Blueprint {
  var best = draft(edit rng)
  for _ in 1..drafts_to_compare {
    other = draft(edit rng)
    if other.merit() > best.merit() { best = other }
  }

  best
}

pub fn Blueprint.plot_at(self, cell: Cell) -> Int? {
  if cell.is_on_paper() { @plot_numbers[cell.row * columns + cell.column] } else { none }
}

pub fn Blueprint.has_door_between(self, a: Cell, b: Cell) -> Bool {
  @doors.has(Door { outside: a, inside: b }) or @doors.has(Door { outside: b, inside: a })
}

pub fn Blueprint.entrance(self) -> Cell { @plots[0].cells[0] }

pub fn Blueprint.is_closet(self, cell: Cell) -> Bool {
  @plot_at(cell) is some(number) and @plots[number].purpose == :closet
}

fn Blueprint.is_free(self, cell: Cell) -> Bool { cell.is_on_paper() and @plot_at(cell) is none }
fn Blueprint.is_hall(self, cell: Cell) -> Bool { @plot_at(cell) == 0 }

fn Blueprint.merit(self) -> Int {
  @plots.sum(plot => match plot.purpose {
    :hall => plot.cells.size
    :room => 6 + plot.cells.size
    :closet => 9
  })
}

fn draft(edit rng: Rng) -> Blueprint {
  var plan = Blueprint {}
  plan.add(:hall, winding_hall(edit rng))
  var corners = rectangle(Cell(0, 0), columns - 1, rows - 1), room_count = 0
  rng.shuffle(edit corners)
  for corner in corners {
    if room_count < most_rooms and plan.fit_room_at(corner, edit rng) { room_count += 1 }
  }

  plan.join_rooms(edit rng)
  plan
}

fn Blueprint.add(edit self, purpose: Purpose, take cells: List<Cell>) {
  for cell in cells {
    @plot_numbers[cell.row * columns + cell.column] = @plots.size
  }

  @plots.push(Plot { purpose, cells })
}

// The hall runs east from the front door, and has a dogleg on the way.
fn winding_hall(edit rng: Rng) -> List<Cell> {
  [first_row, second_row] = rng.sample([2, 3, 4], 2) else panic("two rows were asked for")
  bend = rng.between(2, 5)
  rectangle(Cell(0, first_row), bend, 1)
    + rectangle(Cell(bend, min(first_row, second_row)), 1, (first_row - second_row).abs() + 1)
    + rectangle(Cell(bend + 1, second_row), rng.between(6, 7) - bend, 1)
}

// Returns false if no size of room both fits there and touches the hall.
fn Blueprint.fit_room_at(edit self, corner: Cell, edit rng: Rng) -> Bool {
  if not @is_free(corner) { return false }
  for (width, depth) in rng.sample(room_sizes, room_sizes.size) {
    cells = rectangle(corner, width, depth)
    if not cells.all(cell => @is_free(cell)) { continue }
    door = rng.choice(@possible_doors(0, cells)) else continue
    @add(:room, cells)
    @doors.push(door)
    @add_closet_facing(door, edit rng)
    return true
  }

  false
}

fn Blueprint.possible_doors(self, from_plot: Int, cells: [Cell]) -> List<Door> {
  cells.flat_map(inside => {
    outsides = inside.neighbors().filter(cell => @plot_at(cell) == from_plot)
    outsides.map(outside => Door { outside, inside })
  })
}

// A long table goes through a door at a slant. So the closet that helps isn't straight across the
// hall, but takes up the next two squares along.
fn Blueprint.add_closet_facing(edit self, door: Door, edit rng: Rng) {
  if @plots.count(plot => plot.purpose == :closet) == most_closets { return }
  across = door.outside.column - door.inside.column
  down = door.outside.row - door.inside.row
  for way in rng.sample([-1, 1], 2) {
    doors = [way, 2 * way].map(along => {
      outside = door.outside.moved(down * along, across * along)
      Door { outside, inside: outside.moved(across, down) }
    })

    if doors.all(each => @is_hall(each.outside) and @is_free(each.inside)) {
      @add(:closet, doors.map(each => each.inside))
      @doors.append(doors)
      return
    }
  }
}

// Some rooms open into each other, which gives a long way round when the short one is too tight.
fn Blueprint.join_rooms(edit self, edit rng: Rng) {
  for later in 0..@plots.size {
    for earlier in 0..later {
      if @plots[earlier].purpose != :room or @plots[later].purpose != :room { continue }
      door = rng.choice(@possible_doors(earlier, @plots[later].cells)) else continue
      if rng.chance(0.35) { @doors.push(door) }
    }
  }
}
