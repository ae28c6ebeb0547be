// The table, its seats, and the two people who carry it.
import ./geometry { Capsule, Segment, Vector, circle }

// The top has two half-round ends, one fixed board between them, and then its leaves.
pub const half_width = 37.0
pub const leaf_width = 40.0

// A carrier stands this far from the table's end, and takes up a circle of the floor.
const forearm = 16.0
const carrier_radius = 20.0

// A chair, with someone in it, reaches this far out from the edge.
const chair_depth = 38.0

pub const most_leaves = 6
pub type Leaves = Int where 0 <= it <= most_leaves

// Board 0 is the fixed one, and the others are the leaves in the order they were added.
pub type Seat = head | foot | left(board: Int) | right(board: Int)

pub fn seats(leaves: Leaves) -> List<Seat> {
  claim result.size == 4 + 2 * leaves

  List.filled_by(4 + 2 * leaves, number => seat_numbered(number))
}

pub fn seat_numbered(number: Size) -> Seat {
  match number {
    0 => :head
    1 => :foot
    else => if number % 2 == 0 { :left(number / 2 - 1) } else { :right(number / 2 - 1) }
  }
}

// A leaf leaves every seat that there was, and adds one on each of its own sides.
pub proof fn a_leaf_gives_two_seats(leaves: Leaves) {
  require leaves < most_leaves
  claim seats(leaves + 1) == seats(leaves) + [Seat.left(leaves + 1), Seat.right(leaves + 1)]
  claim not seats(leaves).has(:left(leaves + 1)) and not seats(leaves).has(:right(leaves + 1))
}

// `front` is where the player holds it, and `facing` is a unit vector from the back to the front.
pub data Table { front: Vector, facing: Vector, leaves: Leaves = 0 }

pub fn Table.length(self) -> F64 { 2.0 * half_width + F64(@leaves + 1) * leaf_width }
pub fn Table.back(self) -> Vector { @behind_front(@length()) }
pub fn Table.middle(self) -> Vector { @behind_front(@length() / 2.0) }

fn Table.behind_front(self, distance: F64) -> Vector { @front - @facing * distance }

pub fn Table.player(self) -> Vector { @behind_front(-forearm) }
pub fn Table.uncle(self) -> Vector { @behind_front(@length() + forearm) }

pub fn Table.top(self) -> Capsule {
  spine = Segment(@behind_front(@length() - half_width), @behind_front(half_width))
  Capsule { spine, radius: half_width }
}

// Everything that has to get round a corner.
pub fn Table.parts(self) -> [Capsule; 3] {
  [@top(), circle(@player(), carrier_radius), circle(@uncle(), carrier_radius)]
}

// The two ends are pulled apart evenly, so the middle stays where it is.
pub fn Table.with_leaf(self) -> Table? {
  claim (result is none) == (@leaves == most_leaves)
  claim if result is some(longer) { longer.leaves == @leaves + 1 }
  claim if result is some(longer) { identical(longer.facing, @facing) }

  leaves = try Leaves.of(@leaves + 1)
  Table { front: @behind_front(-leaf_width / 2.0), facing: @facing, leaves }
}

// The floor that's needed to set the table down: enough for the chairs, and for one more leaf.
pub fn Table.elbow_room(self) -> Capsule {
  spine = @top().spine
  extra = @facing * (leaf_width / 2.0)
  Capsule { spine: Segment(spine.from - extra, spine.to + extra), radius: half_width + chair_depth }
}
