// The floor is a grid of four spots by four, seen from above with the caller to the south.
// Its coordinates are -3, -1, 1 and 3, so that the middle of the set is at 0, 0.

const spot_width = 2

// These are in clockwise order.
pub table Facing | dx: Int | dy: Int {
  north          | 0       | 1
  east           | 1       | 0
  south          | 0       | -1
  west           | -1      | 0
}

// Turns to the right, or to the left if `quarters` is negative.
pub fn Facing.turned(self, quarters: Int) -> Facing {
  Facing.all[(Int(self) + quarters).floor_mod(4)]
}

pub data Spot { x: Int, y: Int }

// Whether this is one of the four spots around the middle of the floor. A square has none of them.
pub fn Spot.is_in_middle(self) -> Bool { @x.abs() == 1 and @y.abs() == 1 }

// Where someone stands, and which way they look.
pub data Stance { spot: Spot, facing: Facing }

// Returns the spot that's so many spots away, as this dancer sees it.
pub fn Stance.toward(self, right: Int = 0, forward: Int = 0) -> Spot {
  Spot {
    x: @spot.x + spot_width * (forward * @facing.dx + right * @facing.dy),
    y: @spot.y + spot_width * (forward * @facing.dy - right * @facing.dx),
  }
}

pub fn Stance.has_back_to(self, spot: Spot) -> Bool {
  (spot.x - @spot.x) * @facing.dx + (spot.y - @spot.y) * @facing.dy < 0
}

pub fn Stance.faces_in(self) -> Bool { not @has_back_to(Spot { x: 0, y: 0 }) }

pub fn Stance.has_middle_on_right(self) -> Bool {
  Stance { spot: @spot, facing: @facing.turned(1) }.faces_in()
}

// In a line, a dancer's partner is the other one in their half of it.
pub fn Stance.has_partner_on_right(self) -> Bool { @has_middle_on_right() != @spot.is_in_middle() }

// Between calls the dancers stand in a square, or in two rows of four that run one way or the
// other.
pub type Shape = square | wide | tall

const outlines: List<List<Spot>> = [
  spots([(-1, -3), (1, -3), (3, -1), (3, 1), (1, 3), (-1, 3), (-3, 1), (-3, -1)]),
  spots([(-1, -1), (1, -1), (3, -1), (3, 1), (1, 1), (-1, 1), (-3, 1), (-3, -1)]),
  spots([(-1, -3), (1, -3), (1, -1), (1, 1), (1, 3), (-1, 3), (-1, 1), (-1, -1)]),
]

fn spots(pairs: [(Int, Int)]) -> List<Spot> { pairs.map(((x, y)) => Spot { x, y }) }

// A shape's eight places are numbered counterclockwise from the first boy's, and wrap around.
pub fn Shape.spot(self, place: Int) -> Spot { outlines[Int(self)][place.floor_mod(8)] }

pub fn Shape.place(self, spot: Spot) -> Size? { outlines[Int(self)].find(spot) }

// Returns the stance of someone who faces in from a place in the square.
pub fn squared_up(place: Int) -> Stance {
  Stance { spot: Shape.square.spot(place), facing: Facing.north.turned(-place.floor_div(2)) }
}
