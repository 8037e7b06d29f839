// Squares, directions, and what a mirror does to light.
import json { Json }

// Columns count from the west, and rows from the north.
pub data Cell is Json { column: Int, row: Int }

pub table Heading | across: Int | down: Int {
  north           | 0           | -1
  east            | 1           | 0
  south           | 0           | 1
  west            | -1          | 0
}

// Seen from above, these look like | / - and \, which is their clockwise order.
pub type Tilt = upright | rising | level | falling
pub Tilt is Json

// Light as it leaves a cell.
pub data Ray { cell: Cell, heading: Heading }

pub fn Cell.toward(self, heading: Heading) -> Cell {
  Cell { column: @column + heading.across, row: @row + heading.down }
}

pub table opposite(heading: Heading) -> Heading {
  :north => :south
  :east  => :west
  :south => :north
  :west  => :east
}

// Each step is 45 degrees clockwise.
pub fn Tilt.turned(self, steps: Int) -> Tilt { Tilt.all[(Int(self) + steps).floor_mod(4)] }

// Light that meets a mirror head on goes straight back, and light that meets its edge slips past.
pub table reflect(tilt: Tilt, heading: Heading) -> Heading {
  :rising  | :east            => :north
  :rising  | :south           => :west
  :rising  | :west            => :south
  :rising  | :north           => :east
  :falling | :east            => :south
  :falling | :north           => :west
  :falling | :west            => :north
  :falling | :south           => :east
  :upright | :east or :west   => opposite(heading)
  :level   | :north or :south => opposite(heading)
  _        | _                => heading
}

// A vector along the mirror's surface.
spec fn surface(tilt: Tilt) -> (Int, Int) {
  match tilt {
    :upright => (0, 1)
    :rising => (1, -1)
    :level => (1, 0)
    :falling => (1, 1)
  }
}

// From any side, light keeps its motion along the mirror, and its motion toward it is reversed.
pub proof fn mirrors_reflect_on_both_faces(tilt: Tilt, heading: Heading) {
  spec x = surface(tilt).0
  spec y = surface(tilt).1
  spec after = reflect(tilt, heading)
  claim after.across * x + after.down * y == heading.across * x + heading.down * y
  claim after.across * y - after.down * x == heading.down * x - heading.across * y
}
