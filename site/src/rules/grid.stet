// Squares, directions, and what a mirror does to light.

// Columns count from the west, and rows from the north.
pub data Cell { column: Int, row: Int }

pub table Heading | across: Int | down: Int {
  north           | 0           | -1
  east            | 1           | 0
  south           | 0           | 1
  west            | -1          | 0
}

// Seen from above, a rising mirror looks like / and a falling one like \.
pub type Tilt = rising | falling

// Light as it leaves a cell.
pub data Ray { cell: Cell, heading: Heading }

pub fn Cell.toward(self, heading: Heading) -> Cell {
  Cell { column: @column + heading.across, row: @row + heading.down }
}

pub table opposite(heading: Heading) -> Heading {
  :north => :south
  :east  => :west
  :south => :north
  :west  => :east
}

pub fn Tilt.swiveled(self) -> Tilt {
  claim result != self

  if self == :rising { :falling } else { :rising }
}

pub table reflect(tilt: Tilt, heading: Heading) -> Heading {
  :rising  | :east  => :north
  :rising  | :south => :west
  :rising  | :west  => :south
  :rising  | :north => :east
  :falling | :east  => :south
  :falling | :north => :west
  :falling | :west  => :north
  :falling | :south => :east
}

// Whichever face the light meets, it turns a right angle, and could go back the way it came.
// Swiveling the mirror sends it the opposite way.
pub proof fn mirrors_reflect_on_both_faces(tilt: Tilt, heading: Heading) {
  spec turned = reflect(tilt, heading)
  claim turned.across * heading.across + turned.down * heading.down == 0
  claim reflect(tilt, opposite(turned)) == opposite(heading)
  claim reflect(tilt.swiveled(), heading) == opposite(turned)
}
