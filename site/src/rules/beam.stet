// Where a beam goes, and what it spells on the way.
import ./field { Board, Field, Letter, have_same_pieces, max_side }
import ./grid { Ray, reflect }

pub type Fate = arrived | escaped | looped

// The path has a ray for each cell that the light passes, starting with its sun. A cell that's
// crossed twice is there twice. The tower isn't there, since no light leaves it.
pub data Course { path: List<Ray>, fate: Fate }

pub data Beam { path: List<Ray>, fate: Fate, letters: List<Letter> }

const ray_slots = max_side * max_side * 4

// The light one cell further on, or none if the tower or the edge of the field ends it there.
pub fn advance(board: Board, ray: Ray) -> Ray? {
  spec ahead = ray.cell.toward(ray.heading)
  claim (result is none) == (not board.has(ahead) or board.at(ahead) == :tower)
  claim if result is some(next) {
    next.cell == ahead
      and next.heading == match board.tilt_at(ahead) {
        some(tilt) => reflect(tilt, ray.heading)
        none => ray.heading
      }
  }

  cell = ray.cell.toward(ray.heading)
  match try board.at(cell) {
    :tower => none
    :mirror(tilt) => Ray { cell, heading: reflect(tilt, ray.heading) }
    :ground | :scrub | :sun | :pane(_) => Ray { cell, heading: ray.heading }
  }
}

// Says that the path is the whole of the light's journey from `start`, and how that ends. No
// part of it is gone over again, so a loop is one lap that stops just short of its start.
spec fn is_journey(board: Board, start: Ray, path: [Ray], fate: Fate) -> Bool {
  last = path.last() else return false
  ahead = last.cell.toward(last.heading)
  path[0] == start and is_unbroken(board, path) and never_repeats(path) and match fate {
    :arrived => board.at(ahead) == :tower
    :escaped => not board.has(ahead)
    :looped => advance(board, last) == start
  }
}

spec fn is_unbroken(board: Board, path: [Ray]) -> Bool {
  every i in 1..path.size { advance(board, path[i - 1]) == path[i] }
}

spec fn never_repeats(path: [Ray]) -> Bool {
  every i in 0..path.size {
    every j in 0..i { path[j] != path[i] }
  }
}

// Each ray that a board can hold has a slot of its own.
fn slot(ray: Ray) -> Int {
  (ray.cell.row * max_side + ray.cell.column) * 4 + Int(ray.heading)
}

pub fn follow(board: Board, start: Ray) -> Course {
  claim is_journey(board, start, result.path, result.fate)
  claim terminates

  var path: List<Ray> = [start]
  var is_seen = [false; ray_slots]
  loop {
    invariant every ray: Ray {
      if board.has(ray.cell) and is_seen[slot(ray)] { path.has(ray) }
    }

    invariant every i in 1..path.size { board.has(path[i].cell) and is_seen[slot(path[i])] }
    decreases is_seen.count(seen => not seen)

    last = path[path.size - 1]
    next = advance(board, last) else {
      is_on_board = board.has(last.cell.toward(last.heading))
      return Course { path, fate: if is_on_board { :arrived } else { :escaped } }
    }

    if next == start or is_seen[slot(next)] { return Course { path, fate: :looped } }
    is_seen[slot(next)] = true
    path.push(next)
  }
}

pub fn trace(field: Field, sun: Ray) -> Beam {
  claim is_journey(field.board, sun, result.path, result.fate)
  claim result.letters == result.path.filter_map(ray => field.letter_at(ray.cell))

  Course { path, fate } = follow(field.board, sun)
  var letters = List<Letter>()
  for ray in path {
    if field.letter_at(ray.cell) is some(letter) { letters.push(letter) }
  }

  Beam { path, fate, letters }
}

pub fn Beam.text(self) -> Text {
  claim result.size == @letters.size and every i in 0..@letters.size { result[i] == @letters[i] }

  var text = ""
  for letter in @letters { text.push(letter) }

  text
}

// One beam for each of the field's suns, in their order.
pub fn shine(field: Field) -> List<Beam> {
  claim result.size == field.suns.size
  claim every i in 0..result.size { result[i] == trace(field, field.suns[i]) }

  field.suns.map(sun => trace(field, sun))
}

spec fn are_alike_along(path: [Ray], a: Field, b: Field) -> Bool {
  have_same_pieces(a, b) and every ray in path {
    b.board.tilt_at(ray.cell) == a.board.tilt_at(ray.cell)
      and b.letter_at(ray.cell) == a.letter_at(ray.cell)
  }
}

pub proof fn a_beam_depends_only_on_what_it_meets(a: Field, b: Field, sun: Ray) {
  require are_alike_along(trace(a, sun).path, a, b)
  claim trace(b, sun) == trace(a, sun)

  spec first = trace(a, sun).path
  spec second = trace(b, sun).path
  spec end = first.size - 1
  paths_agree_up_to(end, a, b, sun)
  prove advance(b.board, first[end]) == advance(a.board, first[end])
  prove if second.size > first.size {
    advance(b.board, second[end]) == second[end + 1] and second[0] != second[end + 1]
  }

  prove second == first
}

proof fn paths_agree_up_to(step: Int, a: Field, b: Field, sun: Ray) {
  spec first = trace(a, sun).path
  spec second = trace(b, sun).path

  require are_alike_along(first, a, b) and 0 <= step < first.size

  claim step < second.size and every i in 0..=step { second[i] == first[i] }

  if step > 0 {
    paths_agree_up_to(step - 1, a, b, sun)
    prove advance(b.board, second[step - 1]) == first[step]

    // The light isn't back at its sun yet, so the second path can't have ended as a loop.
    prove first[0] != first[step]
  }
}
