import ../rules/beam { follow }
import ../rules/field { swiveled }
import ./builder

test "the routes are those that trying every setting finds" {
  field = builder.build(:hamlet, each(1..=4)).start
  sun = each(field.suns)
  mirrors = field.board.mirrors()
  var expected = Set<List<Cell>>()
  for number in 0..4.pow(mirrors.size) {
    chosen = List.filled_by(mirrors.size, i => (mirrors[i], Tilt.all[number / 4.pow(i) % 4]))
    course = follow(swiveled(field, chosen).board, sun)
    if course.fate == :arrived and course.path.size <= max_cells(field.board) {
      expected.add(course.path.map(ray => ray.cell))
    }
  }

  found = routes_to_tower(field.board, sun)
  expect expected.size > 0 and found.size == expected.size and Set.of(found) == expected
}
