import ../rules/beam { shine }
import ../rules/field { Field }
import ../rules/sketch { at, sketched }

test "a planted word is what the beam then reads, even across its own path" (seed: u16) {
  field = sketched(`../.\ ..... >.O./ ..... ..#..`)
  var lettering = Lettering { board: field.board }, rng = random.new(seed)
  route = shine(field)[0].path.map(ray => ray.cell)
  word = lettering.plant(route, 4, edit rng)
  expect shine(Field(lettering.board, field.suns, ['A', 'B']))[0].text() == (word else "OO")
}

test "a later word keeps the gaps in an earlier one clear" {
  var lettering = Lettering { board: Board.bare(5) }, rng = random.new(1)
  row = List.filled_by(5, column => at(column, 0))
  expect lettering.plant(row, 3, edit rng) is not none
  before = copy lettering
  expect lettering.plant(row, 4, edit rng) is none and lettering == before
}
