// Every way that a beam can be steered to the tower.
import ../rules/beam { advance }
import ../rules/field { Board }
import ../rules/grid { Cell, Ray, Tilt, reflect }

// `cells` is the way so far, and its mirrors have the tilts on the board that led along it.
data Search { board: Board, cells: List<Cell> = [], found: List<List<Cell>> = [] }

// A longer route than this would cross too many panes to be a word.
pub fn max_cells(board: Board) -> Int { board.side * 2 + 2 }

// Lists the cells of each route.
pub fn routes_to_tower(board: Board, sun: Ray) -> List<List<Cell>> {
  var search = Search { board }
  search.explore(sun)
  search.found
}

// The way forks at each new mirror. One that has been met before keeps the tilt that it was given.
fn Search.explore(edit self, ray: Ray) {
  if @cells.size == max_cells(@board) { return }
  @cells.push(ray.cell)
  ahead = ray.cell.toward(ray.heading)
  if @board.has_mirror(ahead) and not @cells.has(ahead) {
    for tilt in Tilt.all {
      @board.put(ahead, :mirror(tilt))
      @explore(Ray { cell: ahead, heading: reflect(tilt, ray.heading) })
    }
  } else if advance(@board, ray) is some(next) {
    @explore(next)
  } else if @board.has(ahead) {
    @found.push(@cells)
  }

  _ = @cells.pop()
}
