// The houses of a town. There's one window for each that can be lit, so the town is the score.
import ./paint { Point, xy }

pub data House { bays: Int, floors: Int }

const bay_width = 17.0
const floor_height = 19.0
const alley = 5.0

// The bays and floors of the houses along a street, which grow with the town.
const street = [(2, 1), (2, 2), (1, 2), (3, 1), (2, 3), (2, 1), (3, 2), (1, 3), (2, 2), (3, 3)]

pub fn House.windows(self) -> Int { @bays * @floors }

pub fn House.size(self) -> Point {
  xy(F64(@bays) * bay_width + 9.0, F64(@floors) * floor_height + 9.0)
}

pub fn houses(windows: Size) -> List<House> {
  claim result.sum(house => house.windows()) == windows

  var built = List<House>(), left: Int = windows
  while left > 0 {
    invariant left >= 0 and built.sum(house => house.windows()) + left == windows

    (bays, floors) = street[built.size % street.size]
    house = if bays * floors <= left {
      House { bays, floors }
    } else {
      House { bays: min(left, 3), floors: 1 }
    }

    built.push(house)
    left -= house.windows()
  }

  built
}

// How much of the street these houses take up.
pub fn frontage(row: [House]) -> F64 { row.sum(house => house.size().x + alley) }

// Measured from the bottom left corner of the house, with the ground floor first.
pub fn House.window_center(self, index: Int) -> Point {
  xy(13.0 + F64(index % @bays) * bay_width, -15.0 - F64(index / @bays) * floor_height)
}

expect houses(12).map(house => house.windows()) == [2, 4, 2, 3, 1]
