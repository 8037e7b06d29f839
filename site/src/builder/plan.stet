// How large a field is, and how long its words are before the spares are placed.
import ../rules/field { Side }

// The tower has four faces, and a beam takes one of them.
pub table Plan | title: Str | side: Side | beams: Int | mirrors: Int | shortest: Int
    | longest: Int {
  hamlet  | "Hamlets"  | 5 | 2 | 5  | 3 | 4
  village | "Villages" | 7 | 3 | 11 | 3 | 5
  town    | "Towns"    | 9 | 3 | 20 | 4 | 6
  city    | "Cities"   | 9 | 4 | 22 | 4 | 6
}
