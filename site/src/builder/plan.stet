// How large a field is, and how long its words are before the spares are placed.
import ../rules/field { Side }

// The tower has four faces, and each beam takes one. At least `shared` of the mirrors serve two
// beams, and `gaps` is how many cells of a beam's route are left without a letter.
pub table Plan | title: Str | side: Side | beams: Int | mirrors: Int | shared: Int | shortest: Int
    | longest: Int | gaps: Int {
  hamlet  | "Hamlets"  | 5 | 2 | 6  | 0 | 3 | 3 | 1
  village | "Villages" | 7 | 2 | 12 | 1 | 4 | 5 | 2
  town    | "Towns"    | 7 | 3 | 12 | 1 | 3 | 4 | 1
  city    | "Cities"   | 9 | 3 | 20 | 2 | 4 | 6 | 2
  capital | "Capitals" | 9 | 4 | 19 | 2 | 4 | 5 | 2
}
