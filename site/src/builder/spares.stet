// Chooses the letters of the two spare panes, so that each can make one beam's word longer.
import random { Rng }

import ../rules/beam { Beam, shine }
import ../rules/field { Field, Letter }
import ../rules/grid { Cell }
import ../rules/words

pub data Extension { letter: Letter, cell: Cell }

// Returns none unless two of the beams have a longer everyday word to grow into.
pub fn choose_spares(field: Field, edit rng: Rng) -> (Extension, Extension)? {
  beams = shine(field)
  var found = List<Extension>()
  for beam in beams {
    if rng.choice(extensions(field, beam, beams)) is some(extension) { found.push(extension) }
  }

  [first, second] = rng.sample(found, 2) else return none
  (first, second)
}

// Crossings are left out, since a spare there would add a second letter somewhere.
fn extensions(field: Field, beam: Beam, beams: [Beam]) -> List<Extension> {
  text = beam.text()
  var found = List<Extension>(), passed = 0
  for ray in beam.path {
    if field.letter_at(ray.cell) is not none { passed += 1 }
    visits = beams.sum(other => other.path.count(step => step.cell == ray.cell))
    if field.board.at(ray.cell) != :ground or visits > 1 { continue }
    for word in words.everyday[text.size + 1] {
      if word.starts_with(text[..passed]) and word.ends_with(text[passed..]) {
        found.push(Extension { letter: word[passed], cell: ray.cell })
      }
    }
  }

  found
}
