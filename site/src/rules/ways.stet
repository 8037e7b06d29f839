// Every way that a beam can bring a word to the tower, with any tilts and the spares anywhere.
import ./field { Field, Letter, SpareId }
import ./grid { Cell, Ray, Tilt, reflect }
import ./words { can_begin_word, is_word }

// What the light meets in one cell.
pub data Filling { tilt: Tilt? = none, spare: SpareId? = none, letter: Letter? = none }

pub data Step { ray: Ray, filling: Filling }

// There's a step for each ray of the beam's path.
pub data Way { beam: Int, word: Text, steps: List<Step> }

// How the field's mirrors and spares stand makes no difference.
pub fn all_ways(field: Field) -> List<Way> {
  require every sun in field.suns { field.board.at(sun.cell) == :sun }

  var found = List<Way>()
  for beam, sun in field.suns {
    var steps: List<Step> = [Step { ray: sun, filling: Filling {} }]
    explore(field, beam, edit steps, "", edit found)
  }

  found
}

// Adds every way that begins with these steps, which spell `text`.
fn explore(field: Field, beam: Int, edit steps: List<Step>, text: Str, edit found: List<Way>) {
  last = steps[steps.size - 1].ray
  ahead = last.cell.toward(last.heading)
  if field.board.at(ahead) == :tower {
    if is_word(text) { found.push(Way { beam, word: text, steps }) }
    return
  }

  for filling in fillings(field, steps, ahead) {
    ray = onward(last, filling)

    // Light can only loop by coming back to where it began.
    if ray == steps[0].ray { continue }
    steps.push(Step { ray, filling })
    if filling.letter is some(letter) {
      longer = "{text}{Char(letter)}"
      if can_begin_word(longer) { explore(field, beam, edit steps, longer, edit found) }
    } else {
      explore(field, beam, edit steps, text, edit found)
    }

    _ = steps.pop()
  }
}

// The light one cell further on, if that cell is filled so.
fn onward(ray: Ray, filling: Filling) -> Ray {
  heading = if filling.tilt is some(tilt) { reflect(tilt, ray.heading) } else { ray.heading }
  Ray { cell: ray.cell.toward(ray.heading), heading }
}

// All that a cell could hold after these steps. One that they've crossed has to stay as it was.
fn fillings(field: Field, steps: [Step], cell: Cell) -> List<Filling> {
  if filling_at(steps, cell) is some(settled) { return [settled] }
  match field.board.at(cell) {
    none | some(:tower) => []
    some(:scrub | :sun) => [Filling {}]
    some(:pane(letter)) => [Filling { letter }]
    some(:mirror(_)) => Tilt.all.map(tilt => Filling { tilt })
    some(:ground) => {
      var choices: List<Filling> = [Filling {}]
      for spare in 0..2 {
        if spot_of(steps, spare) is none {
          choices.push(Filling { spare, letter: field.spares[spare].letter })
        }
      }

      choices
    }
  }
}

// Returns none if the steps don't cross this cell.
pub fn filling_at(steps: [Step], cell: Cell) -> Filling? {
  steps.first_where(step => step.ray.cell == cell)?.filling
}

// Returns none if the steps don't use this spare.
pub fn spot_of(steps: [Step], spare: SpareId) -> Cell? {
  steps.first_where(step => step.filling.spare == spare)?.ray.cell
}
