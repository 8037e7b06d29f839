// Every way that a beam can bring a word to the tower, with any tilts and the spares anywhere.
import ./beam { advance, trace }
import ./field { Field, Letter, SpareId, have_same_pieces }
import ./grid { Cell, Ray, Tilt, reflect }
import ./tower { delivers }
import ./words { can_begin_word, is_word }

part proofs/ways

// What the light meets in one cell.
pub data Filling { tilt: Tilt? = none, spare: SpareId? = none, letter: Letter? = none }

pub data Step { ray: Ray, filling: Filling }

// There's a step for each ray of the beam's path.
pub data Way { beam: Int, word: Text, steps: List<Step> }

// Says that the cell could be filled so, with the mirrors and spares as one likes.
spec fn can_fill(field: Field, cell: Cell, filling: Filling) -> Bool {
  match field.board.at(cell) {
    none | some(:tower) => false
    some(:scrub | :sun) => filling == Filling {}
    some(:pane(letter)) => filling == Filling { letter }
    some(:mirror(_)) =>
      filling.tilt is not none and filling.spare is none and filling.letter is none
    some(:ground) => match filling.spare {
      some(spare) => filling == Filling { spare, letter: field.spares[spare].letter }
      none => filling == Filling {}
    }
  }
}

// A cell holds one thing, and a spare stands in one cell.
spec fn agrees(step: Step, cell: Cell, filling: Filling) -> Bool {
  if step.ray.cell == cell {
    step.filling == filling
  } else {
    filling.spare is none or step.filling.spare != filling.spare
  }
}

// Says that the light from this sun could set out along these steps.
pub spec fn is_trail(field: Field, sun: Ray, steps: [Step]) -> Bool {
  steps.size > 0
    and steps[0].ray == sun
    and is_consistent(field, steps)
    and (every i in 1..steps.size {
      steps[i].ray == onward(steps[i - 1].ray, steps[i].filling) and steps[i].ray != sun
    })
}

spec fn is_consistent(field: Field, steps: [Step]) -> Bool {
  every step in steps {
    can_fill(field, step.ray.cell, step.filling)
      and every other in steps { agrees(other, step.ray.cell, step.filling) }
  }
}

spec fn letters_of(steps: [Step]) -> [Letter] { steps.filter_map(step => step.filling.letter) }

spec fn spells(steps: [Step], text: Str) -> Bool {
  text.size == letters_of(steps).size
    and every i in 0..text.size { text[i] == letters_of(steps)[i] }
}

pub spec fn is_way(field: Field, way: Way) -> Bool {
  last = way.steps.last() else return false
  0 <= way.beam < field.suns.size
    and is_trail(field, field.suns[way.beam], way.steps)
    and field.board.at(last.ray.cell.toward(last.ray.heading)) == :tower
    and spells(way.steps, way.word)
    and is_word(way.word)
}

spec fn goes_on_from(way: Way, beam: Int, steps: [Step]) -> Bool {
  way.beam == beam
    and steps.size <= way.steps.size
    and every i in 0..steps.size { way.steps[i] == steps[i] }
}

// How the field's mirrors and spares stand makes no difference.
pub fn all_ways(field: Field) -> List<Way> {
  require every sun in field.suns { field.board.at(sun.cell) == :sun }
  claim every way: Way { result.has(way) == is_way(field, way) }

  var found = List<Way>()
  for beam, sun in field.suns {
    invariant every way: Way { found.has(way) == (is_way(field, way) and way.beam < beam) }

    var steps: List<Step> = [Step { ray: sun, filling: Filling {} }]
    explore(field, beam, edit steps, "", edit found)
  }

  found
}

// Adds every way that begins with these steps, which spell `text`.
fn explore(field: Field, beam: Int, edit steps: List<Step>, text: Str, edit found: List<Way>) {
  proved require 0 <= beam < field.suns.size and is_trail(field, field.suns[beam], steps)
  proved require spells(steps, text)
  claim steps == old steps
  claim every way: Way {
    found.has(way)
      == ((old found).has(way) or (is_way(field, way) and goes_on_from(way, beam, old steps)))
  }

  last = steps[steps.size - 1].ray
  ahead = last.cell.toward(last.heading)
  if field.board.at(ahead) == :tower {
    // No way goes on past the tower.
    prove every way: Way {
      if is_way(field, way) and goes_on_from(way, beam, steps) {
        way == Way { beam, word: text, steps }
      }
    } by {
      prove way.steps.size == steps.size by {
        prove if way.steps.size > steps.size {
          can_fill(field, ahead, way.steps[steps.size].filling)
        }
      }
    }

    if is_word(text) { found.push(Way { beam, word: text, steps }) }
    return
  }

  choices = fillings(field, steps, ahead)

  // Each way goes on by one of the choices.
  prove every way: Way {
    if is_way(field, way) and goes_on_from(way, beam, steps) {
      way.steps.size > steps.size and choices.has(way.steps[steps.size].filling)
    }
  } by {
    prove way.steps[steps.size].ray.cell == ahead
  }

  for tried, filling in choices {
    invariant steps == old steps
    invariant every way: Way {
      found.has(way)
        == ((old found).has(way)
          or (is_way(field, way)
            and goes_on_from(way, beam, steps)
            and way.steps.size > steps.size
            and choices[..tried].has(way.steps[steps.size].filling)))
    }

    ray = onward(last, filling)

    // Light can only loop by coming back to where it began.
    if ray == steps[0].ray { continue }
    spec before = steps
    steps.push(Step { ray, filling })
    prove is_trail(field, field.suns[beam], steps)
    prove every way: Way {
      if is_way(field, way) {
        goes_on_from(way, beam, steps)
          == (goes_on_from(way, beam, before)
            and way.steps.size > before.size
            and way.steps[before.size].filling == filling)
      }
    }

    if filling.letter is some(letter) {
      longer = "{text}{Char(letter)}"

      // Giving up on letters that begin no word loses no way.
      prove every way: Way {
        if is_way(field, way) and goes_on_from(way, beam, steps) { can_begin_word(longer) }
      } by {
        a_word_starts_as_its_steps_do(way, steps, longer)
        words.no_word_is_given_up_on(way.word, longer)
      }

      if can_begin_word(longer) { explore(field, beam, edit steps, longer, edit found) }
    } else {
      explore(field, beam, edit steps, text, edit found)
    }

    _ = steps.pop()
  }
}

// The light one cell further on, if that cell is filled so.
fn onward(ray: Ray, filling: Filling) -> Ray {
  heading = if filling.tilt is some(tilt) { reflect(tilt, ray.heading) } else { ray.heading }
  Ray { cell: ray.cell.toward(ray.heading), heading }
}

// All that a cell could hold after these steps. One that they've crossed has to stay as it was.
fn fillings(field: Field, steps: [Step], cell: Cell) -> List<Filling> {
  claim every filling: Filling {
    if is_consistent(field, steps) {
      result.has(filling)
        == (can_fill(field, cell, filling) and every step in steps { agrees(step, cell, filling) })
    }
  }

  if filling_at(steps, cell) is some(settled) { return [settled] }
  match field.board.at(cell) {
    none | some(:tower) => []
    some(:scrub | :sun) => [Filling {}]
    some(:pane(letter)) => [Filling { letter }]
    some(:mirror(_)) => Tilt.all.map(tilt => Filling { tilt })
    some(:ground) => {
      var choices: List<Filling> = [Filling {}]
      for spare in 0..2 {
        if spot_of(steps, spare) is none {
          choices.push(Filling { spare, letter: field.spares[spare].letter })
        }
      }

      choices
    }
  }
}

// Returns none if the steps don't cross this cell.
pub fn filling_at(steps: [Step], cell: Cell) -> Filling? {
  steps.first_where(step => step.ray.cell == cell)?.filling
}

// Returns none if the steps don't use this spare.
pub fn spot_of(steps: [Step], spare: SpareId) -> Cell? {
  steps.first_where(step => step.filling.spare == spare)?.ray.cell
}

pub fn filling_in(field: Field, cell: Cell) -> Filling {
  Filling {
    tilt: field.board.tilt_at(cell),
    spare: field.spare_at(cell),
    letter: field.letter_at(cell),
  }
}

pub spec fn is_set_for(field: Field, way: Way) -> Bool {
  every step in way.steps { filling_in(field, step.ray.cell) == step.filling }
}

// The way that a beam is taking now. The proofs use this to tie the search to real beams.
pub fn way_taken(field: Field, beam: Int) -> Way {
  light = trace(field, field.suns[beam])
  Way {
    beam,
    word: light.text(),
    steps: light.path.map(ray => Step { ray, filling: filling_in(field, ray.cell) }),
  }
}

pub proof fn a_way_suits_every_position(a: Field, b: Field, way: Way) {
  require have_same_pieces(a, b) and is_way(a, way)
  claim is_way(b, way)

  prove every step in way.steps { can_fill(b, step.ray.cell, step.filling) }

  spec last = way.steps[way.steps.size - 1]
  prove can_fill(a, last.ray.cell, last.filling) and a.board.has(last.ray.cell)
  the_tower_stays(a, b, last.ray.cell.toward(last.ray.heading))
  prove is_trail(b, b.suns[way.beam], way.steps)
}

pub proof fn each_delivery_is_a_way(field: Field, beam: Int) {
  require 0 <= beam < field.suns.size and field.board.at(field.suns[beam].cell) == :sun
  require delivers(trace(field, field.suns[beam]))
  claim is_way(field, way_taken(field, beam)) and is_set_for(field, way_taken(field, beam))

  spec light = trace(field, field.suns[beam])
  spec steps = way_taken(field, beam).steps
  prove every i in 0..steps.size {
    steps[i].ray == light.path[i] and steps[i].filling == filling_in(field, light.path[i].cell)
  }

  prove every i in 1..steps.size {
    advance(field.board, light.path[i - 1]) == light.path[i] and light.path[i] != light.path[0]
  }

  prove every i in 1..steps.size { steps[i].ray == onward(steps[i - 1].ray, steps[i].filling) }
  prove every i in 0..steps.size { can_fill(field, steps[i].ray.cell, steps[i].filling) }
  prove is_consistent(field, steps)
  the_letters_match(field, steps, light.path)
}

pub proof fn a_way_delivers_its_word(field: Field, way: Way) {
  require is_way(field, way) and is_set_for(field, way)

  spec light = trace(field, field.suns[way.beam])
  claim light.fate == :arrived and light.text() == way.word

  spec end = way.steps.size - 1
  light_follows_up_to(end, field, way)

  the_letters_match(field, way.steps, light.path)
}
