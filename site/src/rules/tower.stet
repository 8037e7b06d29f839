// What the tower makes of the beams, and how much of the town they light.
import ./beam { Beam }
import ./words { is_word }

// A beam is `repeated` if an earlier one has already delivered its word.
pub type Verdict = accepted | repeated | not_a_word | escaped | looped

pub data Reading { beam: Beam, verdict: Verdict, windows: Int }

// Each letter adds as many windows as there are letters before it, so three light 3 and eight 28.
pub fn windows_for(length: Size) -> Int { length * (length - 1) / 2 }

pub proof fn longer_words_light_more(shorter: Size, longer: Size) {
  require words.shortest <= shorter < longer <= words.longest
  claim 0 < windows_for(shorter) < windows_for(longer)
}

fn judge(beam: Beam, earlier: [Beam]) -> Verdict {
  match beam.fate {
    :escaped => :escaped
    :looped => :looped
    :arrived if not is_word(beam.text()) => :not_a_word
    :arrived if earlier.any(other => other.fate == :arrived and other.letters == beam.letters) =>
      :repeated
    :arrived => :accepted
  }
}

pub fn read(beams: [Beam]) -> List<Reading> {
  claim result.size == beams.size and every i in 0..beams.size { result[i].beam == beams[i] }

  // A beam is accepted just when it arrives spelling a word that no earlier beam has brought.
  claim every i in 0..beams.size {
    (result[i].verdict == :accepted)
      == (beams[i].fate == :arrived and is_word(beams[i].text()) and every j in 0..i {
        beams[j].fate != :arrived or beams[j].letters != beams[i].letters
      })
  }

  claim every i in 0..beams.size {
    result[i].windows
      == if result[i].verdict == :accepted { windows_for(beams[i].letters.size) } else { 0 }
  }

  // However good its word, a beam that misses the tower earns nothing.
  claim every i in 0..beams.size { beams[i].fate == :arrived or result[i].windows == 0 }

  var readings = List<Reading>()
  for i, beam in beams {
    verdict = judge(beam, beams[..i])
    windows = if verdict == :accepted { windows_for(beam.letters.size) } else { 0 }
    readings.push(Reading { beam, verdict, windows })
  }

  readings
}

pub fn windows_lit(readings: [Reading]) -> Int { readings.sum(reading => reading.windows) }

pub fn accepted_words(readings: [Reading]) -> List<Text> {
  readings.filter(reading => reading.verdict == :accepted).map(reading => reading.beam.text())
}
