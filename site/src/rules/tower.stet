// What the tower makes of the beams, and how much of the town they light.
import ./beam { Beam }
import ./words { is_word }

// A beam is `repeated` if an earlier one has already delivered its word.
pub type Verdict = accepted | repeated | not_a_word | escaped | looped

pub data Reading { beam: Beam, verdict: Verdict, windows: Int }

// Each letter adds as many windows as there are letters before it, so three light 3 and eight 28.
pub fn windows_for(length: Size) -> Int { length * (length - 1) / 2 }

pub proof fn longer_words_light_more(shorter: Size, longer: Size) {
  require words.shortest <= shorter < longer <= words.longest
  claim 0 < windows_for(shorter) < windows_for(longer)
}

fn judge(beam: Beam, earlier: [Beam]) -> Verdict {
  match beam.fate {
    :escaped => :escaped
    :looped => :looped
    :arrived if not is_word(beam.text()) => :not_a_word
    :arrived if earlier.any(other => other.fate == :arrived and other.letters == beam.letters) =>
      :repeated
    :arrived => :accepted
  }
}

pub fn read(beams: [Beam]) -> List<Reading> {
  claim result.size == beams.size and every i in 0..beams.size { result[i].beam == beams[i] }

  // A beam is accepted just when it arrives spelling a word that no earlier beam has brought.
  claim every i in 0..beams.size {
    (result[i].verdict == :accepted)
      == (beams[i].fate == :arrived and is_word(beams[i].text()) and every j in 0..i {
        beams[j].fate != :arrived or beams[j].letters != beams[i].letters
      })
  }

  claim every i in 0..beams.size {
    result[i].windows
      == if result[i].verdict == :accepted { windows_for(beams[i].letters.size) } else { 0 }
  }

  // However good its word, a beam that misses the tower earns nothing.
  claim every i in 0..beams.size { beams[i].fate == :arrived or result[i].windows == 0 }

  var readings = List<Reading>()
  for i, beam in beams {
    verdict = judge(beam, beams[..i])
    windows = if verdict == :accepted { windows_for(beam.letters.size) } else { 0 }
    readings.push(Reading { beam, verdict, windows })
  }

  readings
}

pub fn windows_lit(readings: [Reading]) -> Int { readings.sum(reading => reading.windows) }

pub fn accepted_words(readings: [Reading]) -> List<Text> {
  claim result.size == readings.count(reading => reading.verdict == :accepted)
  claim every reading in readings {
    if reading.verdict == :accepted { result.has(reading.beam.text()) }
  }

  claim every word in result {
    any reading in readings { reading.verdict == :accepted and reading.beam.text() == word }
  }

  readings.filter(reading => reading.verdict == :accepted).map(reading => reading.beam.text())
}

// The brief's own terms, which know nothing of verdicts.
pub spec fn delivers(beam: Beam) -> Bool { beam.fate == :arrived and is_word(beam.text()) }

pub spec fn all_deliver_different_words(beams: [Beam]) -> Bool {
  every i in 0..beams.size {
    delivers(beams[i]) and every j in 0..i { beams[j].letters != beams[i].letters }
  }
}

pub proof fn each_word_lights_its_windows_once(beams: [Beam]) {
  claim windows_lit(read(beams)) == range_list(0, beams.size).sum(i => worth(beams, i))
}

spec fn worth(beams: [Beam], i: Int) -> Int {
  beam = beams.get(i) else return 0
  is_new = every j in 0..i { not delivers(beams[j]) or beams[j].letters != beam.letters }
  if delivers(beam) and is_new { windows_for(beam.letters.size) } else { 0 }
}

pub proof fn the_town_is_dark_just_when_no_word_is_delivered(beams: [Beam]) {
  claim windows_lit(read(beams)) >= 0
  claim (windows_lit(read(beams)) > 0) == any beam in beams { delivers(beam) }

  // Every word is long enough to light something.
  prove every reading in read(beams) {
    reading.windows >= 0 and (reading.windows > 0) == (reading.verdict == :accepted)
  }
}

pub proof fn the_accepted_words_are_those_delivered(beams: [Beam]) {
  require read(beams) returns _
  require accepted_words(read(beams)) returns _

  spec accepted = accepted_words(read(beams))
  claim every beam in beams {
    if delivers(beam) { accepted.has(beam.text()) }
  }

  claim every word in accepted {
    any beam in beams { delivers(beam) and beam.text() == word }
  }

  spec readings = read(beams)
  prove every i in 0..beams.size {
    if readings[i].verdict == :accepted { delivers(beams[i]) and accepted.has(beams[i].text()) }
  }

  // A repeated word was accepted from the first beam that brought it.
  prove every beam in beams {
    if delivers(beam) { accepted.has(beam.text()) }
  } by {
    if beams.find_where(other => other.fate == :arrived and other.letters == beam.letters)
        is some(first) {
      prove beams[first].text() == beam.text()
      prove readings[first].verdict == :accepted
    }
  }
}
