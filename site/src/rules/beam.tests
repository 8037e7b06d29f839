import ./sketch { at, sketched }

fn readings(field: Field) -> List<Text> {
  shine(field).map(beam => "{beam.text()} {beam.fate.name}")
}

test "a beam collects its letters in the order that it meets them" {
  expect readings(sketched(`>S\ ..U #N/`)) == ["SUN arrived"]
  expect readings(sketched(`#S\ ..U >N/`)) == ["NUS arrived"]
}

test "a beam that leaves the field keeps only what it crossed" {
  expect readings(sketched(`>S/ ..U #N/`)) == ["S escaped"]
  expect readings(sketched(`<S/ ..U #N/`)) == [" escaped"]
}

test "a pane that's crossed twice is read twice" {
  field = sketched(`../.\ ..... >TO./ ..L.. ..#..`)
  expect readings(field) == ["TOOL arrived"]
}

test "a spare is read like any other pane, and twice at a crossing" {
  field = sketched(`../V\ ..... >L../ ..L.. ..#..`, spares: "SE")
  expect readings(field.after([:place(1, at(2, 2))])) == ["LEVEL arrived"]
}

test "a beam that comes round to its own sun has looped" {
  field = sketched(`/>\ A#B \C/`)
  expect readings(field) == ["BCA looped"]
  expect shine(field)[0].path.size == 8
}

test "crossing its own sun sideways isn't a loop" {
  expect readings(sketched(`.#... .B... .>A\. .\./. .....`)) == ["AB arrived"]
}

test "two beams use the two faces of one mirror, and swap ends when it's swiveled" {
  field = sketched(`/N\.. ..O.. #./T< ..G.. ..^..`)
  expect readings(field) == ["TG escaped", "GT escaped"]
  expect readings(field.after([:swivel(at(2, 2), :falling)])) == ["TON arrived", "G arrived"]
}

test "a beam slips past a mirror's edge" {
  expect readings(sketched(`>A-B# ..... ..... ..... .....`)) == ["AB arrived"]
}

test "a beam that's sent straight back reads its panes again, in reverse" {
  expect readings(sketched(`#>NO| ..... ..... ..... .....`)) == ["NOON arrived"]
}

test "a beam that's caught between two mirrors has looped" {
  expect readings(sketched(`|A>B| ..... ..#.. ..... .....`)) == ["BBAA looped"]
}
