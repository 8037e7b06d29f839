import ../places { Place }
import ./sketch { sketched }
import ./trying { deliveries }

fn words_of(field: Field) -> Text {
  Set.of(all_ways(field).map(way => way.word)).keys().sorted().join(" ")
}

test "a spare can go anywhere along a beam, but only once" {
  expect words_of(sketched(`>.AT# ,,,,, ,,,,, ,,,,, ,,,,,`, spares: "CQ")) == "CAT"
  expect words_of(sketched(`>.E.# ,,,,, ,,,,, ,,,,, ,,,,,`, spares: "DQ")) == ""
  expect words_of(sketched(`>.E.# ,,,,, ,,,,, ,,,,, ,,,,,`, spares: "TN")) == "NET TEN"
}

test "a beam can come back over its sun, and reads a pane or a spare again as it does" {
  expect words_of(sketched(`#T>O| ,,,,, ,,,,, ,,,,, ,,,,,`)) == ""
  expect words_of(sketched(`#L>.| ,,,,, ,,,,, ,,,,, ,,,,,`, spares: "EQ")) == "EEL"
}

test "a field where the light can only loop or leave has no words" {
  expect all_ways(sketched(`/>A\. T..E. \../. ..... ....,`)) == []
}

test "the ways are just those that trying the mirrors and the spares finds" {
  set_time_limit(120s)
  start = Place.stop(each(1..=20)).puzzle().start
  tried = deliveries(start).map(found => (found.beam, found.light.text(), found.light.path))
  searched = all_ways(start).map(way => (way.beam, way.word, way.steps.map(step => step.ray)))
  expect Set.of(searched) == Set.of(tried)
}
