import ../rules/beam { shine }
import ../rules/sketch { sketched }
import ./paint { xy }

test "a beam with its lanes to itself runs through the middle of each cell" {
  track = Track.of(shine(sketched(`>.\ ..# ...`)), 0)
  expect track.points == [xy(70.0, 70.0), xy(170.0, 70.0), xy(270.0, 70.0), xy(270.0, 170.0)]
  expect track.up_to(1.5) == [xy(70.0, 70.0), xy(170.0, 70.0), xy(220.0, 70.0)]
  expect track.up_to(99.0) == track.points
}

test "a beam that comes straight back is drawn beside itself" {
  track = Track.of(shine(sketched(`>.| ..# ...`)), 0)
  expect track.points[1..4] == [xy(170.0, 77.0), xy(270.0, 70.0), xy(170.0, 63.0)]
}

test "two beams that go the same way are drawn side by side" {
  beams = shine(sketched(`>>. ..# ...`))
  expect Track.of(beams, 0).point_at(2.0) == xy(270.0, 70.0)
  expect Track.of(beams, 1).point_at(1.0) == xy(270.0, 79.0)
}
