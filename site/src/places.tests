import ./rules/beam { shine }

test "a place is read back from its id" {
  id = each("1", "20", "2027-01-08", "2028-02-29")
  expect Place.from_id(id)?.id() == id
}

expect ["", "0", "21", "-1", "two", "2027-02-30"].all(id => Place.from_id(id) is none)

expect Plan.all.flat_map(plan => stops_of(plan)).map(stop => Int(stop))
  == List.filled_by(20, i => i + 1)

expect Place.stop(19).next() == :stop(20) and Place.stop(20).next() is none

test "every field of the journey can be built, with mirrors that two beams depend on" {
  plan = each(Plan.all)
  solved = Place.stop(each(stops_of(plan))).puzzle().solved()
  beams = shine(solved)
  shared = solved.board.mirrors()
    .count(cell => beams.count(beam => beam.path.any(ray => ray.cell == cell)) == 2)
  expect beams.size == plan.beams and shared >= plan.shared
}

test "a daily field can be built for any date" {
  id = each("0001-01-01", "1969-12-31", "2027-01-08", "2027-01-09", "9999-12-31")
  expect Place.from_id(id)?.puzzle().start.suns.size == 3
}
