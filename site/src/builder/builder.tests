test "a field follows its plan, and is built around everyday words" {
  plan = each(Plan.all)
  built = build(plan, each(1..=3))
  expect built.start.board.side == plan.side and built.start.suns.size == plan.beams

  plain = shine(built.solved()).map(beam => beam.text())
  longer = shine(built.brightest()).map(beam => beam.text())
  expect plain.all(word => plan.shortest <= word.size <= plan.longest)
  expect (plain + longer).all(word => words.everyday[word.size].has(word))
  expect longer.sum(word => word.size) == plain.sum(word => word.size) + 2
}

test "the seed decides the field" {
  expect build(:village, 7) == build(:village, 7)
  expect build(:village, 7) != build(:village, 8)
}

test "a large field has plenty of other words to find" {
  built = build(each(Plan.city, Plan.capital), each(1..=3))
  expect spellable(built.start).size >= 2 * built.start.suns.size
}
