test "each sun's beam reaches the tower, with room for its word and a spare" {
  plan = each(Plan.all)
  var rng = random.new(1), built = 0
  lengths = List.filled(plan.beams, plan.shortest)
  for _ in 0..12 {
    layout = lay_out(plan, lengths, edit rng) else continue
    built += 1
    for sun in layout.suns {
      course = follow(layout.board, sun)
      expect course.fate == :arrived
      expect course.path.count(ray => layout.board.at(ray.cell) == :sun) == 1
      expect course.path.count(ray => layout.board.at(ray.cell) == :ground) > lengths[0]
    }
  }

  expect built > 0
}
