import ../places { Place }

test "the last hint asks for no unlocking while a twin of its spare is free" {
  built = Place.stop(12).puzzle()
  spot = built.brightest().spares[0].cell else panic("both spares are used")
  field = built.solved().after([:place(each(0, 1), spot)])
  var locks = Locks()
  for beam in 0..3 {
    if route(built, beam).has(spot) { locks.lock(field, beam) }
  }

  expect locks.holder(field, spot) is not none
  for beam in 0..3 {
    expect locks_against(built, beam, :spare, field, locks) == []
  }
}
