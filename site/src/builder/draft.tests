import ../rules/sketch { at, sketched }

const both_mirrors: Setting = [(at(4, 0), :falling), (at(4, 4), :rising)]

fn is_sound_with(sketch: Str, placement: Move) -> Bool {
  Draft { origin: sketched(sketch), setting: both_mirrors, placements: [placement] }.is_sound()
}

test "a draft has to start dark, and deliver different words both without a spare and with it" {
  (place_s, place_e) = (Move.place(0, at(2, 4)), Move.place(1, at(2, 4)))
  expect is_sound_with(`>SUN/ ....# ....T ....A >H..\`, place_e)
  expect not is_sound_with(`>SUN\ ....# ....T ....A >H..\`, place_e)
  expect not is_sound_with(`>HAT/ ....# ....T ....A >H..\`, place_e)
  expect not is_sound_with(`>SUN/ ....# ....T ....A >H..\`, place_s)
}
