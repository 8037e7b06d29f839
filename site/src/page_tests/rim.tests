// The names of the columns and rows, along the field's rim.
import test_tabs { css }

import ./helpers/playing { open_field, square }
import ./helpers/screens { sideways_phones, use_screen }

with test_tabs

test "the rim names each column and row, and takes no room from the squares" {
  set_time_limit(120s)
  (id, across, down) = each(("1", "ABCDE", "12345"), ("20", "ABCDEFGHI", "123456789"))
  tab = open_field(id)
  for screen in sideways_phones + [(390, 800)] {
    use_screen(tab, screen)
    expect tab.texts(css(".rim span")).join("") == across + down
    field = tab.bounding_box(css(".field"))
    names = tab.bounding_boxes(css(".rim span"))
    expect names.all(box => box.x >= field.x and box.y >= field.y and box.height >= 9.0)
    for i in 0..across.size {
      (letter, number) = (names[i], names[across.size + i])
      box = tab.bounding_box(square(across[i..i + 1] + down[i..i + 1]))
      expect (letter.x + letter.width / 2.0 - box.x - box.width / 2.0).abs() < 1.0
      expect (number.y + number.height / 2.0 - box.y - box.height / 2.0).abs() < 1.0
      expect (box.width - field.width / (F64(across.size) + 0.4)).abs() < 0.1
    }
  }
}
