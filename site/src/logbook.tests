test "a word is helped on its own field, and only if it hasn't been found" {
  var logbook = Logbook()
  logbook.note_help("1", ["WIT", "WILT"], ["WIT"])
  logbook.note_help("1", ["WILT", "RAG"], ["WIT", "WILT"])
  expect logbook.helped.get("1") == ["WILT", "RAG"] and not logbook.is_helped("2", "RAG")
  expect Logbook.from_text(json.encode(logbook)) == logbook
}

test "damage to one field's help marks loses only those" {
  logbook = Logbook.from_text(`{"helped":{"1":7,"2":["HID"]}}`) else panic("it wasn't read")
  expect logbook.is_helped("2", "HID") and Logbook.from_text("\{nonsense") is none
}

test "a medal takes every word, and stays when there are more" {
  var logbook = Logbook()
  logbook.award("2", ["HID", "HIM"], ["HID", "ABETED"])
  expect not logbook.has_medal("2")
  logbook.award("2", ["HID", "HIM"], ["HIM", "HID"])
  logbook.award("2", ["HID", "HIM", "KID"], ["HIM", "HID"])
  expect logbook.medals == ["2"] and Logbook.from_text(json.encode(logbook)) == logbook
}

test "damaged help marks cost no medal, and damaged medals cost no help mark" {
  expect Logbook.from_text(`{"helped":7,"medals":["2"]}`)?.has_medal("2") == true
  expect Logbook.from_text(`{"helped":{"2":["HID"]},"medals":7}`)?.is_helped("2", "HID") == true
}
