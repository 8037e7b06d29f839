test "a word is helped on its own field, and only if it hasn't been found" {
  var logbook = Logbook()
  logbook.note_help("1", ["WIT", "WILT"], ["WIT"])
  logbook.note_help("1", ["WILT", "RAG"], ["WIT", "WILT"])
  expect logbook.helped.get("1") == ["WILT", "RAG"] and not logbook.is_helped("2", "RAG")
  expect Logbook.from_text(json.encode(logbook)) == logbook
}

test "damage to one field's help marks loses only those" {
  logbook = Logbook.from_text(`{"helped":{"1":7,"2":["HID"]}}`) else panic("it wasn't read")
  expect logbook.is_helped("2", "HID") and Logbook.from_text("\{nonsense") is none
}
