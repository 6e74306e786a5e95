expect read_note("A0") == 21
expect read_note("C4") == 60
expect read_note("C8") == 108

test "a string's name reads back" (string: StringId) { expect read_string("{string}") == string }

test "a name that isn't a string's is refused" {
  expect read_string(each("", ".", "A4", "A4.0", "A4.5", "H4.1", "E#4.1", "C9.1", "é.1")) is none
}

test "a section lists each string of each note" {
  strings = read_section("B3-C4:2") else panic("that's a section")
  expect strings.map(string => "{string}") == ["B3.1", "B3.2", "C4.1", "C4.2"]
  expect read_section("A4:1")?.size == 1
  expect read_section(each("A4", "A4:0", "C4-B3:1", "A4-:1", ":1")) is none
}
