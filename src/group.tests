test "an id reads back as it's written, and in no other way" (id: GroupId) {
  written = id.written()
  expect GroupId.parse(written) == id
  expect GroupId.parse(each("", "-", id.kind.name, "{written}00", "x{written}")[..]) is none
  expect GroupId.parse("{id.kind.name}-{"AB".repeat(32)}") is none
}
