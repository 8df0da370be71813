test "each visit's part is stored as a number, which is 0 if it only chose a loop" {
  var version = Version { origin: "first/1" }
  for visit in ["first", "second"] { version.choose_loop(visit) }
  for _ in 0..2 { version.add("first") }
  version.choose_loop("first")
  text = `{"origin":"first/1","changes":{"first":2,"second":0}}`
  expect json.encode(version) == text and json.decode<Version>(text) == version
}

test "any stored number is written back as it was" (times: Int) {
  text = `{"origin":"","changes":{"visit":` + "{times}" + "}}"
  expect json.encode(json.decode<Version>(text)) == text
}
