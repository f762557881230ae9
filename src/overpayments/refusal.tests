test "a key is found whatever quotes and backslashes it has" {
  key = each("rent", "", `a \"b\": c`, `\"`, `ends in \\`)
  expect key_at_end_of(`{"first": "x", "` + key + `" : `) == key
}

test "an item of a list has no key" { expect key_at_end_of(`{"changes": ["x", `) is none }
