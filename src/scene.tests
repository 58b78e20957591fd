// Some begin with others, and `!` is the first character that a value can have.
table Word | value: Value {
  a        | "a"
  a_bang   | "a!"
  ab       | "ab"
  bang     | "!"
  capital  | "Z"
  accented | "é"
}

fn listed(words: [Word; 3]) -> List<Value> { words.map(word => word.value) }

test "scenes are equal, and sort, as the lists of their values do" (a: [Word; 3], b: [Word; 3]) {
  expect (Scene(listed(a)) == Scene(listed(b))) == (listed(a) == listed(b))
  expect (Scene(listed(a)) < Scene(listed(b))) == (listed(a) < listed(b))
}

test "a step sets its own fields, and keeps the others" (words: [Word; 3], changes: [Word?; 3]) {
  var step: Step = Map(), expected = listed(words)
  for at, change in changes {
    word = change else continue
    step[at] = word.value
    expected[at] = word.value
  }

  after = Scene(listed(words)).after(step)
  expect after == Scene(expected) and after.values() == expected.map(value => value[..])
}
