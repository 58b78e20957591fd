// Best scores, collections and totals.
import server/scenarios
import ../main { expect_output }

test "scores may be negative, signed or unplayed, and items are listed by character code"
    with scenarios {
  text = """
    \u{feff}best points highest
    best lap lowest
    best jump highest
    collection badges
    device console
    device phone
    console: score points -5
    console: score lap +70
    console: collect badges no#1 # a comment
    console: collect badges apple
    phone: score points -9
    phone: score lap 064
    phone: score lap 90
    phone: collect badges Zoo
    """
  expected = """
    Synced 2 devices. Packets so far: 21 sent, 3 lost, 4 repeated.
    Merged save:
      points  -5
      lap     64
      jump    -
      badges  Zoo, apple, no#1
    """
  expect_output(text, expected)
}

test "each device's share of a total has a limit, and their sum has none" with scenarios {
  text = """
    total minutes
    device console
    device phone
    console: add minutes 9223372036854775807
    console: add minutes 1
    console: add minutes 0
    phone: add minutes 9223372036854775800
    phone: save
    phone: add minutes 7
    phone: crash
    phone: add minutes 8
    phone: add minutes 6
    """
  expected = """
    Line 5 was refused: that total is too large to add to.
    Line 11 was refused: that total is too large to add to.
    Synced 2 devices. Packets so far: 21 sent, 3 lost, 4 repeated.
    Merged save:
      minutes  18446744073709551613 (console 9223372036854775807, phone 9223372036854775806)
    """
  expect_output(text, expected)
}
