fn tally_of(shares: [(Str, Count)]) -> Tally {
  var tally = Tally {}
  for (device, share) in shares { tally.raise(device, share) }
  tally
}

test "copies that are repeated or out of date add nothing" {
  early = tally_of([("phone", 10)])
  late = tally_of([("phone", 25)])
  var tally = tally_of([("console", 60)])
  for arrived in [late, early, late] { tally.merge(arrived) }
  expect tally.sum() == 85
}

test "equal shares on two devices both count" {
  var tally = tally_of([("console", 30)])
  tally.merge(tally_of([("phone", 30)]))
  expect tally.sum() == 60
}

test "the sum may be larger than any share can be" {
  tally = tally_of([("console", Int.max_value()), ("phone", Int.max_value())])
  expect "{tally.sum()}" == "18446744073709551614"
}
