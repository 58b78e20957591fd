const points = Field { name: "points", goal: :highest }
const lap = Field { name: "lap", goal: :lowest }

fn scores_of(field: Field, played: [Int]) -> Scores {
  var scores = Scores {}
  for score in played { scores.record(field, score) }
  scores
}

test "a first score counts, even if it's zero or negative" {
  expect scores_of(points, []).get(points) is none
  expect scores_of(points, [-5]).get(points) == -5
  expect scores_of(lap, [0, 7]).get(lap) == 0
}

test "a merge has the best that was played on either side" (here: List<Int>, there: List<Int>) {
  field = each(points, lap)
  var scores = scores_of(field, here)
  scores.merge(scores_of(field, there))
  played = here + there
  expect scores.get(field) == if field == points { played.max() } else { played.min() }
}
