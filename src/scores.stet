// Best scores. Merging keeps the better of two.

// Whether a field is like points, or like a lap time.
pub type Goal = highest | lowest

pub data Field { name: Text, goal: Goal }

pub type Scores { best: Map<Field, Int> = Map() }

// Having no score is worse than having any.
pub spec fn is_no_worse(goal: Goal, score: Int?, than: Int?) -> Bool {
  other = than else return true
  own = score else return false
  match goal {
    :highest => own >= other
    :lowest => own <= other
  }
}

pub spec fn is_better_of(goal: Goal, best: Int?, a: Int?, b: Int?) -> Bool {
  is_no_worse(goal, best, a) and is_no_worse(goal, best, b) and (best == a or best == b)
}

pub fn Scores.new() -> Scores { Scores {} }

pub fn Scores.get(self, field: Field) -> Int? { @best.get(field) }

pub fn Scores.record(edit self, field: Field, score: Int) {
  claim is_better_of(field.goal, @get(field), (old self).get(field), score)
  claim every other: Field { other == field or @get(other) == (old self).get(other) }

  edit best = @best.get_or_insert(field, score)
  best = match field.goal {
    :highest => max(best, score)
    :lowest => min(best, score)
  }
}

// `merged` has the better score of `a` and `b` in every field.
pub spec fn is_merge(merged: Scores, a: Scores, b: Scores) -> Bool {
  every field: Field {
    is_better_of(field.goal, merged.get(field), a.get(field), b.get(field))
  }
}

pub fn Scores.merge(edit self, other: Scores) {
  claim is_merge(self, old self, other)

  for field, score in other.best { @record(field, score) }
}
