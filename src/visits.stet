// The scenes that a branch remembers playing on from. They decide which branches are behind it.
import ./story { Branch, Visit }

spec fn is_on_path(branch: Branch, visit: Visit) -> Bool {
  0 <= visit.steps < branch.path.size - 1 and branch.path[visit.steps] == visit.scene
}

pub spec fn remembers(branch: Branch, visit: Visit) -> Bool {
  is_on_path(branch, visit) or branch.side_visits.has(visit)
}

// `other` remembers `visit`, and not by a step that its path shares with `base`'s.
spec fn is_side_visit(other: Branch, base: Branch, visit: Visit) -> Bool {
  other.side_visits.has(visit) or (is_on_path(other, visit) and not is_on_path(base, visit))
}

fn add_side_visits(edit visits: Set<Visit>, other: Branch, base: Branch) {
  require other.path.size <= base.path.size
  claim every visit: Visit {
    visits.has(visit) == ((old visits).has(visit) or is_side_visit(other, base, visit))
  }

  for steps in 0..other.steps() {
    invariant every visit: Visit {
      visits.has(visit)
        == ((old visits).has(visit)
          or (visit.steps < steps and is_on_path(other, visit) and not is_on_path(base, visit)))
    }

    scene = other.path[steps]
    if scene != base.path[steps] { visits.add(Visit { scene, steps }) }
  }

  visits.extend(other.side_visits.value)
}

// Returns `base`, which now remembers all that `others` do as well.
pub fn joined(base: Branch, others: [Branch]) -> Branch {
  proved require every other in others { other.path.size <= base.path.size }
  claim result.path == base.path and result.played_on == base.played_on
  claim every visit: Visit {
    remembers(result, visit)
      == (remembers(base, visit) or any other in others { remembers(other, visit) })
  }

  if others.is_empty() { return base }

  // Branches share the visits from before they parted, so a list would double each time they met.
  var visits = Set.of(base.side_visits.value)
  for at, other in others {
    invariant every visit: Visit {
      visits.has(visit)
        == (base.side_visits.has(visit)
          or any done in others[..at] { is_side_visit(done, base, visit) })
    }

    add_side_visits(edit visits, other, base)
  }

  // So Branch's `where` can't fail.
  prove every visit in visits.keys() { visit.steps < base.steps() }

  Branch { ..base, side_visits: Frozen.of(visits.keys()) }
}
