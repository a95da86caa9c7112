// Chooses the fewest readings that could explain every conflict.
import ./readings { Field }

pub type Suspects = List<Field> where it.size >= 1

spec fn explains(fields: [Field], conflicts: [Suspects]) -> Bool {
  every suspects in conflicts {
    any field in suspects { fields.has(field) }
  }
}

// Returns a smallest list that has one of each conflict's suspects. In a tie, a suspect that's
// listed earlier wins. The search branches, but a report has only a few small conflicts.
pub fn fewest(conflicts: [Suspects]) -> List<Field> {
  claim explains(result, conflicts)
  claim every other: List<Field> {
    if explains(other, conflicts) { result.size <= other.size }
  }

  first = conflicts.first() else return []

  // allow(may-not-terminate): each level settles a conflict, and a report has only a few.
  var best = fewest_with(first[0], conflicts)
  for at in 1..first.size {
    invariant every other: List<Field> {
      if first[..at].any(field => other.has(field)) and explains(other, conflicts) {
        best.size <= other.size
      }
    }

    candidate = fewest_with(first[at], conflicts)
    if candidate.size < best.size { best = candidate }
  }

  best
}

fn fewest_with(field: Field, conflicts: [Suspects]) -> List<Field> {
  claim explains(result, conflicts)
  claim every other: List<Field> {
    if other.has(field) and explains(other, conflicts) { result.size <= other.size }
  }

  remaining = conflicts.filter(suspects => not suspects.has(field))
  rest = fewest(remaining)

  // Any other answer with this field would still explain the remaining conflicts without it.
  prove every other: List<Field> {
    if other.has(field) and explains(other, conflicts) { rest.size < other.size }
  } by {
    spec without = other.filter(each => each != field)
    prove if explains(other, conflicts) { explains(without, remaining) }
    prove if other.has(field) { without.size < other.size }
  }

  [field] + rest
}
