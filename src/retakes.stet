// Chooses the fewest readings that could explain every conflict.
import ./readings { Field }

pub type Suspects = List<Field> where it.size >= 1

spec fn explains(fields: [Field], conflicts: [Suspects]) -> Bool {
  every suspects in conflicts {
    any field in suspects { fields.has(field) }
  }
}

// A reading that has been retaken is trusted, until it's in a conflict with no other left to try.
spec fn is_in_doubt(field: Field, conflicts: [Suspects], retaken: [Field]) -> Bool {
  not retaken.has(field) or any suspects in conflicts {
    suspects.has(field) and every other in suspects { retaken.has(other) }
  }
}

spec fn would_settle(fields: [Field], conflicts: [Suspects], retaken: [Field]) -> Bool {
  explains(fields, conflicts) and every field in fields { is_in_doubt(field, conflicts, retaken) }
}

pub spec fn is_shortest(fields: [Field], conflicts: [Suspects], retaken: [Field]) -> Bool {
  would_settle(fields, conflicts, retaken) and every other: List<Field> {
    if would_settle(other, conflicts, retaken) { fields.size <= other.size }
  }
}

// Returns the readings to put to the observer. Any that were retaken have to be changed or
// withheld, and come first.
pub fn choose(conflicts: [Suspects], retaken: [Field]) -> List<Field> {
  claim is_shortest(result, conflicts, retaken)
  claim every field in result {
    if retaken.has(field) { retaken.has(result[0]) }
  }

  doubts = conflicts.map(suspects => in_doubt(suspects, conflicts, retaken))
  fields = fewest(doubts)

  prove every other: List<Field> {
    if would_settle(other, conflicts, retaken) { explains(other, doubts) }
  }

  prove would_settle(fields, conflicts, retaken)

  fields.sorted_by(field => not retaken.has(field))
}

fn in_doubt(suspects: Suspects, conflicts: [Suspects], retaken: [Field]) -> Suspects {
  claim every field: Field {
    result.has(field) == (suspects.has(field) and is_in_doubt(field, conflicts, retaken))
  }

  exhausted = conflicts.filter(others => others.all(field => retaken.has(field)))
  suspects.filter(field => not retaken.has(field) or exhausted.any(others => others.has(field)))
}

// Returns a smallest list that has one of each conflict's suspects. In a tie, a suspect that's
// listed earlier wins. The search branches, but a report has only a few small conflicts.
fn fewest(conflicts: [Suspects]) -> List<Field> {
  claim explains(result, conflicts)
  claim every field in result { conflicts.any(suspects => suspects.has(field)) }
  claim every other: List<Field> {
    if explains(other, conflicts) { result.size <= other.size }
  }

  first = conflicts.first() else return []

  // allow(may-not-terminate): each level settles a conflict, and a report has only a few.
  var best = fewest_with(first[0], conflicts)
  for at in 1..first.size {
    invariant every other: List<Field> {
      if first[..at].any(field => other.has(field)) and explains(other, conflicts) {
        best.size <= other.size
      }
    }

    candidate = fewest_with(first[at], conflicts)
    if candidate.size < best.size { best = candidate }
  }

  best
}

fn fewest_with(field: Field, conflicts: [Suspects]) -> List<Field> {
  claim explains(result, conflicts)
  claim every each in result {
    each == field or conflicts.any(suspects => suspects.has(each))
  }

  claim every other: List<Field> {
    if other.has(field) and explains(other, conflicts) { result.size <= other.size }
  }

  remaining = conflicts.filter(suspects => not suspects.has(field))
  rest = fewest(remaining)

  // Any other answer with this field would still explain the remaining conflicts without it.
  prove every other: List<Field> {
    if other.has(field) and explains(other, conflicts) { rest.size < other.size }
  } by {
    spec without = other.filter(each => each != field)
    prove if explains(other, conflicts) { explains(without, remaining) }
    prove if other.has(field) { without.size < other.size }
  }

  [field] + rest
}
