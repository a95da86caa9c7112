// Chooses the fewest readings that could explain every conflict.
import ./readings { Field }

pub type Suspects = List<Field> where it.size >= 1

// Returns a smallest list that has one of each conflict's suspects. In a tie, a suspect that's
// listed earlier wins. The search branches, but a report has only a few small conflicts.
pub fn fewest(conflicts: [Suspects]) -> List<Field> {
  first = conflicts.first() else return []
  var best = fewest_with(first[0], conflicts)
  for field in first[1..] {
    candidate = fewest_with(field, conflicts)
    if candidate.size < best.size { best = candidate }
  }

  best
}

fn fewest_with(field: Field, conflicts: [Suspects]) -> List<Field> {
  [field] + fewest(conflicts.filter(suspects => not suspects.has(field)))
}
