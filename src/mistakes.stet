// What's wrong with a description, and where.

pub data Mistake { line: Int, message: Text }

// The failure of a whole description.
pub data Rejected { mistakes: List<Mistake> }

// Fails if there are any mistakes, and lists them in the order of their lines.
pub fn reject_if_any(mistakes: [Mistake]) {
  claim succeeds == mistakes.is_empty()
  claim if fails Rejected(rejected) {
    is_permutation(rejected.mistakes, mistakes)
      and rejected.mistakes.map(mistake => mistake.line).is_sorted()
  }

  if mistakes.is_empty() { return }
  fail Rejected { mistakes: mistakes.sorted_by(mistake => mistake.line) }
}
