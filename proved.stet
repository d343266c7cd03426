// The laws that take several calls, with a file in laws/ for each subject. They're only here for
// their proofs, and users can't import them. This file has to keep its name, since that's how Stet
// knows to prove them with the package.

part laws/inverses, laws/messages, laws/series, laws/frames, laws/item_types, laws/panics

import ./reorder {
  Count, FrameProblem, Length, Pattern, Position, Problem, Reach, Reorderer, Strength, moved,
}
