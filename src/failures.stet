// The errors of posts that have failed, until the program takes them.

import ./drafts { ErrorDraft }

const most_kept = 1000

pub type Failures<Q: Owned + Copy> {
  pub readonly kept: List<Frozen<ErrorDraft<Q>>> = [],  // Oldest first.
  pub readonly not_kept: Int = 0,
}

pub fn Failures.new() -> Failures<Q> { Failures {} }

pub fn Failures.add(edit self, take error: Frozen<ErrorDraft<Q>>) {
  if @kept.size < most_kept { @kept.push(error) } else { @not_kept += 1 }
}
