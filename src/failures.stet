// The errors of posts that have failed, until the program takes them.

import ./drafts { ErrorDraft }

const most_kept = 1000

pub type Failures<Q: Owned + Copy> {
  pub readonly kept: List<Frozen<ErrorDraft<Q>>> = [],  // Oldest first.
  pub readonly not_kept: Int = 0,
}
  claim @kept.size <= 1000

pub fn Failures.new() -> Failures<Q> { Failures {} }

pub fn Failures.add(edit self, take error: Frozen<ErrorDraft<Q>>) {
  claim @has_added(old self, error) and @count() == (old self).count() + 1

  if @kept.size < most_kept { @kept.push(error) } else { @not_kept += 1 }
}

pub spec fn Failures.count(self) -> Int { @kept.size + @not_kept }

pub spec fn Failures.has_added(self, before: Failures<Q>, error: Frozen<ErrorDraft<Q>>) -> Bool {
  opaque
  if before.kept.size < 1000 {
    identical(@kept, before.kept + [error]) and @not_kept == before.not_kept
  } else {
    identical(@kept, before.kept) and @not_kept == before.not_kept + 1
  }
}
