// Has a thread complete the drafts that it's given, outside the lock.

part of broker

fn Line.stack(self, most_steps: Size?) -> Stack {
  draft = Calls<Q, R>.stack(@thread, most_steps)
  codes = @print(draft.blanks)
  draft.complete(codes)
}

fn Line.complete_error(self, draft: ErrorDraft<Q>) -> CallError {
  if draft.blanks.is_empty() { return draft.outline }
  if draft.shared_key is some(key) and Calls<Q, R>.shared_error(key) is some(error) { return error }

  error = draft.complete(@print(draft.blanks))
  if draft.shared_key is some(key) { Calls<Q, R>.share_error(key, error) }
  error
}

fn Line.print(self, blanks: [Blank<Q>]) -> List<Text> {
  if blanks.is_empty() { return [] }
  codes = drafts.print(blanks)
  Calls<Q, R>.record_codes(blanks.map(blank => blank.frame), codes)
  codes
}
