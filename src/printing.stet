// Has a thread complete the drafts that it's given, outside the lock.

part of broker

fn complete_error<Q: Owned + Copy + Shown, R: Owned + Copy>(draft: ErrorDraft<Q>) -> CallError {
  if draft.blanks.is_empty() { return draft.outline }
  if draft.shared_key is some(key) and Calls<Q, R>.shared_error(key) is some(error) { return error }

  error = draft.complete(print_and_record<Q, R>(draft.blanks))
  if draft.shared_key is some(key) { Calls<Q, R>.share_error(key, error) }
  error
}

fn print_and_record<Q: Owned + Copy + Shown, R: Owned + Copy>(blanks: [Blank<Q>]) -> List<Text> {
  if blanks.is_empty() { return [] }
  codes = drafts.print(blanks)
  frames = blanks.map(blank => blank.frame)
  if frames.any(frame => frame is not none) { Calls<Q, R>.record_codes(frames, codes) }
  codes
}

// Answers `Calls.stack`, and passes all else on to the exchange. Printing runs a task. If a `Call`
// did that itself, a program's object that only refuses couldn't say just `uses Calls`.
type Printer<Q: Owned + Copy + Shown, R: Owned + Copy> {}

// An operation that waits is skipped in a canceled task, unless it takes a value that must finish.
unique type StackOrder { thread: Thread, most_steps: Size? } must finish

Printer<Q, R> is Calls<Q, R> {
  forward begin_thread, end_thread, begin_serving, end_serving, end_stopped_threads, begin_pause
  forward end_pause, send, send_failed, give_up, finish_and_poll, finish, poll, look, waiting_count
  forward draft_stack, post, take_failures, record_codes, share_error, shared_error

  fn stack(self, take order: StackOrder) -> Calls.stack<Q, R> {
    StackOrder { thread, most_steps } = take order
    draft = Calls<Q, R>.draft_stack(thread, most_steps)
    codes = print_and_record<Q, R>(draft.blanks)
    :ok(draft.complete(codes))
  }
}

fn Line.stack(self, most_steps: Size?) -> Stack {
  // Only a simulated fault can lose the answer.
  loop {
    if take Calls<Q, R>.stack(StackOrder { thread: @thread, most_steps }) is :ok(stack) {
      return stack
    }
  }
}
