test "an error reads as its reason and then its stack" {
  steps: List<Step> = [
    Step { thread: "time", code: "clock.stop" },
    Step { thread: "score", code: none },
  ]

  stack = Frozen.of(Stack { chain: 7, steps })
  error = CallError { reason: :refused("it's half time"), stack, had_started: true }
  expect "{error}" == """
    refused: it's half time
    chain 7:
      at clock.stop on thread time
      at thread score's own code
    """
}

test "a timeout that a program has built with no steps names no thread" {
  stack = Frozen.of(Stack { chain: 7, steps: [] })
  error = CallError { reason: :timed_out, stack, had_started: false }
  expect "{error}" == "the caller ran out of time\nchain 7:"
}

test "a step only reads as a poster at the end of a whole stack, below a call" {
  step = Step { thread: "t", code: "posted by hand.draw" }
  line = "posted by hand.draw on thread t"
  expect "{Stack { chain: 7, steps: [step] }}" == "chain 7:\n  at {line}"
  expect "{Stack { chain: 7, steps: [step, step, step] }}"
    == "chain 7:\n  at {line}\n  at {line}\n  {line}"
  expect "{Stack { chain: 7, steps: [step, step], is_partial: true }}"
    == "chain 7:\n  at {line}\n  at {line}\n  (older steps are left out)"
}
