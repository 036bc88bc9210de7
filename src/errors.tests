test "an error reads as its reason and then its stack" {
  steps: List<Step> = [
    Step { thread: "time", code: "clock.stop" },
    Step { thread: "score", code: none },
  ]

  stack = Frozen.of(Stack { chain: 7, steps })
  error = CallError { reason: :refused("it's half time"), stack, had_started: true }
  expect "{error}" == """
    refused: it's half time
    chain 7:
      at clock.stop on thread time
      at thread score's own code
    """
}
