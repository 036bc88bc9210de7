import sim

locked type Screen { lines: List<Text> = [] }

Screen is Console {
  fn print(edit self, line: Str) { @lines.push(line) }
  fn line(edit self, line: LogLine) { @lines.push("{line}") }
}

test "the advert waits for the goal, and the feed's redraw gives way to the clock"
    with Console = Screen {} {
  sim.set_max_delay(0ms)
  expect main() == 0
  expect Console.lines.join("\n") == """
    on air: Rovers 1 - City 0, 45 min
    on air: Drink more tea
    deadlock: chain 4 fails, as the youngest of these
    chain 4:
      at clock.minute on thread time
      at renderer.redraw on thread render
      at thread feed's own code
      is deferred by clock.stop on thread time, in chain 3
    chain 3:
      at renderer.redraw on thread render
      at clock.stop on thread time
      at thread operator's own code
      is deferred by renderer.redraw on thread render, in chain 4
    on air: Rovers 1 - City 0, 45 min
    on air: Rovers 1 - City 0, 45 min
    """
}
