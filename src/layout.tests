test "an object keeps its name, its home and its policy" {
  var layout = new_layout()
  render = layout.add_thread("render")
  score = layout.add_thread("score", :any_chain)
  renderer = layout.add_object("renderer", render)
  scoreboard = layout.add_object("scoreboard", score, :no_reentry)

  expect layout.thread_count() == 2 and layout.thread_name(score.number) == "score"
  expect layout.object_name(renderer) == "renderer" and renderer.home == render
  expect scoreboard.home == score and scoreboard.policy == :no_reentry
  expect render.policy == :own_chain and renderer.policy == :own_chain
}

test "a thread of another layout isn't mistaken for one with the same number" {
  var first = new_layout(), second = new_layout()
  ours = first.add_thread("render")
  theirs = second.add_thread("render")
  expect first.has(ours) and not first.has(theirs) and ours != theirs
}

test "an object has room for 1,000 posts, unless it's given another number" {
  var layout = new_layout()
  render = layout.add_thread("render")
  renderer = layout.add_object("renderer", render)
  ticker = layout.add_object("ticker", render, room: 1)
  expect layout.room(renderer) == 1000 and layout.room(ticker) == 1
}
