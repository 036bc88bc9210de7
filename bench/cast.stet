// The requests, threads and objects that studio.stet and posts.stet both use.

import broker { Layout, Object, Policy, Room, Thread }

pub type Request = score | redraw | goal | tick | minute
pub type Call = broker.Call<Request, Int>
pub type Home = broker.Home<Request, Int>

// The addresses that the objects know each other by.
pub data Cast { renderer: Object, scoreboard: Object, clock: Object }

// The threads are the renderer's, the scoreboard's and the clock's, and then those of the feeds.
pub fn lay_out_studio(feeds: Size, renderer_policy: Policy) -> (Layout, List<Thread>, Cast) {
  var layout = broker.new_layout()
  var threads = ["render", "score", "time"].map(name => layout.add_thread(name))
  for number in 0..feeds { threads.push(layout.add_thread("feed {number}")) }
  cast = Cast {
    renderer: layout.add_object("renderer", threads[0], renderer_policy),
    scoreboard: layout.add_object("scoreboard", threads[1]),
    clock: layout.add_object("clock", threads[2]),
  }

  (layout, threads, cast)
}

// Two threads, each with an object for the other to call.
pub fn lay_out_pair(room: Room = 1000) -> (Layout, List<Object>) {
  var layout = broker.new_layout()
  echoes = ["near", "far"].map(name => {
    thread = layout.add_thread(name)
    layout.add_object("echo", thread, room: room)
  })

  (layout, echoes)
}
