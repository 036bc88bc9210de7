// The ways to send a request, for the tests and test programs that try each of them.

import broker { Call, Home, Object, PostError, Posted }

pub type Means = call | post | post_with_key | post_urgent

pub const means_of_posting: List<Means> = [:post, :post_with_key, :post_urgent]

// Has a thread's own code post by this means.
pub fn Means.post_from_home<Q: Owned + Copy + Shown, R: Owned + Copy>(
  self,
  home: Home<Q, R>,
  target: Object,
  take request: Q,
) -> ignorable Posted fails PostError {
  if self is not :post_urgent { return home.post(target, request, @key()) }
  home.post_urgent(target, request)
  :accepted
}

// Has an object post by this means.
pub fn Means.post_from_call<Q: Owned + Copy + Shown, R: Owned + Copy>(
  self,
  call: Call<Q, R>,
  target: Object,
  take request: Q,
) -> ignorable Posted fails PostError {
  if self is not :post_urgent { return call.post(target, request, @key()) }
  call.post_urgent(target, request)
  :accepted
}

fn Means.key(self) -> Int? {
  match self {
    :post | :post_urgent => none
    :post_with_key => 7
    :call => panic("a call isn't posted")
  }
}
