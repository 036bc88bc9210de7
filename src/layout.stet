// Says which threads there are, and which objects live on each.

import tasks

// Which calls may run on a thread while an object there is waiting for a reply.
//
// - `any_chain`: every call.
// - `own_chain`: only the calls of the chain that the object is working for.
// - `no_reentry`: the same as `own_chain`, apart from calls to this object itself.
pub type Policy = any_chain | own_chain | no_reentry

// How many ordinary posts may be waiting for one object. As many urgent ones may be too.
pub type Room = Int where it >= 1

// Stands for a home thread. `policy` applies while the thread's own code waits for a reply.
pub type Thread { layout_key: tasks.Notify, pub readonly number: Size, pub readonly policy: Policy }

// An object's address, which any thread may copy and call.
pub type Object { internal number: Size, pub readonly home: Thread, pub readonly policy: Policy }

Thread is Equal
Object is Equal

pub fn Thread.shares_layout(self, other: Thread) -> Bool { @layout_key == other.layout_key }

// The threads and objects of one broker. It's unique because two copies would hand out the same
// addresses.
pub unique type Layout {
  key: tasks.Notify,  // Nothing waits on this. It's a value that no other layout has.
  thread_names: List<Text> = [],
  object_names: List<Text> = [],
  objects: List<Object> = [],
  rooms: List<Room> = [],
}

pub fn new_layout() -> Layout uses tasks { Layout { key: tasks.Notify.new() } }

// Adds a thread. Threads are numbered from 0, in the order that they're added.
pub fn Layout.add_thread(edit self, name: Str, policy: Policy = :own_chain) -> Thread {
  @thread_names.push(name)
  Thread { layout_key: @key, number: @thread_names.size - 1, policy }
}

// Adds an object that lives on `home`, and has `room` for that many waiting posts of each kind.
pub fn Layout.add_object(
  edit self,
  name: Str,
  home: Thread,
  policy: Policy = :own_chain,
  room: Room = 1000,
) -> Object {
  require @has(home)

  object = Object { number: @objects.size, home, policy }
  @object_names.push(name)
  @objects.push(object)
  @rooms.push(room)
  object
}

// Whether the thread came from this layout.
pub fn Layout.has(self, thread: Thread) -> Bool { thread.layout_key == @key }

pub fn Layout.thread_count(self) -> Size { @thread_names.size }

pub fn Layout.thread_name(self, number: Size) -> Str {
  require number < @thread_count()

  @thread_names[number]
}

internal fn Layout.object(self, number: Size) -> Object { @objects[number] }

internal spec fn Layout.object_at(self, number: Size) -> Object? {
  if number < @objects.size { @objects[number] } else { none }
}

internal fn Layout.has_object(self, object: Object) -> Bool {
  object.number < @objects.size and @objects[object.number] == object
}

internal fn Layout.room(self, object: Object) -> Room { @rooms[object.number] }

internal spec fn Layout.room_at(self, number: Size) -> Room? {
  if number < @rooms.size { @rooms[number] } else { none }
}

// Returns, for each thread, whether any object lives on it.
internal fn Layout.which_have_objects(self) -> List<Bool> {
  var has_objects = List.filled(@thread_count(), false)
  for object in @objects { has_objects[object.home.number] = true }
  has_objects
}

pub fn Layout.object_name(self, object: Object) -> Str {
  require @has(object.home)

  @object_names[object.number]
}
