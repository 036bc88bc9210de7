// Has every thread call at once, with slow objects, time limits and a mix of policies. Then it
// compares what each caller was told with what the objects saw.

import broker { Broker, Call, CallError, Calls, Home, Object, Policy, Resident }
import cores
import tasks

type Stop = Int where 0 <= it < 3
type Seconds = Int where 0 <= it <= 3
data Leg { to: Stop, delay: Seconds }
type Legs = List<Leg> where 1 <= it.size <= 4

// A trip calls each leg's object from the one before. With no `patience`, it has no time limit.
data Trip { from: Stop, legs: Legs, patience: Seconds? }
type Trips = List<Trip> where it.size <= 8

// One call, which is both its request and its reply.
data Ticket { trip: Size, leg: Size }

// A `ran` has the chain that the call arrived in.
type Entry = ran(Ticket, broker.Chain) | replied(Ticket) | failed(Ticket, CallError)
type Entries { entries: List<Entry> = [] }

fn Entries.add(edit self, entry: Entry) { @entries.push(entry) }
fn Entries.all(self) -> List<Entry> { @entries }

locked port Ledger = Entries { add, all }

type Guide { objects: List<Object>, trips: List<Trip> }

Guide is Resident<Ticket, Ticket> {
  fn answer(edit self, edit call: Call<Ticket, Ticket>, take ticket: Ticket) -> Ticket {
    Ledger.add(:ran(ticket, call.chain))
    expect call.target == @target_of(ticket)
    _ = tasks.sleep(1s * @trips[ticket.trip].legs[ticket.leg].delay)
    next = Ticket { ..ticket, leg: ticket.leg + 1 }
    if next.leg < @trips[ticket.trip].legs.size {
      target = @target_of(next)
      record(next, () => call.ask(edit self, target, next))
    }

    ticket
  }
}

fn Guide.target_of(self, ticket: Ticket) -> Object {
  @objects[@trips[ticket.trip].legs[ticket.leg].to]
}

fn record(ticket: Ticket, ask: fn() -> Ticket fails CallError) {
  reply = ask() catch error { return Ledger.add(:failed(ticket, error)) }
  expect reply == ticket
  Ledger.add(:replied(ticket))
}

fn Guide.make_trips(edit self, edit home: Home<Ticket, Ticket>, number: Size) {
  for at, trip in copy @trips {
    if trip.from != number { continue }
    ticket = Ticket { trip: at, leg: 0 }
    target = @target_of(ticket)
    limit = trip.patience.map(seconds => 1s * seconds) else forever
    tasks.limit_waits(limit, () => record(ticket, () => home.ask(edit self, target, ticket)))
  }

  home.serve(edit self)
}

fn travel(policies: [Policy; 3], trips: [Trip]) -> List<Entry> {
  var layout = broker.new_layout()
  objects = policies.map(policy => {
    thread = layout.add_thread("thread", policy)
    layout.add_object("guide", thread, policy)
  })

  with Calls = Broker<Ticket, Ticket>.new(layout), Ledger = Entries {} {
    simulate(only: [], () => cores.each(3, number => {
      broker.enter(objects[number].home, (edit home: Home<Ticket, Ticket>) => {
        var guide = Guide { objects, trips }
        guide.make_trips(edit home, number)
      })
    }))

    Ledger.all()
  }
}

fn check(entries: [Entry], trips: [Trip]) {
  for at, trip in trips {
    var is_sent = true
    for leg in 0..trip.legs.size {
      ticket = Ticket { trip: at, leg }
      runs = entries.count(entry => entry is :ran(each, _) and each == ticket)
      replies = entries.count(entry => entry is :replied(each) and each == ticket)
      errors = entries.filter_map(entry => if entry is :failed(each, error) and each == ticket {
        error
      } else {
        none
      })

      // A call has one outcome, which says truly whether it ran, and it ran at most once.
      expect replies + errors.size == Int(is_sent)
      expect runs == replies + errors.count(error => error.had_started)
      is_sent = runs == 1
    }
  }

  // A chain never has calls of two trips, and a trip keeps its chain unless a running call fails.
  runs = entries.filter_map(entry => if entry is :ran(ticket, chain) {
    (ticket.trip, chain)
  } else {
    none
  })

  is_any_cut_off = entries.any(entry => entry is :failed(_, error) and error.had_started)
  for (trip, chain) in runs {
    for (other_trip, other_chain) in runs {
      if trip != other_trip { expect chain != other_chain }
      if trip == other_trip and not is_any_cut_off { expect chain == other_chain }
    }
  }
}

test "with time limits too, each call runs at most once, in its own chain, and has one outcome" (
  policies: [Policy; 3],
  trips: Trips,
) {
  check(travel(policies, trips), trips)
}

test "that holds when a caller gives up on a slow object, which then calls it back" {
  legs: Legs = [Leg { to: 1, delay: 3 }, Leg { to: 0, delay: 0 }]
  trips = [Trip { from: 0, legs, patience: 1 }, Trip { from: 2, legs, patience: none }]
  entries = travel([:own_chain, :own_chain, :own_chain], trips)
  check(entries, trips)
  expect entries.any(entry => entry is :failed(_, CallError { reason: :timed_out, .. }))
}
