// Has every thread call at once, with slow objects, time limits, cancels, a mix of policies and
// requests that can't be printed. Then it compares what each caller was told with what the objects
// saw.

import broker { Broker, Call, CallError, Calls, Home, Object, Policy, Resident, Stack, Step }
import cores
import sim
import tasks
import ./ledger { Entries, Ledger }

type Stop = Int where 0 <= it < 3
type Seconds = Int where 0 <= it <= 3
type Answer = reply | read_stack_and_reply | refuse | pass_error_up
data Leg { to: Stop, delay: Seconds, answer: Answer = :reply, is_printable: Bool = true }
type Legs = List<Leg> where 1 <= it.size <= 4

// A trip calls each leg's object from the one before. When its `patience` ends, it runs out of time
// or is canceled.
data Trip { from: Stop, legs: Legs, patience: Seconds?, ends_in_cancel: Bool = false }
type Trips = List<Trip> where it.size <= 8

// One call, which is both its request and its reply.
data Ticket { trip: Size, leg: Size, is_printable: Bool }

fn Ticket.new(trips: [Trip], trip: Size, leg: Size) -> Ticket {
  Ticket { trip, leg, is_printable: trips[trip].legs[leg].is_printable }
}

Ticket is Shown {
  fn text(self) -> Text {
    if not @is_printable { panic("the ticket can't be printed") }
    "leg {@leg} of trip {@trip}"
  }
}

// A `ran` has the chain that the call arrived in.
type Entry =
  | ran(Ticket, broker.Chain)
  | replied(Ticket)
  | failed(Ticket, CallError)
  | saw(Ticket, Stack)

type Guide { objects: List<Object>, trips: List<Trip> }

Guide is Resident<Ticket, Ticket> {
  fn answer(edit self, edit call: Call<Ticket, Ticket>, take ticket: Ticket) -> Ticket {
    Ledger<Entry>.add(:ran(ticket, call.chain))
    expect call.target == @target_of(ticket)
    _ = tasks.sleep(1s * @trips[ticket.trip].legs[ticket.leg].delay)
    answer = @trips[ticket.trip].legs[ticket.leg].answer
    if ticket.leg + 1 < @trips[ticket.trip].legs.size {
      next = Ticket.new(@trips, ticket.trip, ticket.leg + 1)
      target = @target_of(next)
      record(next, () => call.ask(edit self, target, next)) catch error {
        if answer is :pass_error_up { fail error }
      }
    }

    match answer {
      :reply | :pass_error_up => {}
      :read_stack_and_reply => Ledger<Entry>.add(:saw(ticket, call.stack()))
      :refuse => fail call.refusal("no")
    }

    ticket
  }
}

fn Guide.target_of(self, ticket: Ticket) -> Object {
  @objects[@trips[ticket.trip].legs[ticket.leg].to]
}

fn record(ticket: Ticket, ask: fn() -> Ticket fails CallError) {
  reply = ask() catch error {
    Ledger<Entry>.add(:failed(ticket, error))
    fail error
  }

  expect reply == ticket
  Ledger<Entry>.add(:replied(ticket))
}

fn Guide.make_trips(edit self, edit home: Home<Ticket, Ticket>, number: Size) {
  for at, trip in copy @trips {
    if trip.from != number { continue }
    ticket = Ticket.new(@trips, at, 0)
    target = @target_of(ticket)
    limit = trip.patience.map(seconds => 1s * seconds) else forever
    record(ticket, () => if trip.ends_in_cancel {
      tasks.cancel_when(() => home.ask(edit self, target, ticket), () => { _ = tasks.sleep(limit) })
    } else {
      tasks.limit_waits(limit, () => home.ask(edit self, target, ticket))
    }) catch _ {}
  }

  home.serve(edit self)
}

fn travel(policies: [Policy; 3], trips: [Trip]) -> List<Entry> {
  sim.allow_panics(1000)  // One that ends a thread still fails its `enter`, and so the test.
  var layout = broker.new_layout()
  objects = List.filled_by(3, number => {
    thread = layout.add_thread("t{number}", policies[number])
    layout.add_object("guide{number}", thread, policies[number])
  })

  with Calls = Broker<Ticket, Ticket>.new(layout), Ledger = Entries<Entry> {} {
    simulate(only: [], () => cores.each(3, number => {
      broker.enter(objects[number].home, (edit home: Home<Ticket, Ticket>) => {
        var guide = Guide { objects, trips }
        guide.make_trips(edit home, number)
      })
    }))

    Ledger<Entry>.all()
  }
}

fn check(entries: [Entry], trips: [Trip]) {
  for at, trip in trips {
    var is_sent = true
    for leg in 0..trip.legs.size {
      ticket = Ticket.new(trips, at, leg)
      runs = entries.count(entry => entry is :ran(each, _) and each == ticket)
      replies = entries.count(entry => entry is :replied(each) and each == ticket)
      errors = entries.filter_map(entry => if entry is :failed(each, error) and each == ticket {
        error
      } else {
        none
      })

      // A call has one outcome, which says truly whether it ran, and it ran at most once.
      expect replies + errors.size == Int(is_sent)
      expect runs == replies + errors.count(error => error.had_started)
      is_sent = runs == 1
    }
  }

  // A chain never has calls of two trips, and a trip keeps its chain unless a running call fails.
  runs = entries.filter_map(entry => if entry is :ran(ticket, chain) {
    (ticket.trip, chain)
  } else {
    none
  })

  is_any_cut_off = entries.any(
    entry => entry is :failed(_, error) and error.had_started and error.reason is not :refused(_)
  )
  for (trip, chain) in runs {
    for (other_trip, other_chain) in runs {
      if trip != other_trip { expect chain != other_chain }
      if trip == other_trip and not is_any_cut_off { expect chain == other_chain }
    }
  }
}

// The steps that led to a call, with the newest first.
fn steps_to(trips: [Trip], trip: Size, newest: Size) -> List<Step> {
  var steps: List<Step> = [Step { thread: "t{trips[trip].from}", code: none }]
  for at, leg in trips[trip].legs[..=newest] {
    request: Text = if leg.is_printable {
      "leg {at} of trip {trip}"
    } else {
      "(unprintable request)"
    }

    steps.push(Step { thread: "t{leg.to}", code: "guide{leg.to}.{request}" })
  }

  steps.reversed()
}

// A stack stops short if one of its calls has lost its caller.
fn has_newest_of(stack: Stack, steps: [Step]) -> Bool {
  not stack.steps.is_empty() and stack.steps == steps.first_items(stack.steps.size)
}

// Returns the call that the error was passed up from.
fn first_to_fail(entries: [Entry], error: CallError) -> Ticket {
  for entry in entries {
    if entry is :failed(ticket, other) and other.stack == error.stack { return ticket }
  }

  panic("every error is in the ledger")
}

fn check_first_lines(entries: [Entry], trips: [Trip]) {
  for entry in entries {
    :failed(_, error) = entry else continue
    Ticket { trip, leg, .. } = first_to_fail(entries, error)
    caller = if leg == 0 { trips[trip].from } else { trips[trip].legs[leg - 1].to }
    text = "{error}"
    match error.reason {
      :timed_out => expect text.lines()[0] == "the caller on thread t{caller} ran out of time"
      :canceled => expect text.lines()[0] == "the caller on thread t{caller} was canceled"
      else => {}
    }
  }
}

fn check_stacks(entries: [Entry], trips: [Trip]) {
  paths = List.filled_by(trips.size, trip => {
    List.filled_by(trips[trip].legs.size, leg => steps_to(trips, trip, leg))
  })

  all_paths = paths.flat_map(each => each)
  for entry in entries {
    if entry is :saw(ticket, stack) { expect has_newest_of(stack, paths[ticket.trip][ticket.leg]) }
    :failed(ticket, error) = entry else continue
    expect error.reason is not :thread_ended
    expect has_newest_of(error.stack.value, paths[ticket.trip][first_to_fail(entries, error).leg])
    :deadlock(holdups) = error.reason else continue
    for holdup in holdups {
      expect all_paths.any(path => has_newest_of(holdup.waiting.value, path))
      expect all_paths.any(path => path.has(holdup.behind))
    }
  }
}

test "with time limits too, each call runs at most once, in its own chain, and has one outcome" (
  policies: [Policy; 3],
  trips: Trips,
) {
  check(travel(policies, trips), trips)
}

test "that holds when a caller gives up on a slow object, which then calls it back" {
  legs: Legs = [Leg { to: 1, delay: 3 }, Leg { to: 0, delay: 0 }]
  trips = [Trip { from: 0, legs, patience: 1 }, Trip { from: 2, legs, patience: none }]
  entries = travel([:own_chain, :own_chain, :own_chain], trips)
  check(entries, trips)
  expect entries.any(entry => entry is :failed(_, CallError { reason: :timed_out, .. }))
}

test "whichever requests can't be printed, no thread ends, and only their steps say so" (
  policies: [Policy; 3],
  trips: Trips,
) {
  check_stacks(travel(policies, trips), trips)
}

test "a timeout or a cancel names the thread that made the call which failed first" (
  policies: [Policy; 3],
  trips: Trips,
) {
  check_first_lines(travel(policies, trips), trips)
}
