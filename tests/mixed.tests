// Has every thread call, post and take failures at once, with slow objects, time limits, crashes
// and a mix of policies. Then it checks that each accepted post is accounted for.

import broker { Broker, Call, CallError, Calls, Home, Object, Policy, Posted, Resident }
import cores
import net { ThisCore }
import sim
import tasks
import ./ledger { Entries, Ledger }
import ./means { Means }

type Stop = Int where 0 <= it < 3
type Seconds = Int where 0 <= it <= 3
type Answer = reply | refuse | pass_error_up
data Leg { to: Stop, means: Means, delay: Seconds, answer: Answer }
type Legs = List<Leg> where 1 <= it.size <= 4

// An errand reaches each leg's object from the one before.
data Errand { from: Stop, legs: Legs, patience: Seconds?, ends_in_crash: Bool }
type Errands = List<Errand> where it.size <= 8

// A request, which no other leg has.
data Ticket { errand: Size, leg: Size }

// A `posted` has none if the post was turned down.
type Entry = posted(Ticket, Posted?) | ran(Ticket) | replied(Ticket) | failure(CallError)

type Runner {
  objects: List<Object>,
  errands: List<Errand>,
  causes: List<Ticket> = [],
  arrivals: List<Means> = [],  // How each request that's in progress came.
}

Runner is Resident<Ticket, Ticket> {
  fn answer(edit self, edit call: Call<Ticket, Ticket>, take ticket: Ticket) -> Ticket {
    expect call.target == @objects[ThisCore.me()] and call.target == @objects[@leg(ticket).to]
    match call.target.policy {
      :any_chain => {}
      :own_chain => expect @causes.all(cause => cause == @cause_of(ticket))
      :no_reentry => expect @causes.is_empty()
    }

    match @leg(ticket).means {
      :call => {}
      :post | :post_with_key => expect @arrivals.all(means => means is :call)
      :post_urgent => expect not @arrivals.has(:post_urgent)
    }

    Ledger<Entry>.add(:ran(ticket))
    @arrivals.push(@leg(ticket).means)
    @causes.push(@cause_of(ticket))
    error = @go_on(edit call, ticket)
    _ = @causes.pop()
    _ = @arrivals.pop()
    match @leg(ticket).answer {
      :reply => {}
      :refuse => fail call.refusal("no")
      :pass_error_up => if error is some(passed) { fail passed }
    }

    Ledger<Entry>.add(:replied(ticket))
    ticket
  }
}

fn Runner.leg(self, ticket: Ticket) -> Leg { @errands[ticket.errand].legs[ticket.leg] }

// Returns the post or the first call that led to this leg. `call.chain` wouldn't do, since a call
// that runs on after it has failed gets a new chain.
fn Runner.cause_of(self, ticket: Ticket) -> Ticket {
  legs = @errands[ticket.errand].legs[..=ticket.leg]
  Ticket { ..ticket, leg: legs.find_last_where(leg => leg.means is not :call) else 0 }
}

// Returns the error of the next leg, if that's a call which fails.
fn Runner.go_on(edit self, edit call: Call<Ticket, Ticket>, ticket: Ticket) -> CallError? {
  _ = tasks.sleep(1s * @leg(ticket).delay)
  next = Ticket { ..ticket, leg: ticket.leg + 1 }
  if next.leg == @errands[ticket.errand].legs.size {
    if @errands[ticket.errand].ends_in_crash { panic("as requested") }
    return none
  }

  leg = @leg(next)
  target = @objects[leg.to]
  if leg.means is :call {
    reply = call.ask(edit self, target, next) catch error { return error }
    expect reply == next
  } else {
    record(next, () => leg.means.post_from_call(call, target, next))
  }

  none
}

fn record(ticket: Ticket, post: fn() -> Posted fails broker.PostError) {
  Ledger<Entry>.add(:posted(ticket, some(post()) catch _ { none }))
}

fn record_failures() {
  for error in broker.take_failures<Ticket, Ticket>().errors { Ledger<Entry>.add(:failure(error)) }
}

fn Runner.begin_errands(edit self, edit home: Home<Ticket, Ticket>, number: Size) {
  for at, errand in copy @errands {
    if errand.from != number { continue }
    (ticket, leg) = (Ticket { errand: at, leg: 0 }, errand.legs[0])
    target = @objects[leg.to]
    tasks.limit_waits(errand.patience.map(seconds => 1s * seconds) else forever, () => {
      if leg.means is :call {
        reply = home.ask(edit self, target, ticket) catch _ { return }
        expect reply == ticket
      } else {
        record(ticket, () => leg.means.post_from_home(home, target, ticket))
      }
    })

    record_failures()
  }

  home.serve(edit self)
  record_failures()
}

fn run(policies: [Policy; 3], errands: [Errand]) -> List<Entry> {
  sim.allow_panics(errands.count(errand => errand.ends_in_crash))
  var layout = broker.new_layout()
  objects = List.filled_by(3, number => {
    thread = layout.add_thread("t{number}", policies[number])
    layout.add_object("runner", thread, policies[number], room: 2)
  })

  with Calls = Broker<Ticket, Ticket>.new(layout), Ledger = Entries<Entry> {} {
    simulate(only: [], () => cores.each(3, number => {
      broker.enter(objects[number].home, (edit home: Home<Ticket, Ticket>) => {
        var runner = Runner { objects, errands }
        runner.begin_errands(edit home, number)
      }) catch tasks.StopReport(_) {}
    }))

    record_failures()
    Ledger<Entry>.all()
  }
}

fn check(entries: [Entry], errands: [Errand]) {
  var accepted = 0, runs = 0, replies = 0
  for entry in entries {
    :posted(ticket, posted) = entry else continue
    own_runs = entries.count(other => other == :ran(ticket))
    expect own_runs <= Int(posted is not none)
    accepted += Int(posted == :accepted)
    runs += own_runs
    replies += entries.count(other => other == :replied(ticket))
  }

  failures = entries.filter_map(entry => if entry is :failure(error) { error } else { none })
  expect runs == replies + failures.count(error => error.had_started)
  expect accepted == replies + failures.size

  // Serving doesn't end while a post is waiting, so only a crash can strand one.
  expect accepted == runs or errands.any(errand => errand.ends_in_crash)
}

test "each accepted post starts at most once, and has either a reply or one failure" (
  policies: [Policy; 3],
  errands: Errands,
) {
  check(run(policies, errands), errands)
}

test "if nothing crashes, each accepted post starts" (policies: [Policy; 3], errands: Errands) {
  safe = errands.map(errand => Errand { ..errand, ends_in_crash: false })
  check(run(policies, safe), safe)
}
