// Three proposers work at once, while messages are lost, repeated, reordered and misdirected, saves
// fail, and machines crash. The value is the list of the changes that made it, so the rules can be
// checked from the outcomes alone.

import random
import register { Acceptor, AcceptorId, Outcome, Proposer, Quorums, Reply, Request, Round }

type History = List<Int>
type Packet = request(AcceptorId, Request<History>) | reply(Reply<History>)
type Layout = single | three | four | quick_accept | quick_prepare | grid

data DiskError {}

// A change has no outcome while it's in progress, or if its proposer crashed.
data Change { known_at_start: History, was_sent: Bool = false, outcome: Outcome<History>? = none }

// Holds what was last saved, and what each failed save has tried to write since. A restart may find
// any of them.
data FlakyDisk<T: Owned + Copy> { versions: List<T> }

data AcceptorMachine { running: Acceptor<History>, disk: FlakyDisk<Acceptor<History>> }

data ProposerMachine {
  running: Proposer<History>,
  disk: FlakyDisk<Round> = FlakyDisk { versions: [0] },
  change: Int = 0,
}

type Storm {
  rng: random.Rng,
  quorums: Quorums,
  acceptors: List<AcceptorMachine>,
  proposers: List<ProposerMachine>,
  packets: List<Packet> = [],
  changes: List<Change> = [],
  // The longest value that has been reported as committed.
  committed: History = [],
  // The chance of each kind of fault, each time that it could happen.
  fault_rate: F64,
}

fn Layout.quorums(self) -> Quorums {
  match self {
    :single => Quorums.majority(1)
    :three => Quorums.majority(3)
    :four => Quorums.of_sizes(4, prepare: 3, accept: 2)
    :quick_accept => Quorums.of_sizes(3, prepare: 3, accept: 1)
    :quick_prepare => Quorums.of_sizes(3, prepare: 1, accept: 3)
    :grid => Quorums.of_groups(4, prepare: [[0, 1], [2, 3]], accept: [[0, 2], [1, 3]])
  }
}

fn Storm.new(layout: Layout, seed: Int, fault_rate: F64) -> Storm {
  quorums = layout.quorums()
  acceptors = List.filled_by(quorums.acceptor_count, id => {
    AcceptorMachine { running: Acceptor.new(id), disk: FlakyDisk { versions: [Acceptor.new(id)] } }
  })

  proposers = List.filled_by(3, id => ProposerMachine { running: Proposer.new(id, quorums, [], 0) })
  Storm { rng: random.new(seed), quorums, acceptors, proposers, fault_rate }
}

fn FlakyDisk.save(edit self, edit rng: random.Rng, fault_rate: F64, take value: T) {
  if rng.chance(fault_rate) {
    @versions.push(value)
    fail DiskError {}
  }

  @versions = [value]
}

fn FlakyDisk.read(self, edit rng: random.Rng) -> T { @versions[rng.below(@versions.size)] }

fn Storm.broadcast(edit self, request: Request<History>) {
  if @rng.chance(@fault_rate) { return }  // The proposer's own link is down.
  for id in 0..@acceptors.size { @packets.push(:request(id, request)) }
}

fn Storm.begin_or_retry(edit self, id: Int) {
  edit machine = @proposers[id]
  is_new = not machine.running.is_busy()
  request = if is_new {
    machine.running.begin(round => machine.disk.save(edit @rng, @fault_rate, round))
  } else {
    machine.running.retry(round => machine.disk.save(edit @rng, @fault_rate, round))
  }

  expect machine.disk.versions == [request.ballot().round]
  if is_new {
    machine.change = @changes.size
    @changes.push(Change { known_at_start: @committed })
  }

  @broadcast(request)
}

fn Storm.deliver_one(edit self) {
  at = @rng.below(@packets.size)
  packet = if @rng.chance(@fault_rate) { copy @packets[at] } else { @packets.swap_remove(at) }
  if @rng.chance(@fault_rate) { return }

  match packet {
    :request(id, request) => {
      edit machine = @acceptors[id]
      reply =
        machine.running.handle(request, next => machine.disk.save(edit @rng, @fault_rate, next))
      expect reply.answer is :refused(_) or machine.disk.versions == [machine.running]
      @packets.push(:reply(reply))
    }
    :reply(reply) => {
      id = if @rng.chance(@fault_rate) {
        @rng.below(@proposers.size)
      } else {
        reply.ballot.proposer
      }

      number = @proposers[id].change
      match @proposers[id].running.receive(reply, history => history + [number]) {
        :wait | :outbid => {}
        :send(request) => {
          @changes[number].was_sent = true
          @broadcast(request)
        }
        :done(outcome) => @record(number, outcome)
      }
    }
  }
}

fn Storm.step(edit self) {
  id = @rng.below(@proposers.size)
  if @packets.is_empty() or @rng.chance(0.04) { @begin_or_retry(id) } else { @deliver_one() }

  if @rng.chance(@fault_rate / 10.0) and @proposers[id].running.is_busy() {
    // The user gives up, perhaps because an outage has lost everything that was on its way.
    if @rng.chance(0.5) { @packets.clear() }
    @record(@proposers[id].change, @proposers[id].running.give_up())
  }

  if @rng.chance(@fault_rate / 10.0) {
    @proposers[id].running = Proposer.new(id, @quorums, [], @proposers[id].disk.read(edit @rng))
  }

  if @rng.chance(@fault_rate) {
    edit machine = @acceptors[@rng.below(@acceptors.size)]
    machine.running = machine.disk.read(edit @rng)
  }
}

fn starts_with(history: History, start: History) -> Bool {
  history.first_items(start.size) == start
}

fn Storm.record(edit self, number: Int, outcome: Outcome<History>) {
  edit change = @changes[number]
  expect change.outcome is none
  change.outcome = outcome
  expect (outcome is :unapplied) == not change.was_sent

  if outcome is :committed(commit) {
    expect commit.after == commit.before + [number]
    expect starts_with(commit.before, change.known_at_start)
    expect starts_with(commit.after, @committed) or starts_with(@committed, commit.after)
    if commit.after.size > @committed.size { @committed = commit.after }
  }
}

// With no more faults, each proposer in turn has to commit within two rounds. The first may be
// needed to learn of a higher ballot.
fn Storm.calm_down(edit self) {
  @fault_rate = 0.0
  for id in 0..@proposers.size {
    for _ in 0..2 {
      while not @packets.is_empty() { @deliver_one() }
      @begin_or_retry(id)
      while not @packets.is_empty() { @deliver_one() }
      if not @proposers[id].running.is_busy() { break }
    }

    expect @changes[@proposers[id].change].outcome is some(:committed(_))
  }
}

fn storm(layout: Layout, seed: Int, fault_rate: F64, steps: Int) -> Storm {
  var world = Storm(layout, seed, fault_rate)
  for _ in 0..steps {
    world.step() catch DiskError {} {}
  }

  world.calm_down()

  for number, change in world.changes {
    times = world.committed.count(applied => applied == number)
    match change.outcome {
      some(:committed(_)) => expect times == 1
      some(:unapplied) => expect times == 0
      some(:uncertain) | none => expect times <= 1
    }
  }

  world
}

test "every outcome fits one history, whatever fails" (seed: Int) {
  for layout in Layout.all { _ = storm(layout, seed, fault_rate: 0.15, steps: 600) }
}

test "rivals all commit exactly once if nothing fails" (seed: Int) {
  for layout in Layout.all {
    world = storm(layout, seed, fault_rate: 0.0, steps: 300)
    expect world.committed.sorted() == List.filled_by(world.changes.size, number => Int(number))
  }
}

test "a long storm reaches every kind of ending" {
  world = storm(each(Layout.all), seed: 1, fault_rate: 0.15, steps: 30_000)
  var endings = Set<(Text, Bool)>()
  for number, change in world.changes {
    ending = match change.outcome {
      some(:committed(_)) => "committed"
      some(:unapplied) => "unapplied"
      some(:uncertain) => "uncertain"
      none => "crashed"
    }

    endings.add((ending, world.committed.has(number)))
  }

  // Uncertain and crashed changes can each go either way.
  expect endings.size == 6
}
