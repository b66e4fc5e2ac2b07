// Three proposers work at once, while messages are lost, repeated, reordered and misdirected,
// strangers' messages arrive, saves and changes fail, and machines crash. In some storms the
// register moves too. The value is the list of the changes that altered it, so the rules can be
// checked from the outcomes alone.

import random
import register {
  Acceptor, Membership, Mismatch, Outcome, Proposer, ProposerError, Quorums, Reply, Request, Round,
  Setup,
}
import ./helpers { Declined, DiskFull, grid, is_kept }

type History = List<Int>

// A request has its acceptor's place in the list of every membership's acceptors.
type Packet = request(Size, Request<History>) | reply(Reply<History>)

type Layout = single | three | four | quick_accept | quick_prepare | grid

// A compare-and-set only adds its number to a list of even size, so its rounds often disagree. A
// `read` is made by a change, and a `poll` is a plain read.
type Kind = append | read | compare_and_set | poll

// `accept_loss` is the share of accept requests that are lost, on top of the other faults. That
// leaves values that only a few acceptors have, which one round finds and the next misses.
data Weather { kinds: List<Kind>, fault_rate: F64, accept_loss: F64 = 0.0, has_moves: Bool = false }

const name = "config"

const fair = Weather { kinds: [:append], fault_rate: 0.0 }
const rough = Weather { kinds: [:append], fault_rate: 0.15 }

const mixed = Weather {
  kinds: [:append, :read, :compare_and_set, :compare_and_set],
  fault_rate: 0.05,
  accept_loss: 0.6,
}

const restless = Weather {
  kinds: mixed.kinds,
  fault_rate: 0.04,
  accept_loss: 0.15,
  has_moves: true,
}

const polling: List<Kind> = [:append, :compare_and_set, :poll, :poll]

// A change has no outcome while it's in progress, or if its proposer crashed.
data Change {
  number: Int,
  kind: Kind,
  // A move is listed as a read that has a goal.
  goal: Membership?,
  known_at_start: History,
  // What it has been handed, in each round in which it computed a value.
  inputs: List<History> = [],
  was_sent: Bool = false,
  outcome: Outcome<History>? = none,
}

// Holds what was last saved, and what each failed save has tried to write since. A restart may find
// any of them.
data FlakyDisk<T: Owned + Copy> { versions: List<T> }

data AcceptorMachine {
  running: Acceptor<History>,
  disk: FlakyDisk<Acceptor<History>>,
  is_erased: Bool = false,
}

data ProposerMachine {
  running: Proposer<History>,
  disk: FlakyDisk<Round> = FlakyDisk { versions: [0] },
  saved_membership: Membership,
  // Each move whose proposal it has sent since it started, while asking for that move.
  sent_moves: List<Membership> = [],
  change: Int = 0,
}

type Storm {
  rng: random.Rng,
  kinds: List<Kind>,
  has_moves: Bool,
  // Every membership whose acceptors have been made.
  memberships: List<Membership> = [],
  // The one with each number that a user has been told holds the register.
  reached: Map<Int, Membership>,
  // The latest membership that acceptors have been erased for.
  oldest: Int = 1,
  acceptors: List<AcceptorMachine> = [],
  proposers: List<ProposerMachine>,
  packets: List<Packet> = [],
  changes: List<Change> = [],
  // The longest value that has been reported as committed.
  committed: History = [],
  // The chance of each kind of fault, each time that it could happen.
  fault_rate: F64,
  accept_loss: F64,
}

fn Layout.quorums(self) -> Quorums {
  match self {
    :single => Quorums.majority(1)
    :three => Quorums.majority(3)
    :four => Quorums.of_sizes(4, prepare: 3, accept: 2)
    :quick_accept => Quorums.of_sizes(3, prepare: 3, accept: 1)
    :quick_prepare => Quorums.of_sizes(3, prepare: 1, accept: 3)
    :grid => grid
  }
}

fn Change.alters(self, history: History) -> Bool {
  match @kind {
    :append => true
    :read | :poll => false
    :compare_and_set => history.size % 2 == 0
  }
}

fn Change.apply(self, history: History) -> History {
  if @alters(history) { history + [@number] } else { history }
}

fn Storm.new(layout: Layout, seed: Int, weather: Weather) -> Storm {
  first = Membership.first(layout.quorums())
  proposers = List.filled_by(3, id => ProposerMachine {
    running: Proposer.new(id, name, first.quorums, [], 0),
    saved_membership: first,
  })

  Weather { kinds, fault_rate, accept_loss, has_moves } = weather
  reached = Map<Int, Membership>.of_pairs([(1, first)])
  var world = Storm {
    rng: random.new(seed),
    kinds,
    has_moves,
    reached,
    proposers,
    fault_rate,
    accept_loss,
  }

  world.make(first)
  world
}

fn Storm.make(edit self, membership: Membership) {
  @memberships.push(membership)
  for id in 0..membership.quorums.acceptor_count {
    acceptor = Acceptor<History>.in_membership(id, name, membership)
    @acceptors.push(AcceptorMachine { running: acceptor, disk: FlakyDisk { versions: [acceptor] } })
  }
}

// Picks a move that a proposer on this membership can ask for. It may have been asked for before.
fn Storm.pick_move(edit self, from: Membership) -> Membership {
  known = @memberships.filter(other => other.number > 1 and other.number - from.number is 0 | 1)
  if not known.is_empty() and @rng.chance(0.5) { return known[@rng.below(known.size)] }
  next = from.next(Layout.all[@rng.below(Layout.all.size)].quorums(), "{@memberships.size}")
  @make(next)
  next
}

// A user saves a membership that it's told of, though it may crash first.
fn Storm.tell(edit self, id: Int, membership: Membership) {
  expect @proposers[id].running.membership == membership
  expect @reached.get_or_insert(membership.number, membership) == membership
  if not @rng.chance(@fault_rate) { @proposers[id].saved_membership = membership }
}

// A user erases all that README.md allows, once its move to `goal` has ended in `reached`.
fn Storm.erase(edit self, reached: Membership, goal: Membership) {
  @oldest = max(@oldest, reached.number)
  for edit machine in @acceptors {
    has_lost = goal != reached and machine.running.setup == Setup.in_membership(name, goal)
    if has_lost or not is_kept(machine.running, reached) { machine.is_erased = true }
  }
}

fn FlakyDisk.save(edit self, edit rng: random.Rng, fault_rate: F64, take value: T) {
  if rng.chance(fault_rate) {
    @versions.push(value)
    fail DiskFull {}
  }

  @versions = [value]
}

fn FlakyDisk.read(self, edit rng: random.Rng) -> T { @versions[rng.below(@versions.size)] }

fn Storm.broadcast(edit self, request: Request<History>) {
  if @rng.chance(@fault_rate) { return }  // The proposer's own link is down.
  for id in 0..@acceptors.size {
    if @acceptors[id].running.setup != request.setup { continue }
    if request.ask is :accept(_) | :accept_move(_, _) and @rng.chance(@accept_loss) { continue }
    @packets.push(:request(id, request))
  }
}

fn Storm.begin_or_retry(edit self, id: Int) {
  is_new = not @proposers[id].running.is_busy()
  is_move = is_new and @has_moves and @rng.chance(0.25)
  goal = if is_move { some(@pick_move(@proposers[id].running.membership)) } else { none }
  kind: Kind = if is_new and not is_move { @kinds[@rng.below(@kinds.size)] } else { :read }

  edit machine = @proposers[id]
  request = if goal is some(next) {
    machine.running.begin_move(next, round => machine.disk.save(edit @rng, @fault_rate, round))
  } else if kind is :poll {
    machine.running.begin_read(round => machine.disk.save(edit @rng, @fault_rate, round))
  } else if is_new {
    machine.running.begin(round => machine.disk.save(edit @rng, @fault_rate, round))
  } else {
    machine.running.retry(round => machine.disk.save(edit @rng, @fault_rate, round))
  }

  expect machine.disk.versions == [request.ballot().round]
  if is_new {
    machine.change = @changes.size
    was_sent = goal is some(next) and machine.sent_moves.has(next)
    @changes.push(Change {
      number: machine.change,
      kind,
      goal,
      known_at_start: @committed,
      was_sent,
    })
  }

  @broadcast(request)
}

// Delivers a packet's double, which has another name or other settings.
fn Storm.deliver_strange(edit self, packet: Packet) {
  is_foreign = @rng.chance(0.5)
  setup = if is_foreign {
    Setup("flags", @memberships[0].quorums)
  } else {
    Setup(name, Quorums.majority(5))
  }

  match packet {
    :request(id, request) => {
      strange = Request { ..request, setup }
      expect @acceptors[id].running.handle(strange, _ => panic("it saved")) fails Mismatch(_)
    }
    :reply(reply) => {
      edit proposer = @proposers[reply.ballot.proposer].running
      strange = Reply { ..reply, setup }
      if is_foreign or proposer.setup.number == 1 {
        expect proposer.receive(strange, _ => panic("it changed")) fails Mismatch(_)
      } else {
        expect proposer.receive(strange, _ => panic("it changed")) == :wait
      }
    }
  }
}

fn Storm.deliver_one(edit self) {
  at = @rng.below(@packets.size)
  packet = if @rng.chance(@fault_rate) { copy @packets[at] } else { @packets.swap_remove(at) }
  if @rng.chance(@fault_rate) { @deliver_strange(packet) }
  if @rng.chance(@fault_rate) { return }

  match packet {
    :request(id, request) => {
      edit machine = @acceptors[id]
      if machine.is_erased { return }
      reply =
        machine.running.handle(request, next => machine.disk.save(edit @rng, @fault_rate, next))
      if request.ask is :query(_) {
        // What it reports is what its last successful save held.
        var durable = copy machine.disk.versions[0]
        expect durable.handle(request, _ => {}) == reply
      } else {
        expect reply.answer is :refused(_) or machine.disk.versions == [machine.running]
      }

      @packets.push(:reply(reply))
    }
    :reply(reply) => {
      id = if @rng.chance(@fault_rate) {
        @rng.below(@proposers.size)
      } else {
        reply.ballot.proposer
      }

      @deliver_reply(id, reply)
    }
  }
}

fn Storm.deliver_reply(edit self, id: Int, reply: Reply<History>) {
  number = @proposers[id].change
  next = @proposers[id].running.receive(reply, history => {
    expect @changes[number].goal is none and @changes[number].kind != :poll
    if @rng.chance(@fault_rate) { fail Declined {} }
    @changes[number].inputs.push(history)
    @changes[number].apply(history)
  })

  match next {
    :wait => {}
    :outbid => expect @proposers[id].running.is_busy()
    :send(request) => {
      edit change = @changes[number]
      if change.goal is some(goal) {
        if request.ask is :accept_move(_, named) and named.value == goal {
          change.was_sent = true
          @proposers[id].sent_moves.push(goal)
        }
      } else if request.ask is :accept(_)
          and request.setup.number == @proposers[id].running.membership.number {
        change.was_sent = true
      }

      @broadcast(request)
    }
    :moved(membership) => @tell(id, membership)
    :done(outcome) => {
      @record(number, outcome)
      home = @proposers[id].running.membership
      if outcome is :move_committed(told) | :lost(told) {
        @tell(id, told)
        if @rng.chance(0.3) {
          @erase(told, @changes[number].goal else panic("it's a move"))
        }
      }

      // Whichever membership a change commits in is the only one with its number.
      expect @reached.get_or_insert(home.number, home) == home
    }
  }
}

fn Storm.step(edit self) {
  id = @rng.below(@proposers.size)
  if @packets.is_empty() or @rng.chance(0.04) { @begin_or_retry(id) } else { @deliver_one() }

  if @rng.chance(@fault_rate / 10.0) and @proposers[id].running.is_busy() {
    // The user gives up, perhaps because an outage has lost everything that was on its way.
    if @rng.chance(0.5) { @packets.clear() }
    @record(@proposers[id].change, @proposers[id].running.give_up())
  }

  if @rng.chance(@fault_rate / 10.0) {
    edit machine = @proposers[id]
    round = machine.disk.read(edit @rng)
    machine.running = Proposer.in_membership(id, name, machine.saved_membership, [], round)
    machine.sent_moves.clear()
  }

  // A user hands its proposer the latest membership, or any at all.
  if @has_moves and @rng.chance(0.03) {
    handed = if @rng.chance(0.8) { @latest() } else { @memberships[@rng.below(@memberships.size)] }
    @proposers[id].running.use_membership(handed) catch ProposerError.not_next {}
  }

  if @rng.chance(@fault_rate) {
    edit machine = @acceptors[@rng.below(@acceptors.size)]
    machine.running = machine.disk.read(edit @rng)
  }
}

fn Storm.latest(self) -> Membership {
  @reached[@reached.keys().max() else panic("it has the first")]
}

fn starts_with(history: History, start: History) -> Bool {
  history.first_items(start.size) == start
}

fn Storm.record(edit self, number: Int, outcome: Outcome<History>) {
  edit change = @changes[number]
  expect change.outcome is none
  change.outcome = outcome
  if change.goal is some(goal) {
    expect match outcome {
      :move_committed(reached) => reached == goal
      :lost(winner) => winner != goal and winner.number == goal.number
      :unapplied => not change.was_sent
      :uncertain => true
      :committed(_) => false
    }
  } else {
    is_quick = change.kind is :poll and outcome is :committed(_) and not change.was_sent
    expect is_quick or (outcome is :unapplied) == not change.was_sent
    expect outcome is :committed(_) | :unapplied | :uncertain
  }

  if outcome is :committed(commit) {
    expect change.kind is :poll or change.inputs.has(commit.before)
    expect commit.after == change.apply(commit.before)
    expect starts_with(commit.before, change.known_at_start)
    expect starts_with(commit.after, @committed) or starts_with(@committed, commit.after)
    if commit.after.size > @committed.size { @committed = commit.after }
  }
}

// Movers give up. A user whose proposer is on a membership that's gone, or that the register may
// never have reached, hands it one that's good.
fn Storm.stop_moving(edit self) {
  @has_moves = false
  for id in 0..@proposers.size {
    edit machine = @proposers[id]
    if machine.running.is_busy() and @changes[machine.change].goal is not none {
      @record(machine.change, machine.running.give_up())
    }
  }

  while not @packets.is_empty() { @deliver_one() }
  for edit machine in @proposers {
    home = machine.running.membership
    if home.number < @oldest or @reached.get(home.number) != home {
      machine.running.use_membership(@reached[@oldest])
    }
  }
}

// With no more faults, each proposer in turn has to commit within two rounds, and two more for each
// move that it's behind. The first may be needed to learn of a higher ballot.
fn Storm.calm_down(edit self) {
  @fault_rate = 0.0
  @accept_loss = 0.0
  if @has_moves { @stop_moving() }
  highest = @memberships.map(membership => membership.number).max() else panic("it has the first")
  for id in 0..@proposers.size {
    for _ in 0..2 + 2 * (highest - @proposers[id].running.membership.number) {
      while not @packets.is_empty() { @deliver_one() }
      @begin_or_retry(id)
      while not @packets.is_empty() { @deliver_one() }
      if not @proposers[id].running.is_busy() { break }
    }

    expect @changes[@proposers[id].change].outcome is some(:committed(_))
  }
}

fn storm(layout: Layout, seed: Int, weather: Weather, steps: Int) -> Storm {
  var world = Storm(layout, seed, weather)
  for _ in 0..steps {
    (world.step() catch DiskFull {} {}) catch Declined {} {}
  }

  world.calm_down()

  for number, change in world.changes {
    times = world.committed.count(applied => applied == number)
    match change.outcome {
      // A compare-and-set that was reported as not matching mustn't have been set by another round.
      some(:committed(commit)) => expect times == if change.alters(commit.before) { 1 } else { 0 }
      some(:unapplied | :move_committed(_) | :lost(_)) => expect times == 0
      some(:uncertain) | none => expect times <= 1
    }
  }

  world
}

test "every outcome fits one history, whatever fails" (seed: Int) {
  for layout in Layout.all { _ = storm(layout, seed, rough, steps: 600) }
}

test "reads and compare-and-sets fit one history, whatever fails" (seed: Int) {
  for layout in Layout.all {
    _ = storm(layout, seed, mixed, steps: 600)
    _ = storm(layout, seed, Weather { ..rough, kinds: mixed.kinds }, steps: 600)
  }
}

test "rivals all commit exactly once if nothing fails" (seed: Int) {
  for layout in Layout.all {
    world = storm(layout, seed, fair, steps: 300)
    expect world.committed.sorted() == List.filled_by(world.changes.size, number => Int(number))
  }
}

test "one history goes on across moves, rival moves and erased acceptors" (seed: Int) {
  for layout in Layout.all {
    _ = storm(layout, seed, restless, steps: 1000)
    _ = storm(layout, seed, Weather { ..rough, has_moves: true }, steps: 600)
  }
}

test "plain reads fit one history, with or without moves" (seed: Int) {
  for layout in Layout.all {
    for weather in [rough, mixed, restless] {
      _ = storm(layout, seed, Weather { ..weather, kinds: polling }, steps: 600)
    }
  }
}

fn Change.ending(self) -> Str {
  match @outcome {
    some(:committed(_) | :move_committed(_)) => "committed"
    some(:lost(_)) => "lost"
    some(:unapplied) => "unapplied"
    some(:uncertain) => "uncertain"
    none => "crashed"
  }
}

test "a long storm moves many times, and its moves end in every way" {
  world = storm(:three, seed: 1, restless, steps: 30_000)
  moves = world.changes.filter(change => change.goal is not none)
  expect Set<Text>.of(moves.map(change => "{change.ending()}")).size == 5
  expect world.oldest > 10 and world.committed.size > 20
}

test "a long storm has plain reads that end in every way, with and without sending a value" {
  world =
    storm(each(Layout.three, :grid), seed: 1, Weather { ..mixed, kinds: polling }, steps: 30_000)
  polls = world.changes.filter(change => change.kind is :poll)
  expect Set<(Text, Bool)>.of(polls.map(poll => ("{poll.ending()}", poll.was_sent))).size == 6
}

test "a long storm reaches every kind of ending" {
  world = storm(each(Layout.all), seed: 1, rough, steps: 30_000)
  var endings = Set<(Text, Bool)>()
  for number, change in world.changes {
    endings.add((change.ending(), world.committed.has(number)))
  }

  // Uncertain and crashed changes can each go either way.
  expect endings.size == 6
}

test "a long storm has compare-and-sets whose rounds disagree, and they end either way" {
  world = storm(each(Layout.three, :four, :grid), seed: 1, mixed, steps: 60_000)
  var endings = Set<Bool>()
  for change in world.changes {
    some(:committed(commit)) = change.outcome else continue
    matched = change.alters(commit.before)
    if change.inputs.any(input => change.alters(input) != matched) { endings.add(matched) }
  }

  expect endings.size == 2
}
