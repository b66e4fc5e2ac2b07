// Pollers have to leave room for a slow writer. In simulated time, five machines near the acceptors
// poll every 100 ms, while a sixth, 20 ms away, allows itself four rounds for each change or move.
// Each message is a little late by its own amount, so a poll sometimes finds a value that only one
// acceptor has yet.

import random
import register { AcceptorId, Outcome, Reply, Request }
import ./helpers { three }
import ./world { User, World }

const writer = 0
const max_rounds = 4

type Event =
  | start(Size)
  | retry(Size, Int)
  | request(AcceptorId, Request<Text>)
  | reply(Reply<Text>)

// Times are in microseconds.
data Timed { at: Int, event: Event }

type Scene {
  rng: random.Rng,
  has_moves: Bool,
  world: World = World(),
  users: List<User> = List.filled_by(6, id => User(id)),
  events: Heap<Timed> = Heap(),
  now: Int = 0,
  // How many rounds each user's change has had, apart from those that follow a `moved`.
  rounds: List<Int> = List.filled(6, 0),
  written: List<Outcome<Text>> = [],
  polled: List<Outcome<Text>> = [],
}

fn is_sooner(a: Timed, b: Timed) -> Bool { a.at < b.at }

fn Scene.schedule(edit self, delay: Int, take event: Event) {
  @events.push(Timed { at: @now + delay, event }, is_sooner)
}

fn Scene.travel_time(edit self, id: Int) -> Int {
  (if id == writer { 20_000 } else { 200 }) + @rng.below(2000)
}

fn Scene.send(edit self, id: Size) {
  while @users[id].outbox.pop_front() is some((acceptor, request)) {
    @schedule(@travel_time(id), :request(acceptor, request))
  }
}

fn Scene.start(edit self, id: Size) {
  @rounds[id] = 1
  if id != writer {
    @users[id].begin_read()
  } else if @has_moves {
    // After giving up, it asks for the same move again.
    next = @users[id].proposer.membership.next(three, "")
    if not @world.acceptors.any(found => found.setup.number == next.number) { @world.make(next) }
    @users[id].begin_move(next)
  } else {
    @users[id].begin("x")
  }

  @send(id)
}

fn Scene.end(edit self, id: Size, outcome: Outcome<Text>) {
  if id == writer { @written.push(outcome) } else { @polled.push(outcome) }
  @schedule(100_000, :start(id))
}

fn Scene.receive(edit self, reply: Reply<Text>) {
  id = reply.ballot.proposer
  match @users[id].proposer.receive(reply, value => value + "x") {
    :wait => {}
    :send(request) => @users[id].send(request)
    :moved(_) => @users[id].retry()
    :outbid => @schedule(@rng.below(20_000 << @rounds[id]), :retry(id, @users[id].round))
    :done(outcome) => @end(id, outcome)
  }

  @send(id)
}

fn Scene.retry(edit self, id: Size) {
  if @rounds[id] == max_rounds { return @end(id, @users[id].proposer.give_up()) }
  @rounds[id] += 1
  @users[id].retry()
  @send(id)
}

fn play(seed: Int, has_moves: Bool, count: Int) -> Scene {
  var scene = Scene { rng: random.new(seed), has_moves }
  for id in 0..6 { scene.schedule(scene.rng.below(100_000), :start(id)) }
  while scene.written.size < count {
    Timed { at, event } = scene.events.pop(is_sooner) else panic("the pollers never stop")
    scene.now = at
    match event {
      :start(id) => scene.start(id)
      :retry(id, round) => if scene.users[id].proposer.is_busy()
          and scene.users[id].round == round {
        scene.retry(id)
      }
      :request(id, request) => {
        reply = scene.world.ask(id, request)
        scene.schedule(scene.travel_time(reply.ballot.proposer), :reply(reply))
      }
      :reply(reply) => scene.receive(reply)
    }
  }

  scene
}

test "among five pollers, every change commits, and so does every poll" {
  scene = play(seed: each(0..5), has_moves: false, count: 35)
  expect scene.written.all(outcome => outcome is :committed(_))
  expect scene.polled.size > 200 and scene.polled.all(outcome => outcome is :committed(_))
}

// Each poller follows each move as a change does, which can outbid the mover.
test "among five pollers, most moves commit in four rounds, even one straight after another" {
  scene = play(seed: each(0..3), has_moves: true, count: 50)
  expect scene.written.count(outcome => outcome is :move_committed(_)) >= 43
}
