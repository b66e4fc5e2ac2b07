// Two operators change one configuration, which three acceptors hold. The machines all run in this
// process, but each saves to its own file, so a second run carries on from the first.

import bytes { Bytes }
import cli
import io
import register {
  Acceptor, AcceptorId, Outcome, Proposer, Quorums, Reply, Request, Round, round_from_json,
  round_from_old, round_to_json,
}
import tasks

const folder: Path = "tmp/demo"
const register_name = "config"
const acceptor_count = 3
const max_rounds = 4

// Shows each way that a change to a replicated register can end.
data Options { command: Command? }

type Command =
  | upgrade  // bring over the files of an earlier build

Options is cli.Cli { command as "COMMAND" }

data Config is Bytes { primary: Text, workers: Int }

fn read(name: Str) -> List<u8> { io.read("{folder}/{name}") }

// `io.save` returns once the file would survive a power cut.
fn save(name: Str, state: [u8]) { io.save("{folder}/{name}", state) }

// A missing file is taken to mean a first run. A machine that has lost its file mustn't be started.
fn load_acceptor(id: AcceptorId, quorums: Quorums) -> Acceptor<Config> {
  saved = read("acceptor-{id}") catch io.Error { reason: :missing, .. } {
    return Acceptor.new(id, register_name, quorums)
  }

  Acceptor.from_bytes(saved, id, register_name, quorums)
}

fn load_round(name: Str) -> Round {
  saved = read(name) catch io.Error { reason: :missing, .. } { return 0 }
  round_from_json(saved)
}

// Stands in for your network. `cut_off` lists the acceptors that can't be reached.
type Network {
  acceptors: List<Acceptor<Config>>,
  cut_off: List<Int> = [],
  loses_acceptances: Bool = false,
  replies: Deque<Reply<Config>> = Deque(),
}

fn Network.start(quorums: Quorums) -> Network {
  var acceptors = List<Acceptor<Config>>()
  for id in 0..acceptor_count { acceptors.push(load_acceptor(id, quorums)) }

  Network { acceptors }
}

fn Network.send_to_all(edit self, request: Request<Config>) {
  for edit acceptor in @acceptors {
    if @cut_off.has(acceptor.id) { continue }
    reply = acceptor.handle(request, next => save("acceptor-{next.id}", next.to_bytes())) catch e {
      // To the proposer, this is a lost request. The other acceptors may still make a quorum.
      Log.line("acceptor {acceptor.id} doesn't reply: {e}")
      continue
    }

    if not (@loses_acceptances and reply.answer is :accepted) { @replies.push_back(reply) }
  }
}

type Operator { name: Text, proposer: Proposer<Config> }

fn Operator.start(id: Int, quorums: Quorums) -> Operator {
  name = "proposer-{id}"
  initial = Config { primary: "oslo", workers: 1 }
  Operator {
    name,
    proposer: Proposer.new(id, register_name, quorums, initial, saved_round: load_round(name)),
  }
}

// Takes one change to its end. It only fails if the change couldn't begin.
fn Operator.update(
  edit self,
  edit network: Network,
  change: fn(Config) -> Config,
) -> Outcome<Config> {
  claim if fails { Network.send_to_all never called }
  claim @proposer.is_busy() == old @proposer.is_busy()

  var request = @proposer.begin(round => save(@name, round_to_json(round)))

  // From here on the change may take effect, so the caller needs an outcome and not a failure.
  for attempt in 0..max_rounds {
    if attempt > 0 {
      // The pause is random, so that rivals don't keep outbidding each other.
      _ = tasks.sleep(Duration.from_ms(Random.below(10 << attempt)))
      request = @proposer.retry(round => save(@name, round_to_json(round))) catch e {
        Log.line("{@name} can't retry: {e}")
        break
      }
    }

    network.send_to_all(request)

    // With a real network, wait for replies until a deadline.
    while network.replies.pop_front() is some(reply) {
      next = @proposer.receive(reply, change) catch e {
        Log.line("{@name} ignores a reply: {e}")
        continue
      }

      match next {
        :wait | :outbid => {}
        :send(accept) => network.send_to_all(accept)
        :done(outcome) => return outcome
      }
    }
  }

  @proposer.give_up()
}

fn report(action: Str, outcome: Outcome<Config>) {
  Console.print(match outcome {
    :committed(commit) =>
      "{action}: committed, with primary {commit.after.primary} and {commit.after.workers} workers"
    :unapplied => "{action}: unapplied"
    :uncertain => "{action}: uncertain"
  })
}

fn add_worker(config: Config) -> Config { Config { ..config, workers: config.workers + 1 } }

fn run(quorums: Quorums) {
  // No machine is made anew, so each carries on from what its file held.
  claim Acceptor.new never called
  claim before Proposer.new(_, _, _, _, round) {
    last round_from_json returned loaded and loaded == round
  }

  var network = Network.start(quorums)
  var ann = Operator.start(1, quorums)
  var bo = Operator.start(2, quorums)

  report("Ann adds a worker", ann.update(edit network, add_worker))

  network.cut_off = [0]
  report("Bo moves to Lima, with one acceptor down", bo.update(edit network, config => Config {
    ..config,
    primary: "lima",
  }))

  network.cut_off = [0, 1]
  report("Ann adds a worker, with two down", ann.update(edit network, add_worker))

  network.cut_off = []
  network.loses_acceptances = true
  report("Ann adds a worker, but replies are lost", ann.update(edit network, add_worker))

  // A read is a change that returns what it's handed. Ann's last change was applied just once,
  // though she retried it.
  network.loses_acceptances = false
  report("Bo reads", bo.update(edit network, config => config))
}

// It leaves alone any file that isn't an earlier build's, so it's safe to run again.
fn upgrade(quorums: Quorums) {
  for id in 0..acceptor_count {
    name = "acceptor-{id}"
    saved = read(name)
    acceptor = Acceptor<Config>.from_old_bytes(saved, id, register_name, quorums) catch _ {
      continue
    }

    save(name, acceptor.to_bytes())
  }

  for id in 1..=2 {
    name = "proposer-{id}"
    saved = read(name)
    round = round_from_old(saved) catch _ { continue }
    save(name, round_to_json(round))
  }
}

fn main() -> u8 {
  options = cli.read<Options>("demo") catch e { return cli.report(e) }
  io.make_folders(folder)
  _lock = io.lock(folder)
  quorums = Quorums.majority(acceptor_count)
  match options.command {
    none => run(quorums)
    some(:upgrade) => upgrade(quorums)
  }

  0
}
