// Two operators change one configuration, which three acceptors hold. The machines all run in this
// process, but each saves to its own file, so each run carries on from the last. Before the
// first, run it with `init`.

import bytes { Bytes }
import cli
import io
import register {
  Acceptor, AcceptorId, Outcome, Proposer, ProposerId, Quorums, Reply, Request, Round,
}
import tasks
import register/storage { LoadError, round_from_json, round_from_old, round_to_json }

const folder: Path = "tmp/demo"
const register_name = "config"
const acceptor_count = 3
const proposer_ids = [1, 2]
const max_rounds = 4

// Shows each way that a change to a replicated register can end.
data Options { command: Command? }

type Command =
  | init     // make every machine's first file
  | upgrade  // bring over the files of an earlier build

Options is cli.Cli { command as "COMMAND" }

data Config is Bytes { primary: Text, workers: Int }

type FileError = unloadable(Path, LoadError) | exists(Path)

FileError is Shown {
  fn text(self) -> LogLine {
    match self {
      :unloadable(file, reason) => "{file}: {reason}"
      :exists(file) => "{file} already exists, so nothing was made"
    }
  }
}

fn acceptor_file(id: AcceptorId) -> Path { "{folder}/acceptor-{id}" }
fn proposer_file(id: ProposerId) -> Path { "{folder}/proposer-{id}" }

// `io.save` returns once the file would survive a power cut.
fn save_acceptor(acceptor: Acceptor<Config>) {
  io.save(acceptor_file(acceptor.id), storage.to_bytes(acceptor))
}

fn save_round(id: ProposerId, round: Round) { io.save(proposer_file(id), round_to_json(round)) }

// These two fail if the file is missing. A machine that started afresh could undo a commit.
fn load_acceptor(id: AcceptorId, quorums: Quorums) -> Acceptor<Config> {
  file = acceptor_file(id)
  storage.from_bytes<Acceptor<Config>>(
    io.read(file),
    id,
    register_name,
    quorums,
  ) catch LoadError(e) {
    fail FileError.unloadable(file, e)
  }
}

fn load_round(id: ProposerId) -> Round {
  file = proposer_file(id)
  round_from_json(io.read(file)) catch LoadError(e) { fail FileError.unloadable(file, e) }
}

// Stands in for your network. `cut_off` lists the acceptors that can't be reached.
type Network {
  acceptors: List<Acceptor<Config>>,
  cut_off: List<Int> = [],
  loses_acceptances: Bool = false,
  replies: Deque<Reply<Config>> = Deque(),
}

fn Network.start(quorums: Quorums) -> Network {
  var acceptors = List<Acceptor<Config>>()
  for id in 0..acceptor_count {
    acceptor = load_acceptor(id, quorums) catch e {
      // Its file is left for someone to look at. The other acceptors may still make a quorum.
      Log.line("acceptor {id} is down: {e}")
      continue
    }

    acceptors.push(acceptor)
  }

  Network { acceptors }
}

fn Network.send_to_all(edit self, request: Request<Config>) {
  for edit acceptor in @acceptors {
    if @cut_off.has(acceptor.id) { continue }
    reply = acceptor.handle(request, next => save_acceptor(next)) catch e {
      // To the proposer, this is a lost request. The other acceptors may still make a quorum.
      Log.line("acceptor {acceptor.id} doesn't reply: {e}")
      continue
    }

    if not (@loses_acceptances and reply.answer is :accepted) { @replies.push_back(reply) }
  }
}

type Operator { id: ProposerId, proposer: Proposer<Config> }

fn Operator.start(id: ProposerId, quorums: Quorums) -> Operator {
  initial = Config { primary: "oslo", workers: 1 }
  Operator {
    id,
    proposer: Proposer.new(id, register_name, quorums, initial, saved_round: load_round(id)),
  }
}

// Takes one change to its end. It only fails if the change couldn't begin.
fn Operator.update(
  edit self,
  edit network: Network,
  change: fn(Config) -> Config,
) -> Outcome<Config> {
  claim if fails { Network.send_to_all never called }
  claim @proposer.is_busy() == old @proposer.is_busy()

  var request = @proposer.begin(round => save_round(@id, round))

  // From here on the change may take effect, so the caller needs an outcome and not a failure.
  for attempt in 0..max_rounds {
    if attempt > 0 {
      // The pause is random, so that rivals don't keep outbidding each other.
      _ = tasks.sleep(Duration.from_ms(Random.below(10 << attempt)))
      request = @proposer.retry(round => save_round(@id, round)) catch e {
        Log.line("proposer {@id} can't retry: {e}")
        break
      }
    }

    network.send_to_all(request)

    // With a real network, wait for replies until a deadline.
    while network.replies.pop_front() is some(reply) {
      next = @proposer.receive(reply, change) catch e {
        Log.line("proposer {@id} ignores a reply: {e}")
        continue
      }

      match next {
        :wait | :outbid | :moved(_) => {}
        :send(accept) => network.send_to_all(accept)
        :done(outcome) => return outcome
      }
    }
  }

  @proposer.give_up()
}

fn report(action: Str, outcome: Outcome<Config>) {
  Console.print(match outcome {
    :committed(commit) =>
      "{action}: committed, with primary {commit.after.primary} and {commit.after.workers} workers"
    :move_committed(membership) => "{action}: committed, with membership {membership.number}"
    :lost(winner) => "{action}: lost, to another membership {winner.number}"
    :unapplied => "{action}: unapplied"
    :uncertain => "{action}: uncertain"
  })
}

fn add_worker(config: Config) -> Config { Config { ..config, workers: config.workers + 1 } }

fn run(quorums: Quorums) {
  // No machine is made anew, so each carries on from what its file held.
  claim Acceptor.new never called
  claim before Proposer.new(_, _, _, _, round) {
    last round_from_json returned loaded and loaded == round
  }

  var network = Network.start(quorums)
  var ann = Operator.start(1, quorums)
  var bo = Operator.start(2, quorums)

  report("Ann adds a worker", ann.update(edit network, add_worker))

  network.cut_off = [0]
  report("Bo moves to Lima, with one acceptor down", bo.update(edit network, config => Config {
    ..config,
    primary: "lima",
  }))

  network.cut_off = [0, 1]
  report("Ann adds a worker, with two down", ann.update(edit network, add_worker))

  network.cut_off = []
  network.loses_acceptances = true
  report("Ann adds a worker, but replies are lost", ann.update(edit network, add_worker))

  // A read is a change that returns what it's handed. Ann's last change was applied just once,
  // though she retried it.
  network.loses_acceptances = false
  report("Bo reads", bo.update(edit network, config => config))
}

// Makes every machine's first file. The proposers' come last, so that no run can make a change
// after an `init` that was cut short.
fn init(quorums: Quorums) {
  files = List.filled_by(acceptor_count, id => acceptor_file(id))
    + proposer_ids.map(id => proposer_file(id))
  for file in files {
    if io.exists(file) { fail FileError.exists(file) }
  }

  for id in 0..acceptor_count { save_acceptor(Acceptor.new(id, register_name, quorums)) }
  for id in proposer_ids { save_round(id, 0) }
}

// Brings over each file that an earlier build left, and leaves any other as it is, so it's safe to
// run again. It returns whether every machine can now start.
fn upgrade(quorums: Quorums) -> Bool {
  claim Acceptor.new never called

  var is_complete = true
  for id in 0..acceptor_count {
    upgrade_acceptor(id, quorums) catch e {
      Log.line("acceptor {id} wasn't upgraded: {e}")
      is_complete = false
    }
  }

  for id in proposer_ids {
    upgrade_round(id) catch e {
      Log.line("proposer {id} wasn't upgraded: {e}")
      is_complete = false
    }
  }

  is_complete
}

fn upgrade_acceptor(id: AcceptorId, quorums: Quorums) {
  saved = io.read(acceptor_file(id))
  save_acceptor(storage.from_old_bytes(saved, id, register_name, quorums)) catch LoadError(_) {
    _ = load_acceptor(id, quorums)  // This fails unless it was already brought over.
  }
}

fn upgrade_round(id: ProposerId) {
  saved = io.read(proposer_file(id))
  save_round(id, round_from_old(saved)) catch LoadError(_) { _ = load_round(id) }
}

fn main() -> u8 {
  options = cli.read<Options>("demo") catch e { return cli.report(e) }
  io.make_folders(folder)
  _lock = io.lock(folder)
  quorums = Quorums.majority(acceptor_count)
  match options.command {
    none => run(quorums)
    some(:init) => init(quorums)
    some(:upgrade) => if not upgrade(quorums) { return 1 }
  }

  0
}
