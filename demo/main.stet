// Two operators change one configuration, which three acceptors hold. The machines all run in this
// process, but each saves to its own file, so each run carries on from the last. Before the
// first, run it with `init`. Run it with `move` to replace the acceptors.
//
// This file has the ordinary run, and the loop that takes a change to its outcome. Each other
// command has a file of its own.

part files, network, init, move, upgrade

import bytes { Bytes }
import cli
import io
import register {
  Acceptor, AcceptorId, Membership, MembershipNumber, Outcome, Proposer, ProposerId, Quorums, Reply,
  Request, Round, Setup,
}
import tasks
import register/storage {
  LoadError, membership_from_json, membership_to_json, round_from_json, round_from_old,
  round_to_json,
}

const register_name = "config"
const acceptor_count = 3
const proposer_ids = [1, 2]
const max_rounds = 4

// Shows each way that a change to a replicated register can end.
data Options { command: Command? }

type Command =
  | init     // make every machine's first file
  | move     // move the register to three new acceptors
  | upgrade  // bring over the files of an earlier build

Options is cli.Cli { command as "COMMAND" }

data Config is Bytes { primary: Text, workers: Int }

fn main() -> u8 {
  options = cli.read<Options>("demo") catch e { return cli.report(e) }
  io.make_folders(folder)
  _lock = io.lock(folder)
  quorums = Quorums.majority(acceptor_count)
  match options.command {
    none => run(quorums)
    some(:init) => init(quorums)
    some(:move) => if not move(quorums) { return 1 }
    some(:upgrade) => if not upgrade(quorums) { return 1 }
  }

  0
}

fn run(quorums: Quorums) {
  // No machine is made anew, so each carries on from what its file held.
  claim Acceptor.new never called
  claim Acceptor.in_membership never called
  claim before Proposer.in_membership(_, _, _, _, round) {
    last round_from_json returned loaded and loaded == round
  }

  membership = load_membership(membership_file, quorums)
  var network = Network.start(membership)
  var ann = Operator.start(1, membership)
  var bo = Operator.start(2, membership)

  report("Ann adds a worker", ann.update(edit network, add_worker))

  network.cut_off = [0]
  report("Bo moves to Lima, with one acceptor down", bo.update(edit network, config => Config {
    ..config,
    primary: "lima",
  }))

  network.cut_off = [0, 1]
  report("Ann adds a worker, with two down", ann.update(edit network, add_worker))

  network.cut_off = []
  network.loses_acceptances = true
  report("Ann adds a worker, but replies are lost", ann.update(edit network, add_worker))

  // Ann's last change was applied just once, though she retried it.
  network.loses_acceptances = false
  report("Bo reads", bo.read(edit network))
}

fn add_worker(config: Config) -> Config { Config { ..config, workers: config.workers + 1 } }

fn report(action: Str, outcome: Outcome<Config>) {
  Console.print(match outcome {
    :committed(commit) =>
      "{action}: committed, with primary {commit.after.primary} and {commit.after.workers} workers"
    :move_committed(membership) => "{action}: committed, with membership {membership.number}"
    :lost(winner) => "{action}: lost, to another membership {winner.number}"
    :unapplied => "{action}: unapplied"
    :uncertain => "{action}: uncertain"
  })
}

// Someone who changes the register, through a proposer of their own.
type Operator { id: ProposerId, proposer: Proposer<Config> }

fn Operator.start(id: ProposerId, membership: Membership) -> Operator {
  initial = Config { primary: "oslo", workers: 1 }
  round = load_round(id)
  Operator { id, proposer: Proposer.in_membership(id, register_name, membership, initial, round) }
}

// Takes one change to its end. It only fails if the change couldn't begin.
fn Operator.update(
  edit self,
  edit network: Network,
  change: fn(Config) -> Config,
) -> Outcome<Config> {
  claim if fails { Network.send_to_all never called }
  claim @proposer.is_busy() == old @proposer.is_busy()

  request = @proposer.begin(round => save_round(@id, round))
  @finish(edit network, request, change)
}

// A plain read. Call this to poll. `watch` is shown each reply that it gets.
fn Operator.read(
  edit self,
  edit network: Network,
  watch: fn(Reply<Config>) = ignore,
) -> Outcome<Config> {
  claim if fails { Network.send_to_all never called }
  claim @proposer.is_busy() == old @proposer.is_busy()

  request = @proposer.begin_read(round => save_round(@id, round))
  @finish(edit network, request, config => config, watch)
}

fn ignore(_reply: Reply<Config>) {}

// Sends a change's or a move's first request. From here on it may take effect, so the caller needs
// an outcome and not a failure.
fn Operator.finish(
  edit self,
  edit network: Network,
  request: Request<Config>,
  change: fn(Config) -> Config,
  watch: fn(Reply<Config>) = ignore,
) -> Outcome<Config> {
  require @proposer.is_busy()
  claim succeeds and not @proposer.is_busy()

  network.send_to_all(request)
  for attempt in 0..max_rounds {
    if attempt > 0 {
      // The pause is random, so that rivals don't keep outbidding each other.
      _ = tasks.sleep(Duration.from_ms(Random.below(10 << attempt)))
      if not @retry(edit network) { break }
    }

    // With a real network, wait for replies until a deadline.
    while network.replies.pop_front() is some(reply) {
      watch(reply)
      next = @proposer.receive(reply, change) catch e {
        Log.line("proposer {@id} ignores a reply: {e}")
        continue
      }

      match next {
        :wait | :outbid => {}
        :send(next_request) => network.send_to_all(next_request)
        :moved(membership) => {
          save_membership(membership) catch e { Log.line("the membership wasn't saved: {e}") }
          _ = @retry(edit network)
        }
        :done(outcome) => return outcome
      }
    }
  }

  @proposer.give_up()
}

// Returns whether a new round has begun.
fn Operator.retry(edit self, edit network: Network) -> Bool {
  claim @proposer.is_busy() == old @proposer.is_busy()

  request = @proposer.retry(round => save_round(@id, round)) catch e {
    Log.line("proposer {@id} can't retry: {e}")
    return false
  }

  network.send_to_all(request)
  true
}
