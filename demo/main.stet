// Two operators change one configuration, which three acceptors hold. The machines all run in this
// process, but each saves to its own file, so each run carries on from the last. Before the
// first, run it with `init`. Run it with `move` to replace the acceptors.

import bytes { Bytes }
import cli
import io
import register {
  Acceptor, AcceptorId, Membership, MembershipNumber, Outcome, Proposer, ProposerId, Quorums, Reply,
  Request, Round, Setup,
}
import tasks
import register/storage {
  LoadError, membership_from_json, membership_to_json, round_from_json, round_from_old,
  round_to_json,
}

const folder: Path = "tmp/demo"
const membership_file: Path = "{folder}/membership"
const next_membership_file: Path = "{folder}/next-membership"
const register_name = "config"
const acceptor_count = 3
const proposer_ids = [1, 2]
const max_rounds = 4

// Shows each way that a change to a replicated register can end.
data Options { command: Command? }

type Command =
  | init     // make every machine's first file
  | move     // move the register to three new acceptors
  | upgrade  // bring over the files of an earlier build

Options is cli.Cli { command as "COMMAND" }

data Config is Bytes { primary: Text, workers: Int }

type FileError = unloadable(Path, LoadError) | exists(Path)

FileError is Shown {
  fn text(self) -> LogLine {
    match self {
      :unloadable(file, reason) => "{file}: {reason}"
      :exists(file) => "{file} already exists, so nothing was made"
    }
  }
}

// A membership's text says where its acceptors are. Here, it's how their files' names begin.
fn acceptor_file(text: Str, id: AcceptorId) -> Path { "{folder}/{text}acceptor-{id}" }
fn proposer_file(id: ProposerId) -> Path { "{folder}/proposer-{id}" }

// The membership that a move makes with this number.
fn numbered(number: MembershipNumber, quorums: Quorums) -> Membership {
  Membership { number, quorums, text: "m{number}-" }
}

// That number, if this is the name of one of its acceptors' files.
fn number_in(name: Str) -> Int? {
  (start, rest) = name.cut_text("-acceptor-")
  _ = try rest?.to_int()
  (try start.strip_prefix("m")).to_int()
}

// `io.save` returns once the file would survive a power cut.
fn save_acceptor(acceptor: Acceptor<Config>) {
  io.save(acceptor_file(acceptor.setup.text, acceptor.id), storage.to_bytes(acceptor))
}

fn save_round(id: ProposerId, round: Round) { io.save(proposer_file(id), round_to_json(round)) }

// These two fail if the file is missing. A machine that started afresh could undo a commit.
fn load_acceptor(id: AcceptorId, membership: Membership) -> Acceptor<Config> {
  file = acceptor_file(membership.text, id)
  storage.from_bytes_in<Acceptor<Config>>(
    io.read(file),
    id,
    register_name,
    membership,
  ) catch LoadError(e) {
    fail FileError.unloadable(file, e)
  }
}

fn load_round(id: ProposerId) -> Round {
  file = proposer_file(id)
  round_from_json(io.read(file)) catch LoadError(e) { fail FileError.unloadable(file, e) }
}

// There's no file until the first move. If it's lost, an earlier membership is safe to start from.
fn load_membership(file: Path, quorums: Quorums) -> Membership {
  saved = io.read(file) catch io.Error { reason: :missing, .. } { return Membership.first(quorums) }
  membership_from_json(saved) catch LoadError(e) { fail FileError.unloadable(file, e) }
}

fn save_membership(membership: Membership) {
  io.save(membership_file, membership_to_json(membership))
}

// Stands in for your network. `cut_off` lists the acceptors that can't be reached.
type Network {
  // Every membership here has the same ones.
  quorums: Quorums,
  // The memberships whose acceptors have been started.
  started: List<Membership> = [],
  acceptors: List<Acceptor<Config>> = [],
  // Each membership that an acceptor has told a read that it holds a move to.
  proposed: List<Membership> = [],
  cut_off: List<Int> = [],
  loses_acceptances: Bool = false,
  replies: Deque<Reply<Config>> = Deque(),
}

fn Network.start(membership: Membership) -> Network {
  var network = Network { quorums: membership.quorums }
  network.start_acceptors(membership)
  network
}

fn Network.start_acceptors(edit self, membership: Membership) {
  if @started.has(membership) { return }
  @started.push(membership)
  for id in 0..acceptor_count {
    acceptor = load_acceptor(id, membership) catch e {
      // Its file is left for someone to look at. The other acceptors may still make a quorum.
      Log.line("acceptor {id} is down: {e}")
      continue
    }

    @acceptors.push(acceptor)
  }
}

// Sends a request to every acceptor of the membership that it names, which may be a new one.
fn Network.send_to_all(edit self, request: Request<Config>) {
  Setup { number, text, .. } = request.setup
  @start_acceptors(Membership { number, quorums: @quorums, text })
  for edit acceptor in @acceptors {
    if acceptor.setup != request.setup or @cut_off.has(acceptor.id) { continue }
    reply = acceptor.handle(request, next => save_acceptor(next)) catch e {
      // To the proposer, this is a lost request. The other acceptors may still make a quorum.
      Log.line("acceptor {acceptor.id} doesn't reply: {e}")
      continue
    }

    if reply.answer is :holds_move(_, next) { _ = @proposed.push_unique(next.value) }
    if not (@loses_acceptances and reply.answer is :accepted) { @replies.push_back(reply) }
  }
}

type Operator { id: ProposerId, proposer: Proposer<Config> }

fn Operator.start(id: ProposerId, membership: Membership) -> Operator {
  initial = Config { primary: "oslo", workers: 1 }
  round = load_round(id)
  Operator { id, proposer: Proposer.in_membership(id, register_name, membership, initial, round) }
}

// Takes one change to its end. It only fails if the change couldn't begin.
fn Operator.update(
  edit self,
  edit network: Network,
  change: fn(Config) -> Config,
) -> Outcome<Config> {
  claim if fails { Network.send_to_all never called }
  claim @proposer.is_busy() == old @proposer.is_busy()

  request = @proposer.begin(round => save_round(@id, round))
  @finish(edit network, request, change)
}

// A plain read. Call this to poll.
fn Operator.read(edit self, edit network: Network) -> Outcome<Config> {
  claim if fails { Network.send_to_all never called }
  claim @proposer.is_busy() == old @proposer.is_busy()

  request = @proposer.begin_read(round => save_round(@id, round))
  @finish(edit network, request, config => config)
}

// Sends a change's or a move's first request. From here on it may take effect, so the caller needs
// an outcome and not a failure.
fn Operator.finish(
  edit self,
  edit network: Network,
  request: Request<Config>,
  change: fn(Config) -> Config,
) -> Outcome<Config> {
  require @proposer.is_busy()
  claim succeeds and not @proposer.is_busy()

  network.send_to_all(request)
  for attempt in 0..max_rounds {
    if attempt > 0 {
      // The pause is random, so that rivals don't keep outbidding each other.
      _ = tasks.sleep(Duration.from_ms(Random.below(10 << attempt)))
      if not @retry(edit network) { break }
    }

    // With a real network, wait for replies until a deadline.
    while network.replies.pop_front() is some(reply) {
      next = @proposer.receive(reply, change) catch e {
        Log.line("proposer {@id} ignores a reply: {e}")
        continue
      }

      match next {
        :wait | :outbid => {}
        :send(next_request) => network.send_to_all(next_request)
        :moved(membership) => {
          save_membership(membership) catch e { Log.line("the membership wasn't saved: {e}") }
          _ = @retry(edit network)
        }
        :done(outcome) => return outcome
      }
    }
  }

  @proposer.give_up()
}

// Returns whether a new round has begun.
fn Operator.retry(edit self, edit network: Network) -> Bool {
  claim @proposer.is_busy() == old @proposer.is_busy()

  request = @proposer.retry(round => save_round(@id, round)) catch e {
    Log.line("proposer {@id} can't retry: {e}")
    return false
  }

  network.send_to_all(request)
  true
}

fn report(action: Str, outcome: Outcome<Config>) {
  Console.print(match outcome {
    :committed(commit) =>
      "{action}: committed, with primary {commit.after.primary} and {commit.after.workers} workers"
    :move_committed(membership) => "{action}: committed, with membership {membership.number}"
    :lost(winner) => "{action}: lost, to another membership {winner.number}"
    :unapplied => "{action}: unapplied"
    :uncertain => "{action}: uncertain"
  })
}

fn add_worker(config: Config) -> Config { Config { ..config, workers: config.workers + 1 } }

fn run(quorums: Quorums) {
  // No machine is made anew, so each carries on from what its file held.
  claim Acceptor.new never called
  claim Acceptor.in_membership never called
  claim before Proposer.in_membership(_, _, _, _, round) {
    last round_from_json returned loaded and loaded == round
  }

  membership = load_membership(membership_file, quorums)
  var network = Network.start(membership)
  var ann = Operator.start(1, membership)
  var bo = Operator.start(2, membership)

  report("Ann adds a worker", ann.update(edit network, add_worker))

  network.cut_off = [0]
  report("Bo moves to Lima, with one acceptor down", bo.update(edit network, config => Config {
    ..config,
    primary: "lima",
  }))

  network.cut_off = [0, 1]
  report("Ann adds a worker, with two down", ann.update(edit network, add_worker))

  network.cut_off = []
  network.loses_acceptances = true
  report("Ann adds a worker, but replies are lost", ann.update(edit network, add_worker))

  // Ann's last change was applied just once, though she retried it.
  network.loses_acceptances = false
  report("Bo reads", bo.read(edit network))
}

// Returns whether the move committed, and its membership has the latest value. After a run that was
// cut short, it asks for the same move.
fn move(quorums: Quorums) -> Bool {
  // Missing files don't show that acceptors are new. Only the register can say where it has been.
  claim before Acceptor.in_membership(_, _, _) { last Operator.read returned :committed(_) }

  // Nor does a move's outcome show that the register is still there.
  claim if succeeds and result { last Operator.read returned :committed(_) }

  // If the saved membership is lost or behind, it's the last move that has to be finished.
  saved = load_membership(membership_file, quorums)
  last = last_made(quorums)
  from = if last > saved.number + 1 { numbered(last - 1, quorums) } else { copy saved }
  next = numbered(from.number + 1, quorums)

  action = "Ann moves to new acceptors"
  var network = Network.start(from), ann = Operator.start(1, from)
  if ann.read(edit network) is :committed(_) {
    if ann.proposer.membership != saved { save_membership(ann.proposer.membership) }
    make_acceptors(next, network)
  } else if not is_recorded(next) {
    // They may be only half made. A promise would make the rest count as lost, but a read leaves no
    // mark on an empty acceptor.
    ann.proposer.use_membership(next)
    if ann.read(edit network) is not :committed(_) {
      report(action, :unapplied)
      return false
    }
  }

  request = ann.proposer.begin_move(next, round => save_round(ann.id, round))
  var outcome = ann.finish(edit network, request, config => config)
  if outcome is :move_committed(_) {
    // It may have gone on to a membership whose files are all lost.
    is_there = ann.read(edit network) is :committed(_) and ann.proposer.membership == next
    if not is_there { outcome = :uncertain }
  }

  // This comes first, since whoever reads that it committed may remove the old acceptors' files.
  if outcome is :move_committed(reached) | :lost(reached) { save_membership(reached) }
  report(action, outcome)
  outcome is :move_committed(_)
}

// The highest number that any membership's files are known to have been made for.
fn last_made(quorums: Quorums) -> MembershipNumber {
  var last = load_membership(next_membership_file, quorums).number
  for name in io.list_names(folder) {
    if number_in(name) is some(number) and number > last { last = number }
  }

  last
}

fn is_recorded(next: Membership) -> Bool {
  load_membership(next_membership_file, next.quorums).number >= next.number
}

// Makes a new membership's files, and records that before any request goes to them. From then on, a
// file that's missing is a lost machine, and isn't made again.
fn make_acceptors(next: Membership, network: Network) {
  if is_recorded(next) { return }
  acceptors =
    List.filled_by(acceptor_count, id => Acceptor<Config>.in_membership(id, register_name, next))

  // If one has been used, or a move to them has been proposed, then it's the record that was lost.
  var are_unused = not network.proposed.has(next)
  for acceptor in acceptors {
    file = acceptor_file(next.text, acceptor.id)
    if io.exists(file) and io.read(file) != storage.to_bytes(acceptor) { are_unused = false }
  }

  if are_unused {
    for acceptor in acceptors { save_acceptor(acceptor) }
  }

  io.save(next_membership_file, membership_to_json(next))
}

// Makes every machine's first file. The proposers' come last, so that no run can make a change
// after an `init` that was cut short.
fn init(quorums: Quorums) {
  files = List.filled_by(acceptor_count, id => acceptor_file("", id))
    + proposer_ids.map(id => proposer_file(id))
    + [membership_file, next_membership_file]
  for file in files {
    if io.exists(file) { fail FileError.exists(file) }
  }

  for name in io.list_names(folder) {
    if name.starts_with("m") and name.contains("-acceptor-") {
      fail FileError.exists("{folder}/{name}")
    }
  }

  for id in 0..acceptor_count { save_acceptor(Acceptor.new(id, register_name, quorums)) }
  for id in proposer_ids { save_round(id, 0) }
}

// Brings over each file that an earlier build left, and leaves any other as it is, so it's safe to
// run again. It returns whether every machine can now start.
fn upgrade(quorums: Quorums) -> Bool {
  claim Acceptor.new never called
  claim Acceptor.in_membership never called

  // Once the register has moved, it has no use for the first acceptors.
  has_moved = load_membership(membership_file, quorums).number > 1
  var is_complete = true
  for id in 0..if has_moved { 0 } else { acceptor_count } {
    upgrade_acceptor(id, quorums) catch e {
      Log.line("acceptor {id} wasn't upgraded: {e}")
      is_complete = false
    }
  }

  for id in proposer_ids {
    upgrade_round(id) catch e {
      Log.line("proposer {id} wasn't upgraded: {e}")
      is_complete = false
    }
  }

  is_complete
}

fn upgrade_acceptor(id: AcceptorId, quorums: Quorums) {
  saved = io.read(acceptor_file("", id))
  save_acceptor(storage.from_old_bytes(saved, id, register_name, quorums)) catch LoadError(_) {
    // This fails unless it was already brought over.
    _ = load_acceptor(id, Membership.first(quorums))
  }
}

fn upgrade_round(id: ProposerId) {
  saved = io.read(proposer_file(id))
  save_round(id, round_from_old(saved)) catch LoadError(_) { _ = load_round(id) }
}

fn main() -> u8 {
  options = cli.read<Options>("demo") catch e { return cli.report(e) }
  io.make_folders(folder)
  _lock = io.lock(folder)
  quorums = Quorums.majority(acceptor_count)
  match options.command {
    none => run(quorums)
    some(:init) => init(quorums)
    some(:move) => if not move(quorums) { return 1 }
    some(:upgrade) => if not upgrade(quorums) { return 1 }
  }

  0
}
