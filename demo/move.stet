// The `move` command, which takes the register to three new acceptors. It may be cut short
// anywhere, and any file may have been lost, so it works out afresh each time how far the last move
// got.

part of main

// Which move to ask for. `from` is only later than `saved` if the membership's file is lost or
// behind.
data Plan { saved: Membership, from: Membership, next: Membership }

// Returns whether the move committed, and its membership has the latest value.
fn move(quorums: Quorums) -> Bool {
  // Missing files don't show that acceptors are new. Only the register can say where it has been.
  claim before Acceptor.in_membership(_, _, _) { last Operator.read returned :committed(_) }

  // Nor does a move's outcome show that the register is still there.
  claim if succeeds and result { last Operator.read returned :committed(_) }

  plan = plan_move(quorums)
  var network = Network.start(plan.from), ann = Operator.start(1, plan.from)
  is_ready = ann.get_ready(edit network, plan)
  outcome = if is_ready { ann.move_to(edit network, plan.next) } else { :unapplied }

  // This comes first, since whoever reads that it committed may remove the old acceptors' files.
  if outcome is :move_committed(reached) | :lost(reached) { save_membership(reached) }
  report("Ann moves to new acceptors", outcome)
  outcome is :move_committed(_)
}

// Goes on from the saved membership, unless files show that a later move has to be finished.
fn plan_move(quorums: Quorums) -> Plan {
  saved = load_membership(membership_file, quorums)
  last = last_made(quorums)
  from = if last > saved.number + 1 { numbered(last - 1, quorums) } else { copy saved }
  Plan { saved, from, next: numbered(from.number + 1, quorums) }
}

// The highest number that any membership's files are known to have been made for.
fn last_made(quorums: Quorums) -> MembershipNumber {
  var last = load_membership(next_membership_file, quorums).number
  for name in io.list_names(folder) {
    if membership_number_in(name) is some(number) and number > last { last = number }
  }

  last
}

// Makes the new acceptors if they've never been made, and returns whether the move may be asked
// for. It mustn't be while they're half made, since one's promise would make the rest count as
// lost.
fn Operator.get_ready(edit self, edit network: Network, plan: Plan) -> Bool {
  Plan { saved, next, .. } = plan
  survey = @survey(edit network, next)
  if survey is :no_value {
    return is_recorded(next) or @finds_value_in(edit network, next)
  }

  if @proposer.membership != saved { save_membership(@proposer.membership) }
  if is_recorded(next) { return true }

  // If they've been used, or a move to them has been proposed, then it's the record that was lost.
  if not has_used_files(next) and survey is :no_proposal { make_acceptors(next) }
  record(next)
  true
}

// What a read showed: whether it committed, and if so, whether any acceptor holds a move's
// proposal.
type Survey = no_value | no_proposal | proposal

fn Operator.survey(edit self, edit network: Network, next: Membership) -> Survey {
  var is_proposed = false
  outcome = @read(edit network, reply => if holds_move_to(next, reply) { is_proposed = true })
  if outcome is not :committed(_) { return :no_value }

  // A read ends at a quorum, but one late answer may be the only sign of the move.
  is_proposed_late = network.replies.any(reply => holds_move_to(next, reply))
  if is_proposed or is_proposed_late { :proposal } else { :no_proposal }
}

fn holds_move_to(next: Membership, reply: Reply<Config>) -> Bool {
  reply.answer is :holds_move(_, named) and named.value == next
}

// Whether a move has already brought the register there. A read leaves no mark on an empty
// acceptor.
fn Operator.finds_value_in(edit self, edit network: Network, next: Membership) -> Bool {
  @proposer.use_membership(next)
  @read(edit network) is :committed(_)
}

// The record says that all of a membership's acceptors have been made. From then on, a file that's
// missing is a lost machine, and isn't made again.
fn record(next: Membership) { io.save(next_membership_file, membership_to_json(next)) }

fn is_recorded(next: Membership) -> Bool {
  load_membership(next_membership_file, next.quorums).number >= next.number
}

fn empty_acceptors(next: Membership) -> List<Acceptor<Config>> {
  List.filled_by(acceptor_count, id => Acceptor<Config>.in_membership(id, register_name, next))
}

fn make_acceptors(next: Membership) {
  for acceptor in empty_acceptors(next) { save_acceptor(acceptor) }
}

// It reads every file, so that the move fails if any can't be read.
fn has_used_files(next: Membership) -> Bool {
  var has_used = false
  for acceptor in empty_acceptors(next) {
    file = acceptor_file(next.text, acceptor.id)
    if io.exists(file) and io.read(file) != storage.to_bytes(acceptor) { has_used = true }
  }

  has_used
}

// Asks for the move, and only calls it committed once it has read the value in the new membership.
fn Operator.move_to(edit self, edit network: Network, next: Membership) -> Outcome<Config> {
  request = @proposer.begin_move(next, round => save_round(@id, round))
  outcome = @finish(edit network, request, config => config)
  if outcome is not :move_committed(_) { return outcome }

  // The register may have gone on to a membership whose files are all lost.
  is_there = @read(edit network) is :committed(_) and @proposer.membership == next
  if is_there { outcome } else { :uncertain }
}
