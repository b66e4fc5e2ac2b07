// The `move` command, which takes the register to three new acceptors.

part of main

// Returns whether the move committed, and its membership has the latest value. After a run that was
// cut short, it asks for the same move.
fn move(quorums: Quorums) -> Bool {
  // Missing files don't show that acceptors are new. Only the register can say where it has been.
  claim before Acceptor.in_membership(_, _, _) { last Operator.read returned :committed(_) }

  // Nor does a move's outcome show that the register is still there.
  claim if succeeds and result { last Operator.read returned :committed(_) }

  // If the saved membership is lost or behind, it's the last move that has to be finished.
  saved = load_membership(membership_file, quorums)
  last = last_made(quorums)
  from = if last > saved.number + 1 { numbered(last - 1, quorums) } else { copy saved }
  next = numbered(from.number + 1, quorums)

  action = "Ann moves to new acceptors"
  var network = Network.start(from), ann = Operator.start(1, from)
  if ann.read(edit network) is :committed(_) {
    if ann.proposer.membership != saved { save_membership(ann.proposer.membership) }
    make_acceptors(next, network)
  } else if not is_recorded(next) {
    // They may be only half made. A promise would make the rest count as lost, but a read leaves no
    // mark on an empty acceptor.
    ann.proposer.use_membership(next)
    if ann.read(edit network) is not :committed(_) {
      report(action, :unapplied)
      return false
    }
  }

  request = ann.proposer.begin_move(next, round => save_round(ann.id, round))
  var outcome = ann.finish(edit network, request, config => config)
  if outcome is :move_committed(_) {
    // It may have gone on to a membership whose files are all lost.
    is_there = ann.read(edit network) is :committed(_) and ann.proposer.membership == next
    if not is_there { outcome = :uncertain }
  }

  // This comes first, since whoever reads that it committed may remove the old acceptors' files.
  if outcome is :move_committed(reached) | :lost(reached) { save_membership(reached) }
  report(action, outcome)
  outcome is :move_committed(_)
}

// The highest number that any membership's files are known to have been made for.
fn last_made(quorums: Quorums) -> MembershipNumber {
  var last = load_membership(next_membership_file, quorums).number
  for name in io.list_names(folder) {
    if membership_number_in(name) is some(number) and number > last { last = number }
  }

  last
}

fn is_recorded(next: Membership) -> Bool {
  load_membership(next_membership_file, next.quorums).number >= next.number
}

// Makes a new membership's files, and records that before any request goes to them. From then on, a
// file that's missing is a lost machine, and isn't made again.
fn make_acceptors(next: Membership, network: Network) {
  if is_recorded(next) { return }
  acceptors =
    List.filled_by(acceptor_count, id => Acceptor<Config>.in_membership(id, register_name, next))

  // If one has been used, or a move to them has been proposed, then it's the record that was lost.
  var are_unused = not network.proposed.has(next)
  for acceptor in acceptors {
    file = acceptor_file(next.text, acceptor.id)
    if io.exists(file) and io.read(file) != storage.to_bytes(acceptor) { are_unused = false }
  }

  if are_unused {
    for acceptor in acceptors { save_acceptor(acceptor) }
  }

  io.save(next_membership_file, membership_to_json(next))
}
