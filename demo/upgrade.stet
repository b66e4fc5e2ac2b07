// The `upgrade` command, for files that were saved before registers had names.

part of main

// Brings over each file that an earlier build left, and leaves any other as it is, so it's safe to
// run again. It returns whether every machine can now start.
fn upgrade(quorums: Quorums) -> Bool {
  claim Acceptor.new never called
  claim Acceptor.in_membership never called

  // Once the register has moved, it has no use for the first acceptors.
  has_moved = load_membership(membership_file, quorums).number > 1
  var is_complete = true
  for id in 0..if has_moved { 0 } else { acceptor_count } {
    upgrade_acceptor(id, quorums) catch e {
      Log.line("acceptor {id} wasn't upgraded: {e}")
      is_complete = false
    }
  }

  for id in proposer_ids {
    upgrade_round(id) catch e {
      Log.line("proposer {id} wasn't upgraded: {e}")
      is_complete = false
    }
  }

  is_complete
}

fn upgrade_acceptor(id: AcceptorId, quorums: Quorums) {
  saved = io.read(acceptor_file("", id))
  save_acceptor(storage.from_old_bytes(saved, id, register_name, quorums)) catch LoadError(_) {
    // This fails unless it was already brought over.
    _ = load_acceptor(id, Membership.first(quorums))
  }
}

fn upgrade_round(id: ProposerId) {
  saved = io.read(proposer_file(id))
  save_round(id, round_from_old(saved)) catch LoadError(_) { _ = load_round(id) }
}
