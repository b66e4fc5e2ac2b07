// The terms in which a cluster's claims are written, and what follows from those claims.

part of cluster

spec fn slot_of(machine: ProposerMachine) -> Slot {
  Slot { setup: machine.running.setup, ballot: machine.running.ballot }
}

// Whether a proposer has sent nothing with its later rounds, and has yet to use its ballot wherever
// it may go on to propose with it.
spec fn has_fresh_ballot(machine: ProposerMachine, sent: Map<Slot, Sent>) -> Bool {
  proposer = machine.running
  every slot, _ in sent {
    if slot.ballot.proposer == proposer.ballot.proposer
        and slot.ballot.round >= machine.storage.durable {
      slot.ballot.round == machine.storage.durable and match proposer.phase {
        :querying(_, _) | :preparing(_) =>
          proposer.cargo is not none and slot.setup.number < proposer.target.number
        :leaving(_, _) => slot.setup.number <= proposer.target.number
        :idle | :paused | :accepting(_) | :arriving => true
      }
    }
  }
}

// Whether it's too late for a proposer to compute a value in this round.
spec fn has_used(machine: ProposerMachine, round: Int) -> Bool {
  if machine.running.phase is :querying(_, _) | :preparing(_) | :leaving(_, _) {
    round < machine.storage.durable
  } else {
    round <= machine.storage.durable
  }
}

spec fn has_true_votes(machine: ProposerMachine, replies: [Reply<History>]) -> Bool {
  votes = machine.running.votes
  match machine.running.phase {
    :idle | :paused => true
    :querying(latest, holders) => all_answered(
      votes,
      replies,
      slot_of(machine),
      latest?.proposal.ballot,
    )
      and every id in holders {
        latest is some(found) and has_accepted(replies, id, Slot {
          setup: machine.running.setup,
          ballot: found.proposal.ballot,
        })
      }
    :preparing(latest) => all_promised(votes, replies, slot_of(machine), latest?.proposal.ballot)
    :accepting(_) | :leaving(_, _) | :arriving => all_accepted(votes, replies, slot_of(machine))
  }
}

spec fn knows_sent(machine: ProposerMachine, sent: Map<Slot, Sent>) -> Bool {
  proposer = machine.running
  match proposer.phase {
    :idle | :paused | :querying(none, _) | :preparing(none) => true
    :querying(some(latest), _) =>
      was_sent(proposer.setup, latest.proposal, latest.next?.value, sent)
    :preparing(some(latest)) => was_sent(proposer.setup, latest.proposal, latest.next?.value, sent)
      and proposer.ballot >= latest.proposal.ballot
    :accepting(commit) => is_part_of(machine.change, commit, slot_of(machine), sent)
    :leaving(proposal, next) =>
      proposal.ballot == proposer.ballot and was_sent(proposer.setup, proposal, next, sent)
    :arriving => sent.has(slot_of(machine))
  }
}

// Whether what a proposer is taking to its target is a move to there that a quorum has accepted.
spec fn has_chosen_cargo(
  machine: ProposerMachine,
  sent: Map<Slot, Sent>,
  choices: [Choice],
) -> Bool {
  some(cargo) = machine.running.cargo else return true
  was_sent(machine.left, cargo, machine.running.target, sent)
    and cargo.ballot <= machine.running.ballot
    and any choice in choices {
      choice.slot == Slot { setup: machine.left, ballot: cargo.ballot }
    }
}

spec fn is_backed(report: Report, sent: Map<Slot, Sent>, choices: [Choice]) -> Bool {
  :committed(commit) = report.outcome else return true
  report.choice is some(choice)
    and choices.has(choice)
    and choice.begun == report.begun
    and is_part_of(report.change, commit, choice.slot, sent)
}

spec fn is_part_of(
  change: Int,
  commit: Commit<History>,
  slot: Slot,
  sent: Map<Slot, Sent>,
) -> Bool {
  sent.get(slot) is some(entry)
    and entry.next is none
    and is_decided_by(entry.proposal.value, change, commit)
}

// Whether a value builds on this commit, and only has the change if the commit does.
spec fn is_decided_by(value: History, change: Int, commit: Commit<History>) -> Bool {
  commit.after.is_prefix_of(value) and (commit.after.has(change) or not value.has(change))
}

// Whether a proposal's lineage tells this proposer the truth.
spec fn has_true_lineage(proposal: Proposal<History>, machine: ProposerMachine) -> Bool {
  if proposal.lineage.get(machine.running.ballot.proposer) is some(round) {
    has_used(machine, round)
      and if machine.running.attempts.get(round) is some(commit) {
        is_decided_by(proposal.value, machine.change, commit)
      } else {
        true
      }
  } else {
    true
  }
}

spec fn is_making(machine: ProposerMachine, change: Int) -> Bool {
  machine.running.is_busy() and machine.change == change
}

spec fn has_own_attempts(machine: ProposerMachine) -> Bool {
  attempts = machine.running.attempts
  (every _, commit in attempts { computes(machine.change, machine.kind, commit) })
    and match machine.running.phase {
      :idle => attempts.is_empty()
      :paused | :querying(_, _) | :preparing(_) | :leaving(_, _) | :arriving => true
      :accepting(commit) =>
        computes(machine.change, machine.kind, commit) and not attempts.is_empty()
    }
}

spec fn involves(entry: Sent, change: Int) -> Bool {
  entry.change == change or entry.proposal.value.has(change)
}

// Whether a proposal that involves this proposer's change names one of its attempts.
spec fn is_traceable(entry: Sent, machine: ProposerMachine) -> Bool {
  if machine.running.is_busy() and involves(entry, machine.change) {
    entry.proposal.lineage.get(machine.running.ballot.proposer) is some(round)
      and machine.running.attempts.has(round)
  } else {
    true
  }
}

spec fn is_own_outcome(report: Report, arrivals: [Membership]) -> Bool {
  match report.outcome {
    :committed(commit) => report.goal is none
      and computes(report.change, report.kind, commit)
      and is_history(commit.after, report.begun)
    :move_committed(reached) => arrivals.has(reached) and report.goal == reached
    :lost(winner) => arrivals.has(winner)
      and report.goal is some(goal)
      and goal != winner
      and goal.number == winner.number
    :unapplied | :uncertain => true
  }
}

// Whether these acceptors have all answered, and make both of their membership's quorums.
pub spec fn is_enough(probe: Probe, replies: [Reply<History>]) -> Bool {
  quorums = probe.membership.quorums
  probe.answered.size == quorums.acceptor_count
    and quorums.is_prepare_quorum(probe.answered)
    and quorums.is_accept_quorum(probe.answered)
    and every id, has_answered in probe.answered {
      if has_answered {
        any reply in replies {
          is_setup_of(reply.setup, probe.membership) and reply.acceptor == id
        }
      }
    }
}

spec fn was_probed(membership: Membership, probes: [Probe]) -> Bool {
  any probe in probes { probe.membership == membership }
}

spec fn has_saved_ballots(machine: ProposerMachine, opened: [Ballot]) -> Bool {
  every ballot in opened {
    if ballot.proposer == machine.running.ballot.proposer {
      ballot.round <= machine.storage.durable
    }
  }
}

// If a choice came before this proposer's change, its voters promise this proposer no lower ballot.
spec fn has_fresh_promises(
  machine: ProposerMachine,
  choice: Choice,
  replies: [Reply<History>],
) -> Bool {
  every reply in replies {
    if machine.running.is_busy()
        and choice.begun <= machine.change
        and reply.answer.is_promise()
        and reply.setup == choice.slot.setup
        and reply.ballot == machine.running.ballot
        and choice.voters.get(reply.acceptor) is some(true) {
      choice.slot.ballot <= reply.ballot
    }
  }
}

// If a choice came before this proposer's read, its voters tell this proposer of nothing earlier.
spec fn has_fresh_answers(
  machine: ProposerMachine,
  choice: Choice,
  replies: [Reply<History>],
) -> Bool {
  every reply in replies {
    if machine.running.is_busy()
        and choice.begun <= machine.change
        and reply.answer.is_holding()
        and reply.setup == choice.slot.setup
        and reply.ballot == machine.running.ballot
        and choice.voters.get(reply.acceptor) is some(true) {
      reaches(reported_ballot(reply), choice.slot.ballot)
    }
  }
}

// Whether a report gives just the value that was chosen.
spec fn is_found(report: Report, sent: Map<Slot, Sent>) -> Bool {
  report.outcome is :committed(commit)
    and report.choice is some(choice)
    and sent.get(choice.slot) is some(entry)
    and commit.after == entry.proposal.value
}

spec fn is_sent_by(change: Int, commit: Commit<History>, sent: Map<Slot, Sent>) -> Bool {
  any _, entry in sent {
    entry.change == change and entry.proposal.value == commit.after
  }
}

spec fn has_sent_attempts(machine: ProposerMachine, sent: Map<Slot, Sent>) -> Bool {
  (every _, commit in machine.running.attempts { is_sent_by(machine.change, commit, sent) })
    and if machine.running.phase is :accepting(commit) {
      is_sent_by(machine.change, commit, sent)
    } else {
      true
    }
}

// A proposer's only new attempt is the one in its new proposal.
proof fn attempts_are_sent(
  before: ProposerMachine,
  reply: Reply<History>,
  after: ProposerMachine,
  slot: Slot,
  earlier: Map<Slot, Sent>,
  sent: Map<Slot, Sent>,
) {
  require has_sent_attempts(before, earlier), after.change == before.change
  require every known, entry in earlier { identical(sent.get(known), some(entry)) }
  require sent.has(slot), proposes(before, reply, sent[slot].proposal, sent[slot].next, after)
  require after.running.phase is not :accepting(_) or sent[slot].change == before.change
  claim has_sent_attempts(after, sent)

  prove every _, commit in before.running.attempts { is_sent_by(before.change, commit, sent) }
}

// A proposal only adds its own proposer's change, so its lineage is still true for the others.
proof fn rival_is_unharmed(
  before: ProposerMachine,
  reply: Reply<History>,
  after: ProposerMachine,
  entry: Sent,
  rival: ProposerMachine,
) {
  require proposes(before, reply, entry.proposal, entry.next, after)
  require entry.change is none or entry.change == before.change
  require rival.running.ballot.proposer != before.running.ballot.proposer
  require not is_making(rival, before.change)
  require if before.start_with(reply) is some(start) {
    has_true_lineage(start, rival)
      and if is_making(rival, rival.change) and start.value.has(rival.change) {
        start.lineage.get(rival.running.ballot.proposer) is some(round)
          and rival.running.attempts.has(round)
      } else {
        true
      }
  } else {
    true
  }

  claim has_true_lineage(entry.proposal, rival) and is_traceable(entry, rival)
}

pub proof fn commits_are_in_line(cluster: Cluster, first: Report, second: Report) {
  require cluster.reports.has(first), cluster.reports.has(second)
  claim if first.outcome is :committed(a) and second.outcome is :committed(b) {
    a.after.is_prefix_of(b.after) or b.after.is_prefix_of(a.after)
  }

  if first.outcome is :committed(_)
      and second.outcome is :committed(_)
      and first.choice is some(x)
      and second.choice is some(y) {
    if is_at_or_after(y.slot, x.slot) {
      later_builds_on(cluster.rounds, x, y.slot)
    } else {
      later_builds_on(cluster.rounds, y, x.slot)
    }
  }
}

// This doesn't rest on the second change adding its number, so it holds of a read too.
pub proof fn later_commit_builds_on(cluster: Cluster, first: Report, second: Report) {
  require cluster.reports.has(first), cluster.reports.has(second), second.change >= first.begun
  require not cluster.rounds.had_stray
  claim if first.outcome is :committed(a) and second.outcome is :committed(b) {
    a.after.is_prefix_of(b.after)
  }

  if first.outcome is :committed(a) and first.choice is some(chosen) {
    prove every slot, entry in cluster.rounds.sent {
      if entry.change == second.change { a.after.is_prefix_of(entry.proposal.value) }
    } by {
      new_changes_come_later(cluster.rounds, chosen, slot)
      later_builds_on(cluster.rounds, chosen, slot)
    }

    if second.is_quick and second.choice is some(found) {
      fresh_reads_come_later(cluster.rounds, chosen, second.change, found.slot)
      later_builds_on(cluster.rounds, chosen, found.slot)
    }
  }
}

// If a change commits without altering the value, no later proposal has it either.
proof fn stays_out(cluster: Cluster, report: Report, chosen: Choice, later: Slot) {
  require cluster.reports.has(report), report.choice == chosen
  require cluster.rounds.sent.has(later), is_at_or_after(later, chosen.slot)
  require report.outcome is :committed(commit) and not commit.after.has(report.change)
  claim not cluster.rounds.sent[later].proposal.value.has(report.change)
  decreases (later.setup.number, later.ballot.round, later.ballot.proposer)

  if later != chosen.slot {
    parent_is_later(cluster.rounds, chosen, later)
    if later.setup.number > chosen.slot.setup.number {
      ballots_rise(cluster.rounds, chosen.slot, later)
    }

    if cluster.rounds.sent[later].parent is some(parent) {
      stays_out(cluster, report, chosen, parent)
    }
  }
}

pub proof fn stays_out_of_commit(cluster: Cluster, first: Report, second: Report) {
  require cluster.reports.has(first), cluster.reports.has(second)
  require first.outcome is :committed(a) and not a.after.has(first.change)
  claim if second.outcome is :committed(b) { not b.after.has(first.change) }

  if second.outcome is :committed(_) and first.choice is some(x) and second.choice is some(y) {
    if is_at_or_after(y.slot, x.slot) {
      stays_out(cluster, first, x, y.slot)
    } else {
      later_builds_on(cluster.rounds, y, x.slot)
    }
  }
}
