// The terms in which a cluster's claims are written, and what follows from those claims.

part of cluster

spec fn was_sent(proposal: Proposal<History>?, sent: Map<Ballot, Sent>) -> Bool {
  if proposal is some(found) {
    sent.get(found.ballot) is some(entry) and identical(entry.proposal, found)
  } else {
    true
  }
}

spec fn holds_sent(machine: AcceptorMachine, sent: Map<Ballot, Sent>) -> Bool {
  machine.holds_only(proposal => was_sent(proposal, sent))
}

spec fn reports_sent(reply: Reply<History>, sent: Map<Ballot, Sent>) -> Bool {
  if reply.answer is :promised(reported) { was_sent(reported, sent) } else { true }
}

// Whether this acceptor promised this ballot, and reported nothing later than `base`.
spec fn has_promised(replies: [Reply<History>], id: Int, ballot: Ballot, base: Ballot?) -> Bool {
  any reply in replies {
    reply.acceptor == id
      and reply.ballot == ballot
      and reply.answer is :promised(reported)
      and reaches(base, ballot_of(reported))
  }
}

spec fn has_accepted(replies: [Reply<History>], id: Int, ballot: Ballot) -> Bool {
  any reply in replies {
    reply.acceptor == id and reply.ballot == ballot and reply.answer is :accepted
  }
}

spec fn all_promised(
  votes: [Bool],
  replies: [Reply<History>],
  ballot: Ballot,
  base: Ballot?,
) -> Bool {
  every id, vote in votes {
    if vote { has_promised(replies, id, ballot, base) }
  }
}

spec fn all_accepted(votes: [Bool], replies: [Reply<History>], ballot: Ballot) -> Bool {
  every id, vote in votes {
    if vote { has_accepted(replies, id, ballot) }
  }
}

spec fn is_prepared(
  ballot: Ballot,
  entry: Sent,
  quorums: Quorums,
  replies: [Reply<History>],
) -> Bool {
  entry.promisers.size == quorums.acceptor_count
    and quorums.is_prepare_quorum(entry.promisers)
    and all_promised(entry.promisers, replies, ballot, entry.base)
}

spec fn builds_on_base(ballot: Ballot, entry: Sent, sent: Map<Ballot, Sent>) -> Bool {
  entry.proposal.ballot == ballot
    and if entry.base is some(base) {
      base < ballot
        and sent.get(base) is some(earlier)
        and earlier.proposal.value.is_prefix_of(entry.proposal.value)
    } else {
      true
    }
}

// Whether a proposer has sent nothing with its later rounds, nor with one that it's preparing.
spec fn has_fresh_ballot(machine: ProposerMachine, sent: Map<Ballot, Sent>) -> Bool {
  every ballot, _ in sent {
    if ballot.proposer == machine.running.ballot.proposer { has_used(machine, ballot.round) }
  }
}

spec fn has_used(machine: ProposerMachine, round: Int) -> Bool {
  if machine.running.phase is :preparing(_) {
    round < machine.storage.durable
  } else {
    round <= machine.storage.durable
  }
}

spec fn has_true_votes(machine: ProposerMachine, replies: [Reply<History>]) -> Bool {
  proposer = machine.running
  match proposer.phase {
    :idle | :paused | :leaving(_, _) | :arriving => true
    :preparing(latest) =>
      all_promised(proposer.votes, replies, proposer.ballot, ballot_of(latest?.proposal))
    :accepting(_) => all_accepted(proposer.votes, replies, proposer.ballot)
  }
}

spec fn knows_sent(machine: ProposerMachine, sent: Map<Ballot, Sent>) -> Bool {
  match machine.running.phase {
    :idle | :paused | :leaving(_, _) | :arriving => true
    :preparing(latest) => was_sent(latest?.proposal, sent)
      and reaches(machine.running.ballot, ballot_of(latest?.proposal))
    :accepting(commit) => is_part_of(machine.change, commit, machine.running.ballot, sent)
  }
}

spec fn is_chosen(report: Report, quorums: Quorums, replies: [Reply<History>]) -> Bool {
  if report.outcome is :committed(_) {
    report.voters.size == quorums.acceptor_count
      and quorums.is_accept_quorum(report.voters)
      and all_accepted(report.voters, replies, report.ballot)
  } else {
    true
  }
}

spec fn is_backed(report: Report, sent: Map<Ballot, Sent>) -> Bool {
  if report.outcome is :committed(commit) {
    is_part_of(report.change, commit, report.ballot, sent)
  } else {
    true
  }
}

spec fn is_part_of(
  change: Int,
  commit: Commit<History>,
  ballot: Ballot,
  sent: Map<Ballot, Sent>,
) -> Bool {
  sent.get(ballot) is some(entry) and is_decided_by(entry.proposal.value, change, commit)
}

// Whether a value builds on this commit, and only has the change if the commit does.
spec fn is_decided_by(value: History, change: Int, commit: Commit<History>) -> Bool {
  commit.after.is_prefix_of(value) and (commit.after.has(change) or not value.has(change))
}

// Whether a proposal's lineage tells this proposer the truth.
spec fn has_true_lineage(proposal: Proposal<History>, machine: ProposerMachine) -> Bool {
  if proposal.lineage.get(machine.running.ballot.proposer) is some(round) {
    has_used(machine, round)
      and if machine.running.attempts.get(round) is some(commit) {
        is_decided_by(proposal.value, machine.change, commit)
      } else {
        true
      }
  } else {
    true
  }
}

spec fn is_making(machine: ProposerMachine, change: Int) -> Bool {
  machine.running.is_busy() and machine.change == change
}

// Whether a value is made of changes that have begun, with none of them twice.
spec fn is_history(value: History, begun: Int) -> Bool {
  value.all_distinct(change => change) and every change in value { change < begun }
}

// Whether a change of this number and kind computes this commit, from a value that it isn't in yet.
spec fn computes(change: Int, kind: Kind, commit: Commit<History>) -> Bool {
  not commit.before.has(change)
    and if kind.alters(commit.before) {
      commit.after == commit.before + [change]
    } else {
      commit.after == commit.before
    }
}

spec fn has_own_attempts(machine: ProposerMachine) -> Bool {
  attempts = machine.running.attempts
  (every _, commit in attempts { computes(machine.change, machine.kind, commit) })
    and match machine.running.phase {
      :idle => attempts.is_empty()
      :paused | :preparing(_) | :leaving(_, _) | :arriving => true
      :accepting(commit) =>
        computes(machine.change, machine.kind, commit) and not attempts.is_empty()
    }
}

spec fn involves(entry: Sent, change: Int) -> Bool {
  entry.change == change or entry.proposal.value.has(change)
}

// Whether a proposal that involves this proposer's change names one of its attempts.
spec fn is_traceable(entry: Sent, machine: ProposerMachine) -> Bool {
  if machine.running.is_busy() and involves(entry, machine.change) {
    entry.proposal.lineage.get(machine.running.ballot.proposer) is some(round)
      and machine.running.attempts.has(round)
  } else {
    true
  }
}

spec fn is_own_commit(report: Report) -> Bool {
  if report.outcome is :committed(commit) {
    computes(report.change, report.kind, commit) and is_history(commit.after, report.begun)
  } else {
    true
  }
}

spec fn has_saved_prepares(machine: ProposerMachine, prepares: [Ballot]) -> Bool {
  every ballot in prepares {
    if ballot.proposer == machine.running.ballot.proposer {
      ballot.round <= machine.storage.durable
    }
  }
}

// Whether this is a report of a commit, and was made before that change began.
spec fn committed_before(report: Report, change: Int) -> Bool {
  report.outcome is :committed(_) and report.begun <= change
}

// If a commit came before this proposer's change, its voters promise this proposer no lower ballot.
spec fn has_fresh_promises(
  machine: ProposerMachine,
  report: Report,
  replies: [Reply<History>],
) -> Bool {
  every reply in replies {
    if machine.running.is_busy()
        and committed_before(report, machine.change)
        and reply.answer is :promised(_)
        and reply.ballot == machine.running.ballot
        and report.voters.get(reply.acceptor) is some(true) {
      report.ballot <= reply.ballot
    }
  }
}

// The same, of the promises behind a proposal that has been sent.
spec fn had_fresh_promises(ballot: Ballot, entry: Sent, report: Report) -> Bool {
  every id, vote in entry.promisers {
    if committed_before(report, entry.change) and vote and report.voters.get(id) is some(true) {
      report.ballot <= ballot
    }
  }
}

spec fn is_sent_by(change: Int, commit: Commit<History>, sent: Map<Ballot, Sent>) -> Bool {
  any _, entry in sent {
    entry.change == change and entry.proposal.value == commit.after
  }
}

spec fn has_sent_attempts(machine: ProposerMachine, sent: Map<Ballot, Sent>) -> Bool {
  (every _, commit in machine.running.attempts { is_sent_by(machine.change, commit, sent) })
    and if machine.running.phase is :accepting(commit) {
      is_sent_by(machine.change, commit, sent)
    } else {
      true
    }
}

spec fn adds_only_own_change(entry: Sent, sent: Map<Ballot, Sent>) -> Bool {
  every change in entry.proposal.value {
    change == entry.change
      or (entry.base is some(base)
        and sent.get(base) is some(earlier)
        and earlier.proposal.value.has(change))
  }
}

// The heart of Paxos: once a quorum has accepted a ballot, every later proposal builds on its
// value.
proof fn later_builds_on(cluster: Cluster, chosen: Report, later: Ballot) {
  require cluster.reports.has(chosen), chosen.outcome is :committed(_)
  require cluster.sent.has(chosen.ballot), cluster.sent.has(later), later >= chosen.ballot
  claim cluster.sent[chosen.ballot].proposal.value.is_prefix_of(cluster.sent[later].proposal.value)
  decreases (later.round, later.proposer)

  if later != chosen.ballot {
    // An acceptor in both quorums reported the chosen ballot, or a later one.
    entry = cluster.sent[later]
    quorums_overlap(cluster.quorums, entry.promisers, chosen.voters)
    prove reaches(entry.base, chosen.ballot)
    if entry.base is some(base) { later_builds_on(cluster, chosen, base) }
  }
}

pub proof fn commits_are_in_line(cluster: Cluster, first: Report, second: Report) {
  require cluster.reports.has(first), cluster.reports.has(second)
  claim if first.outcome is :committed(a) and second.outcome is :committed(b) {
    a.after.is_prefix_of(b.after) or b.after.is_prefix_of(a.after)
  }

  if first.outcome is :committed(_) and second.outcome is :committed(_) {
    if first.ballot <= second.ballot {
      later_builds_on(cluster, first, second.ballot)
    } else {
      later_builds_on(cluster, second, first.ballot)
    }
  }
}

// This doesn't rest on the second change adding its number, so it holds of a read too.
pub proof fn later_commit_builds_on(cluster: Cluster, first: Report, second: Report) {
  require cluster.reports.has(first), cluster.reports.has(second), second.change >= first.begun
  require not cluster.had_stray
  claim if first.outcome is :committed(a) and second.outcome is :committed(b) {
    a.after.is_prefix_of(b.after)
  }

  if first.outcome is :committed(a) {
    prove every ballot, entry in cluster.sent {
      if entry.change == second.change { a.after.is_prefix_of(entry.proposal.value) }
    } by {
      quorums_overlap(cluster.quorums, entry.promisers, first.voters)
      later_builds_on(cluster, first, ballot)
    }
  }
}

// If a change commits without altering the value, no later proposal has it either.
proof fn stays_out(cluster: Cluster, chosen: Report, later: Ballot) {
  require cluster.reports.has(chosen), cluster.sent.has(later), later >= chosen.ballot
  require chosen.outcome is :committed(commit) and not commit.after.has(chosen.change)
  claim not cluster.sent[later].proposal.value.has(chosen.change)
  decreases (later.round, later.proposer)

  if later != chosen.ballot {
    entry = cluster.sent[later]
    quorums_overlap(cluster.quorums, entry.promisers, chosen.voters)
    prove reaches(entry.base, chosen.ballot)
    if entry.base is some(base) { stays_out(cluster, chosen, base) }
  }
}

pub proof fn stays_out_of_commit(cluster: Cluster, first: Report, second: Report) {
  require cluster.reports.has(first), cluster.reports.has(second)
  require first.outcome is :committed(a) and not a.after.has(first.change)
  claim if second.outcome is :committed(b) { not b.after.has(first.change) }

  if second.outcome is :committed(_) {
    if first.ballot <= second.ballot {
      stays_out(cluster, first, second.ballot)
    } else {
      later_builds_on(cluster, second, first.ballot)
    }
  }
}
