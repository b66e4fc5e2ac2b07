// A whole register: any number of memberships, acceptors and proposers, and a network that may
// lose, repeat, reorder and misdirect their messages, and bring in those of strangers, which have
// another name or other settings. Its methods are everything that can happen to it. An acceptor
// that's been erased is one that's given nothing more.

part cluster_rules

import ../membership { Membership }
import ../messages { Ballot, Proposal, Reply, Request }
import ../outcomes { Commit, Outcome }
import ../quorums { AcceptorId, Quorums, quorums_overlap }
import ./acceptors { Place }
import ./machines {
  History, Kind, ProposerMachine, Save, computes, fits, proposes, reaches, reported_ballot,
}
import ./rounds {
  Choice, Rounds, Sent, Slot, adds_only_own_change, all_accepted, all_answered, all_promised,
  ballots_rise, builds_on_parent, fresh_reads_come_later, has_accepted, is_at_or_after, is_history,
  is_prepared, is_seen, is_setup_of, is_well_formed, later_builds_on, new_changes_come_later,
  parent_is_later, was_sent,
}

// An outcome that a user was given.
pub data Report {
  change: Int,
  kind: Kind,
  // Where it was to go, if it's a move.
  goal: Membership?,
  outcome: Outcome<History>,
  // Changes with this number or a higher one began after the report.
  begun: Size,
  // The accept round that ended it, unless the user gave up.
  choice: Choice?,
  // Whether it's a read that ended with its query. Then its choice is the round that it found.
  is_quick: Bool = false,
}

// The acceptors of a new membership that had answered when a move went on to its second step.
pub data Probe { membership: Membership, answered: List<Bool> }

pub type Cluster {
  pub readonly rounds: Rounds,
  proposers: List<ProposerMachine>,
  pub readonly reports: List<Report> = [],
  // Each membership that a user has been told holds the register, by `moved` or by a move's
  // outcome.
  pub readonly arrivals: List<Membership> = [],
  pub readonly probes: List<Probe> = [],
  // The number of each plain read that has begun.
  pub readonly polls: List<Int> = [],
}
  // What each proposer believes is true.
  claim every id, machine in @proposers {
    machine.running.ballot.proposer == id and machine.first == @rounds.first
  }
  claim every machine in @proposers { has_fresh_ballot(machine, @rounds.sent) }
  claim every machine in @proposers { has_true_votes(machine, @rounds.acceptors.replies) }
  claim every machine in @proposers { knows_sent(machine, @rounds.sent) }
  claim every machine in @proposers { has_chosen_cargo(machine, @rounds.sent, @rounds.choices) }
  claim every machine in @proposers {
    every _, entry in @rounds.sent { has_true_lineage(entry.proposal, machine) }
  }
  claim every machine in @proposers { has_own_attempts(machine) }
  // Each change has its own number, and ends once.
  claim every machine in @proposers {
    if machine.running.is_busy() { machine.change < @rounds.begun }
  }
  claim every i, first in @proposers {
    every j, second in @proposers {
      i == j or not is_making(first, second.change) or not second.running.is_busy()
    }
  }
  claim every report in @reports {
    report.change < @rounds.begun
      and every machine in @proposers { not is_making(machine, report.change) }
  }
  claim @reports.all_distinct(report => report.change)
  // A proposer can recognize its change wherever it has got to.
  claim every machine in @proposers {
    every _, entry in @rounds.sent { is_traceable(entry, machine) }
  }
  // Each report is true.
  claim every report in @reports { is_own_outcome(report, @arrivals) }
  claim every report in @reports {
    if report.outcome is :unapplied {
      every _, entry in @rounds.sent { not involves(entry, report.change) }
    }
  }
  claim every report in @reports { is_backed(report, @rounds.sent, @rounds.choices) }
  claim every membership in @arrivals {
    any choice in @rounds.choices { is_setup_of(choice.slot.setup, membership) }
  }
  // A move is only proposed once enough of its new acceptors have answered.
  claim every probe in @probes { is_enough(probe, @rounds.acceptors.replies) }
  claim every machine in @proposers {
    if machine.running.goal() is some(goal) and machine.running.phase is :preparing(_) {
      machine.running.target.number == goal.number or was_probed(goal, @probes)
    }
  }
  claim every _, entry in @rounds.sent {
    if entry.next is some(next) { was_probed(next, @probes) }
  }
  // Without strays, a change's promises were all made after it began.
  claim every machine in @proposers { has_saved_ballots(machine, @rounds.opened) }
  claim every machine in @proposers {
    every choice in @rounds.choices {
      @rounds.had_stray or has_fresh_promises(machine, choice, @rounds.acceptors.replies)
    }
  }
  // A commit's result is one that its own change sent.
  claim every machine in @proposers { has_sent_attempts(machine, @rounds.sent) }
  claim every report in @reports {
    if report.outcome is :committed(commit) and not report.is_quick {
      is_sent_by(report.change, commit, @rounds.sent)
    }
  }
  // Or else it's what a read found. Without strays, its answers were all given after it began.
  claim every report in @reports {
    if report.is_quick { is_found(report, @rounds.sent) }
  }
  claim every machine in @proposers {
    every choice in @rounds.choices {
      @rounds.had_stray or has_fresh_answers(machine, choice, @rounds.acceptors.replies)
    }
  }
  claim every report in @reports {
    every choice in @rounds.choices {
      if report.is_quick and not @rounds.had_stray and report.choice is some(found) {
        is_seen(choice, report.change, found.slot)
      }
    }
  }
  // No value ever has a plain read's number.
  claim every poll in @polls {
    poll < @rounds.begun
      and every machine in @proposers { not is_making(machine, poll) or machine.kind is :poll }
  }
  claim every poll in @polls {
    every _, entry in @rounds.sent { not entry.proposal.value.has(poll) }
  }
  // A commit accounts for all of its change's proposals.
  claim every machine in @proposers {
    every slot, entry in @rounds.sent {
      if entry.change is some(change) and is_making(machine, change) {
        slot.ballot.proposer == machine.running.ballot.proposer
      }
    }
  }
  claim every report in @reports {
    every slot, entry in @rounds.sent {
      if report.outcome is :committed(_)
          and report.choice is some(choice)
          and entry.change == report.change {
        slot.ballot <= choice.slot.ballot
      }
    }
  }

pub fn Cluster.new(name: Str, quorums: Quorums, proposer_count: Size) -> Cluster {
  Cluster {
    rounds: Rounds(name, quorums),
    proposers: List.filled_by(proposer_count, id => ProposerMachine(id, name, quorums)),
  }
}

// The membership may be any at all, even one that no move will ever go to.
pub fn Cluster.make_acceptor(edit self, id: AcceptorId, membership: Membership) {
  @rounds.make_acceptor(id, membership)
}

// Begins a change, or a move if there's a goal.
pub fn Cluster.begin(edit self, id: Size, kind: Kind, save: Save, goal: Membership? = none) {
  require id < @proposers.size

  request = @proposers[id].begin(@rounds.begun, kind, goal, save) else return
  @rounds.open(request.ballot())
  if kind is :poll { @polls.push(@rounds.begun) }
  @rounds.count_begun()
}

pub fn Cluster.retry(edit self, id: Size, save: Save) {
  require id < @proposers.size

  request = @proposers[id].retry(save) else return
  @rounds.open(request.ballot())
}

// A proposer may be handed any membership, as long as the register has just one membership 1.
pub fn Cluster.use_membership(edit self, id: Size, membership: Membership) {
  require id < @proposers.size, fits(membership, @rounds.first)

  @proposers[id].use_membership(membership)
}

pub fn Cluster.deliver_prepare(edit self, place: Place, ballot: Ballot, save: Save) {
  require @rounds.acceptors.machines.has(place)

  @rounds.deliver_prepare(place, ballot, save)
}

pub fn Cluster.deliver_query(edit self, place: Place, ballot: Ballot, save: Save) {
  require @rounds.acceptors.machines.has(place)

  @rounds.deliver_query(place, ballot, save)
}

pub fn Cluster.deliver_accept(edit self, id: AcceptorId, slot: Slot, save: Save) {
  require @rounds.acceptors.machines.has(Place { setup: slot.setup, id }), @rounds.sent.has(slot)

  @rounds.deliver_accept(id, slot, save)
}

pub fn Cluster.deliver_reply(edit self, id: Size, at: Size, declines: Bool) {
  require id < @proposers.size, at < @rounds.acceptors.replies.size

  if @proposers[id].running.phase is :preparing(_) {
    @deliver_in_prepare_round(id, at, declines)
  } else if @proposers[id].running.phase is :querying(_, _) {
    @deliver_in_query(id, at, declines)
  } else {
    @deliver_otherwise(id, at, declines)
  }
}

fn Cluster.deliver_in_query(edit self, id: Size, at: Size, declines: Bool) {
  require id < @proposers.size, at < @rounds.acceptors.replies.size
  require @proposers[id].running.phase is :querying(_, _)

  reply = @rounds.acceptors.replies[at]
  latest = @proposers[id].running.latest_held(reply)?.proposal.ballot
  holders = @proposers[id].running.holders_with(reply)
  spec answered = @proposers[id].votes_with(reply)
  spec quorums = @proposers[id].running.target.quorums
  spec before = @proposers[id]

  // If it prepares instead, that's with its query's ballot, which has already gone out.
  some(:done(outcome)) = @proposers[id].receive(reply, declines) else return
  prove latest is not none
  slot = Slot { setup: reply.setup, ballot: latest else panic("it has found a proposal") }
  prove @rounds.sent.has(slot)
  prove all_answered(answered, @rounds.acceptors.replies, slot_of(before), latest)
  prove all_accepted(holders, @rounds.acceptors.replies, slot)

  // Its answers make a prepare quorum, so one is from a voter in each earlier choice.
  prove every choice in @rounds.choices {
    if not @rounds.had_stray and choice.slot.setup == slot.setup {
      is_seen(choice, before.change, slot)
    }
  } by {
    prove has_fresh_answers(before, choice, @rounds.acceptors.replies)
    quorums_overlap(quorums, answered, choice.voters)
  }

  // The new choice comes after every change that's in progress, so it asks nothing of those.
  prove every other in @proposers {
    every earlier in @rounds.choices {
      @rounds.had_stray or has_fresh_promises(other, earlier, @rounds.acceptors.replies)
    }
  }

  choice = @rounds.choose(slot, holders)
  prove every other in @proposers { not other.running.is_busy() or other.change < choice.begun }
  prove every other in @proposers { has_fresh_promises(other, choice, @rounds.acceptors.replies) }
  prove every other in @proposers { has_fresh_answers(other, choice, @rounds.acceptors.replies) }
  ProposerMachine { change, kind, .. } = @proposers[id]
  begun = @rounds.begun
  @reports.push(Report { change, kind, goal: none, outcome, begun, choice, is_quick: true })
}

fn Cluster.deliver_in_prepare_round(edit self, id: Size, at: Size, declines: Bool) {
  require id < @proposers.size, at < @rounds.acceptors.replies.size
  require @proposers[id].running.phase is :preparing(_)

  reply = @rounds.acceptors.replies[at]
  base = @proposers[id].latest_with(reply)?.proposal.ballot
  parent = parent_of(@proposers[id], base)
  promisers = @proposers[id].votes_with(reply)
  target = @proposers[id].running.target
  spec before = @proposers[id]
  spec sent = @rounds.sent
  spec start = before.start_with(reply)

  some(:send(request)) = @proposers[id].receive(reply, declines) else return
  (proposal, next): (Proposal<History>, Membership?) = match request.ask {
    :prepare(ballot) => {
      @probes.push(Probe { membership: target, answered: promisers })
      prove ballot.proposer == id and ballot.round == @proposers[id].storage.durable
      prove every other in @proposers { has_saved_ballots(other, @rounds.opened) }
      @rounds.open(ballot)
      prove every other in @proposers { has_saved_ballots(other, @rounds.opened) }
      return
    }
    :accept(plain) => (plain, none)
    :accept_move(moving, destination) => (moving, destination.value)
    :query(_) => panic("`receive` never sends a query")
  }

  machine = @proposers[id]
  change = if machine.running.phase is :accepting(_) { some(machine.change) } else { none }
  slot = Slot { setup: request.setup, ballot: proposal.ballot }
  entry = Sent { change, quorums: target.quorums, proposal, next, promisers, base, parent }

  // The slot is new, and the proposer started from the proposal in its parent.
  prove before.running.setup == reply.setup
    and before.running.ballot == reply.ballot
    and reply.answer.is_promise()
  prove slot == slot_of(before) and slot == slot_of(machine)
  prove not sent.has(slot)
  prove has_fresh_ballot(before, sent)
  prove has_fresh_ballot(machine, sent)
  prove if entry.parent is some(found) {
    sent.get(found) is some(earlier) and identical(some(earlier.proposal), start)
  } else {
    start is none
  }

  // If the change is already in that value, the proposer can tell, so it isn't applied twice.
  prove entry.parent is none or start is not none
  prove if start is some(found) {
    has_true_lineage(found, before) and is_history(found.value, @rounds.begun)
  }

  prove if start is some(found) and found.value.has(before.change) {
    found.lineage.get(id) is some(round) and before.running.attempts.has(round)
  }

  // So the proposal meets each of the conditions of `propose`.
  prove is_history(entry.proposal.value, @rounds.begun)
  prove is_well_formed(slot, entry, @rounds.first, @rounds.begun)
  prove is_prepared(slot, entry, @rounds.acceptors.replies)
  prove builds_on_parent(slot, entry, @rounds.first, sent, @rounds.choices)
  prove adds_only_own_change(entry, sent)
  prove every other in @proposers { has_saved_ballots(other, @rounds.opened) }
  spec added = entry
  spec promise = reply
  @rounds.propose(slot, entry)

  // What this proposer believes is still true, and so is what the others do.
  prove has_fresh_ballot(@proposers[id], @rounds.sent)
  prove every other in @proposers { has_fresh_ballot(other, @rounds.sent) }
  prove has_true_lineage(added.proposal, @proposers[id])
  prove is_traceable(added, @proposers[id])
  prove has_own_attempts(@proposers[id])
  prove knows_sent(@proposers[id], @rounds.sent)
  prove every other in @proposers { knows_sent(other, @rounds.sent) }
  proof attempts_are_sent(before, promise, @proposers[id], slot, sent, @rounds.sent)
  prove every _, earlier in sent { has_true_lineage(earlier.proposal, @proposers[id]) }
  prove every _, earlier in sent { is_traceable(earlier, @proposers[id]) }
  prove every other, rival in @proposers {
    if other != id {
      has_true_lineage(added.proposal, rival) and is_traceable(added, rival)
    }
  } by {
    prove not is_making(rival, before.change) and has_own_attempts(rival)
    if added.parent is some(found) {
      prove has_true_lineage(sent[found].proposal, rival) and is_traceable(sent[found], rival)
    }

    rival_is_unharmed(before, promise, @proposers[id], added, rival)
  }
}

fn Cluster.deliver_otherwise(edit self, id: Size, at: Size, declines: Bool) {
  require id < @proposers.size, at < @rounds.acceptors.replies.size
  require @proposers[id].running.phase is not :querying(_, _) | :preparing(_)

  reply = @rounds.acceptors.replies[at]
  voters = @proposers[id].votes_with(reply)
  goal = @proposers[id].running.goal()
  spec before = @proposers[id]
  prove has_fresh_ballot(before, @rounds.sent)
  next = @proposers[id].receive(reply, declines) else return
  prove has_fresh_ballot(@proposers[id], @rounds.sent)
  prove every other in @proposers { has_fresh_ballot(other, @rounds.sent) }
  prove knows_sent(before, @rounds.sent)
  prove knows_sent(@proposers[id], @rounds.sent)
  if next is :wait | :outbid { return }

  choice = @rounds.choose(Slot { setup: reply.setup, ballot: reply.ballot }, voters)
  if next is :send(request) { @rounds.open(request.ballot()) }
  if next is :moved(told) | :done(:move_committed(told) | :lost(told)) { @arrivals.push(told) }
  if next is :done(outcome) {
    ProposerMachine { change, kind, .. } = @proposers[id]
    @reports.push(Report { change, kind, goal, outcome, begun: @rounds.begun, choice })
  }
}

// A stranger's message may say anything at all, and so may one of another membership. No memory or
// disk changes, and no reply goes out.
pub fn Cluster.deliver_strange_request(
  edit self,
  place: Place,
  request: Request<History>,
  save: Save,
) {
  require @rounds.acceptors.machines.has(place), request.setup != place.setup
  claim identical(self, old self)

  @rounds.deliver_strange_request(place, request, save)
}

pub fn Cluster.deliver_strange_reply(edit self, id: Size, reply: Reply<History>, declines: Bool) {
  require id < @proposers.size, reply.setup != @proposers[id].running.setup
  claim identical(self, old self)

  _ = @proposers[id].receive(reply, declines)
}

pub fn Cluster.give_up(edit self, id: Size) {
  require id < @proposers.size

  goal = @proposers[id].running.goal()
  outcome = @proposers[id].give_up() else return
  ProposerMachine { change, kind, .. } = @proposers[id]
  @reports.push(Report { change, kind, goal, outcome, begun: @rounds.begun, choice: none })
}

pub fn Cluster.crash_acceptor(edit self, place: Place, version: Int) {
  require @rounds.acceptors.machines.has(place)

  @rounds.crash_acceptor(place, version)
}

// It may restart on any membership, whichever it was on.
pub fn Cluster.crash_proposer(edit self, id: Size, version: Int, membership: Membership) {
  require id < @proposers.size, fits(membership, @rounds.first)

  @proposers[id].crash(version, membership)
}

fn parent_of(machine: ProposerMachine, base: Ballot?) -> Slot? {
  if base is some(ballot) { return Slot { setup: machine.running.setup, ballot } }
  Slot { setup: machine.left, ballot: try machine.running.cargo?.ballot }
}
