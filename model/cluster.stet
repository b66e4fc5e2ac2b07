// A whole register: any number of acceptors and proposers, and a network that may lose, repeat,
// reorder and misdirect their messages, and bring in those of strangers, which have another name or
// other settings. Its methods are everything that can happen to it.

part cluster_rules

import ../messages { Ballot, Proposal, Reply, Request }
import ../proposer { Commit, Outcome }
import ../quorums { Quorums, quorums_overlap }
import ../setup { Setup }
import ./acceptors { Acceptors, is_kept }
import ./machines { AcceptorMachine, History, Kind, ProposerMachine, Save, ballot_of, reaches }

// An accept request that went out for a change, and the prepare round behind it.
pub data Sent { change: Int, proposal: Proposal<History>, promisers: List<Bool>, base: Ballot? }

// An outcome that a user was given.
pub data Report {
  change: Int,
  kind: Kind,
  outcome: Outcome<History>,
  // Changes with this number or a higher one began after the report.
  begun: Size,
  // The proposer's ballot and votes at the time.
  ballot: Ballot,
  voters: List<Bool>,
}

pub type Cluster {
  setup: Setup,
  quorums: Quorums,
  pub readonly acceptors: Acceptors,
  proposers: List<ProposerMachine>,
  // The ballot of every prepare request that has gone out.
  prepares: List<Ballot>,
  // Whether an acceptor has been given a prepare request that hadn't gone out.
  pub readonly had_stray: Bool,
  pub readonly sent: Map<Ballot, Sent>,
  pub readonly reports: List<Report>,
  // The number of changes that have begun, which is also the next one's number.
  begun: Size,
}
  // Every machine keeps the register's name and settings.
  claim every machine in @acceptors.machines { machine.running.setup == @setup }
  claim every machine in @proposers { machine.running.setup == @setup }
  // Only proposals that were really sent are ever held or reported.
  claim @acceptors.machines.size == @quorums.acceptor_count
  claim every machine in @acceptors.machines { holds_sent(machine, @sent) }
  claim every reply in @acceptors.replies { reports_sent(reply, @sent) }
  // Each of those had a prepare quorum, and builds on the latest proposal that it reported.
  claim every ballot, _ in @sent { 0 <= ballot.proposer < @proposers.size }
  claim every ballot, entry in @sent { is_prepared(ballot, entry, @quorums, @acceptors.replies) }
  claim every ballot, entry in @sent { builds_on_base(ballot, entry, @sent) }
  // What each proposer believes is true.
  claim every id, machine in @proposers {
    machine.running.ballot.proposer == id
      and identical(machine.running.membership.quorums, @quorums)
  }
  claim every machine in @proposers { has_fresh_ballot(machine, @sent) }
  claim every machine in @proposers { has_true_votes(machine, @acceptors.replies) }
  claim every machine in @proposers { knows_sent(machine, @sent) }
  claim every machine in @proposers {
    every _, entry in @sent { has_true_lineage(entry.proposal, machine) }
  }
  claim every machine in @proposers { has_own_attempts(machine) }
  // Each change has its own number, and ends once.
  claim every _, entry in @sent {
    entry.change < @begun and is_history(entry.proposal.value, @begun)
  }
  claim every machine in @proposers {
    if machine.running.is_busy() { machine.change < @begun }
  }
  claim every i, first in @proposers {
    every j, second in @proposers {
      i == j or not is_making(first, second.change) or not second.running.is_busy()
    }
  }
  claim every report in @reports {
    report.change < @begun and every machine in @proposers { not is_making(machine, report.change) }
  }
  claim @reports.all_distinct(report => report.change)
  // A proposer can recognize its change wherever it has got to.
  claim every machine in @proposers {
    every _, entry in @sent { is_traceable(entry, machine) }
  }
  // Each report is true.
  claim every report in @reports { is_own_commit(report) }
  claim every report in @reports {
    if report.outcome is :unapplied {
      every _, entry in @sent { not involves(entry, report.change) }
    }
  }
  claim every report in @reports { is_chosen(report, @quorums, @acceptors.replies) }
  claim every report in @reports { is_backed(report, @sent) }
  // Without strays, a change's promises were all made after it began, so it can't miss what was
  // committed by then. No other claim may depend on `had_stray`.
  claim every reply in @acceptors.replies {
    if not @had_stray and reply.answer is :promised(_) { @prepares.has(reply.ballot) }
  }
  claim every machine in @proposers { has_saved_prepares(machine, @prepares) }
  claim every machine in @proposers {
    every report in @reports {
      @had_stray or has_fresh_promises(machine, report, @acceptors.replies)
    }
  }
  claim every report in @reports {
    every ballot, entry in @sent { @had_stray or had_fresh_promises(ballot, entry, report) }
  }
  // A commit's result is one that its own change sent.
  claim every machine in @proposers { has_sent_attempts(machine, @sent) }
  claim every report in @reports {
    if report.outcome is :committed(commit) { is_sent_by(report.change, commit, @sent) }
  }
  // A change only enters a value by a proposal of its own, and a commit accounts for all of those.
  claim every _, entry in @sent { adds_only_own_change(entry, @sent) }
  claim every machine in @proposers {
    every ballot, entry in @sent {
      if is_making(machine, entry.change) { ballot.proposer == machine.running.ballot.proposer }
    }
  }
  claim every report in @reports {
    every ballot, entry in @sent {
      if report.outcome is :committed(_) and entry.change == report.change {
        ballot <= report.ballot
      }
    }
  }
  // No ballot gets a second proposal, so `sent` has every accept request that ever went out.
  claim every method {
    every ballot, entry in old @sent { identical(@sent.get(ballot), some(entry)) }
  }

pub fn Cluster.new(name: Str, quorums: Quorums, proposer_count: Size) -> Cluster {
  Cluster {
    setup: Setup(name, quorums),
    quorums,
    acceptors: Acceptors(name, quorums),
    proposers: List.filled_by(proposer_count, id => ProposerMachine(id, name, quorums)),
    prepares: [],
    had_stray: false,
    sent: Map(),
    reports: [],
    begun: 0,
  }
}

pub fn Cluster.begin(edit self, id: Size, kind: Kind, save: Save) {
  require id < @proposers.size

  request = @proposers[id].begin(@begun, kind, save) else return
  @prepares.push(request.ballot())
  @begun += 1
}

pub fn Cluster.retry(edit self, id: Size, save: Save) {
  require id < @proposers.size

  request = @proposers[id].retry(save) else return
  @prepares.push(request.ballot())
}

// The ballot may be any at all, even one that its proposer has yet to use.
pub fn Cluster.deliver_prepare(edit self, id: Size, ballot: Ballot, save: Save) {
  require id < @acceptors.machines.size

  if not @prepares.has(ballot) { @had_stray = true }
  @acceptors.deliver(id, Request { setup: @setup, ask: :prepare(ballot) }, save)
}

pub fn Cluster.deliver_accept(edit self, id: Size, ballot: Ballot, save: Save) {
  require id < @acceptors.machines.size, @sent.has(ballot)

  @acceptors.deliver(id, Request { setup: @setup, ask: :accept(@sent[ballot].proposal) }, save)
}

pub fn Cluster.deliver_reply(edit self, id: Size, at: Size, declines: Bool) {
  require id < @proposers.size, at < @acceptors.replies.size

  reply = @acceptors.replies[at]
  change = @proposers[id].change
  base = base_of(@proposers[id], reply)
  var votes = copy @proposers[id].running.votes
  votes[reply.acceptor] = true

  // If the change is in the value that it would be handed, the proposer can tell.
  prove was_sent(base, @sent)
  prove if base is some(found) and found.value.has(change) {
    found.lineage.get(id) is some(round) and @proposers[id].running.attempts.has(round)
  }

  next = @proposers[id].receive(reply, declines) else return
  match next {
    :send(Request { ask: :accept(proposal), .. }) => {
      // The proposal only adds this proposer's change, so its lineage is still true for the others.
      prove has_true_lineage(proposal, @proposers[id])
      prove @proposers[id].running.phase is :accepting(commit)
        and proposal.lineage.get(id) is some(round)
        and @proposers[id].running.attempts.get(round) == commit
        and is_decided_by(proposal.value, change, commit)
      prove if base is some(found) {
        found.value.is_prefix_of(proposal.value)
          and every number in proposal.value { number == change or found.value.has(number) }
      }

      prove every other, machine in @proposers {
        if other != id { has_true_lineage(proposal, machine) }
      } by {
        prove not is_making(machine, change)
        prove has_own_attempts(machine)
        prove if base is some(found) {
          has_true_lineage(found, machine)
            and proposal.lineage.get(other) == found.lineage.get(other)
        } else {
          proposal.lineage.get(other) is none
        }
      }

      // The ballot is new, so whatever had been sent still has been.
      prove not @sent.has(proposal.ballot)
      @sent[proposal.ballot] = Sent { change, proposal, promisers: votes, base: base?.ballot }
      prove @sent[proposal.ballot].proposal.value == proposal.value
      prove has_sent_attempts(@proposers[id], @sent)
    }
    :done(outcome) => {
      @reports.push(Report {
        change,
        kind: @proposers[id].kind,
        outcome,
        begun: @begun,
        ballot: reply.ballot,
        voters: votes,
      })
    }
    :send(_) | :moved(_) | :wait | :outbid => {}
  }
}

// A stranger's message may say anything at all. No memory or disk changes, and no reply goes out.
pub fn Cluster.deliver_strange_request(edit self, id: Size, request: Request<History>, save: Save) {
  require id < @acceptors.machines.size, request.setup != @setup
  claim identical(self, old self)

  @acceptors.deliver(id, request, save)
}

pub fn Cluster.deliver_strange_reply(edit self, id: Size, reply: Reply<History>, declines: Bool) {
  require id < @proposers.size, reply.setup != @setup
  claim identical(self, old self)

  _ = @proposers[id].receive(reply, declines)
}

pub fn Cluster.give_up(edit self, id: Size) {
  require id < @proposers.size

  outcome = @proposers[id].give_up() else return
  @reports.push(Report {
    change: @proposers[id].change,
    kind: @proposers[id].kind,
    outcome,
    begun: @begun,
    ballot: @proposers[id].running.ballot,
    voters: [],
  })
}

pub fn Cluster.crash_acceptor(edit self, id: Size, version: Int) {
  require id < @acceptors.machines.size

  @acceptors.crash(id, version)
}

pub fn Cluster.crash_proposer(edit self, id: Size, version: Int) {
  require id < @proposers.size

  @proposers[id].crash(version)
}

// The latest proposal that the promises reported, counting this reply.
fn base_of(machine: ProposerMachine, reply: Reply<History>) -> Proposal<History>? {
  :preparing(found) = machine.running.phase else return none
  known = found?.proposal
  :promised(some(reported)) = reply.answer else return known
  if known is some(first) and first.ballot >= reported.ballot { known } else { reported }
}
