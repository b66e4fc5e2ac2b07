// The acceptors, and the rounds that have been run on them. Its claims are those of Paxos, in each
// membership, along with how one membership follows another. A proposer can only get at it by
// `propose` and `choose`, and cluster.stet proves that the real one always meets their conditions.

part rounds_rules

import ../membership { Membership }
import ../messages { Ask, Ballot, Proposal, Reply, Request }
import ../quorums { AcceptorId, Quorums, quorums_overlap }
import ../setup { Setup }
import ./acceptors { Acceptors, Place }
import ./machines {
  AcceptorMachine, History, Save, ballot_of, reaches, reported_ballot, voted_ballot,
}

// A ballot in one membership. It gets at most one proposal.
pub data Slot { setup: Setup, ballot: Ballot }

// An accept request that went out, and the prepare round behind it.
pub data Sent {
  // A move's requests are for no change, whoever sends them.
  change: Int?,
  quorums: Quorums,
  proposal: Proposal<History>,
  next: Membership?,
  promisers: List<Bool>,
  // The latest ballot that the promises reported.
  base: Ballot?,
  // What it was built on. That's its base, or else the move that left the membership before.
  parent: Slot?,
}

// A proposer has seen a quorum accept this slot, or a read has heard that a quorum holds it.
// Changes from number `begun` on began after that.
pub data Choice { slot: Slot, voters: List<Bool>, is_move: Bool, begun: Size }

pub type Rounds {
  // The setup of membership 1.
  pub readonly first: Setup,
  pub readonly acceptors: Acceptors,
  // Each ballot that a prepare request or a query has opened, by going out.
  pub readonly opened: List<Ballot> = [],
  // Whether an acceptor has been given a prepare request or a query that hadn't gone out.
  pub readonly had_stray: Bool = false,
  pub readonly sent: Map<Slot, Sent> = Map(),
  pub readonly choices: List<Choice> = [],
  // The number of changes and moves that have begun, which is also the next one's number.
  pub readonly begun: Size = 0,
}
  claim @first.number == 1
  // Only proposals that were really sent are ever held or reported.
  claim every _, machine in @acceptors.machines { holds_sent(machine, @sent) }
  claim every reply in @acceptors.replies { reports_sent(reply, @sent) }
  // Each of those had a prepare quorum, and builds on the latest proposal that it reported. If
  // there was none, it builds on the move that left the membership before, or it's in the first.
  claim every slot, entry in @sent { is_well_formed(slot, entry, @first, @begun) }
  claim every slot, entry in @sent { is_prepared(slot, entry, @acceptors.replies) }
  claim every slot, entry in @sent { builds_on_parent(slot, entry, @first, @sent, @choices) }
  // A change only enters a value by a proposal of its own.
  claim every _, entry in @sent { adds_only_own_change(entry, @sent) }
  // Each choice is true, and came after a move had left each earlier membership.
  claim every choice in @choices {
    choice.begun <= @begun and is_chosen(choice, @sent, @acceptors.replies)
  }
  claim every slot, _ in @sent { has_reached(slot.setup.number, @choices, @begun) }
  claim every choice in @choices {
    has_reached(choice.slot.setup.number, @choices, choice.begun)
  }
  // Without strays, a change's promises were all made after it began, so it can't miss what was
  // chosen by then. No other claim may depend on `had_stray`.
  claim every reply in @acceptors.replies {
    if not @had_stray and (reply.answer.is_promise() or reply.answer.is_holding()) {
      @opened.has(reply.ballot)
    }
  }
  claim every choice in @choices {
    every slot, entry in @sent { @had_stray or had_fresh_promises(slot, entry, choice) }
  }
  // No slot gets a second proposal, so `sent` has every accept request that ever went out.
  claim every method {
    every slot, entry in old @sent { identical(@sent.get(slot), some(entry)) }
  }

pub fn Rounds.new(name: Str, quorums: Quorums) -> Rounds {
  Rounds { first: Setup(name, quorums), acceptors: Acceptors() }
}

pub fn Rounds.make_acceptor(edit self, id: AcceptorId, membership: Membership) {
  @acceptors.make(id, @first.name, membership)
}

pub fn Rounds.crash_acceptor(edit self, place: Place, version: Int) {
  require @acceptors.machines.has(place)

  @acceptors.crash(place, version)
}

pub fn Rounds.count_begun(edit self) { @begun += 1 }

pub fn Rounds.open(edit self, ballot: Ballot) { @opened.push(ballot) }

pub fn Rounds.propose(edit self, slot: Slot, entry: Sent) {
  proved require not @sent.has(slot)
  proved require is_well_formed(slot, entry, @first, @begun)
  proved require is_prepared(slot, entry, @acceptors.replies)
  proved require builds_on_parent(slot, entry, @first, @sent, @choices)
  proved require adds_only_own_change(entry, @sent)
  proved require every choice in @choices { @had_stray or had_fresh_promises(slot, entry, choice) }

  @sent[slot] = entry
}

pub fn Rounds.choose(edit self, slot: Slot, voters: [Bool]) -> Choice {
  require @sent.has(slot)
  proved require is_accepted(slot, voters, @sent[slot].quorums, @acceptors.replies)

  choice = Choice { slot, voters, is_move: @sent[slot].next is not none, begun: @begun }
  @choices.push(choice)
  choice
}

// The ballot may be any at all, even one that its proposer has yet to use.
pub fn Rounds.deliver_prepare(edit self, place: Place, ballot: Ballot, save: Save) {
  require @acceptors.machines.has(place)

  if not @opened.has(ballot) { @had_stray = true }
  @acceptors.deliver(place, Request { setup: place.setup, ask: :prepare(ballot) }, save)
}

// A query's ballot may be any at all, too.
pub fn Rounds.deliver_query(edit self, place: Place, ballot: Ballot, save: Save) {
  require @acceptors.machines.has(place)

  if not @opened.has(ballot) { @had_stray = true }
  @acceptors.deliver(place, Request { setup: place.setup, ask: :query(ballot) }, save)
}

pub fn Rounds.deliver_accept(edit self, id: AcceptorId, slot: Slot, save: Save) {
  require @acceptors.machines.has(Place { setup: slot.setup, id }), @sent.has(slot)

  Sent { proposal, next, .. } = @sent[slot]
  ask: Ask<History> = if next is some(membership) {
    :accept_move(proposal, Box.of(membership))
  } else {
    :accept(proposal)
  }

  @acceptors.deliver(Place { setup: slot.setup, id }, Request { setup: slot.setup, ask }, save)
}

// A request for another register or membership may say anything at all. No memory or disk changes,
// and no reply goes out.
pub fn Rounds.deliver_strange_request(
  edit self,
  place: Place,
  request: Request<History>,
  save: Save,
) {
  require @acceptors.machines.has(place), request.setup != place.setup
  claim identical(self, old self)

  @acceptors.deliver(place, request, save)
}
