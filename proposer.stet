// A proposer takes one change at a time through a prepare round and an accept round.
//
// A move has three steps, and each is made of those same rounds:
// 1. It prepares in the new membership, to learn that enough acceptors answer there.
// 2. It leaves the old one, by proposing the current value along with the new membership. Whoever
//    finds such a proposal can only propose it again, so once a quorum has it, it's final.
// 3. It arrives in the new one, by proposing that value there, unless a later one is there already.
//
// Any proposer that finds a move's proposal does steps 2 and 3 itself, so the mover may crash. Its
// user is only told of the new membership after step 3, since a proposer that restarted there
// couldn't bring the value over.
//
// A plain read first asks what the acceptors hold. A prepare quorum's answers can't miss a commit,
// but the latest of them may be a proposal that only a few have, which a later round can pass over.
// So the read only ends there if an accept quorum holds that very proposal. Otherwise it goes on as
// a change that alters nothing, which settles the matter.

part proposer_steps, proposer_rules

must only panic explicitly

import ./membership { Membership }
import ./messages { Ask, Ballot, Entry, Proposal, ProposerId, Reply, Request, Round }
import ./outcomes { Commit, Next, Outcome, ProposerError }
import ./quorums { AcceptorId, Quorums }
import ./setup { Mismatch, Setup }

// What a proposer has been asked to do. A move holds the membership that it's to go to.
internal type Task = change | read | move(Membership)

// How far it has got with that.
internal type Phase<V: Owned> =
  | idle
  // It has gone on to another membership, and is waiting for `retry`.
  | paused
  // Holds the latest proposal that any answer has reported so far, and which acceptors have it.
  | querying(Entry<V>?, Set<AcceptorId>)
  // Holds the latest proposal that any promise has reported so far.
  | preparing(Entry<V>?)
  // Holds what to report once a quorum has accepted.
  | accepting(Commit<V>)
  // The accept rounds of a move's second step, with what it proposed, and of its third.
  | leaving(Proposal<V>, Membership)
  | arriving

// How many rounds a proposer bids above the highest that it knows of. The limit is more changes
// than rivals can save in any sensible pause, and still leaves room for 2^43 bids.
const max_lead = 1 << 20
type Lead = Int where 1 <= it <= max_lead

// It can't be copied, since the copy would go on to use the same ballots.
pub unique type Proposer<V: Owned> {
  // Where it makes its changes.
  pub readonly membership: Membership,
  // Where its requests go. That's another membership only in a move's first and last steps.
  internal readonly target: Membership,
  pub readonly setup: Setup,
  internal readonly initial: V,
  // The latest ballot that this proposer has used.
  internal readonly ballot: Ballot,
  // The highest ballot that it has used or heard of.
  highest: Ballot,
  // The lead of its next round. It grows with each outbid round, until a change commits.
  lead: Lead = 1,
  // It's set as a change, a read or a move begins, and cleared by `end`.
  internal readonly task: Task? = none,
  internal readonly phase: Phase<V>,
  // Says of each acceptor whether it has agreed to this phase's request.
  internal readonly votes: List<Bool>,
  // Each value that this change has computed and sent out, by its round. Any one of them may still
  // take effect, until a later round is accepted by a quorum.
  internal readonly attempts: Map<Round, Commit<V>>,
  // The last proposal of the membership before the target, once a quorum there has accepted it.
  internal readonly cargo: Proposal<V>? = none,
  // The goal of each of its own moves whose proposal it has sent, or found that someone else had.
  internal readonly in_doubt: Set<Membership> = Set(),
}
  claim @setup == Setup.in_membership(@setup.name, @target)
  claim @votes.size == @target.quorums.acceptor_count
  claim @highest >= @ballot
  // Only a restart makes it forget that a move may take effect.
  claim every pub method {
    every goal in old @in_doubt { @in_doubt.has(goal) }
  }

// Makes a proposer on membership 1. `name` is the register's, and `initial` is its value before any
// change. `saved_round` is the last round that this proposer saved, or 0 if it has never run.
pub fn Proposer.new(
  id: ProposerId,
  name: Str,
  take quorums: Quorums,
  take initial: V,
  saved_round: Round,
) -> Proposer<V> {
  Proposer.in_membership(id, name, Membership.first(quorums), initial, saved_round)
}

// The same, on any membership. A proposer keeps its id and its saved round from one to the next.
pub fn Proposer.in_membership(
  id: ProposerId,
  name: Str,
  take membership: Membership,
  take initial: V,
  saved_round: Round,
) -> Proposer<V> {
  ballot = Ballot { round: saved_round, proposer: id }
  votes = List.filled(membership.quorums.acceptor_count, false)
  setup = Setup.in_membership(name, membership)
  Proposer {
    membership,
    target: membership,
    setup,
    initial,
    ballot,
    highest: ballot,
    phase: :idle,
    votes,
    attempts: Map(),
  }
}

// Whether a change, a read or a move has begun, and hasn't ended.
pub fn Proposer.is_busy(self) -> Bool { @phase is not :idle }

// Begins a change, and returns the request to send to every acceptor. It first calls `save` with a
// new round, which has to be on stable storage by the time that `save` returns. If this fails, no
// change has begun.
pub fn Proposer.begin<V: Owned, E>(edit self, save: fn(Round) fails E) -> Request<V>
    fails ProposerError | E {
  claim if succeeds {
    result.ask is :prepare(ballot) and is_next_bid(ballot, old @highest) and result.setup == @setup
  }

  claim if succeeds { @phase is :preparing(_) and not (old self).is_busy() }
  claim if fails { identical(self, old self) }

  if @is_busy() { fail ProposerError.busy }
  @bid(save)
  @task = :change
  @prepare()
}

// Begins a plain read. It saves as `begin` does, and goes on as a change does, except that
// `receive` never calls `change`. If the value is settled, it takes one round trip, and outbids
// nobody.
pub fn Proposer.begin_read<V: Owned, E>(edit self, save: fn(Round) fails E) -> Request<V>
    fails ProposerError | E {
  claim if succeeds {
    result.ask is :query(ballot) and is_next_bid(ballot, old @highest) and result.setup == @setup
  }

  claim if succeeds {
    @phase is :querying(_, _) and not (old self).is_busy() and @task is some(:read)
  }

  claim if fails { identical(self, old self) }

  if @is_busy() { fail ProposerError.busy }
  @bid(save)
  @task = :read
  @query()
}

// Begins a move to `next`, whose acceptors have to have been made. It saves as `begin` does, and
// goes on as a change does, except that `receive` never calls `change`. If the move was begun
// before, by any proposer, this finishes it.
pub fn Proposer.begin_move<V: Owned, E>(
  edit self,
  next: Membership,
  save: fn(Round) fails E,
) -> Request<V> fails ProposerError | E {
  claim if succeeds {
    result.ask is :prepare(ballot) and is_next_bid(ballot, old @highest) and result.setup == @setup
  }

  claim if succeeds {
    @phase is :preparing(_) and not (old self).is_busy() and @goal() == next
  }

  claim if fails { identical(self, old self) }

  if @is_busy() { fail ProposerError.busy }
  if not can_ask(@membership, next) { fail ProposerError.not_next }
  @bid(save)
  @task = :move(next)
  @start_round()
}

// Goes on with the same change, in a round that outbids every ballot heard of so far. Call it after
// `:outbid` or `:moved`, or when replies have stopped coming. It saves as `begin` does. If it
// fails, the change is still in progress, in its old round. A read that has sent no value asks
// again.
pub fn Proposer.retry<V: Owned, E>(edit self, save: fn(Round) fails E) -> Request<V>
    fails ProposerError | E {
  claim if succeeds {
    is_next_bid(result.ballot(), old @highest) and result.setup == @setup
  }

  claim if succeeds {
    (old self).is_busy()
      and if @task is some(:read) and @attempts.is_empty() and @cargo is none {
        result.ask is :query(_) and @phase is :querying(_, _)
      } else {
        result.ask is :prepare(_) and @phase is :preparing(_)
      }
  }

  claim if fails { identical(self, old self) }

  if not @is_busy() { fail ProposerError.idle }
  @bid(save)
  @start_round()
}

// Puts the proposer on this membership, for when its old one's acceptors are gone. A change or a
// move that's in progress goes on there when you call `retry`. Nothing commits in a membership that
// no move has brought the register to, so a wrong one does no harm. During a move, it fails unless
// that move could have been asked for there.
pub fn Proposer.use_membership(edit self, membership: Membership) fails ProposerError {
  claim if succeeds { @membership == membership } else { identical(self, old self) }
  claim @is_busy() == (old self).is_busy()

  if membership == @membership { return }
  if @task is some(:move(goal)) and not can_ask(membership, goal) { fail :not_next }
  if membership != @target { @cargo = none }
  @membership = membership
  @turn_to(membership)
  @enter(if @is_busy() { :paused } else { :idle })
}

// Handles a reply, however late or repeated it is. Once a prepare quorum has promised, this calls
// `change` with the current value and proposes its result, unless that value already includes this
// change. So `change` may give a result in each round, and at most one result takes effect. If it
// fails, so does this, nothing new is proposed, and the change is still in progress. The round
// keeps its promises, so the next one to arrive, even a repeat, calls `change` again. A reply only
// counts in its own membership. It fails if it has another name, or other settings for
// membership 1.
pub fn Proposer.receive<V: Owned + Copy, E>(
  edit self,
  reply: Reply<V>,
  change: fn(V) -> V fails E,
) -> Next<V> fails Mismatch | ProposerError | E {
  spec before = old self
  spec next = if succeeds { some(result) } else { none }

  claim ignores_strangers(before, reply, next, self)
  claim tells_its_user(before, next, self)
  claim keeps_true_votes(before, reply, next, self)
  claim heeds_refusals(before, reply, next, self)
  claim if succeeds { goes_on_at_quorum(before, reply, result) }
  claim if succeeds { decides_read(before, reply, result) }
  claim if succeeds { notes_own_move(before, reply, result, self) }

  if @setup.is_other_membership(reply.setup) { return :wait }
  @setup.check_sender(reply.setup)
  if reply.acceptor >= @votes.size { fail ProposerError.unknown_acceptor(reply.acceptor) }

  match reply.answer {
    :refused(rival) => @note_rival(rival)
    _ if reply.ballot != @ballot => :wait
    :promised(_) | :promised_move(_, _) => @count_promise(reply, change)
    :accepted => @count_acceptance(reply.acceptor)
    :holds(_) | :holds_move(_, _) => @count_holding(reply)
  }
}

// Ends the change without waiting any longer. It's only unapplied if no value was ever sent. Even a
// refusal doesn't show that an acceptor never accepted one, since a request may arrive twice.
pub fn Proposer.give_up(edit self) -> Outcome<V> fails ProposerError {
  claim succeeds == (old self).is_busy()
  claim not @is_busy() and @highest == old @highest
  claim if succeeds and old @task is some(:move(goal)) {
    if @in_doubt.has(goal) { result is :uncertain } else { result is :unapplied }
  }

  if not @is_busy() { fail :idle }
  was_sent = if @task is some(:move(goal)) { @in_doubt.has(goal) } else { not @attempts.is_empty() }
  @end(if was_sent { :uncertain } else { :unapplied })
}

// Whether a proposer on this membership can ask for the move to that one. If it's already past
// that move, it can still find out how it ended.
fn can_ask(on: Membership, goal: Membership) -> Bool {
  goal.number > 1 and 0 <= goal.number - on.number <= 1
}
