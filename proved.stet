// The register's rules, proved of every state that a whole cluster can reach. The cluster runs the
// real acceptors and proposers. Changes are numbered as they begin. Each adds its number to the
// list that it's handed, unless it's a read or a compare-and-set that doesn't match. So a value
// shows exactly which changes altered it. The register may move at any time, and as often as it
// likes. A plain read counts as a change in all of these, however it ends.
//
// This file has no `pub module` line, so the package's users can't import it.

import bytes
import json
import ./checksum
import ./model/acceptors { Place }
import ./model/cluster {
  Cluster, Report, commits_are_in_line, is_enough, later_commit_builds_on, stays_out_of_commit,
}
import ./model/machines { History }
import ./model/rounds {
  Slot, comes_from_a_move, is_setup_of, numbers_are_unique, voter_keeps_value,
}
import ./quorums { quorums_overlap }
import ./register { Acceptor, AcceptorId, Membership, Quorums, Reply, Request, Round, Setup }
import ./storage { membership_from_json, membership_to_json, round_from_json, round_to_json }

// Of any two committed changes, one was handed a value that was built on the other's result.
pub proof fn commits_form_one_history(cluster: Cluster, first: Report, second: Report) {
  require cluster.reports.has(first), cluster.reports.has(second), first.change != second.change
  claim if first.outcome is :committed(a) and second.outcome is :committed(b) {
    a.after.is_prefix_of(b.before) or b.after.is_prefix_of(a.before)
  }

  commits_are_in_line(cluster, first, second)
}

// A change that begins after another was reported as committed builds on it. This is the only rule
// that a stray prepare request or query can break, since an answer that was given before a read
// began could let it miss a commit.
pub proof fn later_changes_see_commits(cluster: Cluster, first: Report, second: Report) {
  require cluster.reports.has(first), cluster.reports.has(second), second.change >= first.begun
  require not cluster.rounds.had_stray
  claim if first.outcome is :committed(a) and second.outcome is :committed(b) {
    a.after.is_prefix_of(b.before)
  }

  later_commit_builds_on(cluster, first, second)
}

// A committed value is the change's own result, and no change was applied to it twice.
pub proof fn no_change_is_applied_twice(cluster: Cluster, report: Report) {
  require cluster.reports.has(report)
  claim if report.outcome is :committed(commit) {
    commit.after.all_distinct(change => change)
      and if report.kind.alters(commit.before) {
        commit.after == commit.before + [report.change]
      } else {
        commit.after == commit.before
      }
  }
}

// If a compare-and-set is reported as not matching, it's in no committed value, before or since,
// even if it matched in another of its rounds and that value was sent.
pub proof fn failed_comparisons_set_nothing(cluster: Cluster, report: Report, other: Report) {
  require cluster.reports.has(report), cluster.reports.has(other)
  require report.outcome is :committed(commit) and not report.kind.alters(commit.before)
  claim if other.outcome is :committed(seen) { not seen.after.has(report.change) }

  stays_out_of_commit(cluster, report, other)
}

// A plain read is in no value that's ever proposed, whether it commits, is given up or crashes.
pub proof fn reads_alter_nothing(cluster: Cluster, report: Report) {
  require cluster.reports.has(report)
  claim if report.kind is :poll and report.outcome is :committed(commit) {
    commit.after == commit.before
  }

  claim every poll in cluster.polls {
    every _, entry in cluster.rounds.sent { not entry.proposal.value.has(poll) }
  }
}

// If a change was reported as unapplied, no accept request for it has gone out, before or since. It
// isn't in any acceptor's memory, on any acceptor's disk, or in any committed value.
pub proof fn unapplied_changes_leave_no_trace(cluster: Cluster, report: Report) {
  require cluster.reports.has(report), report.outcome is :unapplied
  claim every _, entry in cluster.rounds.sent { entry.change != report.change }
  claim every _, machine in cluster.rounds.acceptors.machines {
    machine.is_always(
      held => not (held.accepted is some(proposal) and proposal.value.has(report.change))
    )
  }

  claim every other in cluster.reports {
    if other.outcome is :committed(commit) { not commit.after.has(report.change) }
  }
}

// No two memberships with the same number both commit a change.
pub proof fn one_membership_commits(cluster: Cluster, first: Report, second: Report) {
  require cluster.reports.has(first), first.outcome is :committed(_)
  require cluster.reports.has(second), second.outcome is :committed(_)
  claim first.choice is some(a)
    and second.choice is some(b)
    and (a.slot.setup.number != b.slot.setup.number or a.slot.setup == b.slot.setup)

  if first.choice is some(a)
      and second.choice is some(b)
      and a.slot.setup.number == b.slot.setup.number {
    numbers_are_unique(cluster.rounds, a.slot, b.slot)
  }
}

// Users are only ever told of one membership with each number, whether by `moved`, by a move that
// commits, or by one that's lost.
pub proof fn one_move_leaves(cluster: Cluster, first: Membership, second: Membership) {
  require cluster.arrivals.has(first), cluster.arrivals.has(second), first.number == second.number
  claim first == second

  if cluster.rounds.choices.first_where(choice => is_setup_of(choice.slot.setup, first)) is some(a)
      and cluster.rounds.choices.first_where(choice => is_setup_of(choice.slot.setup, second))
        is some(b) {
    numbers_are_unique(cluster.rounds, a.slot, b.slot)
  }
}

// A move commits in the membership that was asked for. One that's lost gives a rival with the same
// number, and nothing is ever proposed in its own.
pub proof fn moves_end_truly(cluster: Cluster, report: Report, slot: Slot) {
  require cluster.reports.has(report)
  claim if report.outcome is :move_committed(reached) {
    report.goal == reached and cluster.arrivals.has(reached)
  }

  claim if report.outcome is :lost(winner) {
    cluster.arrivals.has(winner)
      and report.goal is some(goal)
      and goal.number == winner.number
      and not (cluster.rounds.sent.has(slot) and is_setup_of(slot.setup, goal))
  }

  if report.outcome is :lost(winner)
      and cluster.rounds.sent.has(slot)
      and slot.setup.number == winner.number
      and cluster.rounds.choices.first_where(choice => is_setup_of(choice.slot.setup, winner))
        is some(won) {
    numbers_are_unique(cluster.rounds, slot, won.slot)
  }
}

// Once a user has been told of a membership, as when its move commits, erasing the earlier ones
// loses nothing. Each of its prepare quorums has an acceptor that holds any change that they
// commit.
pub proof fn erasing_loses_nothing(
  cluster: Cluster,
  reached: Membership,
  report: Report,
  quorum: [Bool],
) {
  require cluster.arrivals.has(reached), cluster.reports.has(report)
  require report.choice is some(choice) and choice.slot.setup.number < reached.number
  require quorum.size == reached.quorums.acceptor_count, reached.quorums.is_prepare_quorum(quorum)
  claim if report.outcome is :committed(commit) {
    any place, machine in cluster.rounds.acceptors.machines {
      is_setup_of(place.setup, reached)
        and quorum.get(place.id) is some(true)
        and machine.holds(commit.after)
    }
  }

  if report.outcome is :committed(commit)
      and report.choice is some(chosen)
      and cluster.rounds.choices.first_where(found => is_setup_of(found.slot.setup, reached))
        is some(arrival) {
    quorums_overlap(reached.quorums, quorum, arrival.voters)
    prove every id in 0..quorum.size {
      if arrival.voters[id] {
        cluster.rounds.acceptors.machines.get(Place { setup: arrival.slot.setup, id })
            is some(machine)
          and machine.holds(commit.after)
      }
    } by {
      voter_keeps_value(cluster.rounds, chosen, arrival, id)
    }
  }
}

// Nothing is proposed in a later membership, and so nothing commits there, unless a quorum of the
// one before has accepted a move to it. Then it builds on that move's value.
pub proof fn only_a_move_brings_the_register(cluster: Cluster, slot: Slot) {
  require cluster.rounds.sent.has(slot), slot.setup.number > 1
  claim any choice in cluster.rounds.choices {
    cluster.rounds.sent.get(choice.slot) is some(move)
      and move.next is some(next)
      and is_setup_of(slot.setup, next)
      and choice.slot.setup.number + 1 == slot.setup.number
      and move.proposal.value.is_prefix_of(cluster.rounds.sent[slot].proposal.value)
  }

  comes_from_a_move(cluster.rounds, slot)
}

// No move is proposed until enough of its new acceptors have answered to make both of their
// quorums.
pub proof fn moves_wait_for_answers(cluster: Cluster) {
  claim every _, entry in cluster.rounds.sent {
    if entry.next is some(next) {
      any probe in cluster.probes {
        probe.membership == next and is_enough(probe, cluster.rounds.acceptors.replies)
      }
    }
  }
}

// The model keeps messages and saved acceptors as values. Writing and reading them loses nothing.
pub proof fn formats_lose_nothing(request: Request<History>, reply: Reply<History>) {
  claim bytes.try_decode<Request<History>>(bytes.encode(request)) == request
  claim bytes.try_decode<Reply<History>>(bytes.encode(reply)) == reply
  claim json.try_decode<Request<History>>(json.encode(request)) == request
  claim json.try_decode<Reply<History>>(json.encode(reply)) == reply
}

pub proof fn saving_loses_nothing(
  acceptor: Acceptor<History>,
  name: Str,
  membership: Membership,
  round: Round,
) {
  require acceptor.setup == Setup.in_membership(name, membership)
  claim load_bytes(storage.to_bytes(acceptor), acceptor.id, name, membership) == acceptor
  claim load_json(storage.to_json(acceptor), acceptor.id, name, membership) == acceptor
  claim load_round(round_to_json(round)) == round
  claim load_membership(membership_to_json(membership)) == membership
}

// No load gives an acceptor other than the one that was asked for.
pub proof fn loads_only_its_own(saved: [u8], id: AcceptorId, name: Str, membership: Membership) {
  claim if load_bytes(saved, id, name, membership) is some(found) {
    found.id == id and found.setup == Setup.in_membership(name, membership)
  }

  claim if load_json(saved, id, name, membership) is some(found) {
    found.id == id and found.setup == Setup.in_membership(name, membership)
  }
}

// The calls that take quorums are the same as those, for membership 1.
pub proof fn quorums_stand_for_the_first(saved: [u8], id: AcceptorId, name: Str, quorums: Quorums) {
  spec first = Membership.first(quorums)
  claim load_first_bytes(saved, id, name, quorums) == load_bytes(saved, id, name, first)
  claim load_first_json(saved, id, name, quorums) == load_json(saved, id, name, first)
  claim Setup(name, quorums) == Setup.in_membership(name, first)
}

// If some saved state loads, it doesn't once it's cut short anywhere.
pub proof fn cuts_are_noticed(
  saved: [u8],
  size: Size,
  id: AcceptorId,
  name: Str,
  membership: Membership,
) {
  require size < saved.size

  spec cut = saved[..size]
  claim load_bytes(saved, id, name, membership) is none
    or load_bytes(cut, id, name, membership) is none
  claim load_json(saved, id, name, membership) is none
    or load_json(cut, id, name, membership) is none
  claim load_round(saved) is none or load_round(cut) is none
  claim load_membership(saved) is none or load_membership(cut) is none
}

// Nor does it once any one byte has changed, which covers every flipped bit.
pub proof fn changes_are_noticed(
  saved: [u8],
  at: Size,
  byte: u8,
  id: AcceptorId,
  name: Str,
  membership: Membership,
) {
  require at < saved.size, byte != saved[at]

  spec changed = saved.with_item_at(at, byte)
  claim load_bytes(saved, id, name, membership) is none
    or load_bytes(changed, id, name, membership) is none
  claim load_json(saved, id, name, membership) is none
    or load_json(changed, id, name, membership) is none
  claim load_round(saved) is none or load_round(changed) is none
  claim load_membership(saved) is none or load_membership(changed) is none

  checksum.bytes_show_change(saved, at, byte)
  checksum.json_shows_change(saved, at, byte)
}

// Each of these is the call that a user makes, and returns none if that fails.
fn load_bytes(
  saved: [u8],
  id: AcceptorId,
  name: Str,
  membership: Membership,
) -> Acceptor<History>? {
  storage.from_bytes_in<Acceptor<History>>(saved, id, name, membership) catch _ { return none }
}

fn load_json(saved: [u8], id: AcceptorId, name: Str, membership: Membership) -> Acceptor<History>? {
  storage.from_json_in<Acceptor<History>>(saved, id, name, membership) catch _ { return none }
}

fn load_first_bytes(
  saved: [u8],
  id: AcceptorId,
  name: Str,
  quorums: Quorums,
) -> Acceptor<History>? {
  storage.from_bytes<Acceptor<History>>(saved, id, name, quorums) catch _ { return none }
}

fn load_first_json(saved: [u8], id: AcceptorId, name: Str, quorums: Quorums) -> Acceptor<History>? {
  storage.from_json<Acceptor<History>>(saved, id, name, quorums) catch _ { return none }
}

fn load_membership(saved: [u8]) -> Membership? {
  membership_from_json(saved) catch _ { return none }
}

fn load_round(saved: [u8]) -> Round? {
  round_from_json(saved) catch _ { return none }
}
