// The register's rules, proved of every state that a whole cluster can reach. The cluster runs the
// real acceptors and proposers. Changes are numbered as they begin. Each adds its number to the
// list that it's handed, unless it's a read or a compare-and-set that doesn't match. So a value
// shows exactly which changes altered it.
//
// This file has no `pub module` line, so the package's users can't import it.

import bytes
import json
import ./acceptor { Acceptor }
import ./messages { Reply, Request }
import ./model/cluster {
  Cluster, Report, commits_are_in_line, later_commit_builds_on, stays_out_of_commit,
}
import ./model/machines { History }

// Of any two committed changes, one was handed a value that was built on the other's result.
pub proof fn commits_form_one_history(cluster: Cluster, first: Report, second: Report) {
  require cluster.reports.has(first), cluster.reports.has(second), first.change != second.change
  claim if first.outcome is :committed(a) and second.outcome is :committed(b) {
    a.after.is_prefix_of(b.before) or b.after.is_prefix_of(a.before)
  }

  commits_are_in_line(cluster, first, second)
}

// A change that begins after another was reported as committed builds on it. This is the only rule
// that a stray prepare request can break, since a promise that was made before a read began could
// let it miss a commit.
pub proof fn later_changes_see_commits(cluster: Cluster, first: Report, second: Report) {
  require cluster.reports.has(first), cluster.reports.has(second), second.change >= first.begun
  require not cluster.had_stray
  claim if first.outcome is :committed(a) and second.outcome is :committed(b) {
    a.after.is_prefix_of(b.before)
  }

  later_commit_builds_on(cluster, first, second)
}

// A committed value is the change's own result, and no change was applied to it twice.
pub proof fn no_change_is_applied_twice(cluster: Cluster, report: Report) {
  require cluster.reports.has(report)
  claim if report.outcome is :committed(commit) {
    commit.after.all_distinct(change => change)
      and if report.kind.alters(commit.before) {
        commit.after == commit.before + [report.change]
      } else {
        commit.after == commit.before
      }
  }
}

// If a compare-and-set is reported as not matching, it's in no committed value, before or since,
// even if it matched in another of its rounds and that value was sent.
pub proof fn failed_comparisons_set_nothing(cluster: Cluster, report: Report, other: Report) {
  require cluster.reports.has(report), cluster.reports.has(other)
  require report.outcome is :committed(commit) and not report.kind.alters(commit.before)
  claim if other.outcome is :committed(seen) { not seen.after.has(report.change) }

  stays_out_of_commit(cluster, report, other)
}

// If a change was reported as unapplied, no accept request for it has gone out, before or since. It
// isn't in any acceptor's memory, on any acceptor's disk, or in any committed value.
pub proof fn unapplied_changes_leave_no_trace(cluster: Cluster, report: Report) {
  require cluster.reports.has(report), report.outcome is :unapplied
  claim every _, entry in cluster.sent { entry.change != report.change }
  claim every machine in cluster.acceptors.machines {
    machine.holds_only(held => not (held is some(proposal) and proposal.value.has(report.change)))
  }

  claim every other in cluster.reports {
    if other.outcome is :committed(commit) { not commit.after.has(report.change) }
  }
}

// The model keeps messages and saved acceptors as values. Writing and reading them loses nothing.
pub proof fn formats_lose_nothing(
  acceptor: Acceptor<History>,
  request: Request<History>,
  reply: Reply<History>,
) {
  claim bytes.try_decode<Acceptor<History>>(bytes.encode(acceptor)) == acceptor
  claim bytes.try_decode<Request<History>>(bytes.encode(request)) == request
  claim bytes.try_decode<Reply<History>>(bytes.encode(reply)) == reply
  claim json.try_decode<Acceptor<History>>(json.encode(acceptor)) == acceptor
  claim json.try_decode<Request<History>>(json.encode(request)) == request
  claim json.try_decode<Reply<History>>(json.encode(reply)) == reply
}
