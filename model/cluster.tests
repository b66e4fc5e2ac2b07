// The proofs would say little about a model in which nothing ever happened.

import ../setup { Setup }

fn new_cluster(quorums: Quorums, proposer_count: Size) -> Cluster {
  var cluster = Cluster("config", quorums, proposer_count)
  cluster.make_all(Membership.first(quorums))
  cluster
}

fn Cluster.make_all(edit self, membership: Membership) {
  for id in 0..membership.quorums.acceptor_count { @make_acceptor(id, membership) }
}

// Names an acceptor of membership 1.
fn Cluster.place(self, id: AcceptorId) -> Place { Place { setup: @rounds.first, id } }

// Runs the proposer's latest round with these acceptors, until the last reply has been delivered.
fn Cluster.run(edit self, id: Size, prepares: [Size], accepts: [Size]) {
  slot = Slot { setup: @proposers[id].running.setup, ballot: @proposers[id].running.ballot }
  for acceptor in prepares {
    @deliver_prepare(Place { setup: slot.setup, id: acceptor }, slot.ballot, :works)
    @deliver_reply(id, @rounds.acceptors.replies.size - 1, declines: false)
  }

  for acceptor in accepts {
    @deliver_accept(acceptor, slot, :works)
    @deliver_reply(id, @rounds.acceptors.replies.size - 1, declines: false)
  }
}

test "the model reaches each outcome, through crashes and a retry" {
  var cluster = new_cluster(Quorums.majority(3), proposer_count: 2)
  cluster.begin(0, :append, :works)
  cluster.give_up(0)

  cluster.begin(1, :append, :works)
  cluster.run(1, prepares: [0, 1], accepts: [1])
  cluster.give_up(1)
  cluster.crash_proposer(1, version: 0, Membership.first(Quorums.majority(3)))
  cluster.crash_acceptor(cluster.place(1), version: 0)

  cluster.begin(0, :append, :fails_in_doubt)
  cluster.begin(0, :append, :works)
  cluster.run(0, prepares: [1, 2], accepts: [2])
  cluster.retry(0, :works)
  cluster.run(0, prepares: [0, 2], accepts: [0, 1])

  expect cluster.reports.map(report => report.outcome)
    == [:unapplied, :uncertain, :committed(Commit { before: [1], after: [1, 2] })]
}

test "the model reaches a read, and a compare-and-set that matches and one that doesn't" {
  var cluster = new_cluster(Quorums.majority(3), proposer_count: 2)
  cluster.begin(0, :compare_and_set([]), :works)
  cluster.run(0, prepares: [0, 1], accepts: [0])
  cluster.begin(1, :compare_and_set([]), :works)
  cluster.run(1, prepares: [0, 2], accepts: [1, 2])
  cluster.retry(0, :works)
  cluster.run(0, prepares: [0, 1], accepts: [0, 1])
  cluster.begin(1, :read, :works)
  cluster.run(1, prepares: [1, 2], accepts: [1, 2])

  expect not cluster.rounds.had_stray
  expect cluster.reports.map(report => (report.change, report.outcome)) == [
    (1, :committed(Commit { before: [0], after: [0] })),
    (0, :committed(Commit { before: [], after: [0] })),
    (2, :committed(Commit { before: [0], after: [0] })),
  ]
}

test "the model goes on after a failed save, a restart from it, and a change that declines" {
  var cluster = new_cluster(Quorums.majority(1), proposer_count: 1)
  cluster.give_up(0)
  cluster.begin(0, :append, :works)
  cluster.retry(0, :fails_in_doubt)
  ballot = cluster.proposers[0].running.ballot
  cluster.deliver_prepare(cluster.place(0), ballot, :fails_in_doubt)
  cluster.crash_acceptor(cluster.place(0), version: 0)
  expect cluster.rounds.acceptors.machines[cluster.place(0)].running.promised == ballot
  expect cluster.rounds.acceptors.replies.is_empty()

  cluster.deliver_prepare(cluster.place(0), ballot, :works)
  cluster.deliver_reply(0, at: 0, declines: true)
  expect cluster.rounds.sent.is_empty()
  cluster.run(0, prepares: [0], accepts: [0])
  expect cluster.reports.map(report => report.outcome)
    == [:committed(Commit { before: [], after: [0] })]
}

test "the model goes on after a stranger's messages" {
  var cluster = new_cluster(Quorums.majority(1), proposer_count: 1)
  cluster.begin(0, :append, :works)
  ballot = cluster.proposers[0].running.ballot
  setup = each(Setup("flags", Quorums.majority(1)), Setup("config", Quorums.majority(3)))
  proposal = Proposal<History> { ballot, value: [7], lineage: Map() }
  cluster.deliver_strange_request(
    cluster.place(0),
    Request { setup, ask: :accept(proposal) },
    :works,
  )
  reply = Reply<History> { setup, acceptor: 0, ballot, answer: :promised(proposal) }
  cluster.deliver_strange_reply(0, reply, declines: false)

  cluster.run(0, prepares: [0], accepts: [0])
  expect cluster.reports.map(report => report.outcome)
    == [:committed(Commit { before: [], after: [0] })]
}

test "the model goes on after a prepare request that no proposer sent" {
  var cluster = new_cluster(Quorums.majority(3), proposer_count: 2)
  cluster.begin(1, :append, :works)
  cluster.run(1, prepares: [0, 1], accepts: [0, 1])
  for id in 0..3 {
    cluster.deliver_prepare(cluster.place(id), Ballot { round: 50, proposer: 1 }, :works)
  }

  cluster.begin(1, :append, :works)
  cluster.run(1, prepares: [0, 1], accepts: [])
  cluster.retry(1, :works)
  expect cluster.proposers[1].running.ballot.round == 51
  cluster.run(1, prepares: [0, 1], accepts: [0, 1])
  expect cluster.reports.map(report => report.outcome) == [
    :committed(Commit { before: [], after: [0] }),
    :committed(Commit { before: [0], after: [0, 1] }),
  ]
  expect cluster.rounds.had_stray
}

// Membership 1 has one acceptor and has committed [0]. Two rivals for membership 2 have been made.
fn before_a_move() -> (Cluster, Membership, Membership) {
  one = Quorums.majority(1)
  var cluster = new_cluster(one, proposer_count: 2)
  (winner, loser) = (Membership.first(one).next(one, "d"), Membership.first(one).next(one, "g"))
  cluster.make_all(winner)
  cluster.make_all(loser)
  cluster.begin(0, :append, :works)
  cluster.run(0, prepares: [0], accepts: [0])
  (cluster, winner, loser)
}

test "the model reaches a move that commits, a rival that's lost, and a change after them" {
  var (cluster, winner, loser) = before_a_move()
  for (id, goal) in [(0, winner), (1, loser)] {
    cluster.begin(id, :read, :works, goal)
    if id == 1 { cluster.retry(id, :works) }  // Its first round is too low.
    cluster.run(id, prepares: [0], accepts: [])
    cluster.run(id, prepares: [0], accepts: [0])
    cluster.run(id, prepares: [0], accepts: [0])
  }

  cluster.crash_proposer(1, version: 0, loser)
  cluster.begin(1, :append, :works)
  cluster.run(1, prepares: [0], accepts: [])
  cluster.use_membership(1, winner)
  cluster.retry(1, :works)
  cluster.run(1, prepares: [0], accepts: [0])
  expect cluster.reports[1..].map(report => report.outcome)
    == [:move_committed(winner), :lost(winner), :committed(Commit { before: [0], after: [0, 3] })]
}

test "the model reaches a change that finishes a crashed mover's move" {
  var (cluster, winner, _) = before_a_move()
  cluster.begin(0, :read, :works, winner)
  cluster.run(0, prepares: [0], accepts: [])
  cluster.run(0, prepares: [0], accepts: [0])
  cluster.crash_proposer(0, version: 0, Membership.first(Quorums.majority(1)))

  cluster.begin(1, :append, :works)
  cluster.retry(1, :works)
  for _ in 0..2 { cluster.run(1, prepares: [0], accepts: [0]) }
  expect cluster.arrivals == [winner] and not cluster.rounds.had_stray
  cluster.retry(1, :works)
  cluster.run(1, prepares: [0], accepts: [0])
  expect cluster.reports[1].outcome == :committed(Commit { before: [0], after: [0, 2] })
}

// Gives the proposer's query to these acceptors, and their answers to the proposer.
fn Cluster.query(edit self, id: Size, acceptors: [Size]) {
  for acceptor in acceptors {
    @deliver_query(@place(acceptor), @proposers[id].running.ballot, :works)
    @deliver_reply(id, @rounds.acceptors.replies.size - 1, declines: true)
  }
}

test "the model reaches a plain read that ends at once, and one that has to settle the value" {
  var cluster = new_cluster(Quorums.majority(3), proposer_count: 2)
  cluster.begin(0, :append, :works)
  cluster.run(0, prepares: [0, 1], accepts: [0])
  cluster.begin(1, :poll, :works)
  cluster.query(1, [0, 1])
  cluster.run(1, prepares: [0, 1], accepts: [0, 1])

  // After a restart, an acceptor that can't save doesn't answer.
  cluster.crash_acceptor(cluster.place(1), version: 0)
  cluster.begin(1, :poll, :works)
  replies = cluster.rounds.acceptors.replies.size
  cluster.deliver_query(cluster.place(1), cluster.proposers[1].running.ballot, :fails_in_doubt)
  expect cluster.rounds.acceptors.replies.size == replies
  cluster.query(1, [0, 1])

  found: Outcome<History> = :committed(Commit { before: [0], after: [0] })
  expect cluster.reports.map(report => (report.outcome, report.is_quick))
    == [(found, false), (found, true)]
  expect cluster.polls == [1, 2] and not cluster.rounds.had_stray
}
