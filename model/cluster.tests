// The proofs would say little about a model in which nothing ever happened.

// Runs the proposer's latest round with these acceptors, until the last reply has been delivered.
fn Cluster.run(edit self, id: Size, prepares: [Size], accepts: [Size]) {
  ballot = @proposers[id].running.ballot
  for acceptor in prepares {
    @deliver_prepare(acceptor, ballot, :works)
    @deliver_reply(id, @acceptors.replies.size - 1, declines: false)
  }

  for acceptor in accepts {
    @deliver_accept(acceptor, ballot, :works)
    @deliver_reply(id, @acceptors.replies.size - 1, declines: false)
  }
}

test "the model reaches each outcome, through crashes and a retry" {
  var cluster = Cluster("config", Quorums.majority(3), proposer_count: 2)
  cluster.begin(0, :append, :works)
  cluster.give_up(0)

  cluster.begin(1, :append, :works)
  cluster.run(1, prepares: [0, 1], accepts: [1])
  cluster.give_up(1)
  cluster.crash_proposer(1, version: 0)
  cluster.crash_acceptor(1, version: 0)

  cluster.begin(0, :append, :fails_in_doubt)
  cluster.begin(0, :append, :works)
  cluster.run(0, prepares: [1, 2], accepts: [2])
  cluster.retry(0, :works)
  cluster.run(0, prepares: [0, 2], accepts: [0, 1])

  expect cluster.reports.map(report => report.outcome)
    == [:unapplied, :uncertain, :committed(Commit { before: [1], after: [1, 2] })]
}

test "the model reaches a read, and a compare-and-set that matches and one that doesn't" {
  var cluster = Cluster("config", Quorums.majority(3), proposer_count: 2)
  cluster.begin(0, :compare_and_set([]), :works)
  cluster.run(0, prepares: [0, 1], accepts: [0])
  cluster.begin(1, :compare_and_set([]), :works)
  cluster.run(1, prepares: [0, 2], accepts: [1, 2])
  cluster.retry(0, :works)
  cluster.run(0, prepares: [0, 1], accepts: [0, 1])
  cluster.begin(1, :read, :works)
  cluster.run(1, prepares: [1, 2], accepts: [1, 2])

  expect not cluster.had_stray
  expect cluster.reports.map(report => (report.change, report.outcome)) == [
    (1, :committed(Commit { before: [0], after: [0] })),
    (0, :committed(Commit { before: [], after: [0] })),
    (2, :committed(Commit { before: [0], after: [0] })),
  ]
}

test "the model goes on after a failed save, a restart from it, and a change that declines" {
  var cluster = Cluster("config", Quorums.majority(1), proposer_count: 1)
  cluster.give_up(0)
  cluster.begin(0, :append, :works)
  cluster.retry(0, :fails_in_doubt)
  ballot = cluster.proposers[0].running.ballot
  cluster.deliver_prepare(0, ballot, :fails_in_doubt)
  cluster.crash_acceptor(0, version: 0)
  expect cluster.acceptors.machines[0].running.promised == ballot
  expect cluster.acceptors.replies.is_empty()

  cluster.deliver_prepare(0, ballot, :works)
  cluster.deliver_reply(0, at: 0, declines: true)
  expect cluster.sent.is_empty()
  cluster.run(0, prepares: [0], accepts: [0])
  expect cluster.reports.map(report => report.outcome)
    == [:committed(Commit { before: [], after: [0] })]
}

test "the model goes on after a stranger's messages" {
  var cluster = Cluster("config", Quorums.majority(1), proposer_count: 1)
  cluster.begin(0, :append, :works)
  ballot = cluster.proposers[0].running.ballot
  setup = each(Setup("flags", Quorums.majority(1)), Setup("config", Quorums.majority(3)))
  proposal = Proposal<History> { ballot, value: [7], lineage: Map() }
  cluster.deliver_strange_request(0, Request { setup, ask: :accept(proposal) }, :works)
  reply = Reply<History> { setup, acceptor: 0, ballot, answer: :promised(proposal) }
  cluster.deliver_strange_reply(0, reply, declines: false)

  cluster.run(0, prepares: [0], accepts: [0])
  expect cluster.reports.map(report => report.outcome)
    == [:committed(Commit { before: [], after: [0] })]
}

test "the model goes on after a prepare request that no proposer sent" {
  var cluster = Cluster("config", Quorums.majority(3), proposer_count: 2)
  cluster.begin(1, :append, :works)
  cluster.run(1, prepares: [0, 1], accepts: [0, 1])
  for id in 0..3 {
    cluster.deliver_prepare(id, Ballot { round: 50, proposer: 1 }, :works)
  }

  cluster.begin(1, :append, :works)
  cluster.run(1, prepares: [0, 1], accepts: [])
  cluster.retry(1, :works)
  expect cluster.proposers[1].running.ballot.round == 51
  cluster.run(1, prepares: [0, 1], accepts: [0, 1])
  expect cluster.reports.map(report => report.outcome) == [
    :committed(Commit { before: [], after: [0] }),
    :committed(Commit { before: [0], after: [0, 1] }),
  ]
  expect cluster.had_stray
}
