// A stand-in for your network, which runs every acceptor in this process.

part of main

// `cut_off` lists the acceptors that can't be reached.
type Network {
  // Every membership here has the same ones.
  quorums: Quorums,
  // The memberships whose acceptors have been started.
  started: List<Membership> = [],
  acceptors: List<Acceptor<Config>> = [],
  cut_off: List<Int> = [],
  loses_acceptances: Bool = false,
  replies: Deque<Reply<Config>> = Deque(),
}

fn Network.start(membership: Membership) -> Network {
  var network = Network { quorums: membership.quorums }
  network.start_acceptors(membership)
  network
}

fn Network.start_acceptors(edit self, membership: Membership) {
  if @started.has(membership) { return }
  @started.push(membership)
  for id in 0..acceptor_count {
    acceptor = load_acceptor(id, membership) catch e {
      // Its file is left for someone to look at. The other acceptors may still make a quorum.
      Log.line("acceptor {id} is down: {e}")
      continue
    }

    @acceptors.push(acceptor)
  }
}

// Sends a request to every acceptor of the membership that it names, which may be a new one.
fn Network.send_to_all(edit self, request: Request<Config>) {
  Setup { number, text, .. } = request.setup
  @start_acceptors(Membership { number, quorums: @quorums, text })
  for edit acceptor in @acceptors {
    if acceptor.setup != request.setup or @cut_off.has(acceptor.id) { continue }
    reply = acceptor.handle(request, next => save_acceptor(next)) catch e {
      // To the proposer, this is a lost request. The other acceptors may still make a quorum.
      Log.line("acceptor {acceptor.id} doesn't reply: {e}")
      continue
    }

    if not (@loses_acceptances and reply.answer is :accepted) { @replies.push_back(reply) }
  }
}
