// Messages reach machines of another register, or ones with other quorum settings.

import register { Acceptor, AcceptorId, Commit, Outcome, Proposer, Quorums, Request }
import ./helpers { three }

type Acceptors { all: List<Acceptor<Text>> }

fn Acceptors.new(name: Str, quorums: Quorums) -> Acceptors {
  Acceptors {
    all: List.filled_by(quorums.acceptor_count, id => Acceptor<Text>.new(id, name, quorums)),
  }
}

fn new_proposer(id: Int, name: Str, quorums: Quorums) -> Proposer<Text> {
  Proposer.new(id, name, quorums, "", saved_round: 0)
}

// Makes a change that adds some text, through these acceptors. A request that fails gets no reply.
fn Acceptors.add(
  edit self,
  edit proposer: Proposer<Text>,
  text: Str,
  ids: [AcceptorId],
) -> Outcome<Text> {
  var requests: List<Request<Text>> = [proposer.begin(_ => {})]
  while requests.pop() is some(request) {
    for id in ids {
      reply = @all[id].handle(request, _ => {})
      match proposer.receive(reply, value => value + text) {
        :wait | :outbid => {}
        :send(accept) => requests.push(accept)
        :done(outcome) => return outcome
      }
    }
  }

  proposer.give_up()
}

// Runs a prepare round for a change that adds some text, and returns its accept request.
fn Acceptors.prepare(edit self, edit proposer: Proposer<Text>, text: Str) -> Request<Text> {
  prepare = proposer.begin(_ => {})
  for edit acceptor in @all {
    reply = acceptor.handle(prepare, _ => {})
    if proposer.receive(reply, value => value + text) is :send(accept) { return accept }
  }

  panic("every acceptor should have promised")
}

fn committed(before: Str, after: Str) -> Outcome<Text> { :committed(Commit { before, after }) }

test "another register's accept request doesn't replace a commit" {
  var config = Acceptors("config", three), writer = new_proposer(1, "config", three)
  var flags = Acceptors("flags", three), stranger = new_proposer(2, "flags", three)
  expect config.add(edit writer, "oslo", [0, 1, 2]) == committed("", "oslo")

  accept = flags.prepare(edit stranger, "on")
  _ = config.all[0].handle(accept, _ => {})
  expect config.add(edit writer, "", [0, 1, 2]) == committed("oslo", "oslo")
}

test "a proposer with smaller quorums doesn't replace a commit" {
  five = Quorums.majority(5)
  var acceptors = Acceptors("config", five), writer = new_proposer(1, "config", five)
  expect acceptors.add(edit writer, "A", [2, 3, 4]) == committed("", "A")

  var stranger = new_proposer(2, "config", three)
  _ = acceptors.add(edit stranger, "B", [0, 1])
  var reader = new_proposer(3, "config", Quorums.of_sizes(5, 3, 3))
  expect acceptors.add(edit reader, "", [0, 1, 2]) == committed("A", "A")
}
