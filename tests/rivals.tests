// A writer pauses whenever it's outbid, while its rivals go on making changes. No message is lost
// and no two rounds overlap, so nothing should keep the writer from committing.

import register { Acceptor, Commit, Proposer, Request }
import ./helpers { new_acceptor, three }

type RivalCount = Int where 1 <= it <= 3
type ChangeCount = Int where 1 <= it <= 100

data Scene {
  rival_count: RivalCount,
  // How many changes the rivals make in the writer's first pause.
  changes_in_pause: ChangeCount,
  pauses_double: Bool,
  // The writer may give up when it's outbid, and make the change again, rather than retry it.
  gives_up: Bool,
  wins_ties: Bool,
}

type Acceptors { all: List<Acceptor<Int>> = List.filled_by(3, id => new_acceptor<Int>(id)) }

// Begins or retries a change that adds 1, and delivers all of that round's messages.
fn Acceptors.run_round(edit self, edit proposer: Proposer<Int>) -> Commit<Int>? {
  prepare = if proposer.is_busy() {
    proposer.retry(_ => {})
  } else {
    proposer.begin(_ => {})
  }

  var requests: List<Request<Int>> = [prepare]
  while requests.pop() is some(request) {
    for edit acceptor in @all {
      match proposer.receive(acceptor.handle(request, _ => {}), count => count + 1) {
        :wait | :outbid => {}
        :send(accept) => requests.push(accept)
        :done(:committed(commit)) => return commit
        :moved(_) | :done(_) => panic("only `give_up` ends a change in another way")
      }
    }
  }

  none
}

fn new_proposer(id: Int) -> Proposer<Int> { Proposer.new(id, "config", three, 0, saved_round: 0) }

test "a writer commits within eight rounds, however its rivals fill its pauses" (scene: Scene) {
  var acceptors = Acceptors {}, writer = new_proposer(if scene.wins_ties { 9 } else { -9 })
  var rivals = List.filled_by(scene.rival_count, id => new_proposer(id))
  var count = 0, commit: Commit<Int>? = none

  for round in 0..8 {
    for _ in 0..(scene.changes_in_pause << if scene.pauses_double { round } else { 0 }) {
      // The rivals take turns. One may need a round to learn how far the others have got.
      edit rival = rivals[count % rivals.size]
      if acceptors.run_round(edit rival) is none { _ = acceptors.run_round(edit rival) }
      expect not rival.is_busy()
      count += 1
    }

    commit = acceptors.run_round(edit writer)
    if commit is not none { break }
    if scene.gives_up { expect writer.give_up() == :unapplied }
  }

  expect commit == Commit { before: count, after: count + 1 }
}
