// A writer pauses whenever it's outbid, while its rivals go on making changes. No message is lost
// and no two rounds overlap, so nothing should keep the writer from committing.

import register { Outcome }
import ./world { User, World, committed }

type RivalCount = Int where 1 <= it <= 3
type ChangeCount = Int where 1 <= it <= 100

data Scene {
  rival_count: RivalCount,
  // How many changes the rivals make in the writer's first pause.
  changes_in_pause: ChangeCount,
  pauses_double: Bool,
  // The writer may give up when it's outbid, and make the change again, rather than retry it.
  gives_up: Bool,
  wins_ties: Bool,
}

// Begins or retries a change that adds 1, and delivers all of that round's messages.
fn User.run_round(edit self, edit world: World) -> Outcome<Text>? {
  if @proposer.is_busy() { @retry() } else { @begin_change(:count) }
  @flush(edit world)
}

test "a writer commits within eight rounds, however its rivals fill its pauses" (scene: Scene) {
  var world = World(), writer = User(if scene.wins_ties { 9 } else { -9 }, initial: "0")
  var rivals = List.filled_by(scene.rival_count, id => User(id, initial: "0"))
  var count = 0, outcome: Outcome<Text>? = none

  for round in 0..8 {
    for _ in 0..(scene.changes_in_pause << if scene.pauses_double { round } else { 0 }) {
      // The rivals take turns. One may need a round to learn how far the others have got.
      edit rival = rivals[count % rivals.size]
      expect (rival.run_round(edit world) else rival.run_round(edit world)) is some(:committed(_))
      expect not rival.proposer.is_busy()
      count += 1
    }

    outcome = writer.run_round(edit world)
    if outcome is not none { break }
    if scene.gives_up { expect writer.proposer.give_up() == :unapplied }
  }

  expect outcome == committed("{count}", "{count + 1}")
}
