// Users copy README.md's sample, so the way that it erases acceptors is tested as code is.

import ./helpers { first, is_kept, second, three }
import ./world { User, World, committed }

const readme: Str = embed "../README.md"
const helpers_source: Str = embed "helpers.tests"

test "the tests erase acceptors just as README.md does" {
  [line] = readme.lines().filter(line => line.contains(".retain(")) else panic("it has one")
  condition = line.trim().trim_prefix("running.retain(acceptor => ").trim_suffix(")")
  expect helpers_source.contains("-> Bool \{\n  {condition}\n}")
}

test "erasing after a move that the register has since left keeps the latest value" {
  third = second.next(three, "g,h,i")
  var world = World([first, second, third]), one = User(1), two = User(2)
  expect one.add(edit world, "A") == committed("", "A")

  // Every old acceptor accepts the move's proposal, but the replies are lost.
  one.begin_move(second)
  one.propose_to(edit world, [0, 1, 2])
  expect one.proposer.give_up() == :uncertain
  expect two.add(edit world, "B") == committed("A", "AB")
  expect two.move(edit world, third) == :move_committed(third)
  expect two.add(edit world, "C") == committed("AB", "ABC")

  expect one.move(edit world, second) == :move_committed(second)
  world.acceptors.retain(acceptor => is_kept(acceptor, second))
  expect one.add(edit world, "D") == committed("ABC", "ABCD")
  expect one.proposer.membership == third
}
