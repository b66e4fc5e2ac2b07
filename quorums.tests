test "a majority is more than half" {
  quorums = Quorums.majority(4)
  expect not quorums.is_prepare_quorum([true, true, false, false])
  expect quorums.is_prepare_quorum([true, true, false, true])
  expect not quorums.is_accept_quorum([false, false, true, true])
  expect quorums.is_accept_quorum([false, true, true, true])
}

test "each round has its own size" {
  quorums = Quorums.of_sizes(4, prepare: 3, accept: 2)
  expect not quorums.is_prepare_quorum([true, false, false, true])
  expect quorums.is_accept_quorum([true, false, false, true])
}

test "a grid prepares with a row and accepts with a column" {
  quorums = Quorums.of_groups(4, prepare: [[0, 1], [2, 3]], accept: [[0, 2], [1, 3]])
  row = [false, false, true, true]
  column = [false, true, false, true]
  expect quorums.is_prepare_quorum(row) and not quorums.is_accept_quorum(row)
  expect quorums.is_accept_quorum(column) and not quorums.is_prepare_quorum(column)
}

test "a refusal says what's wrong" {
  expect Quorums.majority(0) fails :unreachable
  expect Quorums.of_sizes(3, 4, 1) fails :unreachable
  expect Quorums.of_sizes(4, 2, 2) fails :no_overlap
  expect Quorums.of_sizes(3, 0, 3) fails :no_overlap
  expect Quorums.of_groups(3, [], [[0]]) fails :unreachable
  expect Quorums.of_groups(3, [[0]], []) fails :unreachable
  expect Quorums.of_groups(3, [[0], []], [[0]]) fails :no_overlap
  expect Quorums.of_groups(3, [[0, 1], [1, 2]], [[1], [2]]) fails :no_overlap
  expect Quorums.of_groups(3, [[0]], [[0, 3]]) fails :unknown_acceptor(3)
  expect "{QuorumError.unknown_acceptor(3)}" == "a group names acceptor 3, which doesn't exist"
}

// The sets in these tests are bit masks, so that a loop can try them all.
fn members(set: Int) -> Group {
  [0, 1, 2, 3, 4].filter(id => ((set >> id) & 1) == 1).map(id => Size(id))
}

test "sizes are allowed exactly when no two quorums are disjoint" {
  count = each(1..=5)
  prepare = each(0..=count)
  accept = each(0..=count)
  var has_disjoint_pair = false
  for first in 0..(1 << count) {
    for second in 0..(1 << count) {
      if members(first).size >= prepare
          and members(second).size >= accept
          and (first & second) == 0 {
        has_disjoint_pair = true
      }
    }
  }

  if has_disjoint_pair {
    expect Quorums.of_sizes(count, prepare, accept) fails :no_overlap
  } else {
    expect Quorums.of_sizes(count, prepare, accept) succeeds
  }
}

test "groups are allowed exactly when no two are disjoint" {
  prepare = [each(0..8), each(0..8)]
  accept = [each(0..8), each(0..8)]
  if prepare.any(first => accept.any(second => (first & second) == 0)) {
    expect Quorums.of_groups(3, prepare.map(members), accept.map(members)) fails :no_overlap
  } else {
    expect Quorums.of_groups(3, prepare.map(members), accept.map(members)) succeeds
  }
}

test "a majority has the settings of the sizes that it stands for, and of no others" {
  count = each(1..=6)
  other_count = each(1..=6)
  prepare = each(1..=other_count)
  accept = each((other_count - prepare + 1)..=other_count)
  expect (Quorums.majority(count).settings()
      == Quorums.of_sizes(other_count, prepare, accept).settings())
    == (count == other_count and prepare == count / 2 + 1 and accept == count / 2 + 1)
}

test "sizes never have the settings of groups, even if they make the same quorums" {
  pairs: List<Group> = [[0, 1], [0, 2], [1, 2]]
  expect Quorums.of_groups(3, pairs, pairs).settings() != Quorums.majority(3).settings()
  expect Quorums.of_groups(1, [[0]], [[0]]).settings() != Quorums.majority(1).settings()
}

test "the same groups among more acceptors are other settings" {
  expect Quorums.of_groups(2, [[0]], [[0]]).settings()
    != Quorums.of_groups(3, [[0]], [[0]]).settings()
}

// Compares each list of up to three of these spellings with each set of groups of two acceptors.
test "groups match whatever their order, the order within them, or repeats" {
  spellings: List<Group> = [[0], [0, 0], [1], [0, 1], [1, 0], [1, 0, 1]]
  masks = [1, 1, 2, 3, 3, 3]
  picks = List.filled_by(each(1..=3), _ => each(0..6))
  groups = picks.map(pick => spellings[pick])
  others = members(each(1..8)).map(bit => bit + 1)
  other_groups = others.map(mask => members(mask))
  are_same = Set.of(picks.map(pick => masks[pick])) == Set.of(others.map(mask => Int(mask)))

  both: List<Group> = [[0, 1]]
  expect (Quorums.of_groups(2, groups, both).settings()
      == Quorums.of_groups(2, other_groups, both).settings())
    == are_same
  expect (Quorums.of_groups(2, both, groups).settings()
      == Quorums.of_groups(2, both, other_groups).settings())
    == are_same
}
