// Tests of `move`. They also use the helpers in main.tests.

import sim
import system { FakeDisk }

with Fs, Disk, FileInfo, FileControl = FakeDisk.new()

// `init` and one run of the build from before memberships left these.
fn write_files_from_before_memberships() {
  write_samples([
    (
      "acceptor-0",
      "000000000000004bc637260184802a4a50d85d76d7839491e89162cb82f7050c3a446c696d610382"
        + "116730ad020a640106020a820e13df3083144cd1610d76c10ccb0203c10ccb0246636f6e66696700"
        + "82116730ad020a",
    ),
    (
      "acceptor-1",
      "000000000000004b0a9d269f84802a4a50d85d76d7839491e89162cb82f7050c3a446c696d610382"
        + "116730ad020a640106020a820e13df3083144cd1610d76c10ccb0203c10ccb0246636f6e66696701"
        + "82116730ad020a",
    ),
    (
      "acceptor-2",
      "000000000000004b8412217c84802a4a50d85d76d7839491e89162cb82f7050c3a446c696d610382"
        + "116730ad020a640106020a820e13df3083144cd1610d76c10ccb0203c10ccb0246636f6e66696702"
        + "82116730ad020a",
    ),
    (
      "proposer-1",
      "7b22636865636b223a22303030303030303030303030303030313864303736373835222c22737461"
        + "7465223a397d",
    ),
    (
      "proposer-2",
      "7b22636865636b223a22303030303030303030303030303030326131356432356531222c22737461"
        + "7465223a31307d",
    ),
  ])
}

// Leaves the files as a `move` does if it's cut short just before it saves the membership.
fn move_without_saving() {
  expect demo(["move"]).code == 0
  remove_files(["membership"])
}

fn move_twice() {
  run_once()
  for _ in 0..2 { expect demo(["move"]).code == 0 }
}

// Makes so many moves, with a run after each. Then some of the last membership's acceptors are
// lost, and perhaps any earlier membership's files, or either record. Returns what's gone.
fn lose_files_after(moves: Int, lost_ids: [Int]) -> List<Text> {
  run_once()
  var starts = List<Text>()
  for number in 1..=moves {
    expect demo(["move"]).code == 0
    _ = printed()
    if each(false, true) {
      starts.push(if number == 1 { "acceptor-" } else { "m{number}-" })
    }
  }

  for id in lost_ids { starts.push("m{moves + 1}-acceptor-{id}") }
  for name in ["membership", "next-membership"] {
    if each(false, true) { starts.push(name) }
  }

  remove_files(starts).keys()
}

// Expects that a `move` which exited with 0 has printed and saved a membership that has this many
// workers, and needs no other's acceptors.
fn expect_reached(ended: Ended, workers: Int) {
  saved = membership_from_json(io.read(membership_file))
  expect ended.code == 0 and ended.printed == moved_to(saved.number)
  names = io.list_names(folder)
  remove_files(
    names.filter(name => name.contains("acceptor-") and not name.starts_with(saved.text))
  )
  expect demo().printed == run_from(workers)
}

// Moves that run to their end.

test "a register that has had no run can move, and then begins from the initial value" {
  expect demo(["init"]) == Ended { code: 0 }
  expect demo(["move"]) == Ended { code: 0, printed: moved_to(2) }
  remove_files(["acceptor-"])
  expect printed()[0] == "Ann adds a worker: committed, with primary oslo and 2 workers"
}

test "`move` replaces a lost acceptor, and then a run needs none of the old ones" {
  write_files_from_before_memberships()
  remove_files(["acceptor-0"])
  ended = demo(["move"])
  expect ended.code == 0 and ended.printed == moved_to(2) and says_down(ended, [0])
  remove_files(["acceptor-1", "acceptor-2"])
  expect printed() == run_from(3)
  expect demo(["upgrade"]) == Ended { code: 0 } and not Disk.files.has("tmp/demo/acceptor-0")
}

test "each `move` that follows a committed one goes on to another membership" {
  run_once()
  expect demo(["move"]) == Ended { code: 0, printed: moved_to(2) }
  remove_files(["acceptor-0", "acceptor-1", "acceptor-2", "m2-acceptor-1"])
  expect demo(["move"]).printed == moved_to(3)
  remove_files(["m2-acceptor-0", "m2-acceptor-2"])
  expect printed() == run_from(3)
}

test "a `move` with two old acceptors down is unapplied" {
  run_once()
  remove_files(["acceptor-0", "acceptor-1"])
  ended = demo(["move"])
  expect ended.code == 1 and ended.printed == move_ended("unapplied")
}

// Moves that are cut short.

test "`move` can be run again after a crash, a failing disk or a power cut" {
  run_once()
  if each(false, true) { remove_files(["acceptor-2"]) }
  has_committed = simulate(() => sim.with_crashes(() => {
    demo(["move"]).printed.any(line => line.contains(": committed"))
  }))

  Disk.restart(Sim.below(9))
  if not has_committed { expect demo(["move"]).code == 0 }
  remove_files(["acceptor-"])
  expect printed() == run_from(3)
}

test "a run follows a move that was cut short, and the next needs no old acceptor" {
  run_once()
  move_without_saving()
  expect printed() == run_from(3)
  remove_files(["acceptor-0", "acceptor-1", "acceptor-2"])
  expect printed() == run_from(5)
}

test "a `move` that was cut short while making acceptors finishes, even after a run that failed" {
  run_once()
  next = numbered(2, Quorums.majority(acceptor_count))
  for id in 0..each(0..=acceptor_count) {
    save_acceptor(Acceptor.in_membership(id, register_name, next))
  }

  // Two old acceptors are down for a while.
  away = remove_files(["acceptor-0", "acceptor-1"])
  ended = demo(["move"])
  expect ended.code == 1 and ended.printed == move_ended("unapplied")
  put_back(away)

  expect demo(["move"]) == Ended { code: 0, printed: moved_to(2) }
  remove_files(["acceptor-"])
  expect printed() == run_from(3)
}

test "a later `move` that's cut short is finished by the next, even without the two records" {
  move_twice()
  remove_files(["acceptor-", "m2-"])
  _ = simulate(() => sim.with_crashes(() => demo(["move"])))
  Disk.restart(Sim.below(9))
  remove_files(["membership", "next-membership"])
  expect_reached(demo(["move"]), workers: 3)
}

// Lost acceptors, which must never be made again.

test "`move` never makes a new acceptor again once it may have been used" {
  run_once()
  move_without_saving()
  lost: List<Str> = each(
    ["m2-acceptor-0"],
    ["m2-acceptor-0", "next-membership"],
    ["m2-acceptor-0", "m2-acceptor-1", "m2-acceptor-2"],
  )

  remove_files(lost)
  ended = demo(["move"])
  expect (ended.printed == moved_to(2)) == (lost.size < 3)
  expect not Disk.files.has("tmp/demo/m2-acceptor-0")
}

test "if all of a move's files are lost, nothing commits until its acceptors are back" {
  run_once()
  expect demo(["move"]).code == 0
  for _ in 0..2 { _ = printed() }
  lost = remove_files(["m2-"])
  remove_files(["membership", "next-membership"])

  ended = demo(["move"])
  expect ended.code == 1 and ended.printed == move_ended("unapplied") and not has_files("m2-")
  expect says_down(ended, [0, 1, 2]) and ended.logged.all(line => line.contains("m2-acceptor-"))
  expect is_all_unapplied(demo())

  put_back(lost)
  expect printed() == run_from(7)
}

test "lost acceptors aren't made again even if just one old acceptor has the move's proposal" {
  run_once()
  before = copy Disk.files
  expect demo(["move"]).code == 0
  holder = each(0..3)
  for id in 0..3 {
    file = "tmp/demo/acceptor-{id}"
    if id != holder { Disk.write_file(file, before[file]) }
  }

  remove_files(["m2-", "membership", "next-membership"])
  for _ in 0..2 { expect demo(["move"]).code == 1 and not has_files("m2-") }
}

test "lost acceptors aren't made again even if later changes have passed that proposal over" {
  run_once()
  before = copy Disk.files
  expect demo(["move"]).code == 0
  holder = remove_files(["acceptor-0"])
  for file in ["tmp/demo/acceptor-1", "tmp/demo/acceptor-2"] { Disk.write_file(file, before[file]) }
  remove_files(["m2-", "membership", "next-membership"])
  expect demo().printed == run_from(3)

  // The read commits, and replaces the proposal that acceptor 0 has told it of.
  put_back(holder)
  for _ in 0..2 { expect demo(["move"]).code == 1 and not has_files("m2-") }
}

test "whichever files are lost after a move, no acceptor is made again" {
  gone = lose_files_after(each(1..=2), [0, 1, 2].filter(_ => each(false, true)))
  for _ in 0..2 { _ = demo(["move"]) }
  expect gone.all(name => not name.contains("acceptor-") or not has_files(name))
}

test "`move` fails for as long as the membership that has the register is lost" {
  move_twice()
  _ = printed()
  remove_files(["acceptor-", "m3-", "membership", "next-membership"])
  for _ in 0..3 {
    ended = demo(["move"])
    expect ended.code == 1 and ended.printed == move_ended("unapplied") and not has_files("m3-")
    expect ended.logged.count(line => line.contains("m3-acceptor-")) == 3
  }

  expect is_all_unapplied(demo())
}

test "`move` is uncertain if it commits, but the register has gone on to lost acceptors" {
  run_once()
  expect demo(["move"]).code == 0
  old_record = io.read(next_membership_file)
  expect demo(["move"]).code == 0
  remove_files(["m3-", "membership"])
  io.save(next_membership_file, old_record)
  ended = demo(["move"])
  expect ended.code == 1 and ended.printed == move_ended("uncertain")
  expect not has_files("m3-")
}

// A `membership` or `next-membership` file that's lost, old or damaged.

test "a damaged membership stops a run, and `move` brings back one that's lost" {
  run_once()
  _ = demo(["move"])
  remove_files(["acceptor-0", "acceptor-1", "acceptor-2"])
  replace_in_file("membership", `"number":2`, `"number":3`)
  expect_stopped_by("membership")

  remove_files(["membership"])
  expect is_all_unapplied(demo()) and demo(["move"]).printed == moved_to(2)
  expect printed() == run_from(3)
}

test "a damaged `next-membership` stops `move` until it's removed, but doesn't stop a run" {
  run_once()
  expect demo(["move"]).code == 0
  whole = io.read(next_membership_file)
  io.save(next_membership_file, whole[..whole.size - 1])
  expect_stopped_by("next-membership", ["move"])

  expect printed() == run_from(3)
  remove_files(["next-membership"])
  expect demo(["move"]) == Ended { code: 0, printed: moved_to(3) }
}

test "after two moves, `move` brings back a lost membership with no old acceptor" {
  move_twice()
  remove_files(["acceptor-", "m2-", "membership"])
  ended = demo(["move"])
  expect ended.code == 0 and ended.printed == moved_to(3)
  expect printed() == run_from(3)
}

test "after two moves, `move` doesn't report a membership that the register has left" {
  move_twice()
  _ = printed()
  remove_files(["membership"])
  ended = demo(["move"])
  expect ended.code == 0 and ended.printed == moved_to(3)
  remove_files(["acceptor-", "m2-"])
  expect printed() == run_from(5)
}

test "`move` finds the register from a membership file that's any number of moves old" {
  run_once()
  var copies = List<List<u8>>()
  for _ in 0..11 {
    expect demo(["move"]).code == 0
    copies.push(io.read(membership_file))
  }

  _ = printed()
  io.save(membership_file, copies[each(0, 8, 9)])
  if each(false, true) { remove_files(["next-membership"]) }
  expect_reached(demo(["move"]), workers: 5)
}

test "a `move` whose new acceptors are lost still brings back the membership that has the value" {
  move_twice()
  third = membership_from_json(io.read(membership_file))
  fourth = third.next(third.quorums, "m4-")
  make_acceptors(fourth)
  record(fourth)
  remove_files(["acceptor-", "m2-", "m4-acceptor-0", "m4-acceptor-1", "membership"])
  ended = demo(["move"])
  expect ended.code == 1 and ended.printed == move_ended("unapplied")
  expect printed() == run_from(3)
}

test "whichever files are lost, `move` finds the latest value if a quorum has it, or else fails" {
  set_time_limit(120s)
  moves = each(1..=3)
  lost_count = each(0..=3)
  _ = lose_files_after(moves, [0, 1, 2].first_items(lost_count))
  ended = demo(["move"])
  if lost_count < 2 {
    expect_reached(ended, workers: 3 + 2 * moves)
  } else {
    expect ended.code == 1 and not ended.printed.any(line => line.contains("committed"))
  }
}
