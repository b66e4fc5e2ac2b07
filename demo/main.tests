import codec
import sim
import system { FakeDisk, FakeEnv, FakeLog, FakeStdout }

with Fs, Disk, FileInfo, FileControl = FakeDisk.new()

data Ended { code: Int, printed: List<Text> = [], logged: List<Text> = [] }

fn demo(take arguments: List<Text> = []) -> Ended {
  var stdout = FakeStdout.new(), log = FakeLog.new()
  code = with Console = edit stdout, Log = edit log, Env = FakeEnv { arguments } { main() }
  printed = stdout.out.utf8_lossy().lines().map(line => "{line}")
  Ended { code, printed, logged: log.lines }
}

// Returns what an ordinary run prints, if nothing goes wrong.
fn printed() -> List<Text> {
  ended = demo()
  expect ended.code == 0 and ended.logged.is_empty()
  ended.printed
}

fn run_once() {
  expect demo(["init"]) == Ended { code: 0 }
  _ = printed()
}

// What a run prints if the register has so many workers. The first run leaves it with 3, and each
// later one adds 2.
fn run_from(workers: Int) -> List<Text> {
  [
    "Ann adds a worker: committed, with primary lima and {workers + 1} workers",
    "Bo moves to Lima, with one acceptor down: committed, with primary lima and {workers + 1} workers",
    "Ann adds a worker, with two down: unapplied",
    "Ann adds a worker, but replies are lost: uncertain",
    "Bo reads: committed, with primary lima and {workers + 2} workers",
  ]
}

// These two give what a `move` prints.
fn move_ended(outcome: Str) -> List<Text> { ["Ann moves to new acceptors: {outcome}"] }
fn moved_to(number: Int) -> List<Text> { move_ended("committed, with membership {number}") }

fn says_down(ended: Ended, ids: [Int]) -> Bool {
  ended.logged.size == ids.size
    and ids.all(id => ended.logged.any(line => line.starts_with("acceptor {id} is down: ")))
}

fn is_all_unapplied(ended: Ended) -> Bool {
  ended.code == 0
    and ended.printed.size == 5
    and ended.printed.all(line => line.ends_with(": unapplied"))
}

// Expects a command to fail with no outcome, to change no file, and to name this one.
fn expect_stopped_by(name: Str, take arguments: List<Text> = []) {
  files = copy Disk.files
  ended = demo(arguments)
  expect ended.code == 1 and ended.printed.is_empty() and Disk.files == files
  expect ended.logged.size == 1 and ended.logged[0].contains("tmp/demo/{name}")
}

// The files that `init` makes.
const file_names: List<Text> = [
  "acceptor-0", "acceptor-1", "acceptor-2", "proposer-1", "proposer-2",
]

fn has_files(start: Str) -> Bool { io.list_names(folder).any(name => name.starts_with(start)) }

// Removes the files whose names begin with any of these, and returns what they held.
fn remove_files(starts: [Str]) -> ignorable Map<Text, List<u8>> {
  names = io.list_names(folder)
  expect starts.all(start => names.any(name => name.starts_with(start)))
  var removed = Map<Text, List<u8>>()
  for name in names {
    if starts.any(start => name.starts_with(start)) {
      removed[name] = io.read("{folder}/{name}")
      io.remove("{folder}/{name}")
    }
  }

  removed
}

fn put_back(removed: Map<Text, List<u8>>) {
  for name, contents in removed { Disk.write_file("tmp/demo/{name}", contents) }
}

fn replace_in_file(name: Str, before: Str, after: Str) {
  path = "tmp/demo/{name}"
  expect Disk.files[path].contains(before)
  Disk.write_file(path, Disk.files[path].replace(before, after))
}

// Writes what an earlier build left. Each file has its name, and its contents in hex.
fn write_samples(files: [(Str, Str)]) {
  for (name, in_hex) in files {
    Disk.write_file("tmp/demo/{name}", codec.from_hex(in_hex) else panic("a sample isn't hex"))
  }
}

test "the demo shows each outcome" {
  expect demo(["init"]) == Ended { code: 0 }
  expect printed() == [
    "Ann adds a worker: committed, with primary oslo and 2 workers",
    "Bo moves to Lima, with one acceptor down: committed, with primary lima and 2 workers",
    "Ann adds a worker, with two down: unapplied",
    "Ann adds a worker, but replies are lost: uncertain",
    "Bo reads: committed, with primary lima and 3 workers",
  ]
}

test "Bo's read leaves the acceptors with Ann's last proposal" {
  run_once()
  first = Membership.first(Quorums.majority(acceptor_count))
  var network = Network.start(first), bo = Operator.start(2, first)
  network.send_to_all(bo.proposer.begin_read(_ => {}))
  expect network.replies.count(
    reply => reply.answer is :holds(some(held)) and held.ballot.proposer == 1
  ) == 3
}

test "a run after a power cut carries on from the last" {
  run_once()
  Disk.restart(each(0..9))
  expect printed() == run_from(3)
}

test "a damaged value is never committed, and its acceptor stays down, as does a lost one" {
  run_once()
  replace_in_file("acceptor-0", "lima", "lama")
  damaged = copy Disk.files["tmp/demo/acceptor-0"]
  second = demo()
  expect second.code == 0 and says_down(second, [0])
  expect not second.printed.any(line => line.contains("lama"))
  expect second.printed == run_from(3)

  remove_files(["acceptor-1"])
  third = demo()
  expect is_all_unapplied(third) and says_down(third, [0, 1])
  expect Disk.files["tmp/demo/acceptor-0"] == damaged and not Disk.files.has("tmp/demo/acceptor-1")

  files = copy Disk.files
  expect demo(["init"]).code == 1 and Disk.files == files
}

test "a run that has lost two acceptors' files doesn't begin again from the first value" {
  run_once()
  remove_files(["acceptor-0", "acceptor-1"])
  expect is_all_unapplied(demo())
}

test "an acceptor with another's file stays down, and the file is untouched" {
  run_once()
  saved = each(
    copy Disk.files["tmp/demo/acceptor-1"],
    storage.to_bytes(Acceptor<Config>.new(0, "flags", Quorums.majority(3))),
    storage.to_bytes(Acceptor<Config>.new(0, "config", Quorums.majority(5))),
  )
  Disk.write_file("tmp/demo/acceptor-0", saved)
  ended = demo()
  expect says_down(ended, [0]) and ended.printed == run_from(3)
  expect Disk.files["tmp/demo/acceptor-0"] == saved
}

test "a run fails before any change if a proposer's file is missing or damaged, and names it" {
  run_once()
  name = each("proposer-1", "proposer-2")
  if each(false, true) {
    remove_files([name])
  } else {
    replace_in_file(name, `"state":`, `"state":1`)
  }

  expect_stopped_by(name)
}

test "whichever files are lost, none is made again, and no commit is undone" {
  run_once()
  lost = file_names.filter(_ => each(false, true))
  remove_files(lost)

  ended = demo()
  expect not ended.printed.any(line => line.contains("oslo"))
  expect lost.all(name => not Disk.files.has("tmp/demo/{name}"))
}

test "`init` refuses if any one file exists, and changes nothing" {
  names = file_names + ["membership", "next-membership", "m2-acceptor-1"]
  name = names[each(0..names.size)]
  Disk.write_file("tmp/demo/{name}", "")
  expect_stopped_by(name, ["init"])
}

test "only `init` makes files" {
  expect demo().code == 1 and demo(["upgrade"]).code == 1 and demo(["start"]).code == 2
  expect demo(["move"]).code == 1
  expect Disk.files.is_empty()
}

fn committed_workers(outcome: Outcome<Config>) -> Int? {
  :committed(commit) = outcome else return none
  commit.after.workers
}

test "a change commits though one acceptor can't save" {
  expect demo(["init"]) == Ended { code: 0 }
  first = Membership.first(Quorums.majority(acceptor_count))
  var network = Network.start(first), ann = Operator.start(1, first)
  Disk.denied = ["tmp/demo/acceptor-2"]
  expect committed_workers(ann.update(edit network, add_worker)) == 2
}

test "a change whose retry can't be saved is uncertain, and the operator can make another" {
  expect demo(["init"]) == Ended { code: 0 }
  first = Membership.first(Quorums.majority(acceptor_count))
  var network = Network.start(first), ann = Operator.start(1, first)
  network.loses_acceptances = true
  outcome = ann.update(edit network, config => {
    Disk.denied = ["tmp/demo/proposer-1"]
    add_worker(config)
  })

  expect outcome == :uncertain
  Disk.denied = []
  network.loses_acceptances = false
  expect committed_workers(ann.update(edit network, add_worker)) == 3
}

// One run of the build from before registers had names left these.
fn write_files_from_before_names() {
  start = "83802ad85d76d7839491e89162cb82f7050c3a446c696d610382116730ad020a640106020a"
  write_samples([
    ("acceptor-0", "{start}0082116730ad020a"),
    ("acceptor-1", "{start}0182116730ad020a"),
    ("acceptor-2", "{start}0282116730ad020a"),
    ("proposer-1", "09"),
    ("proposer-2", "0a"),
  ])
}

test "an earlier build's files are refused until they're upgraded, which is safe to do again" {
  write_files_from_before_names()
  old_files = copy Disk.files
  refused = demo()
  expect refused.code == 1 and refused.printed.is_empty() and Disk.files == old_files

  expect demo(["upgrade"]) == Ended { code: 0 }
  upgraded = copy Disk.files
  expect demo(["upgrade"]) == Ended { code: 0 } and Disk.files == upgraded
  expect printed() == run_from(3)
}

test "an upgrade keeps each round, and changes nothing once the machines have run" {
  write_files_from_before_names()
  _ = demo(["upgrade"])
  expect load_round(1) == 9 and load_round(2) == 10
  _ = printed()
  files = copy Disk.files
  expect demo(["upgrade"]) == Ended { code: 0 } and Disk.files == files
}

test "an upgrade that couldn't save a file is finished by the next" {
  write_files_from_before_names()
  Disk.denied = ["tmp/demo/{file_names[each(0..file_names.size)]}"]
  expect demo(["upgrade"]).code == 1
  Disk.denied = []
  expect demo(["upgrade"]) == Ended { code: 0 }
  expect printed() == run_from(3)
}

test "an upgrade names a file that's lost, cut short or another's, and brings over the rest" {
  write_files_from_before_names()
  file = "tmp/demo/acceptor-0"
  saved: List<u8>? = each(none, copy Disk.files[file][..20], copy Disk.files["tmp/demo/acceptor-1"])
  if saved is some(contents) {
    Disk.write_file(file, contents)
  } else {
    remove_files(["acceptor-0"])
  }

  upgraded = demo(["upgrade"])
  expect upgraded.code == 1 and upgraded.logged.size == 1 and upgraded.logged[0].contains(file)
  expect Disk.files.get(file) == saved
  ended = demo()
  expect says_down(ended, [0]) and ended.printed == run_from(3)
}

// `init` and one run of the build from before memberships left these.
fn write_files_from_before_memberships() {
  write_samples([
    (
      "acceptor-0",
      "000000000000004bc637260184802a4a50d85d76d7839491e89162cb82f7050c3a446c696d610382"
        + "116730ad020a640106020a820e13df3083144cd1610d76c10ccb0203c10ccb0246636f6e66696700"
        + "82116730ad020a",
    ),
    (
      "acceptor-1",
      "000000000000004b0a9d269f84802a4a50d85d76d7839491e89162cb82f7050c3a446c696d610382"
        + "116730ad020a640106020a820e13df3083144cd1610d76c10ccb0203c10ccb0246636f6e66696701"
        + "82116730ad020a",
    ),
    (
      "acceptor-2",
      "000000000000004b8412217c84802a4a50d85d76d7839491e89162cb82f7050c3a446c696d610382"
        + "116730ad020a640106020a820e13df3083144cd1610d76c10ccb0203c10ccb0246636f6e66696702"
        + "82116730ad020a",
    ),
    (
      "proposer-1",
      "7b22636865636b223a22303030303030303030303030303030313864303736373835222c22737461"
        + "7465223a397d",
    ),
    (
      "proposer-2",
      "7b22636865636b223a22303030303030303030303030303030326131356432356531222c22737461"
        + "7465223a31307d",
    ),
  ])
}

test "`move` replaces a lost acceptor, and then a run needs none of the old ones" {
  write_files_from_before_memberships()
  remove_files(["acceptor-0"])
  ended = demo(["move"])
  expect ended.code == 0 and ended.printed == moved_to(2) and says_down(ended, [0])
  remove_files(["acceptor-1", "acceptor-2"])
  expect printed() == run_from(3)
  expect demo(["upgrade"]) == Ended { code: 0 } and not Disk.files.has("tmp/demo/acceptor-0")
}

test "each `move` that follows a committed one goes on to another membership" {
  run_once()
  expect demo(["move"]) == Ended { code: 0, printed: moved_to(2) }
  remove_files(["acceptor-0", "acceptor-1", "acceptor-2", "m2-acceptor-1"])
  expect demo(["move"]).printed == moved_to(3)
  remove_files(["m2-acceptor-0", "m2-acceptor-2"])
  expect printed() == run_from(3)
}

test "a `move` with two old acceptors down is unapplied" {
  run_once()
  remove_files(["acceptor-0", "acceptor-1"])
  ended = demo(["move"])
  expect ended.code == 1 and ended.printed == move_ended("unapplied")
}

test "`move` can be run again after a crash, a failing disk or a power cut" {
  run_once()
  if each(false, true) { remove_files(["acceptor-2"]) }
  has_committed = simulate(() => sim.with_crashes(() => {
    demo(["move"]).printed.any(line => line.contains(": committed"))
  }))

  Disk.restart(Sim.below(9))
  if not has_committed { expect demo(["move"]).code == 0 }
  remove_files(["acceptor-"])
  expect printed() == run_from(3)
}

// Leaves the files as a `move` does if it's cut short just before it saves the membership.
fn move_without_saving() {
  expect demo(["move"]).code == 0
  remove_files(["membership"])
}

test "a run follows a move that was cut short, and the next needs no old acceptor" {
  run_once()
  move_without_saving()
  expect printed() == run_from(3)
  remove_files(["acceptor-0", "acceptor-1", "acceptor-2"])
  expect printed() == run_from(5)
}

test "`move` never makes a new acceptor again once it may have been used" {
  run_once()
  move_without_saving()
  lost: List<Str> = each(
    ["m2-acceptor-0"],
    ["m2-acceptor-0", "next-membership"],
    ["m2-acceptor-0", "m2-acceptor-1", "m2-acceptor-2"],
  )

  remove_files(lost)
  ended = demo(["move"])
  expect (ended.printed == moved_to(2)) == (lost.size < 3)
  expect not Disk.files.has("tmp/demo/m2-acceptor-0")
}

test "a damaged membership stops a run, and `move` brings back one that's lost" {
  run_once()
  _ = demo(["move"])
  remove_files(["acceptor-0", "acceptor-1", "acceptor-2"])
  replace_in_file("membership", `"number":2`, `"number":3`)
  expect_stopped_by("membership")

  remove_files(["membership"])
  expect is_all_unapplied(demo()) and demo(["move"]).printed == moved_to(2)
  expect printed() == run_from(3)
}

test "if all of a move's files are lost, nothing commits until its acceptors are back" {
  run_once()
  expect demo(["move"]).code == 0
  for _ in 0..2 { _ = printed() }
  lost = remove_files(["m2-"])
  remove_files(["membership", "next-membership"])

  ended = demo(["move"])
  expect ended.code == 1 and ended.printed == move_ended("unapplied") and not has_files("m2-")
  expect says_down(ended, [0, 1, 2]) and ended.logged.all(line => line.contains("m2-acceptor-"))
  expect is_all_unapplied(demo())

  put_back(lost)
  expect printed() == run_from(7)
}

test "lost acceptors aren't made again even if just one old acceptor has the move's proposal" {
  run_once()
  before = copy Disk.files
  expect demo(["move"]).code == 0
  holder = each(0..3)
  for id in 0..3 {
    file = "tmp/demo/acceptor-{id}"
    if id != holder { Disk.write_file(file, before[file]) }
  }

  remove_files(["m2-", "membership", "next-membership"])
  for _ in 0..2 { expect demo(["move"]).code == 1 and not has_files("m2-") }
}

// Makes so many moves, with a run after each. Then some of the last membership's acceptors are
// lost, and perhaps any earlier membership's files, or either record. Returns what's gone.
fn lose_files_after(moves: Int, lost_ids: [Int]) -> List<Text> {
  run_once()
  var starts = List<Text>()
  for number in 1..=moves {
    expect demo(["move"]).code == 0
    _ = printed()
    if each(false, true) {
      starts.push(if number == 1 { "acceptor-" } else { "m{number}-" })
    }
  }

  for id in lost_ids { starts.push("m{moves + 1}-acceptor-{id}") }
  for name in ["membership", "next-membership"] {
    if each(false, true) { starts.push(name) }
  }

  remove_files(starts).keys()
}

test "whichever files are lost after a move, no acceptor is made again" {
  gone = lose_files_after(each(1..=2), [0, 1, 2].filter(_ => each(false, true)))
  for _ in 0..2 { _ = demo(["move"]) }
  expect gone.all(name => not name.contains("acceptor-") or not has_files(name))
}

fn move_twice() {
  run_once()
  for _ in 0..2 { expect demo(["move"]).code == 0 }
}

test "after two moves, `move` brings back a lost membership with no old acceptor" {
  move_twice()
  remove_files(["acceptor-", "m2-", "membership"])
  ended = demo(["move"])
  expect ended.code == 0 and ended.printed == moved_to(3)
  expect printed() == run_from(3)
}

test "after two moves, `move` doesn't report a membership that the register has left" {
  move_twice()
  _ = printed()
  remove_files(["membership"])
  ended = demo(["move"])
  expect ended.code == 0 and ended.printed == moved_to(3)
  remove_files(["acceptor-", "m2-"])
  expect printed() == run_from(5)
}

test "`move` fails for as long as the membership that has the register is lost" {
  move_twice()
  _ = printed()
  remove_files(["acceptor-", "m3-", "membership", "next-membership"])
  for _ in 0..3 {
    ended = demo(["move"])
    expect ended.code == 1 and ended.printed == move_ended("unapplied") and not has_files("m3-")
    expect ended.logged.count(line => line.contains("m3-acceptor-")) == 3
  }

  expect is_all_unapplied(demo())
}

test "`move` is uncertain if it commits, but the register has gone on to lost acceptors" {
  run_once()
  expect demo(["move"]).code == 0
  old_record = io.read(next_membership_file)
  expect demo(["move"]).code == 0
  remove_files(["m3-", "membership"])
  io.save(next_membership_file, old_record)
  ended = demo(["move"])
  expect ended.code == 1 and ended.printed == move_ended("uncertain")
  expect not has_files("m3-")
}

// Expects that a `move` which exited with 0 has printed and saved a membership that has this many
// workers, and needs no other's acceptors.
fn expect_reached(ended: Ended, workers: Int) {
  saved = membership_from_json(io.read(membership_file))
  expect ended.code == 0 and ended.printed == moved_to(saved.number)
  names = io.list_names(folder)
  remove_files(
    names.filter(name => name.contains("acceptor-") and not name.starts_with(saved.text))
  )
  expect demo().printed == run_from(workers)
}

test "whichever files are lost, `move` finds the latest value if a quorum has it, or else fails" {
  set_time_limit(120s)
  moves = each(1..=3)
  lost_count = each(0..=3)
  _ = lose_files_after(moves, [0, 1, 2].first_items(lost_count))
  ended = demo(["move"])
  if lost_count < 2 {
    expect_reached(ended, workers: 3 + 2 * moves)
  } else {
    expect ended.code == 1 and not ended.printed.any(line => line.contains("committed"))
  }
}

test "`move` finds the register from a membership file that's any number of moves old" {
  run_once()
  var copies = List<List<u8>>()
  for _ in 0..11 {
    expect demo(["move"]).code == 0
    copies.push(io.read(membership_file))
  }

  _ = printed()
  io.save(membership_file, copies[each(0, 8, 9)])
  if each(false, true) { remove_files(["next-membership"]) }
  expect_reached(demo(["move"]), workers: 5)
}

test "a later `move` that's cut short is finished by the next, even without the two records" {
  move_twice()
  remove_files(["acceptor-", "m2-"])
  _ = simulate(() => sim.with_crashes(() => demo(["move"])))
  Disk.restart(Sim.below(9))
  remove_files(["membership", "next-membership"])
  expect_reached(demo(["move"]), workers: 3)
}

test "a `move` whose new acceptors are lost still brings back the membership that has the value" {
  move_twice()
  third = membership_from_json(io.read(membership_file))
  fourth = third.next(third.quorums, "m4-")
  make_acceptors(fourth)
  record(fourth)
  remove_files(["acceptor-", "m2-", "m4-acceptor-0", "m4-acceptor-1", "membership"])
  ended = demo(["move"])
  expect ended.code == 1 and ended.printed == move_ended("unapplied")
  expect printed() == run_from(3)
}

test "a `move` that was cut short while making acceptors finishes, even after a run that failed" {
  run_once()
  next = numbered(2, Quorums.majority(acceptor_count))
  for id in 0..each(0..=acceptor_count) {
    save_acceptor(Acceptor.in_membership(id, register_name, next))
  }

  // Two old acceptors are down for a while.
  away = remove_files(["acceptor-0", "acceptor-1"])
  ended = demo(["move"])
  expect ended.code == 1 and ended.printed == move_ended("unapplied")
  put_back(away)

  expect demo(["move"]) == Ended { code: 0, printed: moved_to(2) }
  remove_files(["acceptor-"])
  expect printed() == run_from(3)
}

test "a register that has had no run can move, and then begins from the initial value" {
  expect demo(["init"]) == Ended { code: 0 }
  expect demo(["move"]) == Ended { code: 0, printed: moved_to(2) }
  remove_files(["acceptor-"])
  expect printed()[0] == "Ann adds a worker: committed, with primary oslo and 2 workers"
}

test "a damaged `next-membership` stops `move` until it's removed, but doesn't stop a run" {
  run_once()
  expect demo(["move"]).code == 0
  whole = io.read(next_membership_file)
  io.save(next_membership_file, whole[..whole.size - 1])
  expect_stopped_by("next-membership", ["move"])

  expect printed() == run_from(3)
  remove_files(["next-membership"])
  expect demo(["move"]) == Ended { code: 0, printed: moved_to(3) }
}

test "a file that only looks like a moved acceptor's stops `init`, but not `move`" {
  Disk.write_file("tmp/demo/my-acceptor-notes", "")
  expect_stopped_by("my-acceptor-notes", ["init"])

  remove_files(["my-acceptor-notes"])
  run_once()
  for name in ["my-acceptor-notes", "m9-acceptor-0.bak"] { Disk.write_file("tmp/demo/{name}", "") }
  expect demo(["move"]) == Ended { code: 0, printed: moved_to(2) }
}

test "neither `move` nor `init` replaces a lost proposer" {
  run_once()
  remove_files(["proposer-2"])
  expect demo(["move"]) == Ended { code: 0, printed: moved_to(2) }
  expect_stopped_by("proposer-2")
  expect demo(["init"]).code == 1 and not has_files("proposer-2")
}
