// Tests of an ordinary run, after the helpers that every command's tests share.

import codec
import system { FakeDisk, FakeEnv, FakeLog, FakeStdout }

with Fs, Disk, FileInfo, FileControl = FakeDisk.new()

data Ended { code: Int, printed: List<Text> = [], logged: List<Text> = [] }

fn demo(take arguments: List<Text> = []) -> Ended {
  var stdout = FakeStdout.new(), log = FakeLog.new()
  code = with Console = edit stdout, Log = edit log, Env = FakeEnv { arguments } { main() }
  printed = stdout.out.utf8_lossy().lines().map(line => "{line}")
  Ended { code, printed, logged: log.lines }
}

// Returns what an ordinary run prints, if nothing goes wrong.
fn printed() -> List<Text> {
  ended = demo()
  expect ended.code == 0 and ended.logged.is_empty()
  ended.printed
}

fn run_once() {
  expect demo(["init"]) == Ended { code: 0 }
  _ = printed()
}

// What a run prints if the register has so many workers. The first run leaves it with 3, and each
// later one adds 2.
fn run_from(workers: Int) -> List<Text> {
  [
    "Ann adds a worker: committed, with primary lima and {workers + 1} workers",
    "Bo moves to Lima, with one acceptor down: committed, with primary lima and {workers + 1} workers",
    "Ann adds a worker, with two down: unapplied",
    "Ann adds a worker, but replies are lost: uncertain",
    "Bo reads: committed, with primary lima and {workers + 2} workers",
  ]
}

// These two give what a `move` prints.
fn move_ended(outcome: Str) -> List<Text> { ["Ann moves to new acceptors: {outcome}"] }
fn moved_to(number: Int) -> List<Text> { move_ended("committed, with membership {number}") }

fn says_down(ended: Ended, ids: [Int]) -> Bool {
  ended.logged.size == ids.size
    and ids.all(id => ended.logged.any(line => line.starts_with("acceptor {id} is down: ")))
}

fn is_all_unapplied(ended: Ended) -> Bool {
  ended.code == 0
    and ended.printed.size == 5
    and ended.printed.all(line => line.ends_with(": unapplied"))
}

// Expects a command to fail with no outcome, to change no file, and to name this one.
fn expect_stopped_by(name: Str, take arguments: List<Text> = []) {
  files = copy Disk.files
  ended = demo(arguments)
  expect ended.code == 1 and ended.printed.is_empty() and Disk.files == files
  expect ended.logged.size == 1 and ended.logged[0].contains("tmp/demo/{name}")
}

// The files that `init` makes.
const file_names: List<Text> = [
  "acceptor-0", "acceptor-1", "acceptor-2", "proposer-1", "proposer-2",
]

fn has_files(start: Str) -> Bool { io.list_names(folder).any(name => name.starts_with(start)) }

// Removes the files whose names begin with any of these, and returns what they held.
fn remove_files(starts: [Str]) -> ignorable Map<Text, List<u8>> {
  names = io.list_names(folder)
  expect starts.all(start => names.any(name => name.starts_with(start)))
  var removed = Map<Text, List<u8>>()
  for name in names {
    if starts.any(start => name.starts_with(start)) {
      removed[name] = io.read("{folder}/{name}")
      io.remove("{folder}/{name}")
    }
  }

  removed
}

fn put_back(removed: Map<Text, List<u8>>) {
  for name, contents in removed { Disk.write_file("tmp/demo/{name}", contents) }
}

fn replace_in_file(name: Str, before: Str, after: Str) {
  path = "tmp/demo/{name}"
  expect Disk.files[path].contains(before)
  Disk.write_file(path, Disk.files[path].replace(before, after))
}

// Writes what an earlier build left. Each file has its name, and its contents in hex.
fn write_samples(files: [(Str, Str)]) {
  for (name, in_hex) in files {
    Disk.write_file("tmp/demo/{name}", codec.from_hex(in_hex) else panic("a sample isn't hex"))
  }
}

fn committed_workers(outcome: Outcome<Config>) -> Int? {
  :committed(commit) = outcome else return none
  commit.after.workers
}

test "the demo shows each outcome" {
  expect demo(["init"]) == Ended { code: 0 }
  expect printed() == [
    "Ann adds a worker: committed, with primary oslo and 2 workers",
    "Bo moves to Lima, with one acceptor down: committed, with primary lima and 2 workers",
    "Ann adds a worker, with two down: unapplied",
    "Ann adds a worker, but replies are lost: uncertain",
    "Bo reads: committed, with primary lima and 3 workers",
  ]
}

test "Bo's read leaves the acceptors with Ann's last proposal" {
  run_once()
  first = Membership.first(Quorums.majority(acceptor_count))
  var network = Network.start(first), bo = Operator.start(2, first)
  network.send_to_all(bo.proposer.begin_read(_ => {}))
  expect network.replies.count(
    reply => reply.answer is :holds(some(held)) and held.ballot.proposer == 1
  ) == 3
}

test "a run after a power cut carries on from the last" {
  run_once()
  Disk.restart(each(0..9))
  expect printed() == run_from(3)
}

test "a damaged value is never committed, and its acceptor stays down, as does a lost one" {
  run_once()
  replace_in_file("acceptor-0", "lima", "lama")
  damaged = copy Disk.files["tmp/demo/acceptor-0"]
  second = demo()
  expect second.code == 0 and says_down(second, [0])
  expect not second.printed.any(line => line.contains("lama"))
  expect second.printed == run_from(3)

  remove_files(["acceptor-1"])
  third = demo()
  expect is_all_unapplied(third) and says_down(third, [0, 1])
  expect Disk.files["tmp/demo/acceptor-0"] == damaged and not Disk.files.has("tmp/demo/acceptor-1")

  files = copy Disk.files
  expect demo(["init"]).code == 1 and Disk.files == files
}

test "a run that has lost two acceptors' files doesn't begin again from the first value" {
  run_once()
  remove_files(["acceptor-0", "acceptor-1"])
  expect is_all_unapplied(demo())
}

test "an acceptor with another's file stays down, and the file is untouched" {
  run_once()
  saved = each(
    copy Disk.files["tmp/demo/acceptor-1"],
    storage.to_bytes(Acceptor<Config>.new(0, "flags", Quorums.majority(3))),
    storage.to_bytes(Acceptor<Config>.new(0, "config", Quorums.majority(5))),
  )
  Disk.write_file("tmp/demo/acceptor-0", saved)
  ended = demo()
  expect says_down(ended, [0]) and ended.printed == run_from(3)
  expect Disk.files["tmp/demo/acceptor-0"] == saved
}

test "a run fails before any change if a proposer's file is missing or damaged, and names it" {
  run_once()
  name = each("proposer-1", "proposer-2")
  if each(false, true) {
    remove_files([name])
  } else {
    replace_in_file(name, `"state":`, `"state":1`)
  }

  expect_stopped_by(name)
}

test "whichever files are lost, none is made again, and no commit is undone" {
  run_once()
  lost = file_names.filter(_ => each(false, true))
  remove_files(lost)

  ended = demo()
  expect not ended.printed.any(line => line.contains("oslo"))
  expect lost.all(name => not Disk.files.has("tmp/demo/{name}"))
}

test "a change commits though one acceptor can't save" {
  expect demo(["init"]) == Ended { code: 0 }
  first = Membership.first(Quorums.majority(acceptor_count))
  var network = Network.start(first), ann = Operator.start(1, first)
  Disk.denied = ["tmp/demo/acceptor-2"]
  expect committed_workers(ann.update(edit network, add_worker)) == 2
}

test "a change whose retry can't be saved is uncertain, and the operator can make another" {
  expect demo(["init"]) == Ended { code: 0 }
  first = Membership.first(Quorums.majority(acceptor_count))
  var network = Network.start(first), ann = Operator.start(1, first)
  network.loses_acceptances = true
  outcome = ann.update(edit network, config => {
    Disk.denied = ["tmp/demo/proposer-1"]
    add_worker(config)
  })

  expect outcome == :uncertain
  Disk.denied = []
  network.loses_acceptances = false
  expect committed_workers(ann.update(edit network, add_worker)) == 3
}
