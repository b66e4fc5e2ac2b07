// Tests of `upgrade`. They use the helpers in main.tests.

import system { FakeDisk }

with Fs, Disk, FileInfo, FileControl = FakeDisk.new()

// One run of the build from before registers had names left these.
fn write_files_from_before_names() {
  start = "83802ad85d76d7839491e89162cb82f7050c3a446c696d610382116730ad020a640106020a"
  write_samples([
    ("acceptor-0", "{start}0082116730ad020a"),
    ("acceptor-1", "{start}0182116730ad020a"),
    ("acceptor-2", "{start}0282116730ad020a"),
    ("proposer-1", "09"),
    ("proposer-2", "0a"),
  ])
}

test "files from before registers had names are refused until an upgrade, which is safe to repeat" {
  write_files_from_before_names()
  old_files = copy Disk.files
  refused = demo()
  expect refused.code == 1 and refused.printed.is_empty() and Disk.files == old_files

  expect demo(["upgrade"]) == Ended { code: 0 }
  upgraded = copy Disk.files
  expect demo(["upgrade"]) == Ended { code: 0 } and Disk.files == upgraded
  expect printed() == run_from(3)
}

test "an upgrade keeps each round, and changes nothing once the machines have run" {
  write_files_from_before_names()
  _ = demo(["upgrade"])
  expect load_round(1) == 9 and load_round(2) == 10
  _ = printed()
  files = copy Disk.files
  expect demo(["upgrade"]) == Ended { code: 0 } and Disk.files == files
}

test "an upgrade that couldn't save a file is finished by the next" {
  write_files_from_before_names()
  Disk.denied = ["tmp/demo/{file_names[each(0..file_names.size)]}"]
  expect demo(["upgrade"]).code == 1
  Disk.denied = []
  expect demo(["upgrade"]) == Ended { code: 0 }
  expect printed() == run_from(3)
}

test "an upgrade names a file that's lost, cut short or another's, and brings over the rest" {
  write_files_from_before_names()
  file = "tmp/demo/acceptor-0"
  saved: List<u8>? = each(none, copy Disk.files[file][..20], copy Disk.files["tmp/demo/acceptor-1"])
  if saved is some(contents) {
    Disk.write_file(file, contents)
  } else {
    remove_files(["acceptor-0"])
  }

  upgraded = demo(["upgrade"])
  expect upgraded.code == 1 and upgraded.logged.size == 1 and upgraded.logged[0].contains(file)
  expect Disk.files.get(file) == saved
  ended = demo()
  expect says_down(ended, [0]) and ended.printed == run_from(3)
}
