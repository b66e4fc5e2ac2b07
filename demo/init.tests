// Tests of `init`. They use the helpers in main.tests.

import system { FakeDisk }

with Fs, Disk, FileInfo, FileControl = FakeDisk.new()

test "only `init` makes files" {
  expect demo().code == 1 and demo(["upgrade"]).code == 1 and demo(["start"]).code == 2
  expect demo(["move"]).code == 1
  expect Disk.files.is_empty()
}

test "`init` refuses if any one file exists, and changes nothing" {
  names = file_names + ["membership", "next-membership", "m2-acceptor-1"]
  name = names[each(0..names.size)]
  Disk.write_file("tmp/demo/{name}", "")
  expect_stopped_by(name, ["init"])
}

test "a file that only looks like a moved acceptor's stops `init`, but not `move`" {
  Disk.write_file("tmp/demo/my-acceptor-notes", "")
  expect_stopped_by("my-acceptor-notes", ["init"])

  remove_files(["my-acceptor-notes"])
  run_once()
  for name in ["my-acceptor-notes", "m9-acceptor-0.bak"] { Disk.write_file("tmp/demo/{name}", "") }
  expect demo(["move"]) == Ended { code: 0, printed: moved_to(2) }
}

test "neither `move` nor `init` replaces a lost proposer" {
  run_once()
  remove_files(["proposer-2"])
  expect demo(["move"]) == Ended { code: 0, printed: moved_to(2) }
  expect_stopped_by("proposer-2")
  expect demo(["init"]).code == 1 and not has_files("proposer-2")
}
