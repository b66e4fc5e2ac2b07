// The `init` command, which is the only one that makes a register.

part of main

// Makes every machine's first file. The proposers' come last, so that no run can make a change
// after an `init` that was cut short.
fn init(quorums: Quorums) {
  files = List.filled_by(acceptor_count, id => acceptor_file("", id))
    + proposer_ids.map(id => proposer_file(id))
    + [membership_file, next_membership_file]
  for file in files {
    if io.exists(file) { fail FileError.exists(file) }
  }

  for name in io.list_names(folder) {
    if looks_moved(name) { fail FileError.exists("{folder}/{name}") }
  }

  for id in 0..acceptor_count { save_acceptor(Acceptor.new(id, register_name, quorums)) }
  for id in proposer_ids { save_round(id, 0) }
}
