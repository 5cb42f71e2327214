import exec { FakeExec, FakeStreams, Orphan, Scripts }

with Exec, Scripts = FakeExec.new(), Net = FakeStreams.new()

test "a child from before the job isn't the job's, but a process that gets its id later is" {
  Exec.orphans = [Orphan { pid: 7, is_running: true }]
  var orphans = Orphans.adopt()
  expect orphans.have_all_ended()

  Exec.orphans = [Orphan { pid: 7 }]
  expect orphans.reap()
  Exec.orphans = [Orphan { pid: 7, is_running: true }]
  expect orphans.running() == [7] and not orphans.have_all_ended()
}

test "a process that hands on to a child as they're being listed isn't taken for the last" {
  var orphans = Orphans.adopt()
  Exec.orphans = [Orphan { pid: 7 }, Orphan { pid: 8, is_running: true }]
  Exec.adopted.answer_next(:ok([]))
  expect not orphans.have_all_ended()
}

test "work isn't taken to have ended because it can't be listed" {
  var orphans = Orphans.adopt()
  Exec.adopted.answer_next(:failed(:busy))
  expect not orphans.have_all_ended()
  expect orphans.have_all_ended()
}
