const ann = GroupId(1)
const compile = Runner { task: TaskId(10), group: ann }
const visitor = Runner { task: TaskId(11), group: ann, is_borrowed: true }

test "an empty thread is forced idle only if a task is waiting" {
  expect CoreTick.held(ann, :running, [compile, none], 0).threads == [:runs(compile), :idle]
  expect CoreTick.held(ann, :running, [compile, none], 1).threads[1] == :forced_idle(ann)
  expect CoreTick.held(ann, :running, [none, compile], 1).threads[0] == :forced_idle(ann)
}

test "one waiting task accounts for only one thread of a flush" {
  expect CoreTick.held(ann, :flushing, [none, none], 1).forced_idle() == 1
  expect CoreTick.held(ann, :flushing, [none, none], 5).forced_idle() == 2
}

test "an account keeps the causes of idleness apart" {
  var account = Account {}
  account.charge(ann, CoreTick.held(ann, :flushing, [none, none], 2))
  account.charge(ann, CoreTick.held(ann, :running, [compile, visitor], 1))
  account.charge(ann, CoreTick.held(ann, :running, [compile, none], 1))
  account.charge(ann, CoreTick.held(ann, :draining, [compile, none], 1))
  expect account == Account { ran: 4, borrowed: 1, unpaired_idle: 1, changeover_idle: 3 }
  expect account.forced_idle() == 4 and account.charged() == 8
}
