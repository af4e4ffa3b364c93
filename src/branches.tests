test "a removed branch isn't mistaken for the one that takes its slot" {
  var branches = Branches.new()
  first = branches.add(Stack { top: 8, depth: 1 })
  expect branches.remove(first).top == 8
  second = branches.add(Stack { top: 16, depth: 2 })
  expect second.slot == first.slot
  expect branches.has(second) and not branches.has(first)
}

test "a steady turnover of branches needs no more slots" {
  var branches = Branches.new()
  for _ in 0..100 {
    added = List.filled_by(3, _ => branches.add(Stack { top: 0, depth: 0 }))
    for branch in added { _ = branches.remove(branch) }
  }

  expect branches.slots.size == 3 and branches.count == 0
}
